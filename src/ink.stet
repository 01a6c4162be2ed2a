// The colors and the small shapes that the picture's sections share. Text is drawn only from
// Phrases, so that right-to-left names stay in their places wherever they appear.
import markup
import ./direction { Phrases }
import ./layout { mark_size }
import ./lettering { Stretch }
import ./links { Tone }
import ./routes { Dependence }

pub const dark = "#1d2733"
pub const muted = "#566371"
pub const faint = "#f1f4f7"

// The shades differ in lightness too, so that they survive a gray printer. None is green, since
// nothing here says that a part is safe.
pub table Shade | fill: Str | outline: Str | lettering: Str {
  unshaded      | "#fff"    | "#7d8a98"    | dark
  other_route   | "#ffe596" | "#a88514"    | dark
  no_way_around | "#f2903d" | "#a3540f"    | dark
  needed        | "#b25cb0" | "#6f2f6d"    | "#fff"
  sole          | "#b3261e" | "#7a1712"    | "#fff"
}

pub table shade(dependence: Dependence?) -> Shade {
  none                 => :unshaded
  some(:other_route)   => :other_route
  some(:no_way_around) => :no_way_around
  some(:needed)        => :needed
  some(:sole)          => :sole
}

pub data Rect { x: Int, y: Int, width: Int, height: Int }

pub fn box(at: Rect, fill: Str, outline: Str = "none", radius: Int = 3) -> Html {
  """
    <rect x="{at.x}" y="{at.y}" width="{at.width}" height="{at.height}" rx="{radius}" fill="{fill}" stroke="{outline}"/>
    """
}

// Writes text in the middle of a rectangle.
pub fn centered(at: Rect, words: Phrases, size: Int, color: Str) -> Html {
  baseline = at.y + at.height / 2 + size * 3 / 8
  """
    <text x="{at.x + at.width / 2}" y="{baseline}" font-size="{size}" fill="{color}" text-anchor="middle">{words.with_isolates()}</text>
    """
}

pub fn text(x: Int, baseline: Int, words: Phrases, size: Int, color: Str = dark) -> Html {
  text_element(x, baseline, words.with_isolates(), size, color)
}

pub fn line_height(size: Int) -> Int { size * 3 / 2 }

// Writes the lines that `lettering.wrap` gave for these words, going down from `top`.
pub fn prose(x: Int, top: Int, words: Phrases, lines: [Stretch], size: Int, color: Str) -> Html {
  var parts = List<Html>()
  for at, marked in words.lines_with_isolates(lines) {
    parts.push("{text_element(x, top + size + at * line_height(size), marked, size, color)}\n")
  }

  "{parts}"
}

fn text_element(x: Int, baseline: Int, marked: Str, size: Int, color: Str) -> Html {
  """
    <text x="{x}" y="{baseline}" font-size="{size}" fill="{color}">{marked}</text>
    """
}

// What a browser shows when it's pointed at the group that this is in.
pub fn tooltip(words: Phrases) -> Html { "<title>{words.with_isolates()}</title>" }

pub fn bold(content: Html) -> Html { "<g font-weight=\"bold\">{content}</g>" }

pub fn moved(x: Int, y: Int, content: [Html]) -> Html {
  "<g transform=\"translate({x} {y})\">\n{content}</g>\n"
}

// A shaded box with a name or a number in it.
pub fn chip(at: Rect, look: Shade, label: Phrases, size: Int, radius: Int = 3) -> Html {
  "{box(at, look.fill, look.outline, radius)}{centered(at, label, size, look.lettering)}"
}

// The heavy frame around a damaged member.
pub fn damage_frame(at: Rect, radius: Int = 3) -> Html {
  "<g stroke-width=\"3\">{box(at, "none", dark, radius)}</g>"
}

// A defect's number, on a black disc that's centered at this point.
pub fn defect_disc(x: Int, y: Int, number: Int) -> Html {
  width = max(20, lettering.width("{number}", mark_size) + 8)
  at = Rect { x: x - width / 2, y: y - 10, width, height: 20 }
  "{box(at, dark, "#fff", 10)}{bold(centered(at, Phrases("{number}"), mark_size, "#fff"))}"
}

// The sign of a member that has "and", centered at this point.
pub fn and_sign(x: Int, y: Int) -> Html {
  at = Rect { x: x - 8, y: y - 8, width: 16, height: 16 }
  "<g class=\"and\">{box(at, faint, dark)}{centered(at, Phrases("&"), 12, dark)}</g>"
}

// `steps` is SVG path data.
pub fn line(tone: Tone, steps: Str) -> Html {
  (color, width, dashes) = match tone {
    :plain => ("#97a3b0", "1.3", "none")
    :way_around => ("#1565c0", "2.2", "6 3")
    :both => ("#c79500", "2.2", "none")
    :to_defect => ("#b3261e", "2.2", "none")
  }

  """
    <path d="{steps}" fill="none" stroke="{color}" stroke-width="{width}" stroke-dasharray="{dashes}"/>
    """
}
