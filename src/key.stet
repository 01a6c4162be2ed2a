// The picture's key, which says what each shade and line means.
import markup
import ./direction { Phrases }
import ./ink { Rect, Shade }
import ./links { Tone }

pub const width = 1000
pub const height = Shade.all.size * line_height

const line_height = 22
const size = 12
const second_column = 480

const and_meaning = "Needs a support from each of its groups: point at the member to see them"

// `only_number` is the number of the one defect that's shown, or none if they all are.
table shade_meaning(shade: Shade, only_number: Int?) -> Text {
  :sole          | _            => "Solely dependent: every listed route passes through the defect"
  :needed        | _            => "Needs it: not held with that defect alone taken away"
  :no_way_around | _            => "No way around all the defects: not held with them all taken away"
  :other_route   | _            => "Another listed route meets no defect: still held with them all taken away"
  :unshaded      | none         => "Not above any defect"
  :unshaded      | some(number) => "Not above defect {number}"
}

table tone_meaning(tone: Tone, only_number: Int?) -> Text {
  :to_defect  | none         => "Rests on: every route this way meets a defect"
  :to_defect  | some(number) => "Rests on: every route this way meets defect {number}"
  :both       | none         => "Rests on: some routes this way meet a defect"
  :both       | some(number) => "Rests on: some routes this way meet defect {number}"
  :way_around | _            => "Rests on: no route this way meets a defect, from a member with a way around"
  :plain      | none         => "Rests on: no route this way meets a defect, from any other member"
  :plain      | some(number) => "Rests on: no route this way meets defect {number}, but one may meet another"
}

pub fn draw(only_number: Int?) -> Html {
  var parts = List<Html>()
  for at, shade in Shade.all.reversed() {
    y = at * line_height
    parts.push(ink.box(Rect { x: 0, y, width: 28, height: 15 }, shade.fill, shade.outline))
    parts.push(ink.text(38, y + 12, Phrases(shade_meaning(shade, only_number)), size))
  }

  for at, tone in [Tone.to_defect, :both, :way_around, :plain] {
    y = at * line_height
    parts.push(ink.line(tone, "M{second_column} {y + 8}h28"))
    parts.push(ink.text(second_column + 38, y + 12, Phrases(tone_meaning(tone, only_number)), size))
  }

  sign_y = Tone.all.size * line_height
  parts.push(ink.and_sign(second_column + 14, sign_y + 8))
  parts.push(ink.text(second_column + 38, sign_y + 12, Phrases(and_meaning), size))

  "{parts}\n"
}
