// A page that grows downward as sections are added.
import markup
import ./direction { Phrases }
import ./ink
import ./lettering

// Prose is hard to read in longer lines, however wide the bridge is.
const max_prose_width = 1100

pub type Page {
  pub readonly width: Int,
  pub readonly height: Int = 0,
  pub readonly parts: List<Html> = [],
}

pub fn Page.new(width: Int) -> Page { Page { width } }

pub fn Page.skip(edit self, height: Int) { @height += height }

// Adds a section that was drawn with its top at 0.
pub fn Page.add(edit self, section: Html, height: Int) {
  @parts.push(ink.moved(0, @height, [section]))
  @height += height
}

pub fn Page.add_heading(edit self, phrases: Phrases, size: Int, indent: Int = 0) {
  lines = @set_lines(phrases, size, ink.dark, indent)
  @parts.push(ink.bold(lines))
}

pub fn Page.add_paragraph(
  edit self,
  phrases: Phrases,
  size: Int = 13,
  color: Str = ink.dark,
  indent: Int = 0,
) {
  lines = @set_lines(phrases, size, color, indent)
  @parts.push(lines)
}

// Draws wrapped text at the foot of the page, and makes room for it.
fn Page.set_lines(edit self, phrases: Phrases, size: Int, color: Str, indent: Int) -> Html {
  lines = lettering.wrap(phrases.plain, size, min(@width - indent, max_prose_width))
  top = @height
  @height += lines.size * ink.line_height(size)
  ink.prose(indent, top, phrases, lines, size, color)
}
