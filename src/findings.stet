// Lists each shown defect with the parts of the deck that depend on it, in words and as a strip of
// deck that lines up with the diagram.
import markup
import ./diagram { gutter }
import ./direction { Phrases }
import ./ink { Rect }
import ./layout { Layout, name_size }
import ./page { Page }
import ./ranking { Dependent }
import ./survey { Survey }
import ./wording

const strip_height = 22

pub fn add_to(edit page: Page, survey: Survey, grid: Layout) {
  if survey.defects.is_empty() {
    page.add_heading(Phrases(wording.no_findings), 16)
    return
  }

  page.add_heading(Phrases("What the deck depends on"), 16)
  for entry in ranking.shown_entries(survey) {
    page.skip(12)
    page.add(ink.defect_disc(gutter - 34, 8, entry.number), 0)
    page.add_heading(wording.entry_heading(survey, entry), 13, indent: gutter)
    for line in wording.entry_lines(survey, entry) { page.add_paragraph(line, indent: gutter) }
    if not entry.dependents.is_empty() {
      page.skip(4)
      page.add(draw_strip(survey, grid, entry.dependents), strip_height)
    }
  }
}

fn draw_strip(survey: Survey, grid: Layout, dependents: [Dependent]) -> Html {
  var parts: List<Html> = [
    ink.box(Rect { x: gutter, y: 0, width: grid.width(), height: strip_height }, ink.faint),
  ]
  for Dependent { panel, dependence } in dependents {
    cell = grid.deck.get(panel) else panic("a panel above a defect is never folded")
    at = Rect { x: gutter + cell.x, y: 0, width: cell.width, height: strip_height }
    label = Phrases(survey.bridge.members[panel].name)
    parts.push(ink.chip(at, ink.shade(dependence), label, name_size))
  }

  "<g class=\"deck\">{parts}</g>\n"
}
