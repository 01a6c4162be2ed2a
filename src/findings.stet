// Lists each defect with the parts of the deck that depend on it, in words and as a strip of deck
// that lines up with the diagram.
import markup
import ./bridge { MemberId }
import ./diagram { gutter }
import ./ink { Rect }
import ./layout { Layout, name_size }
import ./page { Page }
import ./routes { Dependence }
import ./survey { Survey }

const strip_height = 22

type Dependent { panel: MemberId, dependence: Dependence }

table wording(dependence: Dependence) -> Str {
  :sole                 => "Solely dependent"
  :other_routes_damaged => "Other listed routes all meet another defect"
  :other_route          => "Another listed route meets no defect"
}

pub fn add_to(edit page: Page, survey: Survey, grid: Layout) {
  if survey.defects.is_empty() {
    page.add_heading("No findings are listed.", 16)
    return
  }

  page.add_heading("What the deck depends on", 16)
  for at, dependents in dependents_by_defect(survey) {
    page.skip(12)
    add_defect(edit page, survey, at)
    if dependents.is_empty() {
      page.add_paragraph("No deck panel is above it.", indent: gutter)
    } else {
      add_names(edit page, survey, dependents)
      page.skip(4)
      page.add(draw_strip(survey, grid, dependents), strip_height)
    }
  }
}

// Returns the panels above each of the survey's defects, in order along the bridge.
fn dependents_by_defect(survey: Survey) -> List<List<Dependent>> {
  var found = List<List<Dependent>>.filled(survey.defects.size, [])
  for span in survey.spans {
    for panel in span.members {
      if survey.bridge.members[panel].kind is not :panel { continue }
      for mark in survey.marks(panel) {
        found[mark.number - 1].push(Dependent { panel, dependence: mark.dependence })
      }
    }
  }

  found
}

fn add_defect(edit page: Page, survey: Survey, at: Size) {
  member = survey.bridge.members[survey.defects[at]]
  span = survey.bridge.span_names[member.span]
  page.add(ink.defect_disc(gutter - 34, 8, at + 1), 0)
  page.add_heading(
    "Span {span}, {member.kind.singular} {member.name}: {member.findings.join("; ")}",
    13,
    indent: gutter,
  )
}

fn add_names(edit page: Page, survey: Survey, dependents: [Dependent]) {
  for dependence in Dependence.all {
    names = dependents
      .filter(each => each.dependence == dependence)
      .map(each => survey.bridge.members[each.panel].name)
    if names.is_empty() { continue }
    count = names.size.with_noun("panel", "panels")
    page.add_paragraph("{wording(dependence)} ({count}): {names.join(", ")}", indent: gutter)
  }
}

fn draw_strip(survey: Survey, grid: Layout, dependents: [Dependent]) -> Html {
  var parts: List<Html> = [
    ink.box(Rect { x: gutter, y: 0, width: grid.width(), height: strip_height }, ink.faint),
  ]
  for Dependent { panel, dependence } in dependents {
    cell = grid.deck.get(panel) else panic("a panel above a defect is never folded")
    at = Rect { x: gutter + cell.x, y: 0, width: cell.width, height: strip_height }
    parts.push(ink.chip(at, ink.shade(dependence), survey.bridge.members[panel].name, name_size))
  }

  "<g class=\"deck\">{parts}</g>\n"
}
