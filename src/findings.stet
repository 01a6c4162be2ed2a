// Lists each defect with the parts of the deck that depend on it, in words and as a strip of deck
// that lines up with the diagram.
import markup
import ./bridge { MemberId }
import ./diagram { gutter }
import ./ink { Rect }
import ./layout { Layout, name_size }
import ./page { Page }
import ./routes { Dependence }
import ./survey { Survey }

const strip_height = 22

type Dependent { panel: MemberId, dependence: Dependence }

table wording(dependence: Dependence) -> Str {
  :sole          => "Solely dependent"
  :needed        => "Needs it"
  :no_way_around => "No way around all the defects"
  :other_route   => "Another listed route meets no defect"
}

pub fn add_to(edit page: Page, survey: Survey, grid: Layout) {
  if survey.defects.is_empty() {
    page.add_heading("No findings are listed.", 16)
    return
  }

  page.add_heading("What the deck depends on", 16)
  for at, dependents in dependents_by_defect(survey) {
    page.skip(12)
    add_defect(edit page, survey, at)
    if dependents.is_empty() {
      page.add_paragraph("No deck panel is above it.", indent: gutter)
    } else {
      add_names(edit page, survey, dependents)
      page.skip(4)
      page.add(draw_strip(survey, grid, dependents), strip_height)
    }
  }
}

// Returns the panels above each of the survey's defects, in order along the bridge.
fn dependents_by_defect(survey: Survey) -> List<List<Dependent>> {
  claim result.size == survey.defects.size

  // A panel is listed under a defect exactly when a route of its own passes through that one, and
  // its dependence there is the right one.
  claim every at, defect in survey.defects {
    every each: Dependent {
      result[at].has(each) == (is_panel(survey, each.panel) and depends_as(survey, each, defect))
    }
  }

  // No panel is counted twice.
  claim every dependents in result { dependents.all_distinct(each => each.panel) }

  panels = panels_along(survey)
  var found = List<List<Dependent>>.filled(survey.defects.size, [])
  for done, panel in panels {
    invariant found.size == survey.defects.size and every at, defect in survey.defects {
      found[at].all_distinct(each => each.panel) and every each: Dependent {
        found[at].has(each) == (panels[..done].has(each.panel) and depends_as(survey, each, defect))
      }
    }

    add_dependent(edit found, survey, panel)
  }

  found
}

// Adds a panel to the list of each defect that it's above.
fn add_dependent(edit found: [List<Dependent>], survey: Survey, panel: MemberId) {
  proved require found.size == survey.defects.size
  claim every at, defect in survey.defects {
    found[at] == with_panel(survey, (old found)[at], panel, defect)
  }

  marks = survey.marks(panel)
  for done, mark in marks {
    invariant every at, defect in survey.defects {
      found[at]
        == if any earlier in marks[..done] { earlier.number == at + 1 } {
          with_panel(survey, (old found)[at], panel, defect)
        } else {
          (old found)[at]
        }
    }

    found[mark.number - 1].push(Dependent { panel, dependence: mark.dependence })
  }
}

// Returns the deck's panels, in order along the bridge.
fn panels_along(survey: Survey) -> List<MemberId> {
  claim every id: MemberId { result.has(id) == is_panel(survey, id) }
  claim result.all_distinct(id => id)

  var panels = List<MemberId>()
  for index, span in survey.spans {
    invariant panels.all_distinct(id => id) and every id: MemberId {
      panels.has(id) == (is_panel(survey, id) and survey.bridge.members[id].span < index)
    }

    for at, member in span.members {
      invariant panels.all_distinct(id => id) and every id: MemberId {
        panels.has(id)
          == (is_panel(survey, id)
            and (survey.bridge.members[id].span < index or span.members[..at].has(id)))
      }

      if survey.bridge.members[member].kind is :panel { panels.push(member) }
    }
  }

  panels
}

fn add_defect(edit page: Page, survey: Survey, at: Size) {
  member = survey.bridge.members[survey.defects[at]]
  span = survey.bridge.span_names[member.span]
  page.add(ink.defect_disc(gutter - 34, 8, at + 1), 0)
  page.add_heading(
    "Span {span}, {member.kind.singular} {member.name}: {member.findings.join("; ")}",
    13,
    indent: gutter,
  )
}

fn add_names(edit page: Page, survey: Survey, dependents: [Dependent]) {
  for dependence in Dependence.all {
    names = dependents
      .filter(each => each.dependence == dependence)
      .map(each => survey.bridge.members[each.panel].name)
    if names.is_empty() { continue }
    count = names.size.with_noun("panel", "panels")
    page.add_paragraph("{wording(dependence)} ({count}): {names.join(", ")}", indent: gutter)
  }
}

fn draw_strip(survey: Survey, grid: Layout, dependents: [Dependent]) -> Html {
  var parts: List<Html> = [
    ink.box(Rect { x: gutter, y: 0, width: grid.width(), height: strip_height }, ink.faint),
  ]
  for Dependent { panel, dependence } in dependents {
    cell = grid.deck.get(panel) else panic("a panel above a defect is never folded")
    at = Rect { x: gutter + cell.x, y: 0, width: cell.width, height: strip_height }
    parts.push(ink.chip(at, ink.shade(dependence), survey.bridge.members[panel].name, name_size))
  }

  "<g class=\"deck\">{parts}</g>\n"
}

// ## The claims' terms
spec fn is_panel(survey: Survey, id: MemberId) -> Bool {
  id < survey.bridge.members.size and survey.bridge.members[id].kind is :panel
}

spec fn depends_as(survey: Survey, each: Dependent, defect: MemberId) -> Bool {
  routes.dependence_by_routes(survey.bridge.members, each.panel, defect) == each.dependence
}

spec fn with_panel(
  survey: Survey,
  listed: [Dependent],
  panel: MemberId,
  defect: MemberId,
) -> [Dependent] {
  dependence = routes.dependence_by_routes(survey.bridge.members, panel, defect) else return listed
  listed + [Dependent { panel, dependence }]
}
