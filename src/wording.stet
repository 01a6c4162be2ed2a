// The words that the picture and the printed ranking share.
import ./direction { Phrases }
import ./ranking { Entry }
import ./routes { Dependence }
import ./survey { Survey }

pub const no_findings = "No findings are listed."

pub const caution =
  "This shows listed routes only. It does not judge whether any route is strong enough."

table shade_name(dependence: Dependence) -> Str {
  :sole          => "Solely dependent"
  :needed        => "Needs it"
  :no_way_around => "No way around all the defects"
  :other_route   => "Another listed route meets no defect"
}

// The line that says which defect is shown, or none if they all are.
pub fn only_notice(survey: Survey) -> Text? {
  "Only defect {try survey.only_number()} of {survey.defects.size} is shown."
}

pub fn entry_heading(survey: Survey, entry: Entry) -> Phrases {
  member = survey.bridge.members[survey.defects[entry.number - 1]]
  var line = Phrases.of([
    "Rank {entry.rank}, defect {entry.number}. Span ",
    survey.bridge.span_names[member.span],
    ", {member.kind.singular} ",
    member.name,
    ": ",
  ])
  line.add_separated(member.findings, "; ")
  line
}

// The lines below the heading, which name the panels of each shade.
pub fn entry_lines(survey: Survey, entry: Entry) -> List<Phrases> {
  if entry.dependents.is_empty() { return [Phrases("No deck panel is above it.")] }
  Dependence.all.filter_map(dependence => {
    names = entry.dependents
      .filter(each => each.dependence == dependence)
      .map(each => survey.bridge.members[each.panel].name)
    if names.is_empty() { return none }
    var line = Phrases("{shade_name(dependence)} ({names.size.with_noun("panel", "panels")}): ")
    line.add_separated(names, ", ")
    line
  })
}
