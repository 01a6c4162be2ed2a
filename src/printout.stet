// Writes the picture's entries as plain text, for a report.
import ./picture
import ./ranking
import ./survey { Survey }

pub fn text(survey: Survey) -> Text {
  var printed = ""
  if ranking.only_notice(survey) is some(notice) { add_line(edit printed, notice) }
  if survey.defects.is_empty() { add_line(edit printed, ranking.no_findings) }
  for entry in ranking.shown_entries(survey) {
    add_line(edit printed, entry.heading(survey).join(""))
    for line in entry.lines(survey) { add_line(edit printed, "  {line.join("")}") }
  }

  add_line(edit printed, picture.caution)
  printed
}

// A terminal would obey a control character from the list. Direction marks stay, since a finding in
// Arabic or Hebrew may need them.
fn add_line(edit printed: Text, line: Str) {
  for char in line.chars {
    printed.push_char(
      if char is '\u{0}'..='\u{1f}' | '\u{7f}'..='\u{9f}' { '\u{fffd}' } else { char }
    )
  }

  printed.push('\n')
}
