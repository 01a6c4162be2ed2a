// Writes the picture's entries as plain text, for a report.
import ./ranking
import ./survey { Survey }
import ./wording

pub fn text(survey: Survey) -> Text {
  var printed = ""
  if wording.only_notice(survey) is some(notice) { add_line(edit printed, notice) }
  if survey.defects.is_empty() { add_line(edit printed, wording.no_findings) }
  for entry in ranking.shown_entries(survey) {
    add_line(edit printed, wording.entry_heading(survey, entry).plain)
    for line in wording.entry_lines(survey, entry) { add_line(edit printed, "  {line.plain}") }
  }

  add_line(edit printed, wording.caution)
  printed
}

// A terminal would obey a control character from the list. Direction marks stay, since a finding in
// Arabic or Hebrew may need them.
fn add_line(edit printed: Text, line: Str) {
  for char in line.chars {
    printed.push_char(
      if char is '\u{0}'..='\u{1f}' | '\u{7f}'..='\u{9f}' { '\u{fffd}' } else { char }
    )
  }

  printed.push('\n')
}
