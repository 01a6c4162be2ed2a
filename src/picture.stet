// Puts the picture's sections together, from the top of the page down.
import markup
import ./bridge { Kind }
import ./diagram
import ./direction { Phrases }
import ./findings
import ./ink { Rect }
import ./key
import ./layout
import ./page { Page }
import ./survey { Survey }
import ./wording

const margin = 28

const held_note = """
  A member is held if each group of its supports has the ground, or a member that remains and is held.
  """

pub fn svg(survey: Survey) -> Text {
  grid = layout.arrange(survey)
  title = survey.bridge.title else "Bridge load paths"
  var page = Page(max(diagram.gutter + grid.width(), key.width))

  page.add_heading(Phrases(title), 22)
  page.add_paragraph(Phrases(inventory(survey)), color: ink.muted)
  if wording.only_notice(survey) is some(notice) { page.add_heading(Phrases(notice), 13) }
  page.skip(14)
  page.add(diagram.draw(survey, grid), diagram.height(grid))
  page.skip(20)
  page.add(key.draw(survey.only_number()), key.height)
  page.add_paragraph(Phrases("{marks_note(survey.only_number())} {held_note}"), size: 12)
  page.skip(20)
  findings.add_to(edit page, survey, grid)
  page.skip(20)
  page.add_paragraph(Phrases(wording.caution), color: ink.muted)

  width = page.width + 2 * margin
  height = page.height + 2 * margin
  document: Html = """
    <svg xmlns="http://www.w3.org/2000/svg" width="{width}" height="{height}" viewBox="0 0 {width} {height}" font-family="Helvetica, Arial, sans-serif">
    <title>{title}</title>
    {ink.box(Rect { x: 0, y: 0, width, height }, "#fff", radius: 0)}
    {ink.moved(margin, margin, page.parts)}</svg>

    """
  document.xml()
}

// `only_number` is the number of the one defect that's shown, or none if they all are.
fn marks_note(only_number: Int?) -> Text {
  if only_number is some(number) {
    """
      Defect {number} has a heavy frame, and its number is under the name of each member that is above it. Any other defects are not marked, so a member with no frame may still be damaged, and a white one may be above damage. They still count wherever this page says “a defect”, “no defect” or “all the defects”.
      """
  } else {
    """
      A damaged member has a heavy frame and a number. The numbers under a name are the defects that it is above, each shaded by how it depends on that one.
      """
  }
}

// The counts come from the folds, and not from the list, so they say what the picture stands for.
fn inventory(survey: Survey) -> Text {
  counts = survey.folds.map(fold => fold.count)
  var spans = survey.span_total().with_noun("span", "spans")
  if counts.any(count => count > 1) {
    spans.add(" ({counts.map(count => count.with_commas()).join(" + ")})")
  }

  members = Kind.all.map(kind => survey.total(kind).with_noun(kind.singular, kind.plural))
  "{spans}: {members.join(", ")}."
}
