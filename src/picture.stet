// Puts the picture's sections together, from the top of the page down.
import markup
import ./diagram
import ./ink { Rect }
import ./layout
import ./survey { Survey }

const margin = 28

pub fn svg(survey: Survey) -> Text {
  grid = layout.arrange(survey)
  width = diagram.gutter + grid.width() + 2 * margin
  height = diagram.height(grid) + 2 * margin
  document: Html = """
    <svg xmlns="http://www.w3.org/2000/svg" width="{width}" height="{height}" viewBox="0 0 {width} {height}" font-family="Helvetica, Arial, sans-serif">
    {ink.box(Rect { x: 0, y: 0, width, height }, "#fff", radius: 0)}
    {ink.moved(margin, margin, [diagram.draw(survey, grid)])}</svg>

    """
  document.xml()
}
