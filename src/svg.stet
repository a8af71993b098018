// Writes the picture as an SVG document.
import markup
import ./drawing { Drawing }
import ./grid { Grid }
import ./labels { Label }
import ./outline
import ./pixels { cell_height, cell_width }
import ./strokes { Stroke }

// Sizes are in pixels.
const margin = 10
const baseline = 15  // below the top of a cell

pub fn render(grid: Grid, drawing: Drawing) -> Text {
  width = grid.width() * cell_width + 2 * margin
  height = grid.height() * cell_height + 2 * margin
  layers = [
    stroke_layer(drawing),
    text_layer(labels.gather(grid.characters, place => drawing.role(place) == :text)),
  ]
  document: Html = """
    <svg xmlns="http://www.w3.org/2000/svg" width="{width}" height="{height}" viewBox="{-margin} {-margin} {width} {height}" color="#1f2937">
    <rect class="paper" x="{-margin}" y="{-margin}" width="{width}" height="{height}" fill="#fff"/>
    {Html.join(layers)}</svg>\n
    """

  document.xml()
}

fn stroke_layer(drawing: Drawing) -> Html {
  """
    <g class="strokes" fill="none" stroke="currentColor" stroke-width="2" stroke-linecap="round" stroke-linejoin="round">
    {strokes.join(drawing.mesh).map(stroke => path_element(drawing, stroke))}</g>\n
    """
}

fn path_element(drawing: Drawing, stroke: Stroke) -> Html {
  "<path d=\"{outline.path_data(drawing, stroke)}\"/>\n"
}

// At this size, most fixed-width fonts fill a cell exactly. `textLength` corrects the others.
fn text_layer(phrases: [Label]) -> Html {
  """
    <g class="text" fill="currentColor" font-family="DejaVu Sans Mono, Menlo, Consolas, monospace" font-size="16.6">
    {phrases.map(text_element)}</g>\n
    """
}

fn text_element(label: Label) -> Html {
  x = label.place.column * cell_width
  y = label.place.row * cell_height + baseline
  "<text x=\"{x}\" y=\"{y}\" textLength=\"{label.width * cell_width}\">{label.text}</text>\n"
}
