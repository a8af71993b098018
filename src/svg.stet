// Writes the picture as an SVG document.
import markup
import ./drawing { Arrowhead, Dot, Drawing, Tick }
import ./grid { Grid }
import ./labels { Label }
import ./outline
import ./pixels { Pixel, cell_height, cell_width }
import ./shapes
import ./strokes { Stroke }

// Sizes are in pixels.
const margin = 10
const tick_reach = 4
const baseline = 15  // below the top of a cell

pub fn render(grid: Grid, drawing: Drawing) -> Text {
  width = grid.width() * cell_width + 2 * margin
  height = grid.height() * cell_height + 2 * margin
  layers = [
    shape_layer(drawing),
    stroke_layer(drawing),
    mark_layer(drawing),
    text_layer(labels.gather(grid.characters, place => drawing.role(place) == :text)),
  ]
  document: Html = """
    <svg xmlns="http://www.w3.org/2000/svg" width="{width}" height="{height}" viewBox="{-margin} {-margin} {width} {height}" color="#1f2937">
    <rect class="paper" x="{-margin}" y="{-margin}" width="{width}" height="{height}" fill="#fff"/>
    {Html.join(layers)}</svg>\n
    """

  document.xml()
}

// The shade is translucent, so that a shape inside another is darker.
fn shape_layer(drawing: Drawing) -> Html {
  """
    <g class="shapes" fill="#93b8ee" fill-opacity="0.25">
    {shapes.find(drawing).map(shape => path_element(drawing, shape))}</g>\n
    """
}

fn stroke_layer(drawing: Drawing) -> Html {
  """
    <g class="strokes" fill="none" stroke="currentColor" stroke-width="2" stroke-linecap="round" stroke-linejoin="round">
    {strokes.join(drawing.mesh).map(stroke => path_element(drawing, stroke))}</g>\n
    """
}

fn path_element(drawing: Drawing, stroke: Stroke) -> Html {
  "<path d=\"{outline.path_data(drawing, stroke)}\"/>\n"
}

fn mark_layer(drawing: Drawing) -> Html {
  """
    <g class="marks" fill="currentColor" stroke="currentColor" stroke-width="2" stroke-linejoin="round">
    {drawing.arrowheads.map(arrowhead_element)}{drawing.dots.map(dot_element)}{drawing.ticks.map(tick_element)}</g>\n
    """
}

fn arrowhead_element(arrowhead: Arrowhead) -> Html {
  transform = "translate({Pixel.at(arrowhead.tip)}) rotate({pixels.degrees(arrowhead.heading)})"
  "<polygon points=\"-1,0 -10,-3 -10,3\" transform=\"{transform}\"/>\n"
}

fn dot_element(dot: Dot) -> Html {
  center = Pixel.at(dot.center)
  if dot.is_hollow {
    "<circle class=\"hollow\" cx=\"{center.x}\" cy=\"{center.y}\" r=\"4\" fill=\"#fff\"/>\n"
  } else {
    "<circle cx=\"{center.x}\" cy=\"{center.y}\" r=\"3\"/>\n"
  }
}

fn tick_element(tick: Tick) -> Html {
  from = Pixel.at(tick.center).moved(tick.across, -tick_reach)
  to = Pixel.at(tick.center).moved(tick.across, tick_reach)
  "<line x1=\"{from.x}\" y1=\"{from.y}\" x2=\"{to.x}\" y2=\"{to.y}\"/>\n"
}

// At this size, most fixed-width fonts fill a cell exactly. `textLength` corrects the others.
fn text_layer(phrases: [Label]) -> Html {
  """
    <g class="text" fill="currentColor" font-family="DejaVu Sans Mono, Menlo, Consolas, monospace" font-size="16.6">
    {phrases.map(text_element)}</g>\n
    """
}

fn text_element(label: Label) -> Html {
  x = label.place.column * cell_width
  y = label.place.row * cell_height + baseline
  "<text x=\"{x}\" y=\"{y}\" textLength=\"{label.width * cell_width}\">{label.text}</text>\n"
}
