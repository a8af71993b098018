// Writes the picture as an SVG document.
import markup
import ./drawing { Arrowhead, Dot, Drawing, Role, Tick }
import ./geometry { Place }
import ./grid { Grid }
import ./labels { Label }
import ./outline
import ./pixels { Pixel, cell_height, cell_width }
import ./shapes
import ./stretches { Stretch }
import ./strokes { Stroke }
import ./styles { Styles }

// Sizes are in pixels.
const margin = 10
const tick_reach = 4
const baseline = 15  // below the top of a cell
const longest_dash = 7.0
const longest_gap = 5.0  // The round ends of the dashes fill 2 of these.

pub fn render(grid: Grid, drawing: Drawing, styles: Styles) -> Text {
  // What's written is every character that wasn't drawn, and no other.
  claim text_layer called
  claim before text_layer(written) {
    labels.characters_in(written)
        == grid.characters.filter(each => drawing.role(each.place) == :text)
      and every label in written { label.is_faithful() }
  }

  phrases = labels.gather(grid.characters, place => drawing.role(place) == :text)
  document(grid.width(), grid.height(), "{drawing_layers(drawing, styles)}{text_layer(phrases)}")
}

// Lays the source over a faded picture, with each character in the color of its role.
pub fn render_overlay(grid: Grid, drawing: Drawing, styles: Styles) -> Text {
  var tags = grid.characters.map(
    character => tag(labels.of_character(character), styles.role(drawing, character.place))
  )

  var legend = Place { column: 0, row: grid.height() + 1 }
  for role in styles.legend {
    tags.push(tag(Label { text: role.name, place: legend, width: role.name.size }, role))
    legend = legend.step(:east, role.name.size + 1)
  }

  body: Html = """
    <g opacity="0.3">
    {drawing_layers(drawing, styles)}</g>
    <g class="overlay">
    {tags}</g>\n
    """

  document(max(grid.width(), legend.column), legend.row + 1, body)
}

// At this font size, most fixed-width fonts fill a cell exactly. `textLength` corrects the others.
fn document(columns: Int, rows: Int, body: Html) -> Text {
  width = columns * cell_width + 2 * margin
  height = rows * cell_height + 2 * margin
  whole: Html = """
    <svg xmlns="http://www.w3.org/2000/svg" width="{width}" height="{height}" viewBox="{-margin} {-margin} {width} {height}"
      color="#1f2937" font-family="DejaVu Sans Mono, Menlo, Consolas, monospace" font-size="16.6">
    <rect class="paper" x="{-margin}" y="{-margin}" width="{width}" height="{height}" fill="#fff"/>
    {body}</svg>\n
    """

  whole.xml()
}

fn drawing_layers(drawing: Drawing, styles: Styles) -> Html {
  Html.join([shape_layer(drawing), stroke_layer(drawing, styles), mark_layer(drawing)])
}

// The shade is translucent, so that a shape inside another is darker.
fn shape_layer(drawing: Drawing) -> Html {
  """
    <g class="shapes" fill="#93b8ee" fill-opacity="0.25">
    {shapes.find(drawing).map(shape => path_element(drawing, shape))}</g>\n
    """
}

fn stroke_layer(drawing: Drawing, styles: Styles) -> Html {
  """
    <g class="strokes" fill="none" stroke="currentColor" stroke-width="2" stroke-linecap="round" stroke-linejoin="round">
    {strokes.join(drawing.mesh).map(stroke => stroke_elements(drawing, styles, stroke))}</g>\n
    """
}

fn stroke_elements(drawing: Drawing, styles: Styles, stroke: Stroke) -> Html {
  if styles.are_all_plain() { return path_element(drawing, stroke) }
  Html.join(stretches.of(drawing, styles, stroke).map(stretch_element))
}

// The class is on the path itself, so that a page's rule for it outranks these attributes.
fn stretch_element(stretch: Stretch) -> Html {
  match stretch.style {
    :dashed => "<path class=\"dashed\" stroke-dasharray=\"{dash_pattern(stretch.length)}\" d=\"{stretch.path_data}\"/>\n"
    :plain => "<path d=\"{stretch.path_data}\"/>\n"
    :heavy => "<path class=\"heavy\" stroke-width=\"4\" d=\"{stretch.path_data}\"/>\n"
  }
}

// The lengths of a dash and a gap, fitted so that a line begins and ends with a whole dash.
fn dash_pattern(length: F64) -> Text {
  gap = min(longest_gap, (length / 3.0).round_to(1))
  dashes = max(2.0, ((length + gap) / (longest_dash + gap)).ceil())

  // Rounding errors add up along the line. So a longer one gets more digits, and they're rounded
  // up, which can only shorten the last dash a little.
  scale = 10.0.pow(dashes.log10().ceil() + 1.0)
  dash = (((length + gap) / dashes - gap) * scale).ceil() / scale
  "{dash} {gap}"
}

fn path_element(drawing: Drawing, stroke: Stroke) -> Html {
  "<path d=\"{outline.path_data(drawing, stroke)}\"/>\n"
}

fn mark_layer(drawing: Drawing) -> Html {
  """
    <g class="marks" fill="currentColor" stroke="currentColor" stroke-width="2" stroke-linejoin="round">
    {drawing.arrowheads.map(arrowhead_element)}{drawing.dots.map(dot_element)}{drawing.ticks.map(tick_element)}</g>\n
    """
}

fn arrowhead_element(arrowhead: Arrowhead) -> Html {
  transform = "translate({Pixel.at(arrowhead.tip)}) rotate({pixels.degrees(arrowhead.heading)})"
  "<polygon points=\"-1,0 -10,-3 -10,3\" transform=\"{transform}\"/>\n"
}

fn dot_element(dot: Dot) -> Html {
  center = Pixel.at(dot.center)
  if dot.is_hollow {
    "<circle class=\"hollow\" cx=\"{center.x}\" cy=\"{center.y}\" r=\"4\" fill=\"#fff\"/>\n"
  } else {
    "<circle cx=\"{center.x}\" cy=\"{center.y}\" r=\"3\"/>\n"
  }
}

fn tick_element(tick: Tick) -> Html {
  from = Pixel.at(tick.center).moved(tick.across, -tick_reach)
  to = Pixel.at(tick.center).moved(tick.across, tick_reach)
  "<line x1=\"{from.x}\" y1=\"{from.y}\" x2=\"{to.x}\" y2=\"{to.y}\"/>\n"
}

fn text_layer(phrases: [Label]) -> Html {
  """
    <g class="labels" fill="currentColor">
    {phrases.map(text_element)}</g>\n
    """
}

fn text_element(label: Label) -> Html {
  x = label.place.column * cell_width
  y = label.place.row * cell_height + baseline
  "<text x=\"{x}\" y=\"{y}\" textLength=\"{label.width * cell_width}\">{label.text}</text>\n"
}

// A browser shows the title when the pointer is over the character.
fn tag(label: Label, role: Role) -> Html {
  x = label.place.column * cell_width
  y = label.place.row * cell_height
  """
    <g fill="{role.color}"><title>{role.name}</title>
    <rect x="{x}" y="{y}" width="{label.width * cell_width}" height="{cell_height}" opacity="0.15"/>
    {text_element(label)}</g>\n
    """
}
