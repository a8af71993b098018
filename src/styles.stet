// Which lines are dashed or heavy. A style changes how a line looks, and never where it lies.
//
// `of_edge` and `of_curve` give the style that's really drawn. The picture and the overlays both
// take it from them.
import ./dashes { Reading }
import ./drawing { Arrowhead, Drawing, Role }
import ./geometry { Direction, Directions, Place, Point, sides }
import ./glyphs
import ./grid { Grid }
import ./outline { Curve }

// These are in order of weight. `role` is that of a stroke in this style.
pub table Style | role: Role {
  dashed        | :dashed
  plain         | :stroke
  heavy         | :heavy
}

// What isn't listed is plain. An arm runs from the center of a cell to its edge.
pub type Styles {
  pub readonly legend: List<Role>,  // the roles that the overlays may show
  arms: Map<(Point, Direction), Style> = Map(),
  typed: Map<Place, Style> = Map(),  // the style that `role` looks for in the cell of each line
}

// Every line is plain.
pub fn Styles.off() -> Styles {
  Styles { legend: Role.all.filter(role => role is not :dashed | :heavy) }
}

// Draws a figure with its styles.
pub fn draw(grid: Grid) -> (Drawing, Styles) {
  Reading { dashed, solid, drawing } = dashes.read(grid)
  styles = Styles.of(solid, drawing, dashed)
  (drawing, styles)
}

// In `grid`, the cells of `dashed` are already solid.
fn Styles.of(grid: Grid, drawing: Drawing, dashed: Set<Place>) -> Styles {
  var styles = Styles { legend: copy Role.all }
  for place in dashed {
    line = glyphs.for_symbol(grid.symbol(place)) else panic("a solid line is a glyph")
    styles.add_character(grid, drawing, place, line.ends(), :dashed)
  }

  places = grid.places()
  for place in places {
    ends = glyphs.heavy_ends(grid.symbol(place))
    if not ends.is_empty() { styles.add_character(grid, drawing, place, ends, :heavy) }
  }

  for place in places { styles.run_into_shoulder(grid, drawing, place) }
  for arrowhead in drawing.arrowheads { styles.run_to_tip(arrowhead) }
  styles
}

// How much say a character has in the style of one of its arms. The least is first.
type Say = nothing | as_joint | as_line

fn say_in(grid: Grid, drawing: Drawing, place: Place, arm: Direction) -> Say {
  glyph = glyphs.for_symbol(grid.symbol(place)) else return :nothing
  if drawing.role(place) == :text or not glyph.ends().has(arm) { return :nothing }
  if drawing.role(place) == :stroke or glyph.ends().count() == 1 { :as_line } else { :as_joint }
}

// Of two neighbors, the one with more say styles the whole way from center to center. With an equal
// say, each styles its own half.
fn Styles.add_character(
  edit self,
  grid: Grid,
  drawing: Drawing,
  place: Place,
  ends: Directions,
  style: Style,
) {
  role = drawing.role(place)
  if role == :text { return }
  if role == :stroke { @typed[place] = style }
  for end in ends.list() {
    own = Int(say_in(grid, drawing, place, end))
    other = Int(say_in(grid, drawing, place.step(end), end.opposite()))
    if own >= other {
      @paint(place.center(), end, if own > other { 2 } else { 1 }, style)
    }
  }
}

// A wide curve turns in the blank cell beside its period, so a line's style lasts until there.
fn Styles.run_into_shoulder(edit self, grid: Grid, drawing: Drawing, place: Place) {
  if drawing.role(place) != :curve { return }
  for side in sides {
    if grid.is_blank(place.step(side)) and drawing.role(place.step(side)) != :text {
      @carry(place.center(), side, 2)
    }
  }
}

// An arrow has one style as far as its tip. A heavy line would be wider than the head there, so its
// last step is plain, unless the head is only a mark on a line that goes on.
fn Styles.run_to_tip(edit self, arrowhead: Arrowhead) {
  Arrowhead { tip, heading, center, .. } = arrowhead
  steps = max((tip.x - center.x).abs(), (tip.y - center.y).abs())
  @carry(center, heading, steps)
  is_on_line = steps == 1 and @of_edge(tip, heading) == :heavy
  if @of_edge(tip, heading.opposite()) == :heavy and not is_on_line {
    @paint(tip, heading.opposite(), 1, :plain)
  }
}

// Takes the style that comes into a point straight on past it.
fn Styles.carry(edit self, from: Point, heading: Direction, steps: Int) {
  @paint(from, heading, steps, @of_edge(from, heading.opposite()))
}

fn Styles.paint(edit self, from: Point, heading: Direction, steps: Int, style: Style) {
  for step in 0..steps { @arms[arm_along(from.step(heading, step), heading)] = style }
}

// Names an edge by its end that's a cell's center. An underscore's have none, and are never styled.
fn arm_along(from: Point, heading: Direction) -> (Point, Direction) {
  is_center = from.x % 2 != 0 and from.y % 2 != 0
  if is_center { (from, heading) } else { (from.step(heading), heading.opposite()) }
}

// The style of one step of a stroke.
pub fn Styles.of_edge(self, from: Point, heading: Direction) -> Style {
  @arms.get(arm_along(from, heading)) else :plain
}

// A curve has the lighter style of its two lines, which can't blunt a tip that it leads to.
pub fn Styles.of_curve(self, curve: Curve) -> Style {
  back = @of_edge(curve.vertex, curve.back)
  ahead = @of_edge(curve.vertex, curve.ahead)
  if Int(back) < Int(ahead) { back } else { ahead }
}

pub fn Styles.are_all_plain(self) -> Bool { @arms.is_empty() }

// The role that the overlays show. A line has that of its style only if some of it is drawn so, and
// it may not be, as when it's only the point of two diagonals.
pub fn Styles.role(self, drawing: Drawing, place: Place) -> Role {
  style = @typed.get(place) else return drawing.role(place)
  if @is_drawn_in(drawing, place, style) { style.role } else { :stroke }
}

// Whether any stroke leaves the center of this cell in a style.
fn Styles.is_drawn_in(self, drawing: Drawing, place: Place, style: Style) -> Bool {
  center = place.center()
  arms = drawing.mesh.arms(center)
  Direction.all.any(arm => {
    if not arms.has(arm) { return false }
    curve = outline.curve_over(drawing, center, arm) else return @of_edge(center, arm) == style
    @of_curve(curve) == style
  })
}
