// Turns a stroke into the data of SVG paths, with its corners rounded.
import math { pi }
import ./drawing { Drawing }
import ./geometry { Direction, Point }
import ./glyphs { Bend }
import ./mesh { edge_from }
import ./pixels { Pixel, cell_height, cell_width }
import ./strokes { Stroke }
import ./styles { Style, Styles }

pub fn path_data(drawing: Drawing, stroke: Stroke) -> Text {
  var pen = Pen {}
  for index, vertex in stroke.vertices {
    if curve_at(drawing, stroke, index) is some(curve) {
      pen.draw_curve(curve)
    } else {
      pen.go_to(Pixel.at(vertex))
    }
  }

  if stroke.is_closed { "{pen.commands} Z" } else { pen.commands }
}

// As much of a stroke as has one style. Its length is in pixels.
pub data Stretch { style: Style, path_data: Text, length: F64 }

// The rounded stroke is cut up, and not the mesh, so that it lies where it would with no styles.
pub fn stretches(drawing: Drawing, styles: Styles, stroke: Stroke) -> List<Stretch> {
  var pieces = pieces_of(drawing, styles, stroke)
  first = pieces[0].style
  change = pieces.find_where(piece => piece.style != first) else return [
    Stretch { style: first, path_data: path_data(drawing, stroke), length: length_of(pieces) },
  ]

  // Otherwise a loop would be cut where it happens to start.
  if stroke.is_closed { pieces.rotate_left(change) }
  pieces.chunks_by(piece => piece.style).map(run => {
    var pen = Pen {}
    for piece in run { pen.draw(piece.course) }
    Stretch { style: run[0].style, path_data: pen.commands, length: length_of(run) }
  })
}

// A wide curve reaches this many cells from its corner.
const max_cells_to_corner = Bend.wide.radius / cell_width

// The style in which the picture has a stroke leave the center of a cell. That's the style of any
// curve that reaches so far.
pub fn style_of_arm(drawing: Drawing, styles: Styles, center: Point, arm: Direction) -> Style {
  back = arm.opposite()
  for cells in 1..=max_cells_to_corner {
    vertex = center.step(arm, 2 * cells)
    bend = drawing.bend(vertex) else continue
    [ahead] = drawing.mesh.arms(vertex).list().filter(other => other != back) else continue
    curve = Curve.around(drawing, vertex, bend, back, ahead)
    if curve.radius >= 2 * cells * pixels.step_length(arm) { return curve.style(styles, vertex) }
  }

  styles.of_edge(center, arm)
}

type Course = line(from: Pixel, to: Pixel) | curve(Curve)
type Piece { style: Style, course: Course }

fn length_of(pieces: [Piece]) -> F64 {
  pieces.sum(piece => match piece.course {
    :line(from, to) => F64(to.x - from.x).hypot(F64(to.y - from.y))
    :curve(curve) => curve.length()
  })
}

fn pieces_of(drawing: Drawing, styles: Styles, stroke: Stroke) -> List<Piece> {
  var pieces = List<Piece>()
  count = stroke.vertices.size
  curves = List.filled_by(count, index => curve_at(drawing, stroke, index))
  for index, vertex in stroke.vertices {
    if curves[index] is some(curve) {
      pieces.push(Piece { style: curve.style(styles, vertex), course: :curve(curve) })
    }

    if index + 1 == count and not stroke.is_closed { break }
    next = (index + 1) % count
    from = curves[index]?.end else Pixel.at(vertex)
    to = curves[next]?.start else Pixel.at(stroke.vertices[next])
    pieces.append(lines_of(styles, vertex, vertex.direction_to(stroke.vertices[next]), from, to))
  }

  pieces
}

// Cuts a segment that leaves `vertex` wherever its style changes. Curves have taken all of it that
// isn't between `from` and `to`.
fn lines_of(
  styles: Styles,
  vertex: Point,
  heading: Direction,
  from: Pixel,
  to: Pixel,
) -> List<Piece> {
  var lines = List<Piece>(), start = from, point = vertex
  while start != to {
    style = styles.of_edge(point, heading)
    point = point.step(heading)
    end = if Pixel.at(point).is_past(to, heading) { to } else { Pixel.at(point) }
    if end.is_past(start, heading) and (end == to or styles.of_edge(point, heading) != style) {
      lines.push(Piece { style, course: :line(start, end) })
      start = end
    }
  }

  lines
}

fn curve_at(drawing: Drawing, stroke: Stroke, index: Int) -> Curve? {
  count = stroke.vertices.size
  vertex = stroke.vertices[index]
  bend = try drawing.bend(vertex)
  back = vertex.direction_to(stroke.vertices[(index + count - 1) % count])
  ahead = vertex.direction_to(stroke.vertices[(index + 1) % count])
  Curve.around(drawing, vertex, bend, back, ahead)
}

// It leaves the line that goes `back` from its corner at `start`, and joins the other at `end`.
type Curve {
  start: Pixel,
  corner: Pixel,
  end: Pixel,
  back: Direction,
  ahead: Direction,
  radius: Int,
}

fn Curve.around(
  drawing: Drawing,
  vertex: Point,
  bend: Bend,
  back: Direction,
  ahead: Direction,
) -> Curve {
  // Each end is on its line, and cuts off nothing that meets that line.
  claim stops_in_time(drawing, vertex, back, result.start)
  claim stops_in_time(drawing, vertex, ahead, result.end)

  radius = min(bend.radius, min(room(drawing, vertex, back), room(drawing, vertex, ahead)))
  corner = Pixel.at(vertex)
  Curve {
    start: corner.moved(back, radius),
    corner,
    end: corner.moved(ahead, radius),
    back,
    ahead,
    radius,
  }
}

// The lighter style can't blunt a tip that the curve leads to.
fn Curve.style(self, styles: Styles, vertex: Point) -> Style {
  back = styles.of_edge(vertex, @back)
  ahead = styles.of_edge(vertex, @ahead)
  if Int(back) < Int(ahead) { back } else { ahead }
}

fn Curve.is_square(self) -> Bool { not @back.is_diagonal() and not @ahead.is_diagonal() }

// Enough to measure a parabola to a hundredth of a pixel.
const parabola_slices = 64

fn Curve.length(self) -> F64 {
  if @is_square() { return F64(@radius) * pi / 2.0 }
  var speeds = 0.0
  for slice in 0..parabola_slices {
    t = (F64(slice) + 0.5) / F64(parabola_slices)
    across = F64(@corner.x - @start.x) * (1.0 - t) + F64(@end.x - @corner.x) * t
    down = F64(@corner.y - @start.y) * (1.0 - t) + F64(@end.y - @corner.y) * t
    speeds += 2.0 * across.hypot(down)
  }

  speeds / F64(parabola_slices)
}

// How many pixels of a line a curve may replace. It mustn't pass the next point where something
// meets the line, or that would be left hanging. If that point is a curve too, each gets half.
fn room(drawing: Drawing, corner: Point, heading: Direction) -> Int {
  claim result >= if heading.is_diagonal() { 2 } else { 1 }
  claim leaves_room(drawing, corner, heading, result)

  var steps = 1
  while drawing.only_passes_through(corner.step(heading, steps), heading) {
    invariant steps >= 1
    invariant is_plain_for(drawing, corner, heading, steps * pixels.step_length(heading))

    steps += 1
  }

  length = steps * pixels.step_length(heading)
  if drawing.bend(corner.step(heading, steps)) is none { length } else { length / 2 }
}

type Pen { commands: Text = "", at: Pixel? = none }

fn Pen.go_to(edit self, target: Pixel) {
  if @at == target { return }  // One curve may start where another ends.
  @commands.add(if @at is none { "M{target}" } else { " L{target}" })
  @at = target
}

fn Pen.draw(edit self, course: Course) {
  match course {
    :line(from, to) => {
      @go_to(from)
      @go_to(to)
    }
    :curve(curve) => @draw_curve(curve)
  }
}

// A square corner becomes a quarter of a circle, and any other a parabola.
fn Pen.draw_curve(edit self, curve: Curve) {
  @go_to(curve.start)
  if curve.is_square() {
    sweep = if curve.back == curve.ahead.turned(2) { 1 } else { 0 }
    @commands.add(" A{curve.radius},{curve.radius} 0 0 {sweep} {curve.end}")
  } else {
    @commands.add(" Q{curve.corner} {curve.end}")
  }

  @at = curve.end
}

spec fn stops_in_time(drawing: Drawing, corner: Point, heading: Direction, end: Pixel) -> Bool {
  across = end.x - corner.x * (cell_width / 2)
  down = end.y - corner.y * (cell_height / 2)
  length = if heading.dy == 0 { across.abs() } else { down.abs() }
  across.sign() == heading.dx
    and down.sign() == heading.dy
    and (not heading.is_diagonal() or across.abs() * cell_height == down.abs() * cell_width)
    and leaves_room(drawing, corner, heading, length)
}

// A curve of this length passes no point where something meets its line, and goes at most halfway
// to a curve that's next on that line.
spec fn leaves_room(drawing: Drawing, corner: Point, heading: Direction, length: Int) -> Bool {
  is_plain_for(drawing, corner, heading, length) and every point: Point {
    if edge_from(corner, heading).leads_to(point)
        and drawing.bend(point) is not none
        and is_plain_for(drawing, corner, heading, distance(corner, point)) {
      2 * length <= distance(corner, point)
    }
  }
}

// Whether there's nothing but a straight line at each point that's nearer than `length`.
spec fn is_plain_for(drawing: Drawing, corner: Point, heading: Direction, length: Int) -> Bool {
  every point: Point {
    if edge_from(corner, heading).leads_to(point) and distance(corner, point) < length {
      every arm: Direction {
        drawing.mesh.has(edge_from(point, arm)) == (arm == heading or arm == heading.opposite())
      }
    }
  }
}

// In pixels. A diagonal is measured by its height.
spec fn distance(from: Point, to: Point) -> Int {
  if from.y == to.y {
    (to.x - from.x).abs() * (cell_width / 2)
  } else {
    (to.y - from.y).abs() * (cell_height / 2)
  }
}
