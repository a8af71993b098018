// Turns a stroke into the data of SVG paths, with its corners rounded. It knows nothing of styles.
import math { pi }
import ./drawing { Drawing }
import ./geometry { Direction, Point }
import ./glyphs { Bend }
import ./mesh { edge_from }
import ./pixels { Pixel, cell_height, cell_width }
import ./strokes { Stroke }

pub fn path_data(drawing: Drawing, stroke: Stroke) -> Text {
  var pen = Pen {}
  for index, vertex in stroke.vertices {
    if curve_at(drawing, stroke, index) is some(curve) {
      pen.draw_curve(curve)
    } else {
      pen.go_to(Pixel.at(vertex))
    }
  }

  if stroke.is_closed { "{pen.commands} Z" } else { pen.commands }
}

// A wide curve reaches this many cells from its corner.
const max_cells_to_corner = Bend.wide.radius / cell_width

// The curve that has taken the place of all of a stroke that leaves the center of a cell, if any.
pub fn curve_over(drawing: Drawing, center: Point, arm: Direction) -> Curve? {
  back = arm.opposite()
  for cells in 1..=max_cells_to_corner {
    vertex = center.step(arm, 2 * cells)
    bend = drawing.bend(vertex) else continue
    [ahead] = drawing.mesh.arms(vertex).list().filter(other => other != back) else continue
    curve = Curve.around(drawing, vertex, bend, back, ahead)
    if curve.radius >= 2 * cells * pixels.step_length(arm) { return curve }
  }

  none
}

pub fn curve_at(drawing: Drawing, stroke: Stroke, index: Int) -> Curve? {
  count = stroke.vertices.size
  vertex = stroke.vertices[index]
  bend = try drawing.bend(vertex)
  back = vertex.direction_to(stroke.vertices[(index + count - 1) % count])
  ahead = vertex.direction_to(stroke.vertices[(index + 1) % count])
  Curve.around(drawing, vertex, bend, back, ahead)
}

// It leaves the line that goes `back` from `vertex` at `start`, and joins the other at `end`.
pub data Curve {
  start: Pixel,
  vertex: Point,
  end: Pixel,
  back: Direction,
  ahead: Direction,
  radius: Int,
}

fn Curve.around(
  drawing: Drawing,
  vertex: Point,
  bend: Bend,
  back: Direction,
  ahead: Direction,
) -> Curve {
  // Each end is on its line, and cuts off nothing that meets that line.
  claim stops_in_time(drawing, vertex, back, result.start)
  claim stops_in_time(drawing, vertex, ahead, result.end)

  radius = min(bend.radius, min(room(drawing, vertex, back), room(drawing, vertex, ahead)))
  corner = Pixel.at(vertex)
  Curve {
    start: corner.moved(back, radius),
    vertex,
    end: corner.moved(ahead, radius),
    back,
    ahead,
    radius,
  }
}

fn Curve.is_square(self) -> Bool { not @back.is_diagonal() and not @ahead.is_diagonal() }

// Enough to measure a parabola to a hundredth of a pixel.
const parabola_slices = 64

pub fn Curve.length(self) -> F64 {
  if @is_square() { return F64(@radius) * pi / 2.0 }
  corner = Pixel.at(@vertex)
  var speeds = 0.0
  for slice in 0..parabola_slices {
    t = (F64(slice) + 0.5) / F64(parabola_slices)
    across = F64(corner.x - @start.x) * (1.0 - t) + F64(@end.x - corner.x) * t
    down = F64(corner.y - @start.y) * (1.0 - t) + F64(@end.y - corner.y) * t
    speeds += 2.0 * across.hypot(down)
  }

  speeds / F64(parabola_slices)
}

// How many pixels of a line a curve may replace. It mustn't pass the next point where something
// meets the line, or that would be left hanging. If that point is a curve too, each gets half.
fn room(drawing: Drawing, corner: Point, heading: Direction) -> Int {
  claim result >= if heading.is_diagonal() { 2 } else { 1 }
  claim leaves_room(drawing, corner, heading, result)

  var steps = 1
  while drawing.only_passes_through(corner.step(heading, steps), heading) {
    invariant steps >= 1
    invariant is_plain_for(drawing, corner, heading, steps * pixels.step_length(heading))

    steps += 1
  }

  length = steps * pixels.step_length(heading)
  if drawing.bend(corner.step(heading, steps)) is none { length } else { length / 2 }
}

pub data Pen { commands: Text = "", at: Pixel? = none }

pub fn Pen.go_to(edit self, target: Pixel) {
  if @at == target { return }  // One curve may start where another ends.
  @commands.add(if @at is none { "M{target}" } else { " L{target}" })
  @at = target
}

// A square corner becomes a quarter of a circle, and any other a parabola.
pub fn Pen.draw_curve(edit self, curve: Curve) {
  @go_to(curve.start)
  if curve.is_square() {
    sweep = if curve.back == curve.ahead.turned(2) { 1 } else { 0 }
    @commands.add(" A{curve.radius},{curve.radius} 0 0 {sweep} {curve.end}")
  } else {
    @commands.add(" Q{Pixel.at(curve.vertex)} {curve.end}")
  }

  @at = curve.end
}

spec fn stops_in_time(drawing: Drawing, corner: Point, heading: Direction, end: Pixel) -> Bool {
  across = end.x - corner.x * (cell_width / 2)
  down = end.y - corner.y * (cell_height / 2)
  length = if heading.dy == 0 { across.abs() } else { down.abs() }
  across.sign() == heading.dx
    and down.sign() == heading.dy
    and (not heading.is_diagonal() or across.abs() * cell_height == down.abs() * cell_width)
    and leaves_room(drawing, corner, heading, length)
}

// A curve of this length passes no point where something meets its line, and goes at most halfway
// to a curve that's next on that line.
spec fn leaves_room(drawing: Drawing, corner: Point, heading: Direction, length: Int) -> Bool {
  is_plain_for(drawing, corner, heading, length) and every point: Point {
    if edge_from(corner, heading).leads_to(point)
        and drawing.bend(point) is not none
        and is_plain_for(drawing, corner, heading, distance(corner, point)) {
      2 * length <= distance(corner, point)
    }
  }
}

// Whether there's nothing but a straight line at each point that's nearer than `length`.
spec fn is_plain_for(drawing: Drawing, corner: Point, heading: Direction, length: Int) -> Bool {
  every point: Point {
    if edge_from(corner, heading).leads_to(point) and distance(corner, point) < length {
      every arm: Direction {
        drawing.mesh.has(edge_from(point, arm)) == (arm == heading or arm == heading.opposite())
      }
    }
  }
}

// In pixels. A diagonal is measured by its height.
spec fn distance(from: Point, to: Point) -> Int {
  if from.y == to.y {
    (to.x - from.x).abs() * (cell_width / 2)
  } else {
    (to.y - from.y).abs() * (cell_height / 2)
  }
}
