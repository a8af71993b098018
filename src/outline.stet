// Turns a stroke into the data of an SVG path, with its corners rounded.
import ./drawing { Drawing }
import ./geometry { Direction, Point }
import ./glyphs { Bend }
import ./mesh { edge_from }
import ./pixels { Pixel, cell_height, cell_width }
import ./strokes { Stroke }

pub fn path_data(drawing: Drawing, stroke: Stroke) -> Text {
  var pen = Pen {}
  count = stroke.vertices.size
  for index, vertex in stroke.vertices {
    if drawing.bend(vertex) is some(bend) {
      back = vertex.direction_to(stroke.vertices[(index + count - 1) % count])
      ahead = vertex.direction_to(stroke.vertices[(index + 1) % count])
      pen.draw_curve(Curve.around(drawing, vertex, bend, back, ahead))
    } else {
      pen.go_to(Pixel.at(vertex))
    }
  }

  if stroke.is_closed { "{pen.commands} Z" } else { pen.commands }
}

// It leaves the line that goes `back` from its corner at `start`, and joins the other at `end`.
type Curve {
  start: Pixel,
  corner: Pixel,
  end: Pixel,
  back: Direction,
  ahead: Direction,
  radius: Int,
}

fn Curve.around(
  drawing: Drawing,
  vertex: Point,
  bend: Bend,
  back: Direction,
  ahead: Direction,
) -> Curve {
  // Each end is on its line, and cuts off nothing that meets that line.
  claim stops_in_time(drawing, vertex, back, result.start)
  claim stops_in_time(drawing, vertex, ahead, result.end)

  radius = min(bend.radius, min(room(drawing, vertex, back), room(drawing, vertex, ahead)))
  corner = Pixel.at(vertex)
  Curve {
    start: corner.moved(back, radius),
    corner,
    end: corner.moved(ahead, radius),
    back,
    ahead,
    radius,
  }
}

// How many pixels of a line a curve may replace. It mustn't pass the next point where something
// meets the line, or that would be left hanging. If that point is a curve too, each gets half.
fn room(drawing: Drawing, corner: Point, heading: Direction) -> Int {
  claim result >= if heading.is_diagonal() { 2 } else { 1 }
  claim leaves_room(drawing, corner, heading, result)

  var steps = 1
  while drawing.only_passes_through(corner.step(heading, steps), heading) {
    invariant steps >= 1
    invariant is_plain_for(drawing, corner, heading, steps * pixels.step_length(heading))

    steps += 1
  }

  length = steps * pixels.step_length(heading)
  if drawing.bend(corner.step(heading, steps)) is none { length } else { length / 2 }
}

type Pen { commands: Text = "", at: Pixel? = none }

fn Pen.go_to(edit self, target: Pixel) {
  if @at == target { return }  // One curve may start where another ends.
  @commands.add(if @at is none { "M{target}" } else { " L{target}" })
  @at = target
}

// A square corner becomes a quarter of a circle, and any other a parabola.
fn Pen.draw_curve(edit self, curve: Curve) {
  @go_to(curve.start)
  if curve.back.is_diagonal() or curve.ahead.is_diagonal() {
    @commands.add(" Q{curve.corner} {curve.end}")
  } else {
    sweep = if curve.back == curve.ahead.turned(2) { 1 } else { 0 }
    @commands.add(" A{curve.radius},{curve.radius} 0 0 {sweep} {curve.end}")
  }

  @at = curve.end
}

spec fn stops_in_time(drawing: Drawing, corner: Point, heading: Direction, end: Pixel) -> Bool {
  across = end.x - corner.x * (cell_width / 2)
  down = end.y - corner.y * (cell_height / 2)
  length = if heading.dy == 0 { across.abs() } else { down.abs() }
  across.sign() == heading.dx
    and down.sign() == heading.dy
    and (not heading.is_diagonal() or across.abs() * cell_height == down.abs() * cell_width)
    and leaves_room(drawing, corner, heading, length)
}

// A curve of this length passes no point where something meets its line, and goes at most halfway
// to a curve that's next on that line.
spec fn leaves_room(drawing: Drawing, corner: Point, heading: Direction, length: Int) -> Bool {
  is_plain_for(drawing, corner, heading, length) and every point: Point {
    if edge_from(corner, heading).leads_to(point)
        and drawing.bend(point) is not none
        and is_plain_for(drawing, corner, heading, distance(corner, point)) {
      2 * length <= distance(corner, point)
    }
  }
}

// Whether there's nothing but a straight line at each point that's nearer than `length`.
spec fn is_plain_for(drawing: Drawing, corner: Point, heading: Direction, length: Int) -> Bool {
  every point: Point {
    if edge_from(corner, heading).leads_to(point) and distance(corner, point) < length {
      every arm: Direction {
        drawing.mesh.has(edge_from(point, arm)) == (arm == heading or arm == heading.opposite())
      }
    }
  }
}

// In pixels. A diagonal is measured by its height.
spec fn distance(from: Point, to: Point) -> Int {
  if from.y == to.y {
    (to.x - from.x).abs() * (cell_width / 2)
  } else {
    (to.y - from.y).abs() * (cell_height / 2)
  }
}
