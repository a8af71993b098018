// Turns a stroke into the data of an SVG path, with its corners rounded.
import ./drawing { Drawing }
import ./geometry { Direction, Point }
import ./pixels { Pixel }
import ./strokes { Stroke }

pub fn path_data(drawing: Drawing, stroke: Stroke) -> Text {
  var pen = Pen {}
  count = stroke.vertices.size
  for index, vertex in stroke.vertices {
    corner = Pixel.at(vertex)
    if drawing.bend(vertex) is some(bend) {
      back = vertex.direction_to(stroke.vertices[(index + count - 1) % count])
      ahead = vertex.direction_to(stroke.vertices[(index + 1) % count])
      radius = min(bend.radius, min(room(drawing, vertex, back), room(drawing, vertex, ahead)))
      pen.go_to(corner.moved(back, radius))
      pen.curve_around(corner, back, ahead, radius)
    } else {
      pen.go_to(corner)
    }
  }

  if stroke.is_closed { "{pen.commands} Z" } else { pen.commands }
}

// How many pixels of a line a curve may replace. It mustn't pass the next point where something
// meets the line, or that would be left hanging. If that point is a curve too, each gets half.
fn room(drawing: Drawing, corner: Point, heading: Direction) -> Int {
  var steps = 1
  while drawing.only_passes_through(corner.step(heading, steps), heading) { steps += 1 }
  length = steps * pixels.step_length(heading)
  if drawing.bend(corner.step(heading, steps)) is none { length } else { length / 2 }
}

type Pen { commands: Text = "", at: Pixel? = none }

fn Pen.go_to(edit self, target: Pixel) {
  if @at == target { return }  // One curve may start where another ends.
  @commands.add(if @at is none { "M{target}" } else { " L{target}" })
  @at = target
}

// A square corner becomes a quarter of a circle, and any other a parabola.
fn Pen.curve_around(edit self, corner: Pixel, back: Direction, ahead: Direction, radius: Int) {
  end = corner.moved(ahead, radius)
  if back.is_diagonal() or ahead.is_diagonal() {
    @commands.add(" Q{corner} {end}")
  } else {
    sweep = if back == ahead.turned(2) { 1 } else { 0 }
    @commands.add(" A{radius},{radius} 0 0 {sweep} {end}")
  }

  @at = end
}
