// Turns a stroke into the data of an SVG path, with its corners rounded.
import ./drawing { Drawing }
import ./geometry { Direction, Point }
import ./pixels { Pixel }
import ./strokes { Stroke }

pub fn path_data(drawing: Drawing, stroke: Stroke) -> Text {
  var commands = List<Text>()
  count = stroke.vertices.size
  for index, vertex in stroke.vertices {
    verb = if index == 0 { "M" } else { "L" }
    if drawing.bend(vertex) is some(bend) {
      back = vertex.direction_to(stroke.vertices[(index + count - 1) % count])
      ahead = vertex.direction_to(stroke.vertices[(index + 1) % count])
      radius = min(bend.radius, min(room(drawing, vertex, back), room(drawing, vertex, ahead)))
      corner = Pixel.at(vertex)
      commands.push("{verb}{corner.moved(back, radius)} {curve(corner, back, ahead, radius)}")
    } else {
      commands.push("{verb}{Pixel.at(vertex)}")
    }
  }

  if stroke.is_closed { commands.push("Z") }
  commands.join(" ")
}

// How many pixels of a line a curve may replace. It mustn't pass the next point where something
// meets the line, or that would be left hanging. If that point is a curve too, each gets half.
fn room(drawing: Drawing, corner: Point, heading: Direction) -> Int {
  var steps = 1
  while drawing.only_passes_through(corner.step(heading, steps), heading) { steps += 1 }
  length = steps * pixels.step_length(heading)
  if drawing.bend(corner.step(heading, steps)) is none { length } else { length / 2 }
}

// A square corner becomes a quarter of a circle, and any other a parabola.
fn curve(corner: Pixel, back: Direction, ahead: Direction, radius: Int) -> Text {
  end = corner.moved(ahead, radius)
  if back.is_diagonal() or ahead.is_diagonal() { return "Q{corner} {end}" }
  sweep = if back == ahead.turned(2) { 1 } else { 0 }
  "A{radius},{radius} 0 0 {sweep} {end}"
}
