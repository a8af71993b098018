import ./geometry { Direction, Point }
import ./mesh { Mesh }
import ./strokes { Stroke }

// The range is small so that generated lines often cross and close.
pub type Small = Int where 0 <= it <= 3

// Each line is an x, a y, a heading and a number of steps.
pub fn mesh_of(lines: [(Int, Int, Direction, Int)]) -> Mesh {
  var drawn = Mesh()
  for (x, y, heading, steps) in lines { drawn.draw(Point { x, y }, heading, steps) }
  drawn
}

// A stroke is the same in either direction, and a closed one from any start. This picks the first
// of those orders, by x and then by y.
pub fn show(stroke: Stroke) -> Text {
  points = stroke.vertices.map(point => (point.x, point.y))
  var orders = List<List<(Int, Int)>>()
  for start in 0..(if stroke.is_closed { points.size } else { 1 }) {
    rotated = points[start..] + points[..start]
    orders.extend([rotated, rotated.reversed()])
  }

  shown = orders.sorted()[0].map(((x, y)) => "{x},{y}").join(" ")
  if stroke.is_closed { "{shown} closed" } else { shown }
}
