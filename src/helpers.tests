import ./geometry { Direction, Point }
import ./mesh { Mesh }
import ./strokes { Stroke }

// The range is small so that generated lines often cross and close.
pub type Small = Int where 0 <= it <= 3

// Each line is an x, a y, a heading and a number of steps.
pub fn mesh_of(lines: [(Int, Int, Direction, Int)]) -> Mesh {
  var drawn = Mesh()
  for (x, y, heading, steps) in lines { drawn.draw(Point { x, y }, heading, steps) }
  drawn
}

// An open stroke is the same from either end, so it's shown from the left or the top.
pub fn show(stroke: Stroke) -> Text {
  forward = stroke.vertices.map(point => (point.x, point.y))
  backward = forward.reversed()
  ordered = if stroke.is_closed or forward <= backward { forward } else { backward }
  points = ordered.map(((x, y)) => "{x},{y}").join(" ")
  if stroke.is_closed { "{points} closed" } else { points }
}
