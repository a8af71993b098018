// The strokes of a drawing, as a graph. Each edge is one step long, and is recorded at both ends.
import ./geometry { Direction, Directions, Point }

pub type Mesh { pub readonly points: Map<Point, Directions> }

pub fn Mesh.new() -> Mesh { Mesh { points: Map() } }

// The directions in which strokes leave a point.
pub fn Mesh.arms(self, point: Point) -> Directions { @points.get(point) else Directions.of([]) }

// Drawing over an existing stroke changes nothing.
pub fn Mesh.draw(edit self, from: Point, heading: Direction, steps: Int = 1) {
  for step in 0..steps {
    @points.get_or_insert(from.step(heading, step), Directions.of([])).add(heading)
    @points.get_or_insert(from.step(heading, step + 1), Directions.of([])).add(heading.opposite())
  }
}

pub fn Mesh.erase(edit self, from: Point, heading: Direction) {
  if edit @points.get(from) is some(arms) { arms.remove(heading) }
  if edit @points.get(from.step(heading)) is some(arms) { arms.remove(heading.opposite()) }
}
