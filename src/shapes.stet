// Finds the closed shapes of a drawing. Edges only cross at points of the mesh, so it's a planar
// graph, and the shapes are its bounded faces.
import ./drawing { Drawing }
import ./geometry { Direction, Directions, Point }
import ./mesh { Mesh }
import ./strokes { Stroke }

// The outline of each region that strokes enclose. A shape inside another lies on top of it.
pub fn find(drawing: Drawing) -> List<Stroke> { faces(walls_of(drawing)) }

// An arrow is a route and not a wall, so the loop of a flowchart isn't a shape.
pub fn walls_of(drawing: Drawing) -> Mesh {
  var walls = copy drawing.mesh
  for arrowhead in drawing.arrowheads {
    walls.erase(arrowhead.center, arrowhead.heading)
    for shaft in arrowhead.shafts { walls.erase(arrowhead.center, shaft) }
  }

  walls
}

fn faces(walls: Mesh) -> List<Stroke> {
  var found = List<Stroke>()
  each_outline(walls, walls.points, ring => {
    found.push(Stroke { vertices: turns(ring), is_closed: true })
  })

  found
}

// Visits each shape once, with all the points of its outline in clockwise order. It may skip those
// that none of the edges in `starts` runs along.
pub fn each_outline(walls: Mesh, starts: Map<Point, Directions>, visit: fn([Point])) {
  var unwalked = copy walls.points
  for start, arms in starts {
    for heading in arms.list() {
      if not (unwalked.get(start) is some(left) and left.has(heading)) { continue }
      for ring in simple_loops(walk_boundary(walls, edit unwalked, start, heading)) {
        if is_clockwise(ring) { visit(ring) }
      }
    }
  }
}

// Walks with a face on the right until it's back. That's clockwise inside a shape, and
// counterclockwise around the outside of one.
fn walk_boundary(
  walls: Mesh,
  edit unwalked: Map<Point, Directions>,
  start: Point,
  first_heading: Direction,
) -> List<Point> {
  var walk: List<Point> = [start], at = start, heading = first_heading
  loop {
    edit left = unwalked.get(at) else panic("the walk stays on the mesh")
    left.remove(heading)
    at = at.step(heading)
    walk.push(at)
    heading = sharpest_right(walls.arms(at), heading)
    if at == start and heading == first_heading { return walk }
  }
}

// At a dead end, this turns back.
fn sharpest_right(arms: Directions, heading: Direction) -> Direction {
  for eighths in reverse -3..4 {
    if arms.has(heading.turned(eighths)) { return heading.turned(eighths) }
  }

  heading.opposite()
}

// Splits a closed walk wherever it comes back to a point. A line that sticks into a shape is walked
// there and back, and so falls away as loops with no area.
fn simple_loops(walk: [Point]) -> List<List<Point>> {
  var loops = List<List<Point>>(), trail = List<Point>(), positions = Map<Point, Int>()
  for point in walk {
    if positions.get(point) is some(position) {
      ring = trail.split_off(position)
      for passed in ring { _ = positions.swap_remove(passed) }
      if ring.size > 2 { loops.push(ring) }
    }

    positions[point] = trail.size
    trail.push(point)
  }

  loops
}

// By the shoelace formula, where y grows downward.
fn is_clockwise(ring: [Point]) -> Bool {
  var doubled_area = 0
  for index, from in ring {
    to = ring[(index + 1) % ring.size]
    doubled_area += from.x * to.y - to.x * from.y
  }

  doubled_area > 0
}

fn turns(ring: [Point]) -> List<Point> {
  var vertices = List<Point>()
  for index, point in ring {
    previous = ring[(index + ring.size - 1) % ring.size]
    next = ring[(index + 1) % ring.size]
    if previous.direction_to(point) != point.direction_to(next) { vertices.push(point) }
  }

  vertices
}
