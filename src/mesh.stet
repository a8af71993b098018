// The strokes of a drawing, as a graph. Each edge is one step long, and is recorded at both ends.
import ./geometry { Direction, Directions, Place, Point }

pub type Mesh { pub readonly points: Map<Point, Directions> }
  claim is_two_way(@points)

// One step from a point, for claims to talk about. Unlike a Point's, its numbers can't overflow.
pub spec data Edge { x: Int, y: Int, heading: Direction }

pub spec fn edge_from(point: Point, heading: Direction) -> Edge {
  Edge { x: point.x, y: point.y, heading }
}

// The edge that goes straight on from this one.
pub spec fn Edge.next(self) -> Edge {
  Edge { x: @x + @heading.dx, y: @y + @heading.dy, heading: @heading }
}

// The same edge, from its other end.
pub spec fn Edge.reversed(self) -> Edge { Edge { ..@next(), heading: @heading.opposite() } }

pub spec fn Edge.is_same(self, other: Edge) -> Bool { self == other or self == other.reversed() }

// Whether going straight on from the start of this edge reaches a point, in one step or more.
pub spec fn Edge.leads_to(self, point: Point) -> Bool {
  opaque
  across = point.x - @x
  down = point.y - @y
  across.sign() == @heading.dx
    and down.sign() == @heading.dy
    and (across == 0 or down == 0 or across == down or across == -down)
}

pub spec fn Edge.lies_between(self, one: Point, other: Point) -> Bool {
  (@leads_to(one) and @reversed().leads_to(other))
    or (@leads_to(other) and @reversed().leads_to(one))
}

// Whether the middle of this edge is inside a cell, and not on its border.
pub spec fn Edge.is_inside(self, place: Place) -> Bool {
  4 * place.column < @x + @next().x < 4 * place.column + 4
    and 4 * place.row < @y + @next().y < 4 * place.row + 4
}

pub spec fn Mesh.has(self, edge: Edge) -> Bool { is_recorded(@points, edge) }

spec fn is_recorded(points: Map<Point, Directions>, edge: Edge) -> Bool {
  Int.min_value() <= edge.x <= Int.max_value()
    and Int.min_value() <= edge.y <= Int.max_value()
    and points.get(Point { x: edge.x, y: edge.y }) is some(arms)
    and arms.has(edge.heading)
}

spec fn is_two_way(points: Map<Point, Directions>) -> Bool {
  opaque
  every edge: Edge {
    is_recorded(points, edge) == is_recorded(points, edge.reversed())
  }
}

pub proof fn edges_are_two_way(mesh: Mesh, edge: Edge) {
  claim mesh.has(edge) == mesh.has(edge.reversed())
}

pub spec fn one_if(condition: Bool) -> Int {
  if condition { 1 } else { 0 }
}

pub proof fn segment_grows(corner: Point, from: Point, heading: Direction, to: Point, edge: Edge) {
  require from == corner or edge_from(corner, heading).leads_to(from)
  require edge_from(to, heading) == edge_from(from, heading).next()
  claim one_if(edge.lies_between(corner, to))
    == one_if(edge.lies_between(corner, from)) + one_if(edge.is_same(edge_from(from, heading)))
}

pub fn Mesh.new() -> Mesh {
  claim every edge: Edge { not result.has(edge) }

  Mesh { points: Map() }
}

// The directions in which strokes leave a point.
pub fn Mesh.arms(self, point: Point) -> Directions {
  claim every arm: Direction { result.has(arm) == @has(edge_from(point, arm)) }

  @points.get(point) else Directions.of([])
}

// Drawing over an existing stroke changes nothing.
pub fn Mesh.draw(edit self, from: Point, heading: Direction, steps: Int) {
  require steps >= 0
  claim every edge: Edge {
    @has(edge) == ((old self).has(edge) or edge.lies_between(from, from.step(heading, steps)))
  }

  var at = from
  for step in 0..steps {
    invariant at.x == from.x + heading.dx * step and at.y == from.y + heading.dy * step

    @draw_edge(at, heading)
    next = at.step(heading)
    prove every edge: Edge {
      @has(edge) == ((old self).has(edge) or edge.lies_between(from, next))
    } by {
      segment_grows(from, at, heading, next, edge)
    }

    at = next
  }
}

pub fn Mesh.draw_edge(edit self, from: Point, heading: Direction) {
  claim every edge: Edge {
    @has(edge) == ((old self).has(edge) or edge.is_same(edge_from(from, heading)))
  }

  record(edit @points, from, heading)
  record(edit @points, from.step(heading), heading.opposite())
}

pub fn Mesh.erase(edit self, from: Point, heading: Direction) {
  claim every edge: Edge {
    @has(edge) == ((old self).has(edge) and not edge.is_same(edge_from(from, heading)))
  }

  forget(edit @points, from, heading)
  forget(edit @points, from.step(heading), heading.opposite())
}

fn record(edit points: Map<Point, Directions>, point: Point, arm: Direction) {
  claim every edge: Edge {
    is_recorded(points, edge) == (is_recorded(old points, edge) or edge == edge_from(point, arm))
  }

  points.get_or_insert(point, Directions.of([])).add(arm)
}

fn forget(edit points: Map<Point, Directions>, point: Point, arm: Direction) {
  claim every edge: Edge {
    is_recorded(points, edge) == (is_recorded(old points, edge) and edge != edge_from(point, arm))
  }

  if edit points.get(point) is some(arms) { arms.remove(arm) }
}
