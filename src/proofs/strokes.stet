// Why `join` draws each edge once. At each point the arms are paired, so that the pen that comes in
// by one leaves by the other. Between strokes, both of a pair are drawn or neither is, so the pen
// never comes to an edge that it has already drawn.
part of strokes

spec fn are_paired(arms: Directions, first: Direction, second: Direction) -> Bool {
  opaque
  arms.has(first)
    and arms.has(second)
    and first != second
    and (second == first.opposite()
      or every arm: Direction { ends_run(arms, arm) == (arm == first or arm == second) })
}

proof fn pairs_are_mutual(arms: Directions, first: Direction, second: Direction) {
  about are_paired(arms, first, second)
  claim are_paired(arms, first, second) == are_paired(arms, second, first)
}

spec fn is_loose_end(arms: Directions, arm: Direction) -> Bool {
  arms.has(arm) and every other: Direction { not are_paired(arms, arm, other) }
}

spec fn is_part_of(whole: Mesh, part: Mesh) -> Bool {
  every edge: Edge {
    if part.has(edge) { whole.has(edge) }
  }
}

// These two look at the first `count` of the 8 directions.
spec fn loose_ends_are_drawn(mesh: Mesh, undrawn: Mesh, point: Point, count: Int) -> Bool {
  every arm: Direction {
    if Int(arm) < count and is_loose_end(mesh.arms(point), arm) {
      not undrawn.has(edge_from(point, arm))
    }
  }
}

spec fn run_ends_are_drawn(mesh: Mesh, undrawn: Mesh, point: Point, count: Int) -> Bool {
  every arm: Direction {
    if Int(arm) < count and ends_run(mesh.arms(point), arm) {
      not undrawn.has(edge_from(point, arm))
    }
  }
}

spec fn has_only_loops(mesh: Mesh, undrawn: Mesh) -> Bool {
  every point: Point { loose_ends_are_drawn(mesh, undrawn, point, 8) }
}

spec fn can_start(mesh: Mesh, undrawn: Mesh, start: Point, heading: Direction) -> Bool {
  undrawn.has(edge_from(start, heading))
    and ends_run(mesh.arms(start), heading)
    and (is_loose_end(mesh.arms(start), heading) or has_only_loops(mesh, undrawn))
}

// What holds between strokes.
spec fn is_progress(mesh: Mesh, undrawn: Mesh, joined: [Stroke]) -> Bool {
  opaque
  is_part_of(mesh, undrawn)
    and has_whole_strokes(mesh, undrawn)
    and (every stroke in joined { has_whole_runs(mesh, stroke.path()) })
    and every edge: Edge {
      times_drawn(joined, edge) + one_if(undrawn.has(edge)) == one_if(mesh.has(edge))
    }
}

spec fn has_whole_strokes(mesh: Mesh, undrawn: Mesh) -> Bool {
  opaque
  every point: Point {
    every first: Direction {
      every second: Direction {
        if are_paired(mesh.arms(point), first, second) {
          undrawn.has(edge_from(point, first)) == undrawn.has(edge_from(point, second))
        }
      }
    }
  }
}

// The same, partway through a stroke that began with `first`, and goes on with `next`.
spec fn is_underway(mesh: Mesh, undrawn: Mesh, first: Edge, next: Edge) -> Bool {
  opaque
  every point: Point {
    every one: Direction {
      every other: Direction {
        if are_paired(mesh.arms(point), one, other) {
          is_waiting(undrawn, first, next, edge_from(point, one))
            == is_waiting(undrawn, first, next, edge_from(point, other))
        }
      }
    }
  }
}

spec fn is_waiting(undrawn: Mesh, first: Edge, next: Edge, edge: Edge) -> Bool {
  edge == first or (undrawn.has(edge) and edge != next)
}

// What's gone from `undrawn` is the path so far, and the segment from its last corner to the pen.
spec fn is_accounted_for(
  at_start: Mesh,
  undrawn: Mesh,
  path: [Point],
  corner: Point,
  pen: Point,
) -> Bool {
  opaque
  every edge: Edge {
    passes(path, edge) + one_if(edge.lies_between(corner, pen)) + one_if(undrawn.has(edge))
      == one_if(at_start.has(edge))
  }
}

spec fn is_erased(before: Mesh, after: Mesh, erased: Edge) -> Bool {
  every edge: Edge {
    after.has(edge) == (before.has(edge) and not edge.is_same(erased))
  }
}

proof fn nothing_is_drawn_yet(mesh: Mesh) { claim is_progress(mesh, mesh, []) }

proof fn begin_stroke(mesh: Mesh, undrawn: Mesh, start: Point, heading: Direction) {
  require has_whole_strokes(mesh, undrawn), undrawn.has(edge_from(start, heading))
  claim is_underway(mesh, undrawn, edge_from(start, heading), edge_from(start, heading))
  claim is_accounted_for(undrawn, undrawn, [start], start, start), has_whole_runs(mesh, [start])
}

proof fn one_step_further(
  at_start: Mesh,
  before: Mesh,
  after: Mesh,
  path: [Point],
  corner: Point,
  from: Point,
  heading: Direction,
  to: Point,
) {
  require is_accounted_for(at_start, before, path, corner, from)
  require before.has(edge_from(from, heading)), is_erased(before, after, edge_from(from, heading))
  require from == corner or edge_from(corner, heading).leads_to(from)
  require edge_from(to, heading) == edge_from(from, heading).next()
  claim is_accounted_for(at_start, after, path, corner, to)
  claim edge_from(corner, heading).leads_to(to)

  prove every edge: Edge {
    passes(path, edge) + one_if(edge.lies_between(corner, to)) + one_if(after.has(edge))
      == one_if(at_start.has(edge))
  } by {
    segment_grows(corner, from, heading, to, edge)
  }
}

proof fn end_segment(
  mesh: Mesh,
  at_start: Mesh,
  undrawn: Mesh,
  path: [Point],
  corner: Point,
  heading: Direction,
  pen: Point,
) {
  require path.size > 0 and path[path.size - 1] == corner, has_whole_runs(mesh, path)
  require is_accounted_for(at_start, undrawn, path, corner, pen)
  require edge_from(corner, heading).leads_to(pen),
    not mesh.has(edge_from(corner, heading.opposite()))
  claim if not mesh.has(edge_from(pen, heading)) { has_whole_runs(mesh, path + [pen]) }
  claim every edge: Edge {
    passes(path + [pen], edge) + one_if(undrawn.has(edge)) == one_if(at_start.has(edge))
  }

  claim is_accounted_for(at_start, undrawn, path + [pen], pen, pen)
}

proof fn lift_pen(
  mesh: Mesh,
  before: Mesh,
  after: Mesh,
  start: Point,
  first_heading: Direction,
  drawn: Edge,
  at: Point,
  entry: Direction,
) {
  require is_underway(mesh, before, edge_from(start, first_heading), drawn),
    is_erased(before, after, drawn)
  require edge_from(at, entry) == drawn.reversed()
  require not after.has(edge_from(start, first_heading))
  require is_loose_end(mesh.arms(start), first_heading), is_loose_end(mesh.arms(at), entry)
  claim has_whole_strokes(mesh, after)

  prove every point: Point {
    every one: Direction {
      every other: Direction {
        if are_paired(mesh.arms(point), one, other) {
          after.has(edge_from(point, one)) == after.has(edge_from(point, other))
        }
      }
    }
  }
}

proof fn pass_through(
  mesh: Mesh,
  before: Mesh,
  after: Mesh,
  first: Edge,
  drawn: Edge,
  at: Point,
  entry: Direction,
  next: Direction,
) {
  require is_underway(mesh, before, first, drawn), is_erased(before, after, drawn)
  require edge_from(at, entry) == drawn.reversed(), before.has(edge_from(at, entry))
  require if before.has(first) { drawn == first }
  require are_paired(mesh.arms(at), entry, next)
  claim if edge_from(at, next) == first {
    has_whole_strokes(mesh, after)
  } else {
    after.has(edge_from(at, next)) and is_underway(mesh, after, first, edge_from(at, next))
  }

  prove is_waiting(before, first, drawn, edge_from(at, next))
  prove every one: Direction {
    every other: Direction {
      if are_paired(mesh.arms(at), one, other) {
        (one == entry or one == next) == (other == entry or other == next)
      }
    }
  }
}

// An undrawn edge would have an undrawn one ahead of it, and so on without end.
proof fn every_run_has_an_end(mesh: Mesh, undrawn: Mesh, joined: [Stroke], edge: Edge) {
  require is_progress(mesh, undrawn, joined)
  require every point: Point { run_ends_are_drawn(mesh, undrawn, point, 8) }
  claim not undrawn.has(edge)
  decreases steps_left(edge)

  if undrawn.has(edge) {
    edges_are_two_way(undrawn, edge)
    point = Point { x: edge.next().x, y: edge.next().y }
    prove edge.reversed() == edge_from(point, edge.heading.opposite())
    prove are_paired(mesh.arms(point), edge.heading.opposite(), edge.heading)
    prove undrawn.has(edge_from(point, edge.heading))
    every_run_has_an_end(mesh, undrawn, joined, edge.next())
  }
}

spec fn steps_left(edge: Edge) -> Int {
  max((1 << 65) - edge.x * edge.heading.dx - edge.y * edge.heading.dy, 0)
}
