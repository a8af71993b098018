// Joins the short edges of a mesh into long strokes, as a pen would draw them.
part proofs/strokes

import ./geometry { Direction, Directions, Point }
import ./mesh { Edge, Mesh, edge_from, edges_are_two_way, one_if, segment_grows }

// `vertices` are only the ends and the turns. A closed stroke goes on from the last to the first.
pub data Stroke { vertices: List<Point>, is_closed: Bool }

pub fn join(mesh: Mesh) -> List<Stroke> {
  // Every edge of the mesh is drawn exactly once, and nothing else is drawn.
  claim every edge: Edge { times_drawn(result, edge) == one_if(mesh.has(edge)) }

  // No straight run is split: the mesh goes on past neither end of any segment.
  claim every stroke in result { has_whole_runs(mesh, stroke.path()) }

  var undrawn = copy mesh, joined = List<Stroke>()
  proof nothing_is_drawn_yet(mesh)
  for point, arms in mesh.points {
    invariant is_progress(mesh, undrawn, joined)
    invariant every done: Point {
      _rest.has(done) or loose_ends_are_drawn(mesh, undrawn, done, 8)
    }

    spec before = undrawn
    for index, arm in Direction.all {
      invariant is_progress(mesh, undrawn, joined), is_part_of(before, undrawn)
      invariant loose_ends_are_drawn(mesh, undrawn, point, index)

      if arms.has(arm) and exit(arms, arm) is none and undrawn.arms(point).has(arm) {
        add_stroke(mesh, edit undrawn, edit joined, point, arm)
      }
    }
  }

  // Only loops are left. Starting each at a turn keeps its straight runs whole.
  for point, arms in mesh.points {
    invariant is_progress(mesh, undrawn, joined), has_only_loops(mesh, undrawn)
    invariant every done: Point {
      _rest.has(done) or run_ends_are_drawn(mesh, undrawn, done, 8)
    }

    spec before = undrawn
    for index, arm in Direction.all {
      invariant is_progress(mesh, undrawn, joined), is_part_of(before, undrawn)
      invariant run_ends_are_drawn(mesh, undrawn, point, index)

      if ends_run(arms, arm) and undrawn.arms(point).has(arm) {
        add_stroke(mesh, edit undrawn, edit joined, point, arm)
      }
    }
  }

  prove every edge: Edge { not undrawn.has(edge) } by {
    every_run_has_an_end(mesh, undrawn, joined, edge)
  }

  joined
}

fn add_stroke(
  mesh: Mesh,
  edit undrawn: Mesh,
  edit joined: List<Stroke>,
  start: Point,
  heading: Direction,
) {
  proved require is_progress(mesh, undrawn, joined), can_start(mesh, undrawn, start, heading)
  claim is_progress(mesh, undrawn, joined), is_part_of(old undrawn, undrawn)
  claim not undrawn.has(edge_from(start, heading))

  joined.push(follow(mesh, edit undrawn, start, heading))
}

fn ends_run(arms: Directions, arm: Direction) -> Bool {
  arms.has(arm) and not arms.has(arm.opposite())
}

// The arm by which the pen leaves a point that it came to along `entry`, or none if it's lifted.
// It turns only where there's just one other run that ends there.
fn exit(arms: Directions, entry: Direction) -> Direction? {
  // The pen never stops or turns in the middle of a straight run, and never invents a stroke.
  claim if arms.has(entry.opposite()) { result == entry.opposite() }
  claim if result is some(arm) { arms.has(arm) and arm != entry }
  claim every arm: Direction {
    if arms.has(entry) { (result == arm) == are_paired(arms, entry, arm) }
  }

  if arms.has(entry.opposite()) { return entry.opposite() }
  [only] = Direction.all.filter(arm => arm != entry and ends_run(arms, arm)) else return none
  only
}

fn follow(mesh: Mesh, edit undrawn: Mesh, start: Point, first_heading: Direction) -> Stroke {
  proved require is_part_of(mesh, undrawn), has_whole_strokes(mesh, undrawn)
  proved require can_start(mesh, undrawn, start, first_heading)
  claim has_whole_strokes(mesh, undrawn), has_whole_runs(mesh, result.path())
  claim every edge: Edge {
    passes(result.path(), edge) + one_if(undrawn.has(edge)) == one_if((old undrawn).has(edge))
  }

  claim not undrawn.has(edge_from(start, first_heading))

  var vertices: List<Point> = [start], at = start, heading = first_heading
  spec var corner = start
  spec first = edge_from(start, first_heading)
  proof begin_stroke(mesh, undrawn, start, first_heading)
  loop {
    invariant vertices.size > 0 and vertices[0] == start and vertices[vertices.size - 1] == corner

    // Each finished segment is a whole run.
    invariant has_whole_runs(mesh, vertices)

    // The one that's underway began where its run does, and has gone straight.
    invariant not mesh.has(edge_from(corner, heading.opposite()))
      and (at == corner or edge_from(corner, heading).leads_to(at))

    // The next edge hasn't been drawn.
    invariant undrawn.has(edge_from(at, heading))
    invariant if undrawn.has(first) { edge_from(at, heading) == first }

    // The pen only erases.
    invariant is_part_of(old undrawn, undrawn)

    // It leaves no pair of arms half drawn, except where it started and where it is.
    invariant is_underway(mesh, undrawn, first, edge_from(at, heading))

    // What it has erased is exactly its path so far.
    invariant is_accounted_for(old undrawn, undrawn, vertices, corner, at)

    spec before = undrawn
    spec from = at
    spec drawn = edge_from(at, heading)
    undrawn.erase(at, heading)
    at = at.step(heading)
    back = heading.opposite()
    prove edge_from(at, back) == drawn.reversed()
    prove before.has(drawn.reversed())
      and (old undrawn).has(drawn.reversed())
      and mesh.has(drawn.reversed())
    proof one_step_further(old undrawn, before, undrawn, vertices, corner, from, heading, at)
    proof end_segment(mesh, old undrawn, undrawn, vertices, corner, heading, at)
    next = exit(mesh.arms(at), back) else {
      prove is_loose_end(mesh.arms(at), back)
      proof lift_pen(mesh, before, undrawn, start, first_heading, drawn, at, back)
      vertices.push(at)
      return Stroke { vertices, is_closed: false }
    }

    proof pass_through(mesh, before, undrawn, first, drawn, at, back, next)
    if at == start and next == first_heading { return Stroke { vertices, is_closed: true } }
    if next != heading {
      vertices.push(at)
      spec corner = at
    }

    heading = next
  }
}

// The points that the pen goes through.
pub spec fn Stroke.path(self) -> [Point] {
  if @is_closed and @vertices.size > 0 { @vertices + [@vertices[0]] } else { @vertices }
}

pub spec fn times_drawn(strokes: [Stroke], edge: Edge) -> Int {
  strokes.sum(stroke => passes(stroke.path(), edge))
}

// How many segments of a path lie along this edge.
pub spec fn passes(path: [Point], edge: Edge) -> Int {
  claim result >= 0

  if path.size < 2 { return 0 }
  last = path.size - 1
  passes(path[..last], edge) + one_if(edge.lies_between(path[last - 1], path[last]))
}

pub spec fn has_whole_runs(mesh: Mesh, path: [Point]) -> Bool {
  opaque
  every index in 1..path.size { is_whole_run(mesh, path[index - 1], path[index]) }
}

pub spec fn is_whole_run(mesh: Mesh, from: Point, to: Point) -> Bool {
  any heading: Direction {
    edge_from(from, heading).leads_to(to)
      and not mesh.has(edge_from(to, heading))
      and not mesh.has(edge_from(from, heading.opposite()))
  }
}
