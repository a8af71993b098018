// Joins the short edges of a mesh into long strokes, as a pen would draw them.
import ./geometry { Direction, Directions, Point }
import ./mesh { Mesh }

// `vertices` are only the ends and the turns. A closed stroke goes on from the last to the first.
pub data Stroke { vertices: List<Point>, is_closed: Bool }

// Every edge of the mesh is in exactly one of the strokes.
pub fn join(mesh: Mesh) -> List<Stroke> {
  var undrawn = copy mesh, joined = List<Stroke>()
  for point, arms in mesh.points {
    for arm in Direction.all {
      if arms.has(arm) and exit(arms, arm) is none and undrawn.arms(point).has(arm) {
        joined.push(follow(mesh, edit undrawn, point, arm))
      }
    }
  }

  // Only loops are left. Starting each at a turn keeps its straight runs whole.
  for point, arms in mesh.points {
    for arm in Direction.all {
      if ends_run(arms, arm) and undrawn.arms(point).has(arm) {
        joined.push(follow(mesh, edit undrawn, point, arm))
      }
    }
  }

  joined
}

fn ends_run(arms: Directions, arm: Direction) -> Bool {
  arms.has(arm) and not arms.has(arm.opposite())
}

// The arm by which the pen leaves a point that it came to along `entry`, or none if it's lifted.
// It turns only where there's just one other run that ends there.
fn exit(arms: Directions, entry: Direction) -> Direction? {
  // The pen never stops or turns in the middle of a straight run, and never invents a stroke.
  claim if arms.has(entry.opposite()) { result == entry.opposite() }
  claim if result is some(arm) { arms.has(arm) and arm != entry }

  if arms.has(entry.opposite()) { return entry.opposite() }
  [only] = Direction.all.filter(arm => arm != entry and ends_run(arms, arm)) else return none
  only
}

fn follow(mesh: Mesh, edit undrawn: Mesh, start: Point, first_heading: Direction) -> Stroke {
  var vertices: List<Point> = [start], at = start, heading = first_heading
  loop {
    undrawn.erase(at, heading)
    at = at.step(heading)
    next = exit(mesh.arms(at), heading.opposite()) else {
      vertices.push(at)
      return Stroke { vertices, is_closed: false }
    }

    if at == start and next == first_heading { return Stroke { vertices, is_closed: true } }
    if next != heading { vertices.push(at) }
    heading = next
  }
}
