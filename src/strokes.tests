import ./helpers { Small, mesh_of, show }

fn joined(lines: [(Int, Int, Direction, Int)]) -> List<Text> { join(mesh_of(lines)).map(show) }

test "pieces of a line become one segment, in any order" {
  expect joined([(2, 0, :east, 2), (0, 0, :east, 3), (6, 0, :west, 2)]) == ["0,0 6,0"]
}

test "a stroke goes on around a corner" {
  expect joined([(0, 0, :east, 4), (4, 0, :south, 2)]) == ["0,0 4,0 4,2"]
}

test "a junction doesn't split the line that passes through it" {
  expect joined([(0, 2, :east, 4), (2, 2, :south, 2)]) == ["0,2 4,2", "2,2 2,4"]
  expect joined([(0, 2, :east, 4), (2, 0, :south, 4)]) == ["0,2 4,2", "2,0 2,4"]
}

test "a loop is closed, and starts at a corner" {
  expect joined([(1, 0, :east, 1), (2, 0, :south, 2), (2, 2, :north_west, 2), (0, 0, :east, 1)])
    == ["0,0 2,0 2,2 closed"]
}

test "the segments are exactly the longest straight runs" (
  lines: List<(Small, Small, Direction, Small)>,
) {
  drawn = mesh_of(lines.map(((x, y, heading, steps)) => (Int(x), Int(y), heading, Int(steps))))

  // Both lists have each run twice, once from each end.
  var runs = List<(Int, Int, Int, Int)>(), segments = List<(Int, Int, Int, Int)>()
  for from, arms in drawn.points {
    for heading in arms.list() {
      if drawn.arms(from.step(heading, -1)).has(heading) { continue }
      var to = from
      while drawn.arms(to).has(heading) { to = to.step(heading) }
      runs.push((from.x, from.y, to.x, to.y))
    }
  }

  for stroke in join(drawn) {
    for index, from in stroke.vertices {
      if index + 1 == stroke.vertices.size and not stroke.is_closed { break }
      to = stroke.vertices[(index + 1) % stroke.vertices.size]
      segments.extend([(from.x, from.y, to.x, to.y), (to.x, to.y, from.x, from.y)])
    }
  }

  expect segments.sorted() == runs.sorted()
}
