import graph
import ./dashes
import ./grid { Grid }
import ./helpers { Small, mesh_of, show }

fn shapes_of(rows: [Str]) -> List<Text> {
  find(Drawing.of(Grid.parse(rows.join("\n")))).map(show).sorted()
}

test "a box is a shape, unless it has a gap" {
  expect shapes_of(["+---+", "|   |", "+---+"]) == ["1,1 1,5 9,5 9,1 closed"]
  expect shapes_of(["+- -+", "|   |", "+---+"]).is_empty()
}

test "a gap beside a wide curve is a gap too" {
  expect shapes_of([".--- .--.", "|   |    |", "'--- '--'"]) == ["9,1 9,5 19,5 19,1 closed"]
}

test "each cell of a table is a shape" {
  expect shapes_of(["+-+-+", "+-+-+"]) == ["1,1 1,3 5,3 5,1 closed", "5,1 5,3 9,3 9,1 closed"]
}

test "lines that stick into a shape or out of it aren't part of its outline" {
  expect shapes_of(["+---+", "+-- +--", "+---+"]) == ["1,1 1,5 9,5 9,1 closed"]
}

test "a loop that an arrow closes isn't a shape" {
  expect shapes_of(["+-->+", "|   |", "+---+"]).is_empty()
}

test "an arrowhead in a wall doesn't open the shape" {
  expect shapes_of(["  |", "+-v-+", "+---+"]) == ["1,3 1,5 9,5 9,3 closed"]
}

test "there are as many shapes as Euler's formula says" (
  lines: List<(Small, Small, Direction, Small)>,
) {
  // As in a drawing, lines run between the centers of cells, so diagonals cross at a point.
  walls = mesh_of(lines.map(((x, y, heading, cells)) => (2 * x + 1, 2 * y + 1, heading, 2 * cells)))
  var seen = Set<Point>(), components = 0
  for point, _ in walls.points {
    if seen.has(point) { continue }
    components += 1
    seen.add_all(graph.reachable([point], at => walls.arms(at).list().map(arm => at.step(arm))))
  }

  edges = walls.points.values().sum(arms => arms.count()) / 2
  expect faces(walls).size == edges - walls.points.size + components
}

test "dashed lines close a shape" {
  reading = dashes.read(
    Grid.parse(each("+ - - - +\n:       :\n+ - - - +", ".........\n:       :\n:.......:"))
  )
  expect find(reading.drawing).map(show) == ["1,1 1,5 17,5 17,1 closed"]
}
