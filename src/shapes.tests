import graph
import ./dashes
import ./grid { Grid }
import ./helpers { Small, mesh_of, show }

fn shapes_of(rows: [Str]) -> List<Text> {
  find(Drawing.of(Grid.parse(rows.join("\n")))).map(show).sorted()
}

test "a box is a shape, unless it has a gap" {
  expect shapes_of(["+---+", "|   |", "+---+"]) == ["1,1 1,5 9,5 9,1 closed"]
  expect shapes_of(["+- -+", "|   |", "+---+"]).is_empty()
}

test "a gap beside a wide curve is a gap too" {
  expect shapes_of([".--- .--.", "|   |    |", "'--- '--'"]) == ["9,1 9,5 19,5 19,1 closed"]
}

test "each cell of a table is a shape" {
  expect shapes_of(["+-+-+", "+-+-+"]) == ["1,1 1,3 5,3 5,1 closed", "5,1 5,3 9,3 9,1 closed"]
}

test "lines that stick into a shape or out of it aren't part of its outline" {
  expect shapes_of(["+---+", "+-- +--", "+---+"]) == ["1,1 1,5 9,5 9,1 closed"]
}

test "a loop that an arrow closes isn't a shape" {
  expect shapes_of(["+-->+", "|   |", "+---+"]).is_empty()
}

test "an arrowhead in a wall doesn't open the shape" {
  expect shapes_of(["  |", "+-v-+", "+---+"]) == ["1,3 1,5 9,5 9,3 closed"]
}

test "there are as many shapes as Euler's formula says" (
  lines: List<(Small, Small, Direction, Small)>,
) {
  // As in a drawing, lines run between the centers of cells, so diagonals cross at a point.
  walls = mesh_of(lines.map(((x, y, heading, cells)) => (2 * x + 1, 2 * y + 1, heading, 2 * cells)))
  var seen = Set<Point>(), components = 0
  for point, _ in walls.points {
    if seen.has(point) { continue }
    components += 1
    seen.add_all(graph.reachable([point], at => walls.arms(at).list().map(arm => at.step(arm))))
  }

  edges = walls.points.values().sum(arms => arms.count()) / 2
  expect faces(walls).size == edges - walls.points.size + components
}

// Checks how many arrowheads and shapes a figure has. That doesn't depend on how its v is spelled,
// or on a box around it, even one that's tied by a line to the first column of its first row.
fn expect_counts(rows: [Str], arrowheads: Int, shapes: Int) {
  head = each("v", "V", "▼")
  width = rows.map(row => row.size).max() else 0
  spelled = rows.map(row => row.pad_end(width).replace("v", head))
  is_boxed = each(false, true)
  source = if is_boxed {
    border = "+{"-".repeat(width + 2)}+"
    tie = each("", "|").pad_end(width)
    inside = [tie] + spelled + [" ".repeat(width)]
    "{border}\n{inside.map(row => "| {row} |\n").join("")}{border}"
  } else {
    spelled.join("\n")
  }

  drawing = Drawing.of(Grid.parse(source))
  expect drawing.arrowheads.size == arrowheads
  expect find(drawing).size == if is_boxed { shapes + 1 } else { shapes }
}

test "the point of a closed shape is no arrowhead, whatever leaves it" {
  top = each("+-----+", ".-----.", "*-----o", "_______", "+--+--+")
  expect_counts([top, ` \   /`, `  \ /`, "   v", each("", "   |", "   C", "-------")], 0, 1)
}

test "a gap or another arrow in its outline makes the point an arrowhead" {
  expect_counts(["+-- --+", ` \   /`, `  \ /`, "   v", each("", "   |", "-------")], 1, 0)
  expect_counts([each("+-->--+", "+<----+"), ` \   /`, `  \ /`, "   v"], 2, 0)
}

test "a diamond keeps its point with an arrow in it, into it or out of it" {
  expect_counts(["   ^", `  / \`, ` /-->\`, "<     >", ` \   /`, `  \ /`, "   v"], 1, 1)
  expect_counts(["    ^", `   / \`, "-><   >->", `   \ /`, "    v", "    |", "    v"], 3, 1)
}

test "a shape may have two points, or a notch" {
  expect_counts(["+-------+", "|       |", "|   ^   |", ` \ / \ /`, "  v   v"], 0, 1)
  expect_counts(["+-+   +-+", `|  \ /  |`, "|   v   |", "|       |", "+-------+"], 0, 1)
}

test "diagonals that are sides of two different shapes have a head" {
  expect_counts(["+-+   +-+", `|  \ /  |`, "|   v   |", "|   |   |", "+---+---+"], 1, 0)
}

test "a merge inside a triangle takes neither its point nor its shading" {
  rows = [
    "+-----------+",
    ` \  \      /`,
    `  \  \ /  /`,
    `   \  v  /`,
    `    \ |-/`,
    `     \ /`,
    "      v",
  ]

  expect_counts(rows, 1, 1)
}

test "a merge is an arrow in the outline of the next one" {
  step = [` \ /|`, "  v |", "  | |", "+-+ +"].join("\n")
  expect_counts("+   +\n{step}\n{step}\n{step}".lines(), 3, 0)
  expect_counts("+---+\n{step}\n{step}\n{step}".lines(), 0, 3)
}

test "a box doesn't count as a merge's shape once other heads have cut the merge loose" {
  rows = [
    "+-----------------+",
    "|     +---+       |",
    `|  \ /    |   \ /-+`,
    "|   v     |    v  |",
    "|   |     |    |  |",
    "+---+     +----+  |",
    `|   |\   /|       |`,
    `|   | \ / |       |`,
    "|   |  v  |       |",
    "|   +--+--+       |",
    "+-----------------+",
  ]

  expect_counts(rows, 3, 1)
}

test "dashed lines close a shape" {
  reading = dashes.read(
    Grid.parse(each("+ - - - +\n:       :\n+ - - - +", ".........\n:       :\n:.......:"))
  )
  expect find(reading.drawing).map(show) == ["1,1 1,5 17,5 17,1 closed"]
}
