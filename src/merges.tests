import ./drawing { arrowheads_of }
import ./grid { Grid }
import ./helpers { expect_explained, strokes_of }

test "two arrows that merge have a head" {
  expect_explained(:plain, `
    1  +---+ +---+
       CSSSC CSSSC
    2  | a | | b |
       S t S S t S
    3  +---+ +---+
       CSSSC CSSSC
    4     \   /     A   B
          S   S     t   t
    5      \ /       \ /    \ /
           S S       S S    S S
    6       v         V      ▼
            A         A      A
    7    +-----+      C      |
         CSSSSSC      t      S
    8    | sum |
         S ttt S
    9    +-----+
         CSSSSSC
    `)
}

test "the head of two arrows points down, and touches a line below it" {
  expect arrowheads_of(["A   B", ` \ /`, "  v", "  C"]) == ["south to 5,6"]
  expect arrowheads_of(["A   B", ` \ /`, "  v", each("-----", "--+--")]) == ["south to 5,7"]
}

test "a v is a point on a diamond or a triangle, but not for lying in a box" {
  expect_explained(:plain, `
    1    ^    +-----+  +-------+    C
         C    CSSSSSC  CSSSSSSSC    t
    2   / \    \   /   | a   b |    ^
        S S    S   S   S t   t S    C
    3  < ? >    \ /    |  \ /  |   / \
       C t C    S S    S  S S  S   S S
    4   \ /      v     |   v   |  A   B
        S S      C     S   A   S  t   t
    5    v             |   c   |
         J             S   t   S
    6    |             +-------+
         S             CSSSSSSSC
    `)
}

test "a loop that has another arrow in it ends in an arrowhead" {
  expect_explained(:plain, `
     1      +---+
            CSSSC
     2      | s |
            S t S
     3      +---+
            CSSSC
     4      /   \
            S   S
     5     v     v
           A     A
     6  +---+   +---+
        CSSSC   CSSSC
     7  | a |   | b |
        S t S   S t S
     8  +---+   +---+
        CSSSC   CSSSC
     9      \   /
            S   S
    10       \ /
             S S
    11        v
              A
    `)
}

test "the points of a diamond aren't arrowheads" {
  diamond = ["  ^", ` / \`, "<   >", ` \ /`, "  v"]
  expect arrowheads_of(diamond).is_empty()
  expect strokes_of(diamond) == ["1,5 5,1 9,5 5,9 closed"]
}

// Checks how many arrowheads and shapes a figure has. That doesn't depend on how its v is spelled,
// or on a box around it, even one that's tied by a line to the first column of its first row.
fn expect_counts(rows: [Str], arrowheads: Int, shaded: Int) {
  head = each("v", "V", "▼")
  width = rows.map(row => row.size).max() else 0
  spelled = rows.map(row => row.pad_end(width).replace("v", head))
  is_boxed = each(false, true)
  source = if is_boxed {
    border = "+{"-".repeat(width + 2)}+"
    tie = each("", "|").pad_end(width)
    inside = [tie] + spelled + [" ".repeat(width)]
    "{border}\n{inside.map(row => "| {row} |\n").join("")}{border}"
  } else {
    spelled.join("\n")
  }

  drawing = Drawing.of(Grid.parse(source))
  expect drawing.arrowheads.size == arrowheads
  expect shapes.find(drawing).size == if is_boxed { shaded + 1 } else { shaded }
}

test "the point of a closed shape is no arrowhead, whatever leaves it" {
  top = each("+-----+", ".-----.", "*-----o", "_______", "+--+--+")
  expect_counts([top, ` \   /`, `  \ /`, "   v", each("", "   |", "   C", "-------")], 0, 1)
}

test "a gap or another arrow in its outline makes the point an arrowhead" {
  expect_counts(["+-- --+", ` \   /`, `  \ /`, "   v", each("", "   |", "-------")], 1, 0)
  expect_counts([each("+-->--+", "+<----+"), ` \   /`, `  \ /`, "   v"], 2, 0)
}

test "a diamond keeps its point with an arrow in it, into it or out of it" {
  expect_counts(["   ^", `  / \`, ` /-->\`, "<     >", ` \   /`, `  \ /`, "   v"], 1, 1)
  expect_counts(["    ^", `   / \`, "-><   >->", `   \ /`, "    v", "    |", "    v"], 3, 1)
}

test "a shape may have two points, or a notch" {
  expect_counts(["+-------+", "|       |", "|   ^   |", ` \ / \ /`, "  v   v"], 0, 1)
  expect_counts(["+-+   +-+", `|  \ /  |`, "|   v   |", "|       |", "+-------+"], 0, 1)
}

test "diagonals that are sides of two different shapes have a head" {
  expect_counts(["+-+   +-+", `|  \ /  |`, "|   v   |", "|   |   |", "+---+---+"], 1, 0)
}

test "a merge inside a triangle takes neither its point nor its shading" {
  rows = [
    "+-----------+",
    ` \  \      /`,
    `  \  \ /  /`,
    `   \  v  /`,
    `    \ |-/`,
    `     \ /`,
    "      v",
  ]

  expect_counts(rows, 1, 1)
}

test "a merge is an arrow in the outline of the next one" {
  step = [` \ /|`, "  v |", "  | |", "+-+ +"].join("\n")
  expect_counts("+   +\n{step}\n{step}\n{step}".lines(), 3, 0)
  expect_counts("+---+\n{step}\n{step}\n{step}".lines(), 0, 3)
}

test "a box doesn't count as a merge's shape once other heads have cut the merge loose" {
  rows = [
    "+-----------------+",
    "|     +---+       |",
    `|  \ /    |   \ /-+`,
    "|   v     |    v  |",
    "|   |     |    |  |",
    "+---+     +----+  |",
    `|   |\   /|       |`,
    `|   | \ / |       |`,
    "|   |  v  |       |",
    "|   +--+--+       |",
    "+-----------------+",
  ]

  expect_counts(rows, 3, 1)
}
