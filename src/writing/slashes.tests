import unicode
import ../helpers { drawing_of, expect_explained, frames_around, masked }

test "a label's slash doesn't cut its box" {
  expect_explained(:plain, `
    1  ┌────────┐  +---------+  +------+
       CSSSSSSSSC  CSSSSSSSSSC  CSSSSSSC
    2  │ / root │  | GET /   |  | cd \ |
       S t tttt S  S ttt t   S  S tt t S
    3  └────────┘  | Host: a |  +------+
       CSSSSSSSSC  S ttttt t S  CSSSSSSC
    4              +---------+
                   CSSSSSSSSSC
    `)
}

test "a label's slash doesn't grow out of an arrow, a junction or a pill" {
  expect_explained(:plain, `
    1  |  GET /   |  +-------+       .-----.
       S  ttt t   S  CSSSSSSSC       CSSSSSC
    2  |--------->|  | GET / +--->  ( GET / )
       SSSSSSSSSSAS  S ttt t JSSSA  C ttt t C
    3  |          |  +----+--+       '-----'
       S          S  CSSSSJSSC       CSSSSSC
    4                     |
                          S
    `)
}

test "a dashed wall bounds a label's slash" {
  expect_explained(:styled, `
    1  + - - - +
       C d d d C
    2  : GET / :
       d ttt t d
    3  + - - - +
       C d d d C
    `)
}

test "a label's slash changes nothing in the drawing, in any frame" {
  label = each("GET #", "# 1", "日 #  ", "   # é", " o # ", " cd # (up) ", " a # + b ")
  slash = each("/", `\`)
  width = unicode.display_width(label)
  (blank, line, floor) = (" ".repeat(width), "-".repeat(width), "_".repeat(width))
  other_walls: List<List<Text>> = [
    ["+{line}+", "+{label}+", "+{line}+"],
    [" {floor}", "|{label}|", "|{floor}|"],
    ["|{blank}|", "|{label}|", "|<{line[2..]}>|"],
    ["┆{blank}┆", "┆{label}┆", "┆<{line[2..]}>┆"],
  ]

  rows = each(frames_around(label, width) + other_walls)
  plain = rows.join("\n")
  expect drawing_of([plain.replace("#", slash)]) == drawing_of([plain])
}

test "a slash beside a label is drawn between two corners or dots, or with no wall" {
  expect_explained(:plain, `
    1  |    +-------+  |     +-----+     ---o---o---
       S    CSSSSSSSC  S     CSSSSSC     SSSDSSSDSSS
    2  |   / input /   |     | ok? |   |       / merge
       S   S ttttt S   S     S ttt S   S       S ttttt
    3  |  +-------+    |     +-----+   | -----o-----
       S  CSSSSSSSC    S     CSSSSSC   S SSSSSDSSSSS
    4                     yes /   \ no
                          ttt S   S tt
    5                      +---+ +---+
                           CSSSC CSSSC
    6                      | a | | b |
                           S t S S t S
    7                      +---+ +---+
                           CSSSC CSSSC
    `)
}

test "a slash between a word and a wall is drawn if it meets another diagonal" {
  expect masked(["a / |", each(" /", " \u{2571}", ` \`, `  \`, " ╳")])[0] == "a # |"
  expect masked([` \`, "a / |"])[1] == "a # |"
  expect masked(["a /  |", "---/"])[0] == "a /  |"
  expect masked(["---", "a / |", `C:\tmp`])[1] == "a / |"
}

test "a slash between a word and a wall is drawn from one corner or dot to another" {
  top = each("+", ".", "*", "o", "┌", "╭")
  bottom = each("+", "'", "*", "o", "└", "╰")
  expect masked(["    {top}--", "|  / a", "  {bottom}--"])[1] == "|  # a"
  expect masked(["    {top}--", "|  / a", "  ---"])[1] == "|  / a"
  expect masked(["    ---", "|  / a", "  {bottom}--"])[1] == "|  / a"
  expect masked(["|   +--", "|  / a", "| <", `|  \`])[1] == "#  # a"
}

test "a slash doesn't take another label's punctuation for a corner" {
  expect masked(["|   one.", "| GET / |", "| two."])[1] == "# GET / |"
  expect masked([each("|   one.", "|    C++"), "| GET / |", "| ---+"])[1] == "# GET / |"
}

test "a slash is drawn unless it has both a word one space away and a wall" {
  inside = each("|   /   |", "|a  /   |", "| ? /   |", "| a / : |", "| a /")
  expect masked(["+-------+", inside, "+-------+"])[1][4] == '#'
}
