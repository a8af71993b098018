import ./helpers { drawing_of, strokes_of }

test "a straight run is one segment, whatever it's made of" {
  expect strokes_of([each("-----", "--+--", "=====", "-=-=-")]) == ["0,1 10,1"]
  expect strokes_of(["|", "+", "|"]) == ["1,0 1,6"]
}

test "a box is one closed stroke" {
  expect strokes_of(["+--+", "|ab|", "+--+"]) == ["1,1 1,5 7,5 7,1 closed"]
  expect strokes_of(["----", "|  |", "----"]) == ["1,1 1,5 7,5 7,1 closed"]
  expect strokes_of(["+-+", "+-+"]) == ["1,1 1,3 5,3 5,1 closed"]
}

test "a line that runs into the side of another ends exactly on it" {
  expect strokes_of(["|--|"]).sorted() == ["1,0 1,2", "1,1 7,1", "7,0 7,2"]
  expect strokes_of(["---", " |"]).sorted() == ["0,1 6,1", "3,1 3,4"]
}

test "a gap isn't bridged" { expect strokes_of(["--- ---"]) == ["0,1 6,1", "8,1 14,1"] }

test "a diagonal is one segment, and two meet at a corner of their cells" {
  expect strokes_of([`\`, ` \`, `  \`]) == ["0,0 6,6"]
  expect strokes_of([`/\`, `\/`]) == ["0,2 2,0 4,2 2,4 closed"]
}

test "a line bends to meet a diagonal, and nothing sticks out" {
  expect strokes_of([" /---", "/"]) == ["0,4 3,1 10,1"]
  expect strokes_of(["  ---", " /", "/"]) == ["0,6 5,1 10,1"]
  expect strokes_of([" /", "/", "|"]) == ["1,6 1,3 4,0"]
  expect strokes_of([" /", "|", "|"]) == ["1,6 1,3 4,0"]
}

test "underscores stretch to the lines that stand on them or hang from them" {
  expect strokes_of([" __", "|__|"]) == ["1,2 1,4 7,4 7,2 closed"]
  expect strokes_of([` /\`, `/__\`]) == ["0,4 4,0 8,4 closed"]
}

test "an apex doesn't run on into a line above it" {
  expect strokes_of(["----", ` /\`, `/  \`]).sorted() == ["0,1 8,1", "0,6 4,2 8,6"]
}

pub fn arrowheads_of(rows: [Str]) -> List<Text> {
  drawing_of(rows).arrowheads.map(each => "{each.heading.name} to {each.tip.x},{each.tip.y}")
}

test "an arrowhead points along its shaft" {
  expect arrowheads_of(["<->"]) == ["west to 0,1", "east to 6,1"]
  expect arrowheads_of(["^", "|", "v"]) == ["north to 1,0", "south to 1,6"]
  expect arrowheads_of([`\`, " v"]) == ["south_east to 4,4"]
}

test "an arrow touches the line that it points at" {
  expect arrowheads_of(["-->|"]) == ["east to 7,1"]
  expect strokes_of(["-->|"]).sorted() == ["0,1 7,1", "7,0 7,2"]
  expect arrowheads_of(["   |", "---v---"]) == ["south to 7,3"]
}

test "an arrowhead doesn't break the line that it's on" {
  expect strokes_of(["-->--"]) == ["0,1 10,1"]
  expect strokes_of([`\`, " v", `  \`, `   \`]) == ["0,0 8,8"]
  expect strokes_of(["  /", " ^", "/"]) == ["0,6 6,0"]
}

test "box-drawing characters are drawn like their ASCII twins" {
  plain = strokes_of(["+-+-+", "| | |", "+-+-+", "+-+-+"])
  expect strokes_of(["┌─┬─┐", "│ │ │", "├─┼─┤", "└─┴─┘"]) == plain
  expect strokes_of(["╔═╦═╗", "║ ║ ║", "╠═╬═╣", "╚═╩═╝"]) == plain
  expect strokes_of(["╭-┳━╮", "| ┃ │", "┣━+━┫", "╰─┻─╯"]) == plain
  expect strokes_of(["┏━┳━┓", "┃ ┃ ┃", "┡━╇━┩", "└─┴─┘"]) == plain
  expect arrowheads_of(["◄─►"]) == arrowheads_of(["<->"])
}

test "a character that can't be seen doesn't break a line or an arrow" {
  expect strokes_of(["--\u{200d}--"]) == ["0,1 8,1"]
  expect arrowheads_of(["──▶\u{fe0e}"]) == ["east to 6,1"]
}

test "an arrow reaches the point of a diamond" {
  expect arrowheads_of(["    /", "--><", `    \`]) == ["east to 7,3"]
  expect strokes_of(["    /", "--><", `    \`]).sorted() == ["0,3 7,3", "7,3 10,0", "7,3 10,6"]
}

test "a plus on a straight line is a tick" {
  expect drawing_of(["+--+--+", "      |"]).ticks.map(tick => tick.center.x) == [1, 7]
}
