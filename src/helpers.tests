import ./drawing { Drawing }
import ./explanation
import ./geometry { Direction, Point }
import ./grid { Grid }
import ./mesh { Mesh }
import ./strokes { Stroke }
import ./styles { Styles }
import ./writing/sieve

// The rows, with a # in place of each character that's drawing.
pub fn masked(rows: [Str]) -> List<Text> {
  source = rows.join("\n")
  grid = Grid.parse(source)
  figure = sieve.sift(grid)
  var shown: List<Text> = List.filled(rows.size, "")
  for character in grid.characters {
    edit row = shown[character.place.row]
    row = row.pad_end(character.place.column)
    row.add(if figure.glyphs.has(character.place) { "#" } else { character.text })
  }

  shown
}

// Tries the text by itself, and in a box both with and without padding.
pub fn expect_writing(text: Str) {
  expect masked([text]) == [text]
  for inside in ["{text}", " {text} "] {
    border = "+{"-".repeat(inside.char_count())}+"
    expect masked([border, "|{inside}|", border])[1] == "#{inside}#"
  }
}

// Whether a figure is drawn with --styles.
pub type Mode = plain | styled

// `expected` is what --explain prints above its legend. That quotes each row of its figure, so this
// takes the figure from there.
pub fn expect_explained(mode: Mode, expected: Str) {
  lines = expected.lines()
  gutter = "{lines.size / 2}  ".size
  source = lines.chunks(2).map(pair => pair[0][gutter..]).join("\n")
  grid = Grid.parse(source)
  (drawn, looks) = if mode is :styled {
    styles.draw(grid)
  } else {
    (Drawing.of(grid), Styles.off())
  }

  expect explanation.render(grid, drawn, looks).cut_text("\n\n").0 == expected
}

pub fn drawing_of(rows: [Str]) -> Drawing { Drawing.of(Grid.parse(rows.join("\n"))) }

pub fn strokes_of(rows: [Str]) -> List<Text> { strokes.join(drawing_of(rows).mesh).map(show) }

// The three rows of each kind of frame, around a label that's this many columns wide.
pub fn frames_around(label: Str, width: Int) -> List<List<Text>> {
  long = "-".repeat(width)
  short = "-".repeat(width - 2)
  [
    ["+{long}+", "|{label}|", "+{long}+"],
    [".{long}.", "|{label}|", "'{long}'"],
    ["/{long}\\", "|{label}|", "\\{long}/"],
    ["┌{long}┐", "│{label}│", "└{long}┘"],
    [" .{short}.", "({label})", " '{short}'"],
    [" .{short}.", "|{label}|", " '{short}'"],
  ]
}

// The range is small so that generated lines often cross and close.
pub type Small = Int where 0 <= it <= 3

// Each line is an x, a y, a heading and a number of steps.
pub fn mesh_of(lines: [(Int, Int, Direction, Int)]) -> Mesh {
  var drawn = Mesh()
  for (x, y, heading, steps) in lines { drawn.draw(Point { x, y }, heading, steps) }
  drawn
}

// A stroke is the same in either direction, and a closed one from any start. This picks the first
// of those orders, by x and then by y.
pub fn show(stroke: Stroke) -> Text {
  points = stroke.vertices.map(point => (point.x, point.y))
  var orders = List<List<(Int, Int)>>()
  for start in 0..(if stroke.is_closed { points.size } else { 1 }) {
    rotated = points[start..] + points[..start]
    orders.extend([rotated, rotated.reversed()])
  }

  shown = orders.sorted()[0].map(((x, y)) => "{x},{y}").join(" ")
  if stroke.is_closed { "{shown} closed" } else { shown }
}
