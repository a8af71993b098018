import ./helpers { show }
import ./strokes

fn drawing_of(rows: [Str]) -> Drawing { Drawing.of(Grid.parse(rows.join("\n"))) }
fn strokes_of(rows: [Str]) -> List<Text> { strokes.join(drawing_of(rows).mesh).map(show) }

test "a straight run is one segment, whatever it's made of" {
  expect strokes_of([each("-----", "--+--", "=====", "-=-=-")]) == ["0,1 10,1"]
  expect strokes_of(["|", "+", "|"]) == ["1,0 1,6"]
}

test "a box is one closed stroke" {
  expect strokes_of(["+--+", "|ab|", "+--+"]) == ["1,1 7,1 7,5 1,5 closed"]
  expect strokes_of(["----", "|  |", "----"]) == ["1,1 7,1 7,5 1,5 closed"]
  expect strokes_of(["+-+", "+-+"]) == ["1,1 5,1 5,3 1,3 closed"]
}

test "a line that runs into the side of another ends exactly on it" {
  expect strokes_of(["|--|"]).sorted() == ["1,0 1,2", "1,1 7,1", "7,0 7,2"]
  expect strokes_of(["---", " |"]).sorted() == ["0,1 6,1", "3,1 3,4"]
}

test "a gap isn't bridged" { expect strokes_of(["--- ---"]) == ["0,1 6,1", "8,1 14,1"] }
