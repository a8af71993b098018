import ./grid { Grid }

pub fn paths_of(rows: [Str]) -> List<Text> {
  drawn = Drawing.of(Grid.parse(rows.join("\n")))
  strokes.join(drawn.mesh).map(stroke => path_data(drawn, stroke))
}

test "a plus is rounded slightly, and a period fully" {
  expect paths_of(["--+", "  |"]) == ["M0,10 L21,10 A4,4 0 0 1 25,14 L25,40"]
  expect paths_of(["--.", "  |"]) == ["M0,10 L15,10 A10,10 0 0 1 25,20 L25,40"]
}

test "a curve sweeps the way that the stroke turns" {
  expect paths_of(["--.", "  '--"]) == ["M0,10 L15,10 A10,10 0 0 1 25,20 A10,10 0 0 0 35,30 L50,30"]
}

test "two curves share a short side" {
  expect paths_of([".-.", "| |"]) == ["M5,40 L5,20 A10,10 0 0 1 15,10 A10,10 0 0 1 25,20 L25,40"]
}

test "a point where three strokes meet isn't rounded" {
  expect paths_of(["--.--", "  |"]) == ["M0,10 L50,10", "M25,10 L25,40"]
}

test "a curve stops short of a stroke that meets its side" {
  expect paths_of([" |", " .--", "|", "|"])
    == ["M15,0 L15,30", "M40,30 L15,30 A10,10 0 0 0 5,40 L5,80"]
}
