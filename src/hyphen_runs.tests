import ./dashes { solid_of, solid_row }

test "three single hyphens are a line, and so are two at an arrowhead" {
  expect solid_row("a - - - b") == "a ----- b"
  expect solid_row("a- - -b") == "a-----b"
  expect solid_row("a - -> b <- - c") == "a ---> b <--- c"
  expect solid_row("- -►") == "---►"
  expect solid_of(["   |", "- -v"]) == ["   |", "---v"]
}

test "hyphens that are too few, too far apart or doubled aren't dashed" {
  row = each("a - - b", "- - >", "-  -  -", "- - --", "-- -- --", "- -5", "tar - -v", "a - -<b>")
  expect solid_row(row) == row
}
