import unicode

// The rows, as they're read.
fn solid_of(rows: [Str]) -> List<Text> {
  solid = read(Grid.parse(rows.join("\n"))).solid
  List.filled_by(rows.size, row => {
    var line = ""
    for column in 0..unicode.display_width(rows[row]) {
      line.push_char(solid.symbol(Place { column, row }))
    }

    line
  })
}

fn solid_row(row: Str) -> Text { solid_of([row])[0] }

test "three single hyphens are a line, and so are two at an arrowhead" {
  expect solid_row("a - - - b") == "a ----- b"
  expect solid_row("a- - -b") == "a-----b"
  expect solid_row("a - -> b <- - c") == "a ---> b <--- c"
  expect solid_row("- -►") == "---►"
  expect solid_of(["   |", "- -v"]) == ["   |", "---v"]
}

test "other hyphens aren't dashed" {
  row = each("a - - b", "- - >", "-  -  -", "- - --", "-- -- --", "- -5", "tar - -v", "a - -<b>")
  expect solid_row(row) == row
}

test "a line crosses one space to a line, a corner or an arrowhead" {
  expect solid_row("+ - - - + - - - +") == "+-------+-------+"
  expect solid_row("| < - - - > |") == "| <-------> |"
  expect solid_row("| - ->|") == "|---->|"
  expect solid_row("=== - - - --> .... - - - ╎") == "===---------> -----------│"
  expect solid_row("|  - - -  |") == "|  -----  |"
  expect solid_of([". - - - .", "|       |"])[0] == ".-------."
  expect solid_of([" . - - - .", "(    x    ) - - - >", " ' - - - '"])
    == [" .-------.", "(    x    )------->", " '-------'"]
}

test "a line never crosses a space to a label" {
  words = "very;v;o;5;日;C++;+1;--verbose;done.;.txt;'a';...;(a);<b>;x^;*p;_a_;/tmp;GET /;/ b"
  label = each(words.split(';').list() + ["= 1", "a ==", ">5", ">= 5", "^", "*"])
  after = solid_row("|- - - {label}")
  before = solid_row("{label} - - -|")
  expect after.starts_with("|----- ") and before.ends_with(" -----|")
}
