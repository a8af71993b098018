import unicode

// The rows, as they're read.
fn solid_of(rows: [Str]) -> List<Text> {
  solid = read(Grid.parse(rows.join("\n"))).solid
  List.filled_by(rows.size, row => {
    var line = ""
    for column in 0..unicode.display_width(rows[row]) {
      line.push_char(solid.symbol(Place { column, row }))
    }

    line
  })
}

fn solid_row(row: Str) -> Text { solid_of([row])[0] }

test "three single hyphens are a line, and so are two at an arrowhead" {
  expect solid_row("a - - - b") == "a ----- b"
  expect solid_row("a- - -b") == "a-----b"
  expect solid_row("a - -> b <- - c") == "a ---> b <--- c"
  expect solid_row("- -►") == "---►"
  expect solid_of(["   |", "- -v"]) == ["   |", "---v"]
}

test "other hyphens aren't dashed" {
  row = each("a - - b", "- - >", "-  -  -", "- - --", "-- -- --", "- -5", "tar - -v", "a - -<b>")
  expect solid_row(row) == row
}

test "a line crosses one space to a line, a corner or an arrowhead" {
  expect solid_row("+ - - - + - - - +") == "+-------+-------+"
  expect solid_row("| < - - - > |") == "| <-------> |"
  expect solid_row("| - ->|") == "|---->|"
  expect solid_row("=== - - - --> .... - - - ╎") == "===---------> -----------│"
  expect solid_row("|  - - -  |") == "|  -----  |"
  expect solid_of([". - - - .", "|       |"])[0] == ".-------."
  expect solid_of([" . - - - .", "(    x    ) - - - >", " ' - - - '"])
    == [" .-------.", "(    x    )------->", " '-------'"]
}

test "a line never crosses a space to a label" {
  words = "very;v;o;5;日;C++;+1;--verbose;done.;.txt;'a';...;(a);<b>;x^;*p;_a_;/tmp;GET /;/ b"
  label = each(words.split(';').list() + ["= 1", "a ==", ">5", ">= 5", "^", "*"])
  after = solid_row("|- - - {label}")
  before = solid_row("{label} - - -|")
  expect after.starts_with("|----- ") and before.ends_with(" -----|")
}

test "one colon is a line under or over a joint, an upright line or a dashed one" {
  holder = each("--+--", "--┬--", "--.  ", "-->  ", "  |  ", "  ╎  ", ".....", "- - -", " - - -")
  expect solid_of([holder, "a : b"])[1] == "a | b"
  expect solid_of(["a : b", holder.replace("--.", "--'")])[0] == "a | b"
  expect solid_of(["a : b", "  v"])[0] == "a | b"
  expect solid_of([`/--\`, ":  :", `\--/`])[1] == "|  |"
}

test "no other line holds a colon, and nor does a label's punctuation" {
  above =
    each("-----", "=====", "--*--", "  /", "so.", "C++", "a + b", "a > b", "eve", " ...", "- - x")
  expect solid_of([above, "a : b"])[1] == "a : b"
  expect solid_of(["a : b", above])[0] == "a : b"
}

test "two colons are a line if one has two blank columns on each side" {
  expect solid_of([":", ": a"]) == ["|", "| a"]
  expect solid_of([" a : b", "a  :  b"]) == [" a | b", "a  |  b"]
  rows = each([":", ""], ["a  : b", " a :  b"], ["  :", "  :a"])
  expect solid_of(rows) == rows.map(row => "{row}")
}

test "a colon beside a letter or digit cuts its column" {
  expect solid_of(["  +", "  :", each("  :8", " é:", "日:"), "a : b"])[1..]
      .map(row => row.count(":"))
    == [0, 1, 1]
}

test "a line crosses a space to a colon only if that's dashed" {
  expect solid_of(["- - - : a"]) == ["----- : a"]
  expect solid_of(["      +", "- - - : a"]) == ["      +", "------| a"]
}

test "a colon may hang from the space that a line crosses" {
  expect solid_of(["+", ": - - -", " : - - -"]) == ["+", "|------", " |------"]
  expect solid_of([": - - -", " : - - -"]) == [": -----", " : -----"]
}

test "a dashed box is read as the solid one, whatever its corners and its walls" {
  (top, bottom) = each((`/#\`, `\#/`), ("+#+", "+#+"), (".#.", "'#'"), ("╭#╮", "╰#╯"))
  edges = each(
    [" - - - ", "-------"],
    ["-------", " - - - "],
    [" - - - ", " - - - "],
    ["- - - -", "......."],
  )

  left = each("|", "+", ":", "╎")
  right = each("|", "+", ":", "+ - - ->", "+--")
  solid =
    solid_of([top.replace("#", edges[0]), "{left} label {right}", bottom.replace("#", edges[1])])
  expect [solid[0], solid[2]] == [top, bottom].map(row => row.replace("#", "-------"))
}

test "a line crosses a space to a slash only if that makes it a corner of something" {
  below = each("", "a + b", "C++", "  *", "    +--")
  expect solid_of([each("a / - - -", "a_/ - - -"), below])[0].ends_with("/ -----")
  expect solid_of([`  \ - - -`, "--+"])[0] == `  \ -----`
  expect solid_of(["a_/ - - -", each("  |", "  +")])[0] == "a_/------"
}

test "a line crosses a space to a slash that's drawn only because of another such line" {
  expect solid_of(["- - - / - - -", "      +"])[0] == "------/------"
  expect solid_of([" |/ - - -", "/ - - -"]) == [" |/------", "/------"]
  expect solid_of(["- - - /--", "   :/ - - -"]) == ["------/--", "   |/------"]
  expect solid_of(["- - - /", "- - - /", "- - - /", "- - - |"]).all(row => not row.has(' '))
  expect solid_of(["GET / - - -", "C++ - - -"]) == ["GET / -----", "C++ -----"]
}

test "a slash that's drawn anyway is reached, even if that makes it a corner with no wall" {
  expect solid_of(["+a", `\ - - -`, " -"])[1] == `\------`
  expect solid_of(["a+:", ` \ - - -`, "  a"])[..2] == ["a+|", ` \------`]
}
