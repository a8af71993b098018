import ../helpers { expect_explained, expect_writing, masked }

test "a folder's name keeps its underscores and its slash" {
  expect_explained(:plain, `
    1  app/                +--------------+        __
       tttt                CSSSSSSSSSSSSSSC        SS
    2  ├── __pycache__/    | __pycache__/ |  clk__/  \__
       JSS tttttttttttt    S tttttttttttt S  tttSSS  SSS
    3  ├── __tests__/      +--------------+
       JSS tttttttttt      CSSSSSSSSSSSSSSC
    4  └── __init__.py
       CSS ttttttttttt
    `)
  expect_explained(:plain, `
    1  __eq__/__ne__   /__mocks__   a_/_b
       ttttttttttttt   tttttttttt   ttttt
    `)
}

test "a name's underscores are writing, and so is a slash beside them" {
  before = each("", "__", "/_", "/__", `\__`)
  after = each("_/", "__/", `__\`, "_/_b", "__/__b__/")
  expect_writing("{before}{each("a", "7", "é", "o")}{after}")
}

test "names are writing however they line up with each other, and with other labels" {
  name = each("__abc__/", "/__abc__", `abc_\`, `\_abc`)
  other = each("__abc__/", "/__abc__", `abc_\`, "abc/", "/abc", `a\b`, "a_b", "a _ b")
  rows = [" ".repeat(8) + name, " ".repeat(each(0..16)) + other]
  inside = each([0, 1], [1, 0]).map(index => rows[index].pad_end(24))
  border = "+{"-".repeat(24)}+"
  expect masked([border, "|{inside[0]}|", "|{inside[1]}|", border])[1..3]
    == inside.map(row => "#{row}#")
}

test "a name's slash doesn't lead on to the corner of its box" {
  name = each("/_ab_/", `\_ab_\`)
  expect masked([`/------\`, "|{name}|", `\------/`])[1] == "#{name}#"
}

test "a name's slash is drawn if it's a corner, or leads on to a diagonal or an underscore" {
  expect masked(["a__/--", each("   |", "   +")])[0] == "a#####"
  expect masked([each("    _", "    /", "    \u{2571}", `   \`, "____"), "a__/"])[1] == "a###"
  expect masked([each(`a__/\`, "a__/_")]) == ["a####"]
  expect masked(["    /", "a__/", "no/"]) == ["    #", "a###", "no#"]
  expect masked(["a___/"]) == ["a####"]
}

test "a level or upright line doesn't take a name's slash or its underscores" {
  expect masked([each("   |", "----", "    +--", "  |"), "a__/"])[1] == "a__/"
  expect masked(["a__/---", "", "a__\u{2571}"]) == ["a__/###", "", "a__#"]
}
