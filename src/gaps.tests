import ./dashes { solid_of, solid_row }
import ./helpers { expect_explained }

test "a line crosses one space to a line, a corner or an arrowhead" {
  expect solid_row("+ - - - + - - - +") == "+-------+-------+"
  expect solid_row("| < - - - > |") == "| <-------> |"
  expect solid_row("| - ->|") == "|---->|"
  expect solid_row("=== - - - --> .... - - - ╎") == "===---------> -----------│"
  expect solid_row("|  - - -  |") == "|  -----  |"
  expect solid_of([". - - - .", "|       |"])[0] == ".-------."
  expect solid_of([" . - - - .", "(    x    ) - - - >", " ' - - - '"])
    == [" .-------.", "(    x    )------->", " '-------'"]
}

test "a line never crosses a space to a label" {
  words = "very;v;o;5;日;C++;+1;--verbose;done.;.txt;'a';...;(a);<b>;x^;*p;_a_;/tmp;GET /;/ b"
  label = each(words.split(';').list() + ["= 1", "a ==", ">5", ">= 5", "^", "*"])
  after = solid_row("|- - - {label}")
  before = solid_row("{label} - - -|")
  expect after.starts_with("|----- ") and before.ends_with(" -----|")
}

test "a line crosses a space to a colon only if that's dashed" {
  expect solid_of(["- - - : a"]) == ["----- : a"]
  expect solid_of(["      +", "- - - : a"]) == ["      +", "------| a"]
}

test "a colon may hang from the space that a line crosses" {
  expect solid_of(["+", ": - - -", " : - - -"]) == ["+", "|------", " |------"]
  expect solid_of([": - - -", " : - - -"]) == [": -----", " : -----"]
}

test "a dashed line crosses a space to a slash that's drawn, and not to a label's" {
  expect_explained(:styled, `
    1  - - - / - - -    - - - /    GET / - - -
       d d d J d d d    d d d S    ttt t d d d
    2        +          - - - /    C++ - - -
             J          d d d S    ttt d d d
    3                   - - - |
                        d d d S
    `)
}

test "a dashed line reaches a round corner that stands on a junction" {
  expect_explained(:styled, `
    1  / - - - \
       C d d d C
    2  |       + - - ->
       S       J d d dA
    3  \-------/
       CSSSSSSSC
    `)
}

test "a line crosses a space to a slash only if that makes it a corner of something" {
  below = each("", "a + b", "C++", "  *", "    +--")
  expect solid_of([each("a / - - -", "a_/ - - -"), below])[0].ends_with("/ -----")
  expect solid_of([`  \ - - -`, "--+"])[0] == `  \ -----`
  expect solid_of(["a_/ - - -", each("  |", "  +")])[0] == "a_/------"
}

test "a line crosses a space to a slash that's drawn only because of another such line" {
  expect solid_of(["- - - / - - -", "      +"])[0] == "------/------"
  expect solid_of([" |/ - - -", "/ - - -"]) == [" |/------", "/------"]
  expect solid_of(["- - - /--", "   :/ - - -"]) == ["------/--", "   |/------"]
  expect solid_of(["- - - /", "- - - /", "- - - /", "- - - |"]).all(row => not row.has(' '))
  expect solid_of(["GET / - - -", "C++ - - -"]) == ["GET / -----", "C++ -----"]
}

test "a slash that's drawn anyway is reached, even if that makes it a corner with no wall" {
  expect solid_of(["+a", `\ - - -`, " -"])[1] == `\------`
  expect solid_of(["a+:", ` \ - - -`, "  a"])[..2] == ["a+|", ` \------`]
}
