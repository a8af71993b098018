import unicode
import ./helpers { expect_explained }

// The rows, as they're read.
pub fn solid_of(rows: [Str]) -> List<Text> {
  solid = read(Grid.parse(rows.join("\n"))).solid
  List.filled_by(rows.size, row => {
    var line = ""
    for column in 0..unicode.display_width(rows[row]) {
      line.push_char(solid.symbol(Place { column, row }))
    }

    line
  })
}

pub fn solid_row(row: Str) -> Text { solid_of([row])[0] }

test "one colon is a line under or over a joint, an upright line or a dashed one" {
  holder = each("--+--", "--┬--", "--.  ", "-->  ", "  |  ", "  ╎  ", ".....", "- - -", " - - -")
  expect solid_of([holder, "a : b"])[1] == "a | b"
  expect solid_of(["a : b", holder.replace("--.", "--'")])[0] == "a | b"
  expect solid_of(["a : b", "  v"])[0] == "a | b"
  expect solid_of([`/--\`, ":  :", `\--/`])[1] == "|  |"
}

test "a level line, a dot, a diagonal or a label's punctuation doesn't hold a colon" {
  above =
    each("-----", "=====", "--*--", "  /", "so.", "C++", "a + b", "a > b", "eve", " ...", "- - x")
  expect solid_of([above, "a : b"])[1] == "a : b"
  expect solid_of(["a : b", above])[0] == "a : b"
}

test "two colons are a line if one has two blank columns on each side" {
  expect solid_of([":", ": a"]) == ["|", "| a"]
  expect solid_of([" a : b", "a  :  b"]) == [" a | b", "a  |  b"]
  rows = each([":", ""], ["a  : b", " a :  b"], ["  :", "  :a"])
  expect solid_of(rows) == rows.map(row => "{row}")
}

test "a colon beside a letter or digit cuts its column" {
  expect solid_of(["  +", "  :", each("  :8", " é:", "日:"), "a : b"])[1..]
      .map(row => row.count(":"))
    == [0, 1, 1]
}

test "a lifeline hangs from a plain border" {
  expect_explained(:styled, `
    1  +---+      +---+
       CSSSC      CSSSC
    2  | a |      | b |
       S t S      S t S
    3  +---+      +---+
       CSSSC      CSSSC
    4    :          :
         d          d
    5    :  GET /   :
         d  ttt t   d
    6    :--------->:
         dSSSSSSSSSAd
    7    : < - - - -:
         d A d d d dd
    `)
}

test "four periods are a dashed line, and three are text" {
  expect_explained(:styled, `
    1  a...b  a....b  <...>  <....>  .. ..
       ttttt  tddddt  ttttt  AddddA  tt tt
    `)
}

test "dashed box-drawing characters make a box and an arrow" {
  expect_explained(:styled, `
    1  ┏━━━━━━┓     ╭╌╌╌╌╌╮
       ChhhhhhC     CdddddC
    2  ┃ live ┠┄┄┄┄►╎ new ╎
       h tttt JddddAd ttt d
    3  ┗━━━━━━┛     ╰╌╌╌╌╌╯
       ChhhhhhC     CdddddC
    `)
  expect_explained(:styled, `
    1  ╌ ╍ ┄ ┅ ┈ ┉ ╎ ╏ ┆ ┇ ┊ ┋
       d d d d d d d d d d d d
    `)
}

test "a dashed box has corners, and arrows meet it" {
  expect_explained(:styled, `
    1       |
            S
    2       v
            A
    3  + - - - - - +    +----+
       C d d d d d C    CSSSSC
    4  :  planned  :- ->| db |
       d  ttttttt  dd dAS tt S
    5  + - - - - - +    +----+
       C d d d d d C    CSSSSC
    `)
}

test "a dashed box may have round corners, or none" {
  expect_explained(:styled, `
    1  .- - - -.   ---====- - - --->
       Cd d d dC   SSShhhhd d d SSSA
    2  : cache :
       d ttttt d
    3  '- - - -'   .........
       Cd d d dC   ddddddddd
    4      :       : spare :
           d       d ttttt d
    5      v       :.......:
           A       ddddddddd
    `)
}

test "a dashed box is read as the solid one, whatever its corners and its walls" {
  (top, bottom) = each((`/#\`, `\#/`), ("+#+", "+#+"), (".#.", "'#'"), ("╭#╮", "╰#╯"))
  edges = each(
    [" - - - ", "-------"],
    ["-------", " - - - "],
    [" - - - ", " - - - "],
    ["- - - -", "......."],
  )

  left = each("|", "+", ":", "╎")
  right = each("|", "+", ":", "+ - - ->", "+--")
  solid =
    solid_of([top.replace("#", edges[0]), "{left} label {right}", bottom.replace("#", edges[1])])
  expect [solid[0], solid[2]] == [top, bottom].map(row => row.replace("#", "-------"))
}

test "punctuation stays text with styles" {
  expect_explained(:styled, `
    1  +------------+  Loading...  <...>
       CSSSSSSSSSSSSC  tttttttttt  ttttt
    2  | id   : int |  a - - b   x == y
       S tt   t ttt S  t t t t   t tt t
    3  | name : str |
       S tttt t ttt S
    4  | at 12:30   |  std::map  key:
       S tt ttttt   S  tttttttt  tttt
    5  +------+-----+
       CSSSSSSJSSSSSC
    6         |
              S
    7         :80
              ttt
    `)
}
