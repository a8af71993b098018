import ../helpers { drawing_of, expect_explained, masked }

test "a label's punctuation doesn't cut a field of a packet" {
  expect_explained(:plain, `
    1  +-+-+-+-+-+-+-+-+-+-+-+-+-+-+-+-+
       CSJSJSJSJSJSJSJSJSJSJSJSJSJSJSJSC
    2  |  Src, Dst |R|  Data ...       |
       S  tttt ttt StS  tttt ttt       S
    3  +-+-+-+-+-+-+-+-+-+-+-+-+-+-+-+-+
       JSJSJSJSJSJSJSJSJSJSJSJSJSJSJSJSJ
    4  .      ...        o             .
       J      ttt        t             J
    5  +-+-+-+-+-+-+-+-+-+-+-+-+-+-+-+-+
       CSJSJSJSJSJSJSJSJSJSJSJSJSJSJSJSC
    `)
}

test "a line in and a line out don't run through a box's label" {
  expect_explained(:plain, `
    1     |         |
          S         S
    2  +--+--+  +---+---+  +-----+  +---+---+  +--+--+  ---+---
       CSSJSSC  CSSSJSSSC  CSSSSSC  CSSSJSSSC  CSSJSSC  SSSJSSS
    3  | C++ |  | x * y |  |  o  |  + a + b +  |  +--+     o
       S ttt S  S t t t S  S  t  S  J t t t J  S  JSSJ     D
    4  +--+--+  +---+---+  +--+--+  +---+---+  +--+--+
       CSSJSSC  CSSSJSSSC  CSSJSSC  CSSSJSSSC  CSSJSSC
    5     |         v         |
          S         A         S
    `)
}

test "marks side by side at a border's plus are text only if they touch a word" {
  expect_explained(:plain, `
    1  +-+-+-+-+-+   +---+----+
       CSJSJSJSJSC   CSSSJSSSSC
    2  | C++, C# |   | x ** y |
       S tttt tt S   S t DD t S
    3  +-+-+-+-+-+   +---+----+
       CSJSJSJSJSC   CSSSJSSSSC
    `)
}

test "punctuation is drawn between pluses unless both lines run on past it" {
  mark = each(".", ",", "'", "`", "+", "*", "o")
  short = each("--+", "  +--", "  +")
  expect masked([short, "  {mark}", "--+--"])[1] == "  #"
  expect masked(["--+--", "  {mark}", short])[1] == "  #"
}

test "what's between two borders is drawn if more than their pluses meet it" {
  expect masked([each("--|--", "--┬--", "--*--", "--v--", `-\+--`), "  *", "--+--"])[1] == "  #"
  expect masked(["--+--", each("--*", "--+", "--o"), "--+--"])[1] == "###"
  expect masked(["--+--", each("  |", "  v", "  ^"), "--+--"])[1] == "  #"
}

test "a word's mark isn't held by one beside it that it doesn't meet" {
  expect masked(["-+-/", "a..", "-++-"])[1] == "a.#"
}

fn expect_only_box(top: Str, label: Str, bottom: Str) {
  lid = if top.has('_') { "_{top}_" } else { "+{top}+" }
  expect drawing_of([lid, "|{label}|", "+{bottom}+"])
    == drawing_of([lid, "|{" ".repeat(label.size)}|", "+{bottom}+"])
}

const marks: [Str; 7] = [".", ",", "'", "`", "+", "*", "o"]

test "a label's punctuation changes nothing in the drawing, wherever its borders have pluses" {
  label = each("  #   ", " a# b ", " a # b", "  #a  ", "# # # ").replace("#", each(marks))
  top = each("+-+-+-", "-+-+-+", "==+===", "──+─┴─", "------", "______")
  expect_only_box(top, label, each("+-+-+-", "-+-+-+", "--+---", "------"))
}

test "a word's marks change nothing in the drawing, though each may have a plus" {
  label = each(" a##  ", " a##, ", "  ##a ", "a#.#b ").replace("#", each(marks))
  borders: [Str; 4] = ["+-+-+-", "-+-+-+", "--++--", "------"]
  expect_only_box(each(borders), label, each(borders))
}
