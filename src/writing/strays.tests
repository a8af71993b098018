import ../helpers { expect_explained, expect_writing, masked, strokes_of }

test "a plus that's part of a word needs two lines" {
  expect masked(["C++", "  |", "  |"]) == ["C++", "  #", "  #"]
  expect masked(["  |", "10+", "  |"]) == ["  #", "10#", "  #"]
}

test "periods, commas and quotes in prose are writing" {
  expect_writing(each("end.", "a, b", "it's", "'-x'", "`ls`", "wait...", "3.14", ". . ."))
  expect masked(["end.", "   |", "   |"]) == ["end.", "   #", "   #"]
  expect masked(["--- ...", "...---"]) == ["### ...", "...###"]
}

test "periods, commas and quotes are corners where lines turn" {
  expect masked([",--.", "|  |", "`--'"]) == ["####", "#  #", "####"]
}

test "a line that points at an arrow in a word ends above the word" {
  expect_explained(:plain, `
    1  +---+    +---+
       CSSSC    CSSSC
    2  | a |    | b |
       S t S    S t S
    3  +-+-+    +-+-+
       CSJSC    CSJSC
    4    |        |
         S        S
    5  p->next  x<-1   A-->B  o->o
       ttttttt  tttt   tSSAt  DSAD
    `)
}

test "a line ends above a word that has an arrow in it" {
  expect strokes_of([" |", " |", each("p-next", "p->next")]) == ["3,0 3,4"]
}

test "an arrow between two letters is read the same whatever points at it" {
  before = each("p", "1", "é", "foo", "o", "v")
  word = "{before.pad_start(3)}{each("->", "<-")}{each("next", "1", "out", "o", "V")}"
  (above, below) = each(
    (["  |", "  |"], ["", ""]),
    (["  |", "  v"], ["", ""]),
    (["", "  ┬"], ["  ┴", ""]),
    (["", ""], ["  ^", "  |"]),
    ([`\`, ` \`], [" /", "/"]),
    (["    /", "   /"], [`   \`, `    \`]),
  )

  indent = each(" ", "  ")  // These aim at the arrow's first character, and at its second.
  rows = [above[0], above[1], "", below[0], below[1]].map(row => indent + row)
  expect masked([rows[0], rows[1], word, rows[3], rows[4]])[2] == masked([word])[0]
}

test "an arrow between two letters is drawn if it's joined to one that's drawn" {
  expect masked(["o->o", "", "p->o", "", "o<-1"]) == ["####", "", "p###", "", "###1"]
  expect masked(["|", "v->next"]) == ["#", "###next"]
}

test "a single bar is drawn between two labels, but not in a sentence" {
  expect masked(["A", "|", "B"]) == ["A", "#", "B"]
  expect masked(["above", "a | b", "below"]) == ["above", "a | b", "below"]
}

test "a list's bullets don't join up" {
  expect masked(["* a", "* b", "+ c", "+ d", "- e"]) == ["* a", "* b", "+ c", "+ d", "- e"]
}

test "commits that follow each other are on one line" {
  expect masked(["* c", "* b", "|", "* a"]) == ["# c", "# b", "#", "# a"]
}
