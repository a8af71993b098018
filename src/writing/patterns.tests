import ../helpers { expect_explained, expect_writing, masked }

test "a pattern keeps its stars and hyphens, and a graph keeps its dots" {
  expect_explained(:plain, `
    1  +-------------+
       CSSSSSSSSSSSSSC
    2  | arm-*-linux |  logs-*-*  *-*-gnu  A-*-B
       S ttttttttttt S  tttttttt  ttttttt  ttttt
    3  +-------------+
       CSSSSSSSSSSSSSC
    `)
  expect_explained(:plain, `
    1  A--*--B  *-*-*  o-*-o  A-*->B  A-*-B
       tSSDSSt  DSDSD  DSDSD  tSDSAt  tSDSt
    2                                   |
                                        S
    `)
}

const patterns: [Str; 8] = [
  "a-*-*", "*-*-1", "é-*-b", "a*-*-*", "a-*-o", "a-*-*.c", "a-*-**", "a-*-*, b",
]

test "stars and hyphens that alternate are writing if they touch a word" {
  expect_writing(each(patterns).replace("a-", each("a-", "a-*-*-")))
  expect_writing("v-*-*")
}

test "patterns are writing however they line up with each other" {
  rows = ["     {each(patterns)}", " ".repeat(each(0..10)) + each(patterns)]
  expect masked([rows[0], rows[1]]) == rows
}

test "a pattern is writing between borders that have pluses" {
  label = " {each(patterns)}".pad_end(11)
  border = each("+-+-+-+-+-+-+", "++-+-+-+-+-++", "+---+-------+")
  expect masked([border, "|{label}|", border])[1] == "#{label}#"
}

test "a pattern is drawn if a line or an arrowhead meets it, even through a joint" {
  expect masked([each(" |", "  |", `\`, "--+--", "--*--"), "a-*-b"])[1] == "a###b"
  expect masked(["|", "v", "*-*-b"])[2] == "####b"
  expect masked(["a-*{each("---o", "-o--", "-->|", "-+--")}"]) == ["a######"]
  expect masked(["    +--+", "a-*-+  |", "    +--+"])[1] == "a####  #"
}
