// These try several rules at once. The tests of each rule are beside its module.
import ../helpers { expect_explained, frames_around, masked }

const punctuation: [Str; 11] = ["", ".", ",", "'", "`", "+", "*", "<", ">", "^", "/"]

test "every kind of frame stays whole around a word with any punctuation" {
  label = "{each(punctuation)}word{each(punctuation)}"
  rows = each(frames_around(label, label.size))
  border = "#".repeat(rows[0].trim().char_count()).pad_start(rows[0].char_count())
  expect masked([rows[0], rows[1], rows[2]]) == [border, "#{label}#", border]
}

test "names, patterns and signs stay text beside the lines that resemble them" {
  expect_explained(:plain, `
    1  __tests__/   logs-*-*   |      a___/
       tttttttttt   tttttttt   S      tSSSS
    2  fixtures/    data-*-*   |
       ttttttttt    tttttttt   S
    3                          V=-1   A-*-o--o
                               tttt   tSDSDSSD
    `)
}

test "a pattern doesn't pass for a border" {
  expect masked(["a-*-+-*-b", "    o", "----+----"]) == ["a-*-+-*-b", "    #", "#########"]
}
