import ../helpers { expect_explained, expect_writing, masked }

test "hyphens and signs in prose are writing" {
  expect_writing(each("well-known", "é-ü", "2027-01-06", "a--b", "--verbose", "-5", "-.5", "pre-"))
  expect_writing(each("a - b", "C++", "1+2", "a + b", "x = 1", "a == b", "x += 1", "x-=1"))
}

test "a hyphen between letters is writing even when lines point at it" {
  expect masked([" |", " |", "a-b", " |", " |"]) == [" #", " #", "a-b", " #", " #"]
  expect masked(["---a-b---"]) == ["###a-b###"]
}

test "lines may touch their labels" {
  expect masked(["A---B"]) == ["A###B"]
  expect masked(["|-- src"]) == ["### src"]
  expect masked(["|a|b|", "|c|d|"]) == ["#a#b#", "#c#d#"]
  expect masked(["+-Title-+", "|       |"]) == ["##Title##", "#       #"]
}

test "a line may be interrupted by a label or a mark" {
  expect masked(["|--log in-->|", "|<--re-try--|"]) == ["###log in####", "####re-try###"]
  expect masked(["  |", "--v--"]) == ["  #", "#####"]
  expect_writing("--all --long")
}

test "a comparison keeps its operator and its sign" {
  expect_explained(:plain, `
    1  +--------+
       CSSSSSSSSC
    2  | rc==-1 |  x<=-1  x==-y  A==>B
       S tttttt S  ttttt  ttttt  tSSAt
    3  +--------+
       CSSSSSSSSC
    `)
}

test "a hyphen between an equals sign and a letter is writing, and changes nothing else" {
  far = each("x", "v", "o", "x ", "x<", "x!", "|", "+", "<", "--")
  equals = "=".repeat(each(1..=3))
  letter = each("1", "y", "v", "o")
  (left, right) = each(
    (far + equals, letter),
    (letter, equals + far.bytes.reversed().utf8_lossy().replace("<", ">")),
  )

  // A line may point at any character on either side.
  target = each(0..=left.size + right.size)
  line = "{" ".repeat(target)}|"
  moved = if target < left.size { line } else { " {line}" }
  without = masked([line, line, left + right])[2].pad_end(left.size)
  found = masked([moved, moved, "{left}-{right}"])[2]
  expect found[left.size] == '-'

  // Two that would be joined, as in `==o`, can't be with text between them.
  if not without[left.size - 1..].starts_with("##") {
    expect found == "{without[..left.size]}-{without[left.size..]}"
  }
}

test "operators and options are writing" {
  expect_writing(each("a > b", "a <= b", "x => y", "List<T>", "ptr->next", "x^2", "<br/>", ">>>"))
  expect_writing(each("<>", "a * b", "*bold*", "-o", "o-o", "a-o"))
}

test "arrows and graphs are drawn" {
  expect masked(["A-->B", "", "a -> b", "", "o--o--*"]) == ["A###B", "", "a ## b", "", "#######"]
}

test "slashes and underscores in prose are writing" {
  expect_writing(each("and/or", "a / b", "src/", "/usr", "file:///x", `C:\tmp`, "../..", "+/-"))
  expect_writing(each("// note", "/* note */", "snake_case", "__init__", "_private", "x, _ = f()"))
}

test "slashes are the branches of a tree" {
  expect masked(["  A", ` / \`, "B   C"]) == ["  A", " # #", "B   C"]
  expect masked(["   /", "no/", " /"]) == ["   #", "no#", " #"]
}

test "paths that happen to line up are still writing" {
  expect masked(["docs/", "src/"]) == ["docs/", "src/"]
}

test "a v is an arrowhead only by itself, at the end of a line" {
  expect masked(["|", "v"]) == ["#", "#"]
  expect masked([" |", " |", "over"]) == [" #", " #", "over"]
  expect masked(["|", "|", "v2"]) == ["#", "#", "v2"]
  expect masked(["v", "|", "|"]) == ["v", "#", "#"]
  expect_writing(each("v", "u v w", "-v"))
}

test "a line that points at a word takes no letter from it" {
  expect masked(["     |", "     |", "RISC-V"])[2] == "RISC-V"

  word = each("V_in", "v=1", "o-ring", "o-o")
  expect masked(["|", "|", word])[2] == word
}

test "a box-drawing character is drawn even between letters" {
  expect masked(["a─b│c"]) == ["a#b#c"]
}
