import ./helpers { expect_writing, frames_around, masked }

test "hyphens and signs in prose are writing" {
  expect_writing(each("well-known", "é-ü", "2027-01-06", "a--b", "--verbose", "-5", "-.5", "pre-"))
  expect_writing(each("a - b", "C++", "1+2", "a + b", "x = 1", "a == b", "x += 1", "x-=1"))
}

test "a hyphen between letters is writing even when lines point at it" {
  expect masked([" |", " |", "a-b", " |", " |"]) == [" #", " #", "a-b", " #", " #"]
  expect masked(["---a-b---"]) == ["###a-b###"]
}

test "lines may touch their labels" {
  expect masked(["A---B"]) == ["A###B"]
  expect masked(["|-- src"]) == ["### src"]
  expect masked(["|a|b|", "|c|d|"]) == ["#a#b#", "#c#d#"]
  expect masked(["+-Title-+", "|       |"]) == ["##Title##", "#       #"]
}

test "a single bar is drawn between two labels, but not in a sentence" {
  expect masked(["A", "|", "B"]) == ["A", "#", "B"]
  expect masked(["above", "a | b", "below"]) == ["above", "a | b", "below"]
}

test "a plus that's part of a word needs two lines" {
  expect masked(["C++", "  |", "  |"]) == ["C++", "  #", "  #"]
  expect masked(["  |", "10+", "  |"]) == ["  #", "10#", "  #"]
}

test "periods, commas and quotes in prose are writing" {
  expect_writing(each("end.", "a, b", "it's", "'-x'", "`ls`", "wait...", "3.14", ". . ."))
  expect masked(["end.", "   |", "   |"]) == ["end.", "   #", "   #"]
  expect masked(["--- ...", "...---"]) == ["### ...", "...###"]
}

test "they're corners where lines turn" {
  expect masked([",--.", "|  |", "`--'"]) == ["####", "#  #", "####"]
}

test "slashes and underscores in prose are writing" {
  expect_writing(each("and/or", "a / b", "src/", "/usr", "file:///x", `C:\tmp`, "../..", "+/-"))
  expect_writing(each("// note", "/* note */", "snake_case", "__init__", "_private", "x, _ = f()"))
}

test "slashes are the branches of a tree" {
  expect masked(["  A", ` / \`, "B   C"]) == ["  A", " # #", "B   C"]
  expect masked(["   /", "no/", " /"]) == ["   #", "no#", " #"]
}

test "paths that happen to line up are still writing" {
  expect masked(["docs/", "src/"]) == ["docs/", "src/"]
}

test "a v is an arrowhead only by itself, at the end of a line" {
  expect masked(["|", "v"]) == ["#", "#"]
  expect masked([" |", " |", "over"]) == [" #", " #", "over"]
  expect masked(["|", "|", "v2"]) == ["#", "#", "v2"]
  expect masked(["v", "|", "|"]) == ["v", "#", "#"]
  expect_writing(each("v", "u v w", "-v"))
}

test "a line that points at a word takes no letter from it" {
  expect masked(["     |", "     |", "RISC-V"])[2] == "RISC-V"

  word = each("V_in", "v=1", "o-ring", "o-o")
  expect masked(["|", "|", word])[2] == word
}

test "an arrow between two letters is read the same whatever points at it" {
  before = each("p", "1", "é", "foo", "o", "v")
  word = "{before.pad_start(3)}{each("->", "<-")}{each("next", "1", "out", "o", "V")}"
  (above, below) = each(
    (["  |", "  |"], ["", ""]),
    (["  |", "  v"], ["", ""]),
    (["", "  ┬"], ["  ┴", ""]),
    (["", ""], ["  ^", "  |"]),
    ([`\`, ` \`], [" /", "/"]),
    (["    /", "   /"], [`   \`, `    \`]),
  )

  indent = each(" ", "  ")  // These aim at the arrow's first character, and at its second.
  rows = [above[0], above[1], "", below[0], below[1]].map(row => indent + row)
  expect masked([rows[0], rows[1], word, rows[3], rows[4]])[2] == masked([word])[0]
}

test "an arrow between two letters is drawn if it's joined to one that's drawn" {
  expect masked(["o->o", "", "p->o", "", "o<-1"]) == ["####", "", "p###", "", "###1"]
  expect masked(["|", "v->next"]) == ["#", "###next"]
}

test "operators and options are writing" {
  expect_writing(each("a > b", "a <= b", "x => y", "List<T>", "ptr->next", "x^2", "<br/>", ">>>"))
  expect_writing(each("<>", "a * b", "*bold*", "-o", "o-o", "a-o"))
}

test "arrows and graphs are drawn" {
  expect masked(["A-->B", "", "a -> b", "", "o--o--*"]) == ["A###B", "", "a ## b", "", "#######"]
}

test "a list's bullets don't join up" {
  expect masked(["* a", "* b", "+ c", "+ d", "- e"]) == ["* a", "* b", "+ c", "+ d", "- e"]
}

test "a box-drawing character is drawn even between letters" {
  expect masked(["a─b│c"]) == ["a#b#c"]
}

test "parentheses are drawn only between two corners" {
  expect masked([" .--.", "( ok )", " '--'"]) == [" ####", "# ok #", " ####"]
  expect masked([" .---", "(note)"]) == [" .###", "(note)"]
  expect_writing(each("f(x)", "( a )"))
}

test "a label's period doesn't open its pill" {
  expect masked([" .---.", "(done.)", " '---'"]) == [" #####", "#done.#", " #####"]
}

const punctuation: [Str; 11] = ["", ".", ",", "'", "`", "+", "*", "<", ">", "^", "/"]

test "every kind of frame stays whole around a word with any punctuation" {
  label = "{each(punctuation)}word{each(punctuation)}"
  rows = each(frames_around(label, label.size))
  border = "#".repeat(rows[0].trim().char_count()).pad_start(rows[0].char_count())
  expect masked([rows[0], rows[1], rows[2]]) == [border, "#{label}#", border]
}

test "a circle stays whole around a label that has no word" {
  label = each("...", "o o", "+ +", " -v")
  expect masked([" .-.", "({label})", " '-'"]) == [" ###", "#{label}#", " ###"]
}

test "a line may be interrupted by a label or a mark" {
  expect masked(["|--log in-->|", "|<--re-try--|"]) == ["###log in####", "####re-try###"]
  expect masked(["  |", "--v--"]) == ["  #", "#####"]
  expect_writing("--all --long")
}

test "commits that follow each other are on one line" {
  expect masked(["* c", "* b", "|", "* a"]) == ["# c", "# b", "#", "# a"]
}

test "a slash between a word and a wall is drawn if it meets another diagonal" {
  expect masked(["a / |", each(" /", " \u{2571}", ` \`, `  \`, " ╳")])[0] == "a # |"
  expect masked([` \`, "a / |"])[1] == "a # |"
  expect masked(["a /  |", "---/"])[0] == "a /  |"
  expect masked(["---", "a / |", `C:\tmp`])[1] == "a / |"
}

test "a slash between a word and a wall is drawn from one corner or dot to another" {
  top = each("+", ".", "*", "o", "┌", "╭")
  bottom = each("+", "'", "*", "o", "└", "╰")
  expect masked(["    {top}--", "|  / a", "  {bottom}--"])[1] == "|  # a"
  expect masked(["    {top}--", "|  / a", "  ---"])[1] == "|  / a"
  expect masked(["    ---", "|  / a", "  {bottom}--"])[1] == "|  / a"
  expect masked(["|   +--", "|  / a", "| <", `|  \`])[1] == "#  # a"
}

test "another label's punctuation isn't a corner" {
  expect masked(["|   one.", "| GET / |", "| two."])[1] == "# GET / |"
  expect masked([each("|   one.", "|    C++"), "| GET / |", "| ---+"])[1] == "# GET / |"
}

test "a slash is drawn unless it has both a word one space away and a wall" {
  inside = each("|   /   |", "|a  /   |", "| ? /   |", "| a / : |", "| a /")
  expect masked(["+-------+", inside, "+-------+"])[1][4] == '#'
}

test "a hyphen between an equals sign and a letter is writing, and changes nothing else" {
  far = each("x", "v", "o", "x ", "x<", "x!", "|", "+", "<", "--")
  equals = "=".repeat(each(1..=3))
  letter = each("1", "y", "v", "o")
  (left, right) = each(
    (far + equals, letter),
    (letter, equals + far.bytes.reversed().utf8_lossy().replace("<", ">")),
  )

  // A line may point at any character on either side.
  target = each(0..=left.size + right.size)
  line = "{" ".repeat(target)}|"
  moved = if target < left.size { line } else { " {line}" }
  without = masked([line, line, left + right])[2].pad_end(left.size)
  found = masked([moved, moved, "{left}-{right}"])[2]
  expect found[left.size] == '-'

  // Two that would be joined, as in `==o`, can't be with text between them.
  if not without[left.size - 1..].starts_with("##") {
    expect found == "{without[..left.size]}-{without[left.size..]}"
  }
}
