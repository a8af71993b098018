import ./helpers { expect_writing, masked, strokes_of }
import ./outline { paths_of }

test "parentheses are drawn only between two corners" {
  expect masked([" .--.", "( ok )", " '--'"]) == [" ####", "# ok #", " ####"]
  expect masked([" .---", "(note)"]) == [" .###", "(note)"]
  expect_writing(each("f(x)", "( a )"))
}

test "a label's period doesn't open its pill" {
  expect masked([" .---.", "(done.)", " '---'"]) == [" #####", "#done.#", " #####"]
}

test "a circle stays whole around a label that has no word" {
  label = each("...", "o o", "+ +", " -v")
  expect masked([" .-.", "({label})", " '-'"]) == [" ###", "#{label}#", " ###"]
}

test "the last branch of a listing hangs from its folder" {
  expect strokes_of(["src", "`-- a"]) == ["1,2 1,3 6,3"]
}

test "slashes at the corners of a box are rounded like periods" {
  expect paths_of([`/--\`, "|  |", `\--/`]) == paths_of([".--.", "|  |", "'--'"])
}

test "wide curves make a circle" {
  circle = paths_of([" .-.", each("(   )", "|   |"), " '-'"])
  expect circle.size == 1 and circle[0].count("A20,20") == 4
}
