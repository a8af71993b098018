fn layout(source: Str) -> Text {
  grid = Grid.parse(source)
  grid.characters.map(each => "{each.text}@{each.place.column},{each.place.row}").join(" ")
}

test "characters land in the columns where an editor shows them" {
  expect layout("a b\n c") == "a@0,0 b@2,0 c@1,1"
  expect layout("a\tb\t\tc") == "a@0,0 b@8,0 c@24,0"
  expect layout("日本|") == "日@0,0 本@2,0 |@4,0"
  expect layout("e\u{301}|") == "e\u{301}@0,0 |@1,0"
  expect layout("\u{301}|") == "\u{301}@0,0 |@1,0"
}

test "what can't be seen isn't a character" {
  expect layout("\u{feff}a\r\nb\r\n") == "a@0,0 b@0,1"
  expect layout("a\u{a0}b\u{200b}c") == "a@0,0 b@2,0 c@3,0"
}

test "nothing that's invisible and has no width changes a cell" {
  symbol: Char = each('-', '|', 'v', '┼', '▶', ' ')
  for code in 0..0xe1000 {
    hidden = Char.of(u32(code)) else continue
    if not unicode.is_default_ignorable(hidden) { continue }
    source = "{hidden}{symbol}{hidden}"
    if unicode.display_width(source) == 1 {
      expect Grid.parse(source).symbol(Place { column: 0, row: 0 }) == symbol
    }
  }
}

test "an accent or an emoji's selector makes another character" {
  grid = Grid.parse(each("v\u{301}", "-\u{200d}\u{301}", "▶\u{fe0f}"))
  expect grid.symbol(Place { column: 0, row: 0 }) == compound_symbol
}

test "both columns of a wide letter are alphanumeric" {
  grid = Grid.parse("日-")
  expect grid.is_alphanumeric(Place { column: each(0, 1), row: 0 })
  expect not grid.is_alphanumeric(Place { column: each(-1, 2, 3), row: 0 })
}

test "trailing blanks don't count toward the size" {
  grid = Grid.parse("\n ab   \n\n")
  expect (grid.width(), grid.height()) == (3, 2)
}

test "input that isn't plain text is refused, with its line" {
  expect Grid.parse(['a', '\n', 0xff]) fails :not_utf8(2)
  expect Grid.parse("\u{1b}[1m") fails :control_character(1, 0x1b)
  expect Grid.parse("a\rb") fails :control_character(1, 0x0d)
}

test "every character that XML forbids is refused" {
  code = each(0x00, 0x08, 0x0b, 0x0c, 0x0e, 0x1f, 0xfffe, 0xffff)
  symbol = Char.of(u32(code)) else panic("these are all characters")
  expect Grid.parse("a{symbol}b") fails :control_character(1, code)
}

test "letters and digits of any script are alphanumeric, with or without accents" {
  first = Place { column: 0, row: 0 }
  expect Grid.parse(each("ß", "Ж", "한", "٣", "e\u{301}", "v\u{308}\u{301}")).is_alphanumeric(first)
  expect not Grid.parse(each("_", "、", "😀", "-\u{301}", " \u{301}")).is_alphanumeric(first)
}
