// Lays a text out in rows and columns, as an editor with a fixed-width font shows it.
import unicode
import ./geometry { Direction, Place }

const tab_width = 8

// What a reader sees as one visible character, such as a letter with its accents. A bare accent has
// no letter under it, but only a space or nothing at all.
pub data Character { text: Str, place: Place, width: Int, is_bare_accent: Bool }

// What one column holds. A wide character fills each of its columns.
type Cell { symbol: Char, is_alphanumeric: Bool }

const blank = Cell { symbol: ' ', is_alphanumeric: false }

// Stands for a character that other code points visibly change, which is never part of a drawing.
const compound_symbol: Char = '\u{fffd}'

pub type Grid { pub readonly characters: List<Character> = [], rows: List<List<Cell>> = [] }
  claim is_in_reading_order(@characters)
  claim every character in @characters { character.place.row < @rows.size }

// No two characters share a column of a row.
pub spec fn is_in_reading_order(characters: [Character]) -> Bool {
  (every character in characters { character.width >= 1 }) and every later in 0..characters.size {
    every earlier in 0..later { characters[earlier].is_before(characters[later]) }
  }
}

pub spec fn Character.is_before(self, other: Character) -> Bool {
  @place.row < other.place.row or (@place.row == other.place.row and @end() <= other.place.column)
}

// The column after this character.
pub spec fn Character.end(self) -> Int { @place.column + @width }

pub type Unreadable = not_utf8(line: Int) | control_character(line: Int, code: Int)

pub Unreadable is Shown {
  fn text(self) -> LogLine {
    match self {
      :not_utf8(line) => "line {line} isn't UTF-8"
      :control_character(line, code) =>
        "line {line} has the unprintable character U+{code.hex(4).upper_ascii()}"
    }
  }
}

pub fn Grid.parse(source: [u8]) -> Grid {
  var grid = Grid {}
  for bytes in source.split('\n') {
    line = bytes.utf8() else fail Unreadable.not_utf8(grid.rows.size + 1)
    grid.add_row(line.trim_suffix("\r"))
  }

  grid
}

fn Grid.add_row(edit self, line: Str) {
  from line

  row = @rows.size
  for symbol in line.chars {
    if is_unprintable(symbol) { fail Unreadable.control_character(row + 1, Int(symbol)) }
  }

  var cells = List<Cell>()
  for text in unicode.graphemes(line) {
    invariant every placed in @characters {
      placed.place.row < row or (placed.place.row == row and placed.end() <= cells.size)
    }

    if text == "\t" {
      cells.grow_by(tab_width - cells.size % tab_width, blank)
    } else if is_invisible(text) {
      cells.grow_by(unicode.display_width(text), blank)
    } else {
      // A bare accent may have no width, but it can be seen, so it needs a column.
      own_width = unicode.display_width(text)
      width = max(own_width, 1)
      is_bare_accent = own_width == 0 or text.starts_with(" ")
      place = Place { column: cells.size, row }
      @characters.push(Character { text, place, width, is_bare_accent })
      cells.grow_by(width, cell_for(text))
    }
  }

  @rows.push(cells)
}

// These have no place in a grid, and XML forbids most of them.
fn is_unprintable(symbol: Char) -> Bool {
  claim result or is_allowed_in_xml(Int(symbol))

  symbol != '\t' and Int(symbol) is 0..=0x1f | 0x7f..=0x9f | 0xfffe | 0xffff
}

// The Char production of XML 1.0.
spec fn is_allowed_in_xml(code: Int) -> Bool {
  code is 0x9 | 0xa | 0xd | 0x20..=0xd7ff | 0xe000..=0xfffd | 0x10000..=0x10ffff
}

fn is_invisible(text: Str) -> Bool {
  text.chars.all(symbol => symbol.is_space() or unicode.is_default_ignorable(symbol))
}

fn cell_for(text: Str) -> Cell {
  first = text.chars.first() else panic("a grapheme is never empty")
  rest = text[first.utf8_size()..]
  is_plain = rest.is_empty() or (is_invisible(rest) and unicode.display_width(text) == 1)
  Cell {
    symbol: if is_plain { first } else { compound_symbol },
    is_alphanumeric: text.chars.any(each => unicode.is_letter(each) or unicode.is_digit(each)),
  }
}

// Everything outside the text is blank.
fn Grid.cell(self, place: Place) -> Cell {
  cells = @rows.get(place.row) else return blank
  cells.get(place.column) else blank
}

pub fn Grid.symbol(self, place: Place) -> Char { @cell(place).symbol }
pub fn Grid.is_blank(self, place: Place) -> Bool { @symbol(place) == ' ' }
pub fn Grid.is_alphanumeric(self, place: Place) -> Bool { @cell(place).is_alphanumeric }

// The cells that aren't blank, in reading order.
pub fn Grid.places(self) -> List<Place> {
  var places = List<Place>()
  for row, cells in @rows {
    for column, cell in cells {
      if cell != blank { places.push(Place { column, row }) }
    }
  }

  places
}

// Changes the symbols that some cells are read as. `characters` stay as they were typed.
pub fn Grid.retyped(self, places: Set<Place>, new_symbol: fn(Char) -> Char) -> Grid {
  claim every place: Place {
    result.is_alphanumeric(place) == @is_alphanumeric(place)
      and result.symbol(place)
        == if places.has(place) { new_symbol(@symbol(place)) } else { @symbol(place) }
  }

  var rows = copy @rows
  for place in places {
    rows[place.row][place.column].symbol = new_symbol(@symbol(place))
  }

  Grid { characters: @characters, rows }
}

// The first visible character on this side of a place, in its row.
pub fn Grid.next_symbol(self, place: Place, side: Direction) -> Char? {
  require side.dy == 0

  cells = try @rows.get(place.row)
  var at = place.step(side)
  while cells.get(at.column) is some(cell) {
    if cell != blank { return cell.symbol }
    at = at.step(side)
  }

  none
}

// The number of columns up to the last visible character.
pub fn Grid.width(self) -> Int {
  @characters.map(character => character.place.column + character.width).max() else 0
}

// The number of rows up to the last visible character.
pub fn Grid.height(self) -> Int {
  if @characters.last() is some(character) { character.place.row + 1 } else { 0 }
}
