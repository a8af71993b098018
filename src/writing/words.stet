// Tells punctuation from drawing by the words around it.
import ../geometry { Direction, Place, sides }
import ../glyphs { Glyph, is_box_drawing }
import ../grid { Grid }

// How much punctuation may stand between a character and the word that it's part of, as in
// `file:///` or `f(x));`.
const max_punctuation = 3

// The shortest run of dashes that's a line even where it touches a word, as in `A---B`.
internal const min_line_length = 3

pub spec fn is_part_of_word(grid: Grid, place: Place) -> Bool {
  is_hyphen_in_word(grid, place)
    or is_hyphen_at_equals(grid, place)
    or is_colon_at_word(grid, place)
    or is_letter_joined(grid, place, :west)
    or is_letter_joined(grid, place, :east)
}

// A letter that could be drawn, with more of its word on this side, as in `over` or `V_in`.
spec fn is_letter_joined(grid: Grid, place: Place, side: Direction) -> Bool {
  grid.symbol(place) is 'v' | 'V' | 'o'
    and grid.is_alphanumeric(place)
    and (grid.is_alphanumeric(place.step(side))
      or (grid.symbol(place.step(side)) is '-' | '_' | '='
        and grid.is_alphanumeric(place.step(side, 2))))
}

spec fn is_hyphen_in_word(grid: Grid, place: Place) -> Bool {
  grid.symbol(place) == '-'
    and grid.is_alphanumeric(place.step(:west))
    and grid.is_alphanumeric(place.step(:east))
}

spec fn is_hyphen_at_equals(grid: Grid, place: Place) -> Bool {
  grid.symbol(place) == '-'
    and ((grid.symbol(place.step(:west)) == '=' and grid.is_alphanumeric(place.step(:east)))
      or (grid.symbol(place.step(:east)) == '=' and grid.is_alphanumeric(place.step(:west))))
}

pub spec fn is_colon_at_word(grid: Grid, place: Place) -> Bool {
  grid.symbol(place) == ':'
    and (grid.is_alphanumeric(place.step(:west)) or grid.is_alphanumeric(place.step(:east)))
}

// The glyph that a character may be, or none if it's writing whatever it connects to.
pub fn candidate(grid: Grid, place: Place) -> Glyph? {
  claim if is_part_of_word(grid, place) { result is none }

  glyph = try glyphs.for_symbol(grid.symbol(place))
  if is_box_drawing(grid.symbol(place)) { return glyph }
  is_writing = match glyph {
    :dash | :underscore => is_inside_word(grid, place)
      or is_operator_hyphen(grid, place)
      or is_short_run_in_prose(grid, place)
    :bar => false  // The walls of a table may touch its words.
    :piece(_) | :elbow(_, _) | :shoulder(_) => false
    :slash | :backslash => is_slash_in_prose(grid, place, glyph)
    :junction | :corner(_) | :arrowhead(_) | :dot | :ring => if grid.is_alphanumeric(place) {
      touches_word(grid, place) or sides.any(side => is_joined_to_word(grid, place, side))
    } else {
      is_inside_word(grid, place)
    }
  }

  if is_writing { none } else { glyph }
}

fn is_inside_word(grid: Grid, place: Place) -> Bool {
  grid.is_alphanumeric(place.step(:west)) and grid.is_alphanumeric(place.step(:east))
}

// Finds the hyphen of `x<=-1` and `x-=1`. The characters around it are read as if it weren't there.
fn is_operator_hyphen(grid: Grid, place: Place) -> Bool {
  claim result == is_hyphen_at_equals(grid, place)

  grid.symbol(place) == '-' and sides.any(side => {
    grid.symbol(place.step(side)) == '=' and grid.is_alphanumeric(place.step(side.opposite()))
  })
}

// Finds the V of `RISC-V`, `V_in` and `V=-1`.
fn is_joined_to_word(grid: Grid, letter: Place, side: Direction) -> Bool {
  first = letter.step(side)
  second = letter.step(side, 2)
  (grid.symbol(first) is '-' | '_' | '=' and grid.is_alphanumeric(second))
    or ((is_operator_hyphen(grid, first) or is_operator_hyphen(grid, second))
      and grid.is_alphanumeric(letter.step(side, 3)))
}

pub fn touches_word(grid: Grid, place: Place) -> Bool {
  sides.any(side => touches_word_on(grid, place, side))
}

fn touches_word_on(grid: Grid, place: Place, side: Direction) -> Bool {
  for distance in 1..=max_punctuation + 1 {
    other = place.step(side, distance)
    if grid.is_alphanumeric(other) { return true }
    if separates_words(grid.symbol(other)) and not is_operator_hyphen(grid, other) { return false }
  }

  false
}

fn separates_words(symbol: Char) -> Bool {
  symbol is ' ' | '-' | '=' | '_' | '|' or is_box_drawing(symbol)
}

// Whether a word touches this side of the character, or is one space away.
fn is_near_word_on(grid: Grid, place: Place, side: Direction) -> Bool {
  next = place.step(side)
  touches_word_on(grid, if grid.is_blank(next) { next } else { place }, side)
}

pub fn is_in_sentence(grid: Grid, place: Place) -> Bool {
  touches_word(grid, place) or sides.all(side => is_near_word_on(grid, place, side))
}

// Finds the likes of `-5`, `--verbose` and `a - b`, but not `+-Title-+` or `A-->B`.
fn is_short_run_in_prose(grid: Grid, place: Place) -> Bool {
  first = end_of_run(grid, place, :west)
  last = end_of_run(grid, place, :east)
  length = last.column - first.column + 1
  if length >= min_line_length { return false }
  if is_anchored(grid, first, :west) or is_anchored(grid, last, :east) { return false }

  if length == 1 and sides.all(side => grid.is_blank(place.step(side))) {
    return sides.any(side => is_near_word_on(grid, place, side))
  }

  if length == 1 and sides.any(side => not separates_words(grid.symbol(place.step(side)))) {
    return true
  }

  touches_word_on(grid, first, :west) or touches_word_on(grid, last, :east)
}

// This looks only as far as it takes to tell that a run is a line.
internal fn end_of_run(grid: Grid, place: Place, side: Direction) -> Place {
  var end = place
  for _ in 1..min_line_length {
    if grid.symbol(end.step(side)) == grid.symbol(place) { end = end.step(side) }
  }

  end
}

// Whether a short run ends at something that belongs to a drawing.
fn is_anchored(grid: Grid, end: Place, side: Direction) -> Bool {
  anchor = end.step(side)
  glyph = glyphs.for_symbol(grid.symbol(anchor)) else return false
  if glyph.is_diagonal() { return not is_slash_in_prose(grid, anchor, glyph) }
  if grid.symbol(end) == '_' { return false }

  // `o--o` is a graph, but `-o` is an option.
  away = side.opposite()
  is_double = is_double_hyphen(grid, end, away)
  if grid.is_alphanumeric(anchor) { return is_double and not touches_word(grid, anchor) }

  match glyph {
    // `|--hello-->` is a message, but a table may hold `|-5|` or `|--verbose|`.
    :bar => is_double and line_resumes(grid, end.step(away, 2), away)
    :arrowhead(front) => front == side
    else => not touches_word_on(grid, end, side)
  }
}

pub fn is_single_hyphen(grid: Grid, place: Place) -> Bool {
  grid.symbol(place) == '-' and sides.all(side => grid.symbol(place.step(side)) != '-')
}

fn is_double_hyphen(grid: Grid, start: Place, heading: Direction) -> Bool {
  grid.symbol(start) == '-' and grid.symbol(start.step(heading)) == '-'
}

// Whether the label that starts here has a line at its far end.
fn line_resumes(grid: Grid, start: Place, heading: Direction) -> Bool {
  var at = start
  while not is_double_hyphen(grid, at, heading) {
    next = at.step(heading)
    if grid.symbol(at) == '|' or (grid.is_blank(at) and separates_words(grid.symbol(next))) {
      return false
    }

    at = next
  }

  true
}

// Finds the likes of `and/or`, `a / b`, `../` and `/*`, unless a longer diagonal runs through them.
fn is_slash_in_prose(grid: Grid, place: Place, glyph: Glyph) -> Bool {
  not glyph.ends().list().any(end => continues_slash(grid, place, end))
    and has_prose_beside(grid, place)
}

// Whether the character at this end of a slash is more of the same diagonal.
internal fn continues_slash(grid: Grid, slash: Place, end: Direction) -> Bool {
  next = slash.step(end)
  grid.symbol(next) == grid.symbol(slash) and not touches_word(grid, next)
}

internal fn has_prose_beside(grid: Grid, slash: Place) -> Bool {
  is_in_sentence(grid, slash) or sides.any(side => {
    beside = grid.symbol(slash.step(side))
    beside == grid.symbol(slash) or not (separates_words(beside) or beside is '/' | '\\')
  })
}
