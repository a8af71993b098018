// Keeps as text what could be drawing, but is connected to too little.
import ../figure { Figure, is_attached, shafts }
import ../geometry { Place }
import ../glyphs { is_box_drawing }
import ../grid { Grid }
import ./words

pub fn is_stray(grid: Grid, figure: Figure, place: Place) -> Bool {
  claim result or is_attached(figure.glyphs, place)

  is_arrow_in_word(grid, figure, place) or is_loose_joint(grid, figure, place)
}

fn is_loose_joint(grid: Grid, figure: Figure, place: Place) -> Bool {
  glyph = figure.glyph(place)
  if glyph.is_line() { return false }

  // The last plus of `C++` may happen to be above a line.
  needed = if words.is_in_sentence(grid, place) { 2 } else { 1 }
  links = figure.links(place)
  match glyph {
    :arrowhead(front) => shafts(front, links).is_empty()
    :corner(opening) => links.count() < 2 or not links.list().any(link => link.dy == opening.dy)
    else => links.count() < needed
  }
}

// Only its own letters can hold such an arrow in the drawing, as those of `o->o` do. So a line that
// points at `p->next` doesn't.
fn is_arrow_in_word(grid: Grid, figure: Figure, place: Place) -> Bool {
  start = arrow_between_letters(grid, place) else return false
  before = start.step(:west)
  after = start.step(:east, 2)
  not (figure.glyphs.has(before) and figure.has_link(before, :east))
    and not (figure.glyphs.has(after) and figure.has_link(after, :west))
}

// If this character is half of a `->` or `<-` with a letter or digit on each side, where that
// starts.
fn arrow_between_letters(grid: Grid, place: Place) -> Place? {
  start = if grid.symbol(place) == '>' or grid.symbol(place.step(:west)) == '<' {
    place.step(:west)
  } else {
    place
  }

  is_found = (grid.symbol(start), grid.symbol(start.step(:east))) is ('-', '>') | ('<', '-')
    and grid.is_alphanumeric(start.step(:west))
    and grid.is_alphanumeric(start.step(:east, 2))
  if is_found { start } else { none }
}

// Whether a group of connected glyphs is only an accident of punctuation.
pub fn is_fragment(grid: Grid, figure: Figure, group: [Place]) -> Bool {
  if group.any(place => is_box_drawing(grid.symbol(place))) { return false }
  if not group.any(place => figure.glyph(place).is_line()) { return true }
  match group {
    [only] => not connects_labels(grid, figure, only)
    [first, second] if first.row == second.row => {
      left = if first.column < second.column { first } else { second }
      not is_short_line(grid.symbol(left), grid.symbol(left.step(:east)))
        or group.any(place => words.touches_word(grid, place))
    }
    else => false
  }
}

table is_short_line(left: Char, right: Char) -> Bool {
  '-' | '-' => true
  '_' | '_' => true
  '-' | '>' => true
  '<' | '-' => true
  _   | _   => false
}

// A line of one character is drawn if it leads from a label in one row to a label in another.
fn connects_labels(grid: Grid, figure: Figure, place: Place) -> Bool {
  not words.is_in_sentence(grid, place)
    and figure.glyph(place)
      .ends()
      .list()
      .all(end => end.dy != 0 and not grid.is_blank(place.step(end)))
}
