// Keeps a label's punctuation as text between the pluses of two borders, as in a packet diagram.
import ../figure { Figure }
import ../geometry { Direction, Place, sides, uprights }
import ../glyphs { Glyph }
import ../grid { Grid }
import ./words

// Finds the comma of `| Src, Dst |`, which the pluses of its borders would make a wall.
pub fn find_punctuation(grid: Grid, figure: Figure) -> Set<Place> {
  var found = Set<Place>()
  for place, glyph in figure.glyphs {
    // This only saves time, since it settles most glyphs without their links.
    may_be_found = is_punctuation(glyph)
      and uprights.any(end => grid.symbol(place.step(end)) == '+')
      and not sides.any(side => figure.glyphs.get(place.step(side)) is some(:dash))
    if not may_be_found { continue }

    marks = marks_of_word(grid, figure, place)
    is_found = marks.all(
      mark => is_between_level_lines(figure, mark)
        and firmly_linked(grid, figure, mark).all(next => marks.has(next))
    )
    if is_found { found.extend(marks) }
  }

  found
}

// The linked marks of `C++,` are judged together, so that they don't hold each other. One that
// touches no word is judged alone.
fn marks_of_word(grid: Grid, figure: Figure, place: Place) -> List<Place> {
  var marks: List<Place> = [place]
  if not words.touches_word(grid, place) { return marks }
  for side in sides {
    var end = place
    while figure.links(end).has(side) {
      end = end.step(side)
      if not is_punctuation(figure.glyph(end)) or not words.touches_word(grid, end) { break }
      marks.push(end)
    }
  }

  marks
}

// Whether it's neither a line nor an arrowhead.
internal fn is_punctuation(glyph: Glyph) -> Bool { glyph is :junction | :corner(_) | :dot | :ring }

// What a glyph links to, apart from the links between a label and the pluses of its borders.
internal fn firmly_linked(grid: Grid, figure: Figure, place: Place) -> List<Place> {
  figure.links(place).list().filter_map(link => {
    next = place.step(link)
    is_slight = is_plus_of_border(grid, figure, place, link)
      or is_plus_of_border(grid, figure, next, link.opposite())
    if is_slight { none } else { some(next) }
  })
}

// Whether this link leads up or down to a plus, from punctuation right between two level lines.
fn is_plus_of_border(grid: Grid, figure: Figure, place: Place, link: Direction) -> Bool {
  link.dx == 0
    and grid.symbol(place.step(link)) == '+'
    and is_punctuation(figure.glyph(place))
    and is_between_level_lines(figure, place)
}

fn is_between_level_lines(figure: Figure, place: Place) -> Bool {
  uprights.all(end => is_on_level_line(figure, place.step(end)))
}

// Whether a line comes to this cell from both sides.
fn is_on_level_line(figure: Figure, place: Place) -> Bool {
  glyph = figure.glyphs.get(place) else return false
  sides.all(side => if glyph is :underscore {
    figure.neighbors(place).has(place.step(side))
  } else {
    figure.links(place).has(side)
  })
}
