// Keeps a slash that stands alone in a label as text, as in `| GET / |`.
import ../figure { Figure }
import ../geometry { Place, sides }
import ../grid { Grid }

// Such a slash is text, unless the drawing needs it.
pub fn is_between_word_and_wall(grid: Grid, place: Place) -> Bool {
  grid.symbol(place) is '/' | '\\' and sides.any(side => {
    grid.is_blank(place.step(side))
      and grid.is_alphanumeric(place.step(side, 2))
      and grid.next_symbol(place, side.opposite()) is some(next)
      and is_wall(next)
  })
}

// The range is all of Unicode's box-drawing characters, since a dashed wall bounds a label too.
fn is_wall(symbol: Char) -> Bool { symbol is '|' | '+' | '(' | ')' | '─'..='╿' }

// Whether a slash meets another diagonal, or runs from one corner or dot to another.
pub fn is_needed(figure: Figure, slash: Place) -> Bool {
  glyph = figure.glyphs.get(slash) else return false
  figure.neighbors(slash).any(next => figure.glyph(next).has_diagonal_end())
    or glyph.ends().list().all(end => is_corner_or_dot(figure, slash.step(end)))
}

fn is_corner_or_dot(figure: Figure, place: Place) -> Bool {
  glyph = figure.glyphs.get(place) else return false
  match glyph {
    :junction | :corner(_) | :piece(_) | :elbow(_, _) | :dot | :ring => true
    :arrowhead(_) => figure.is_between_diagonals(place)
    :dash | :bar | :slash | :backslash | :underscore | :shoulder(_) => false
  }
}
