// Finds the dashed lines, so that they can be read as if they had been typed solid.
import ./geometry { Place }
import ./grid { Grid }

const min_periods = 4

// The cells of every dashed line.
pub fn find(grid: Grid) -> Set<Place> {
  Set.of(grid.places().filter(place => is_always_dashed(grid, place)))
}

pub fn made_solid(grid: Grid, dashed: Set<Place>) -> Grid { grid.retyped(dashed, solid_twin) }

table solid_twin(symbol: Char) -> Char {
  '.'                                    => '-'
  '╌' or '╍' or '┄' or '┅' or '┈' or '┉' => '─'
  '╎' or '╏' or '┆' or '┇' or '┊' or '┋' => '│'
  else                                   => symbol
}

fn is_always_dashed(grid: Grid, place: Place) -> Bool {
  match grid.symbol(place) {
    '.' => is_in_row_of_periods(grid, place)
    '┄'..='┋' | '╌'..='╏' => true
    else => false
  }
}

fn is_in_row_of_periods(grid: Grid, place: Place) -> Bool {
  var length = 0
  for offset in 1 - min_periods..min_periods {
    length = if grid.symbol(place.step(:east, offset)) == '.' { length + 1 } else { 0 }
    if length == min_periods { return true }
  }

  false
}
