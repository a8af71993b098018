// Finds the likes of `- - -`, which may be dashed lines.
import ./geometry { Direction, Place, sides }
import ./grid { Grid }
import ./writing/words { is_single_hyphen }

const min_hyphens = 3

// Two or more single hyphens, one space apart.
pub type HyphenRun { first: Place, count: Int }

pub fn find(grid: Grid) -> List<HyphenRun> {
  claim every run in result { run.is_in(grid) }

  var runs = List<HyphenRun>()
  for first in grid.places() {
    if not is_single_hyphen(grid, first) or has_next_hyphen(grid, first, :west) { continue }
    var run = HyphenRun { first, count: 1 }
    while has_next_hyphen(grid, run.end(:east), :east) { run.count += 1 }
    if run.count > 1 { runs.push(run) }
  }

  runs
}

pub spec fn HyphenRun.is_in(self, grid: Grid) -> Bool {
  every place: Place {
    if @covers(place) { grid.symbol(place) is '-' | ' ' }
  }
}

pub spec fn HyphenRun.covers(self, place: Place) -> Bool {
  place.row == @first.row and 0 <= place.column - @first.column < 2 * @count - 1
}

fn has_next_hyphen(grid: Grid, place: Place, side: Direction) -> Bool {
  grid.is_blank(place.step(side)) and is_single_hyphen(grid, place.step(side, 2))
}

pub fn HyphenRun.end(self, side: Direction) -> Place {
  if side is :west { @first } else { @first.step(:east, 2 * (@count - 1)) }
}

pub fn HyphenRun.cells(self) -> List<Place> {
  claim every place in result { @covers(place) }

  List.filled_by(2 * @count - 1, offset => @first.step(:east, offset))
}

pub fn HyphenRun.is_dashed(self, is_arrowhead: fn(Place) -> Bool) -> Bool {
  @count >= min_hyphens or sides.any(side => is_arrowhead(@end(side).step(side)))
}
