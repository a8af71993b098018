// Finds the dashed lines, and reads them as if they had been typed solid.
import ./curves
import ./drawing { Drawing }
import ./figure { Figure }
import ./geometry { Direction, Place, sides, uprights }
import ./glyphs { Glyph }
import ./grid { Grid }
import ./writing/sieve
import ./writing/words { is_single_hyphen }

const min_periods = 4
const min_hyphens = 3
const lifeline_clearance = 2  // blank columns on each side

// `dashed` has the cells of every dashed line, gaps included. They're solid lines in `solid`.
pub data Reading { dashed: Set<Place>, solid: Grid, drawing: Drawing }

pub fn read(grid: Grid) -> Reading {
  // A word's hyphens, letters and colons stay text, whatever is dashed around them.
  claim every place: Place {
    if words.is_part_of_word(grid, place) { result.drawing.role(place) == :text }
  }

  // What's drawn is the figure with its dashed lines retyped, and with no other change.
  claim Drawing.of(result.solid) returned result.drawing
  claim every place: Place {
    result.solid.symbol(place)
      == if result.dashed.has(place) { solid_twin(grid.symbol(place)) } else { grid.symbol(place) }
  }

  reading = settle(grid, possible(grid), late: Set())
  late = gaps_to_drawn_slashes(grid, reading)
  if late.is_empty() { reading } else { settle(grid, possible(grid).union(late), late) }
}

// Only a finished drawing shows what's a corner or an arrowhead, and it may be one only because of
// the dashed line. So this draws all that may be dashed, and then again without what wasn't.
fn settle(grid: Grid, take dashed: Set<Place>, late: Set<Place>) -> Reading {
  proved require every place in dashed { may_be_dashed(grid, place) }
  claim every place: Place {
    if words.is_part_of_word(grid, place) { result.drawing.role(place) == :text }
  }

  claim Drawing.of(result.solid) returned result.drawing
  claim every place: Place {
    result.solid.symbol(place)
      == if result.dashed.has(place) { solid_twin(grid.symbol(place)) } else { grid.symbol(place) }
  }

  loop {
    solid = grid.retyped(dashed, solid_twin)
    drawing = Drawing.of(solid)
    kept = confirmed(grid, dashed, drawing, late)
    if kept.size == dashed.size { return Reading { dashed, solid, drawing } }
    dashed = kept
  }
}

spec fn may_be_dashed(grid: Grid, place: Place) -> Bool {
  grid.symbol(place) is ' ' | '-' | '.' | ':' | '┄'..='┋' | '╌'..='╏'
    and not words.is_colon_at_word(grid, place)
}

table solid_twin(symbol: Char) -> Char {
  '.' or ' '                             => '-'
  ':'                                    => '|'
  '╌' or '╍' or '┄' or '┅' or '┈' or '┉' => '─'
  '╎' or '╏' or '┆' or '┇' or '┊' or '┋' => '│'
  else                                   => symbol
}

fn possible(grid: Grid) -> Set<Place> {
  claim every place in result { may_be_dashed(grid, place) }

  var dashed = Set.of(
    grid.places().filter(place => is_always_dashed(grid, place) or is_free_colon(grid, place))
  )
  var gaps = List<Gap>()
  for run in hyphen_runs(grid) {
    invariant every place in dashed { may_be_dashed(grid, place) }
    invariant every gap in gaps { grid.is_blank(gap.place) }

    if run.is_dashed(place => glyphs.for_symbol(grid.symbol(place)) is some(:arrowhead(_))) {
      dashed.extend(run.cells())
      gaps.append(run.end_gaps(grid))
    }
  }

  if gaps.is_empty() { return dashed }
  apart = grid.retyped(dashed, solid_twin)
  figure = sieve.sift(apart)
  dashed.extend(gaps.filter(gap => gap.may_be_crossed(apart, figure)).map(gap => gap.place))
  dashed
}

// Those of `proposed` that `draft` bears out. It has them all as lines. The gaps in `late` lead to
// slashes that are drawn without them.
fn confirmed(grid: Grid, proposed: Set<Place>, draft: Drawing, late: Set<Place>) -> Set<Place> {
  claim every place in result { proposed.has(place) }

  var pending = proposed.keys()
    .filter(place => is_always_dashed(grid, place) or starts_column(grid, draft, place))
  var gaps_to_colons = Set<Place>()
  for run in hyphen_runs(grid) {
    if not run.is_dashed(place => draft.role(place) == :arrowhead) { continue }
    pending.append(run.cells())
    for gap in run.end_gaps(grid) {
      if grid.symbol(gap.target()) == ':' {
        gaps_to_colons.add(gap.place)
      } else if gap.leads_to_drawing(grid, draft)
          and (late.has(gap.place) or not gap.makes_bare_corner(grid, draft)) {
        pending.push(gap.place)
      }
    }
  }

  // A colon may hang from a gap that leads to another colon, and so on. Following that here saves a
  // draft for each link.
  var dashed = Set<Place>()
  while pending.pop() is some(place) {
    if not proposed.has(place) or not dashed.add(place) { continue }
    for end in uprights {
      if is_free_colon(grid, place.step(end)) { pending.push(place.step(end)) }
    }

    for side in sides {
      if grid.symbol(place) == ':' and gaps_to_colons.has(place.step(side)) {
        pending.push(place.step(side))
      }
    }
  }

  dashed
}

// The gaps that are still open, though their slash has turned out to be drawn without them.
fn gaps_to_drawn_slashes(grid: Grid, reading: Reading) -> Set<Place> {
  claim every place in result { grid.is_blank(place) }

  var open = Set<Place>(), pending = List<Place>()
  for run in hyphen_runs(grid) {
    invariant every place in open { grid.is_blank(place) }

    if not reading.dashed.has(run.first) { continue }
    for gap in run.end_gaps(grid) {
      if reading.dashed.has(gap.place) or gap.slash(grid) is none { continue }
      open.add(gap.place)
      if reading.drawing.role(gap.target()) != :text { pending.push(gap.target()) }
    }
  }

  // Another slash may end in such a gap, and so on. Following that here saves a draft for each.
  var found = Set<Place>()
  while pending.pop() is some(slash) {
    for side in sides {
      gap = slash.step(side)
      if not open.has(gap) or not found.add(gap) { continue }
      for end in Direction.all.filter(each => each.is_diagonal()) {
        if words.candidate(reading.solid, gap.step(end)) is some(next) and next.ends().has(end) {
          pending.push(gap.step(end))
        }
      }
    }
  }

  found
}

fn is_always_dashed(grid: Grid, place: Place) -> Bool {
  match grid.symbol(place) {
    '.' => is_in_row_of_periods(grid, place)
    '┄'..='┋' | '╌'..='╏' => true
    else => false
  }
}

fn is_in_row_of_periods(grid: Grid, place: Place) -> Bool {
  var length = 0
  for offset in 1 - min_periods..min_periods {
    length = if grid.symbol(place.step(:east, offset)) == '.' { length + 1 } else { 0 }
    if length == min_periods { return true }
  }

  false
}

fn is_free_colon(grid: Grid, place: Place) -> Bool {
  grid.symbol(place) == ':' and not sides.any(side => grid.is_alphanumeric(place.step(side)))
}

// Whether this colon makes its column a dashed line, with no help from another such line.
fn starts_column(grid: Grid, draft: Drawing, place: Place) -> Bool {
  is_free_colon(grid, place) and uprights.any(end => {
    next = place.step(end)
    holds_colon(grid, draft, next) or (is_free_colon(grid, next) and stands_clear(grid, place))
  })
}

fn holds_colon(grid: Grid, draft: Drawing, place: Place) -> Bool {
  match draft.role(place) {
    :curve | :junction | :arrowhead => not grid.is_blank(place)
    :stroke => glyphs.for_symbol(grid.symbol(place)) is some(:bar)
    else => false
  }
}

fn stands_clear(grid: Grid, place: Place) -> Bool {
  for distance in 1..=lifeline_clearance {
    if not sides.all(side => grid.is_blank(place.step(side, distance))) { return false }
  }

  true
}

// Two or more single hyphens, one space apart.
type HyphenRun { first: Place, count: Int }

fn hyphen_runs(grid: Grid) -> List<HyphenRun> {
  claim every run in result { run.is_in(grid) }

  var runs = List<HyphenRun>()
  for first in grid.places() {
    if not is_single_hyphen(grid, first) or has_next_hyphen(grid, first, :west) { continue }
    var run = HyphenRun { first, count: 1 }
    while has_next_hyphen(grid, run.end(:east), :east) { run.count += 1 }
    if run.count > 1 { runs.push(run) }
  }

  runs
}

spec fn HyphenRun.is_in(self, grid: Grid) -> Bool {
  every place: Place {
    if @covers(place) { grid.symbol(place) is '-' | ' ' }
  }
}

spec fn HyphenRun.covers(self, place: Place) -> Bool {
  place.row == @first.row and 0 <= place.column - @first.column < 2 * @count - 1
}

fn has_next_hyphen(grid: Grid, place: Place, side: Direction) -> Bool {
  grid.is_blank(place.step(side)) and is_single_hyphen(grid, place.step(side, 2))
}

fn HyphenRun.end(self, side: Direction) -> Place {
  if side is :west { @first } else { @first.step(:east, 2 * (@count - 1)) }
}

fn HyphenRun.cells(self) -> List<Place> {
  claim every place in result { @covers(place) }

  List.filled_by(2 * @count - 1, offset => @first.step(:east, offset))
}

fn HyphenRun.is_dashed(self, is_arrowhead: fn(Place) -> Bool) -> Bool {
  @count >= min_hyphens or sides.any(side => is_arrowhead(@end(side).step(side)))
}

// The one space between the end of a run and the next character on that side.
type Gap { place: Place, side: Direction }

fn HyphenRun.end_gaps(self, grid: Grid) -> List<Gap> {
  claim every gap in result { grid.is_blank(gap.place) }

  sides
    .map(side => Gap { place: @end(side).step(side), side })
    .filter(gap => grid.is_blank(gap.place) and not grid.is_blank(gap.target()))
}

fn Gap.target(self) -> Place { @place.step(@side) }

// `apart` and `figure` have no such gap filled. Any line would take in the signs of `--verbose` and
// `GET /`, so those have to be drawn already. A wall, a joint or a corner may need this line.
fn Gap.may_be_crossed(self, apart: Grid, figure: Figure) -> Bool {
  figure.glyphs.has(@target())
    or apart.symbol(@target()) is '(' | ')'
    or words.candidate(apart, @target()) is some(:bar | :junction | :corner(_) | :arrowhead(_))
    or (@wall_of_slash(apart) is some(wall)
      and words.candidate(apart, @target()) is not none
      and words.candidate(apart, wall) is some(:bar | :junction))
}

// If the target is a slash, where the wall has to be for this line to make it a corner.
fn Gap.wall_of_slash(self, grid: Grid) -> Place? {
  @target().step(curves.opening_of(try @slash(grid), @side.opposite()))
}

fn Gap.slash(self, grid: Grid) -> Glyph? {
  symbol = grid.symbol(@target())
  if symbol is '/' | '\\' { glyphs.for_symbol(symbol) } else { none }
}

fn Gap.leads_to_drawing(self, grid: Grid, draft: Drawing) -> Bool {
  // Any line would make an arrowhead of the sign in `>5`, too.
  beyond = @target().step(@side)
  is_comparison = (grid.symbol(@target()), @side) is ('>', :east) | ('<', :west)
    and not grid.is_blank(beyond)
    and draft.role(beyond) == :text
  not is_comparison and draft.role(@target()) is not :text | :dot
}

// Finds the likes of `GET /` above the plus of `a + b`, which is a corner with no wall.
fn Gap.makes_bare_corner(self, grid: Grid, draft: Drawing) -> Bool {
  @wall_of_slash(grid) is some(wall)
    and draft.role(@target()) == :curve
    and draft.role(wall) == :text
}
