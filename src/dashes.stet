// Finds the dashed lines, and reads them as if they had been typed solid.
import ./drawing { Drawing }
import ./gaps { Gap }
import ./geometry { Place, sides, uprights }
import ./glyphs
import ./grid { Grid }
import ./hyphen_runs { HyphenRun }
import ./writing/words

const min_periods = 4
const lifeline_clearance = 2  // blank columns on each side

// `dashed` has the cells of every dashed line, gaps included. They're solid lines in `solid`.
pub data Reading { dashed: Set<Place>, solid: Grid, drawing: Drawing }

pub fn read(grid: Grid) -> Reading {
  // A word's hyphens, letters and colons stay text, whatever is dashed around them.
  claim every place: Place {
    if words.is_part_of_word(grid, place) { result.drawing.role(place) == :text }
  }

  // What's drawn is the figure with its dashed lines retyped, and with no other change.
  claim Drawing.of(result.solid) returned result.drawing
  claim every place: Place {
    result.solid.symbol(place)
      == if result.dashed.has(place) { solid_twin(grid.symbol(place)) } else { grid.symbol(place) }
  }

  proposal = Proposal.of(grid)
  reading = settle(grid, proposal)
  revised = gaps.with_drawn_slashes(proposal.gaps, reading.dashed, reading.solid, reading.drawing)
    else return reading

  // Settling only takes cells away, and a gap that's now crossed may hold some that it took, such
  // as a colon that hangs from it. So this starts again from the whole proposal.
  settle(grid, Proposal { ..proposal, gaps: revised })
}

// All that may be dashed. `marks` are the periods, the colons and the box-drawing characters.
type Proposal { marks: List<Place>, runs: List<HyphenRun>, gaps: List<Gap> = [] }

fn Proposal.of(grid: Grid) -> Proposal {
  claim result.fits(grid)

  marks = grid.places().filter(place => is_always_dashed(grid, place) or is_free_colon(grid, place))
  runs = hyphen_runs.find(grid).filter(
    run => run.is_dashed(place => glyphs.for_symbol(grid.symbol(place)) is some(:arrowhead(_)))
  )

  lines = Proposal { marks, runs }
  found = gaps.find(grid, lines.runs, () => grid.retyped(lines.cells(), solid_twin))
  Proposal { ..lines, gaps: found }
}

fn Proposal.cells(self) -> Set<Place> {
  claim every place in result {
    @marks.has(place)
      or (any run in @runs { run.covers(place) })
      or any gap in @gaps { gap.place == place }
  }

  var cells = Set.of(@marks)
  for run in @runs { cells.extend(run.cells()) }
  for gap in @gaps {
    if gap.is_worth_trying() { cells.add(gap.place) }
  }

  cells
}

spec fn Proposal.fits(self, grid: Grid) -> Bool {
  (every place in @marks { may_be_dashed(grid, place) })
    and (every run in @runs { run.is_in(grid) })
    and every gap in @gaps { grid.is_blank(gap.place) }
}

// Only a finished drawing shows what's a corner or an arrowhead, and it may be one only because of
// the dashed line. So this draws all that may be dashed, and then again without what wasn't.
fn settle(grid: Grid, proposal: Proposal) -> Reading {
  proved require proposal.fits(grid)
  claim every place: Place {
    if words.is_part_of_word(grid, place) { result.drawing.role(place) == :text }
  }

  claim Drawing.of(result.solid) returned result.drawing
  claim every place: Place {
    result.solid.symbol(place)
      == if result.dashed.has(place) { solid_twin(grid.symbol(place)) } else { grid.symbol(place) }
  }

  var dashed = proposal.cells()
  loop {
    invariant every place in dashed { may_be_dashed(grid, place) }

    solid = grid.retyped(dashed, solid_twin)
    drawing = Drawing.of(solid)
    kept = confirmed(grid, proposal, dashed, drawing)
    if kept.size == dashed.size { return Reading { dashed, solid, drawing } }
    dashed = kept
  }
}

spec fn may_be_dashed(grid: Grid, place: Place) -> Bool {
  grid.symbol(place) is ' ' | '-' | '.' | ':' | '┄'..='┋' | '╌'..='╏'
    and not words.is_colon_at_word(grid, place)
}

table solid_twin(symbol: Char) -> Char {
  '.' or ' '                             => '-'
  ':'                                    => '|'
  '╌' or '╍' or '┄' or '┅' or '┈' or '┉' => '─'
  '╎' or '╏' or '┆' or '┇' or '┊' or '┋' => '│'
  else                                   => symbol
}

// Those of `drafted` that `draft` bears out. They're what's left of the proposal, and it has them
// all as lines.
fn confirmed(grid: Grid, proposal: Proposal, drafted: Set<Place>, draft: Drawing) -> Set<Place> {
  claim every place in result { drafted.has(place) }

  var pending = drafted.keys()
    .filter(place => is_always_dashed(grid, place) or starts_column(grid, draft, place))
  for run in proposal.runs {
    if is_dashed_in(draft, run) { pending.append(run.cells()) }
  }

  var gaps_to_colons = Set<Place>()
  for gap in proposal.gaps {
    if not is_dashed_in(draft, gap.run) { continue }
    match gap.verdict(grid, draft) {
      :crossed => pending.push(gap.place)
      :crossed_if_colon_is_dashed => gaps_to_colons.add(gap.place)
      :open => {}
    }
  }

  // A colon may hang from a gap that leads to another colon, and so on. Following that here saves a
  // draft for each link.
  var dashed = Set<Place>()
  while pending.pop() is some(place) {
    if not drafted.has(place) or not dashed.add(place) { continue }
    for end in uprights {
      if is_free_colon(grid, place.step(end)) { pending.push(place.step(end)) }
    }

    for side in sides {
      if grid.symbol(place) == ':' and gaps_to_colons.has(place.step(side)) {
        pending.push(place.step(side))
      }
    }
  }

  dashed
}

fn is_dashed_in(draft: Drawing, run: HyphenRun) -> Bool {
  run.is_dashed(place => draft.role(place) == :arrowhead)
}

fn is_always_dashed(grid: Grid, place: Place) -> Bool {
  match grid.symbol(place) {
    '.' => is_in_row_of_periods(grid, place)
    '┄'..='┋' | '╌'..='╏' => true
    else => false
  }
}

fn is_in_row_of_periods(grid: Grid, place: Place) -> Bool {
  var length = 0
  for offset in 1 - min_periods..min_periods {
    length = if grid.symbol(place.step(:east, offset)) == '.' { length + 1 } else { 0 }
    if length == min_periods { return true }
  }

  false
}

fn is_free_colon(grid: Grid, place: Place) -> Bool {
  grid.symbol(place) == ':' and not sides.any(side => grid.is_alphanumeric(place.step(side)))
}

// Whether this colon makes its column a dashed line, with no help from another such line.
fn starts_column(grid: Grid, draft: Drawing, place: Place) -> Bool {
  is_free_colon(grid, place) and uprights.any(end => {
    next = place.step(end)
    holds_colon(grid, draft, next) or (is_free_colon(grid, next) and stands_clear(grid, place))
  })
}

fn holds_colon(grid: Grid, draft: Drawing, place: Place) -> Bool {
  match draft.role(place) {
    :curve | :junction | :arrowhead => not grid.is_blank(place)
    :stroke => glyphs.for_symbol(grid.symbol(place)) is some(:bar)
    else => false
  }
}

fn stands_clear(grid: Grid, place: Place) -> Bool {
  for distance in 1..=lifeline_clearance {
    if not sides.all(side => grid.is_blank(place.step(side, distance))) { return false }
  }

  true
}
