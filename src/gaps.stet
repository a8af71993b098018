// Decides whether a dashed line of hyphens crosses the one space at its end.
//
// It does if the character beyond that space, its target, is drawing. But filling the gap changes
// what's drawn: the `+` of `+ - - -` needs the line, while any line would draw the `/` of `GET /`.
// So the target is looked at both ways. `Evidence` is what it showed with the gap open, and
// `Gap.verdict` weighs that together with a draft that has the gap filled.
import ./curves
import ./drawing { Drawing }
import ./figure { Figure }
import ./geometry { Direction, Place, sides }
import ./glyphs { Glyph }
import ./grid { Grid }
import ./hyphen_runs { HyphenRun }
import ./writing/sieve
import ./writing/words

pub type Gap {
  pub readonly place: Place,
  pub readonly run: HyphenRun,
  side: Direction,
  evidence: Evidence = :unsure,
}

type Evidence =
  | label        // The target is text, and only the line would draw it.
  | unsure       // The draft will show.
  | drawn_slash  // A finished drawing has this slash, with no help from the line.

pub type Verdict = crossed | open | crossed_if_colon_is_dashed

pub fn Gap.verdict(self, grid: Grid, draft: Drawing) -> Verdict {
  if @evidence is :label { return :open }
  if grid.symbol(@target()) == ':' { return :crossed_if_colon_is_dashed }
  if draft.role(@target()) is :text | :dot or @leads_to_comparison(grid, draft) { return :open }
  if @evidence is :unsure and @makes_bare_corner(grid, draft) { :open } else { :crossed }
}

// Whether the first draft should have this gap filled.
pub fn Gap.is_worth_trying(self) -> Bool { @evidence is not :label }

fn Gap.target(self) -> Place { @place.step(@side) }

// Finds the `>` of `>5`, which any line would make an arrowhead.
fn Gap.leads_to_comparison(self, grid: Grid, draft: Drawing) -> Bool {
  beyond = @target().step(@side)
  (grid.symbol(@target()), @side) is ('>', :east) | ('<', :west)
    and not grid.is_blank(beyond)
    and draft.role(beyond) == :text
}

// Finds the likes of `GET /` above the plus of `a + b`, which is a corner with no wall.
fn Gap.makes_bare_corner(self, grid: Grid, draft: Drawing) -> Bool {
  @wall_of_slash(grid) is some(wall)
    and draft.role(@target()) == :curve
    and draft.role(wall) == :text
}

// If the target is a slash, where the wall has to be for this line to make it a corner.
fn Gap.wall_of_slash(self, grid: Grid) -> Place? {
  @target().step(curves.opening_of(try @slash(grid), @side.opposite()))
}

fn Gap.slash(self, grid: Grid) -> Glyph? {
  symbol = grid.symbol(@target())
  if symbol is '/' | '\\' { glyphs.for_symbol(symbol) } else { none }
}

// The gaps at the ends of these runs. `retype` gives the figure with its dashed lines solid and its
// gaps open, and is only called if there's a gap.
pub fn find(grid: Grid, runs: [HyphenRun], retype: fn() -> Grid) -> List<Gap> {
  claim every gap in result { grid.is_blank(gap.place) }

  found = runs.flat_map(run => at_ends_of(grid, run))
  if found.is_empty() { return found }
  apart = retype()
  figure = sieve.sift(apart)
  found.map(gap => Gap { ..gap, evidence: gap.first_evidence(apart, figure) })
}

fn at_ends_of(grid: Grid, run: HyphenRun) -> List<Gap> {
  claim every gap in result { grid.is_blank(gap.place) }

  sides
    .map(side => Gap { place: run.end(side).step(side), run, side })
    .filter(gap => grid.is_blank(gap.place) and not grid.is_blank(gap.target()))
}

// Any line would take in the signs of `--verbose` and `GET /`, so those have to be drawn already. A
// wall, a joint or a corner may need this line.
fn Gap.first_evidence(self, apart: Grid, figure: Figure) -> Evidence {
  may_be_drawing = figure.glyphs.has(@target())
    or apart.symbol(@target()) is '(' | ')'
    or words.candidate(apart, @target()) is some(:bar | :junction | :corner(_) | :arrowhead(_))
    or (@wall_of_slash(apart) is some(wall)
      and words.candidate(apart, @target()) is not none
      and words.candidate(apart, wall) is some(:bar | :junction))
  if may_be_drawing { :unsure } else { :label }
}

// The first evidence has every gap open, so it misses a slash that's drawn only once another gap is
// crossed. This finds those in a finished drawing, which has the cells of `dashed` as lines in
// `solid`. It returns the gaps with their new evidence, or none if there isn't any.
pub fn with_drawn_slashes(
  gaps: [Gap],
  dashed: Set<Place>,
  solid: Grid,
  drawing: Drawing,
) -> List<Gap>? {
  var open = Set<Place>(), pending = List<Place>()
  for gap in gaps {
    if dashed.has(gap.place) or gap.slash(solid) is none { continue }
    if not dashed.has(gap.run.end(:west)) { continue }
    open.add(gap.place)
    if drawing.role(gap.target()) != :text { pending.push(gap.target()) }
  }

  // Another slash may end in such a gap, and so on. Following that here saves a draft for each.
  var found = Set<Place>()
  while pending.pop() is some(slash) {
    for side in sides {
      gap = slash.step(side)
      if not open.has(gap) or not found.add(gap) { continue }
      for end in Direction.all.filter(each => each.is_diagonal()) {
        if words.candidate(solid, gap.step(end)) is some(next) and next.ends().has(end) {
          pending.push(gap.step(end))
        }
      }
    }
  }

  if found.is_empty() { return none }
  gaps.map(gap => if found.has(gap.place) { Gap { ..gap, evidence: :drawn_slash } } else { gap })
}
