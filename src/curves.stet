// Recognizes the curves that are spelled with several characters, and rewrites them as elbows.
//
//   /--\     .-.      .--.
//   |  |    |   |    (    )
//   \--/     '-'      '--'
import ./geometry { Direction, Directions, Place, sides }
import ./glyphs { Glyph, elbow }
import ./grid { Grid }
import ./writing/words

// The glyphs that take the place of these candidates, or are added to them.
pub fn find(grid: Grid, candidates: Map<Place, Glyph>) -> Map<Place, Glyph> {
  claim every place, _ in result { may_be_curve(grid, candidates, place) }

  var found = wide_curves(grid, candidates)
  for place, glyph in candidates {
    if small_curve(grid, candidates, place, glyph) is some(curve) { found[place] = curve }
  }

  found
}

// A curve takes nothing from the text but parentheses.
pub spec fn may_be_curve(grid: Grid, candidates: Map<Place, Glyph>, place: Place) -> Bool {
  candidates.has(place) or grid.symbol(place) is ' ' | '(' | ')'
}

fn small_curve(grid: Grid, candidates: Map<Place, Glyph>, place: Place, glyph: Glyph) -> Glyph? {
  if is_last_branch(grid, candidates, place) { return elbow(:north, :east) }
  slash_as_corner(candidates, place, glyph)
}

// In a listing of folders, `-- hangs from the name above it.
fn is_last_branch(grid: Grid, candidates: Map<Place, Glyph>, place: Place) -> Bool {
  grid.symbol(place) == '`'
    and not grid.is_blank(place.step(:north))
    and [1, 2].all(distance => candidates.get(place.step(:east, distance)) is some(:dash))
    and grid.is_blank(place.step(:east, 3))
}

pub fn slash_as_corner(candidates: Map<Place, Glyph>, place: Place, glyph: Glyph) -> Glyph? {
  corner_toward(candidates, place, glyph, :east) else corner_toward(candidates, place, glyph, :west)
}

// A slash is a corner if it has a line on this `side` and another above or below it, and isn't part
// of a longer diagonal.
fn corner_toward(
  candidates: Map<Place, Glyph>,
  place: Place,
  glyph: Glyph,
  side: Direction,
) -> Glyph? {
  if not glyph.is_diagonal() { return none }
  opening = opening_of(glyph, side)
  is_corner = candidates.get(place.step(side)) is some(:dash | :junction)
    and candidates.get(place.step(opening)) is some(:bar | :junction)
    and not glyph.ends().list().any(end => candidates.get(place.step(end)) == glyph)
  if is_corner { elbow(side, opening) } else { none }
}

// Whether a slash opens up or down, as a corner with its level line on this `side`.
pub fn opening_of(slash: Glyph, side: Direction) -> Direction {
  side.turned(if slash is :slash { 2 } else { -2 })
}

// The blank cell between a period or an apostrophe and the wall that's diagonally next to it. The
// stroke turns there, in a wide curve. `inward` leads to the period, and `opening` to the wall.
type Shoulder { place: Place, inward: Direction, opening: Direction }

fn wide_curves(grid: Grid, candidates: Map<Place, Glyph>) -> Map<Place, Glyph> {
  claim every place, _ in result { may_be_curve(grid, candidates, place) }

  var found = Map<Place, Glyph>()
  for corner, _ in candidates {
    invariant every added, _ in found { may_be_curve(grid, candidates, added) }

    for side in sides {
      shoulder = shoulder_beside(grid, candidates, corner, side) else continue
      parentheses = shoulder.parentheses(grid, candidates) else continue
      for place in parentheses { found[place] = elbow(:north, :south, :wide) }

      found[corner] = elbow(:west, :east, :wide)

      // Two curves may lead into one bar, as a fork.
      ends = Directions.of([shoulder.inward, shoulder.opening])
      shared = found.get(shoulder.place)?.ends() else ends
      found[shoulder.place] = :shoulder(ends.union(shared))
    }
  }

  found
}

fn shoulder_beside(
  grid: Grid,
  candidates: Map<Place, Glyph>,
  corner: Place,
  side: Direction,
) -> Shoulder? {
  claim if result is some(found) { grid.is_blank(found.place) }

  some(:corner(opening)) = candidates.get(corner) else return none
  shoulder = Shoulder { place: corner.step(side), inward: side.opposite(), opening }
  fits = grid.is_blank(shoulder.place)
    and candidates.get(corner.step(shoulder.inward)) is some(:dash | :junction)
    and not shoulder.is_bypassed(grid, candidates)
  if fits { shoulder } else { none }
}

// Whether the corner turns in its own column, into what's inside the wall. It doesn't if that's the
// punctuation of a label, as in `(done.)`.
fn Shoulder.is_bypassed(self, grid: Grid, candidates: Map<Place, Glyph>) -> Bool {
  wall = @place.step(@opening)
  inside = wall.step(@inward)
  glyph = candidates.get(inside) else return false
  glyph.is_line() or not (grid.symbol(wall) is '(' | ')' or words.touches_word(grid, inside))
}

// The parentheses in the wall that starts at this shoulder, or none if there's no wall. They only
// count if there's a shoulder at the other end too.
fn Shoulder.parentheses(self, grid: Grid, candidates: Map<Place, Glyph>) -> List<Place>? {
  claim if result is some(found) {
    every place in found { grid.symbol(place) is '(' | ')' }
  }

  parenthesis: Char = if @inward is :east { '(' } else { ')' }
  start = @place.step(@opening)
  var places = List<Place>(), at = start
  while grid.symbol(at) == parenthesis or candidates.get(at) is some(:bar | :junction) {
    if grid.symbol(at) == parenthesis { places.push(at) }
    at = at.step(@opening)
  }

  far_end = shoulder_beside(grid, candidates, at.step(@inward), @inward.opposite())
  if at != start and far_end?.opening == @opening.opposite() { return places }
  if candidates.get(start) is some(:bar) { List<Place>() } else { none }
}
