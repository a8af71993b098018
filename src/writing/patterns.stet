// Keeps the stars and hyphens of a pattern as text, as in `arm-*-linux`.
import ../figure { Figure }
import ../geometry { Direction, Place }
import ../grid { Grid }
import ./borders { firmly_linked, is_punctuation }
import ./words

// Finds the stars and hyphens of `logs-*-*`, but not those of `o-*-o` or `A-*->B`.
pub fn find(grid: Grid, figure: Figure) -> Set<Place> {
  var in_words = Set<Place>()
  for run in runs_of_stars(grid) {
    ends = [run[0].step(:west), run[run.size - 1].step(:east)]
    if ends.any(end => grid.is_alphanumeric(end) and not figure.glyphs.has(end)) {
      in_words.extend(run.filter(place => figure.glyphs.has(place)))
    }
  }

  // A line may meet them through a joint, or through a pattern in the next row. Without one, those
  // are all text.
  var reached = Set<Place>(), found = Set<Place>()
  for start in in_words {
    if not reached.add(start) { continue }
    var group = List<Place>(), pending: List<Place> = [start], is_met = false
    while pending.pop() is some(place) {
      group.push(place)
      for next in firmly_linked(grid, figure, place) {
        if not in_words.has(next) and not is_punctuation(figure.glyph(next)) {
          is_met = true
        } else if reached.add(next) {
          pending.push(next)
        }
      }
    }

    if not is_met { found.extend(group) }
  }

  found
}

// Each stretch of a row where stars and single hyphens alternate.
fn runs_of_stars(grid: Grid) -> List<List<Place>> {
  grid.characters.filter_map(character => {
    var end = character.place
    if not alternates(grid, end, :east) or alternates(grid, end, :west) { return none }
    var run: List<Place> = [end]
    while alternates(grid, end, :east) {
      end = end.step(:east)
      run.push(end)
    }

    some(run)
  })
}

fn alternates(grid: Grid, place: Place, side: Direction) -> Bool {
  next = place.step(side)
  match (grid.symbol(place), grid.symbol(next)) {
    ('*', '-') => words.is_single_hyphen(grid, next)
    ('-', '*') => words.is_single_hyphen(grid, place)
    else => false
  }
}
