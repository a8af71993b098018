// Sifts the drawing from the writing. The other modules of this folder are the rules that keep a
// label as text, and this one applies them. Each judges by what the earlier ones have left:
//
// 1. `words` reads only the characters. What it calls writing is never a candidate for the drawing.
// 2. `names` comes before the curves, since a name's slash that lines up with the `/` of a box
//    would keep that from being a corner.
// 3. `curves` adds the rounded corners and their parentheses. They'd be strays until then.
// 4. `strays` takes the joints that too little holds, and then the groups that are left too small.
// 5. `patterns` needs the strays gone, since only a drawn line holds a pattern, and only a written
//    letter makes one.
// 6. `borders` needs the patterns gone, since their hyphens could pass for a border.
// 7. `slashes` needs the finished figure, to tell a corner from a label's punctuation. But a
//    label's slash may have kept a curve from forming, so steps 2 to 6 are then redone without it.
import ../curves
import ../figure { Figure, joints_are_linked }
import ../geometry { Place }
import ../glyphs { Glyph }
import ../grid { Grid }
import ./borders
import ./names
import ./patterns
import ./slashes
import ./strays
import ./words

pub fn sift(grid: Grid) -> Figure {
  claim every place, _ in result.glyphs { not words.is_part_of_word(grid, place) }

  // A joint is drawn only as its links, so one with none would vanish.
  claim joints_are_linked(result.glyphs)

  var candidates = Map<Place, Glyph>()
  for place in grid.places() {
    if words.candidate(grid, place) is some(glyph) { candidates[place] = glyph }
  }

  doubtful = candidates.keys().filter(place => slashes.is_between_word_and_wall(grid, place))
  if doubtful.is_empty() { return sift_candidates(grid, candidates) }
  draft = sift_candidates(grid, candidates)
  for place in doubtful {
    if not slashes.is_needed(draft, place) { _ = candidates.swap_remove(place) }
  }

  sift_candidates(grid, candidates)
}

// Steps 2 to 6.
fn sift_candidates(grid: Grid, take candidates: Map<Place, Glyph>) -> Figure {
  proved require every place, _ in candidates { not words.is_part_of_word(grid, place) }
  claim every place, _ in result.glyphs { not words.is_part_of_word(grid, place) }
  claim joints_are_linked(result.glyphs)

  var figure = Figure { glyphs: candidates }
  for place in names.find(grid, figure) { _ = figure.glyphs.swap_remove(place) }

  for place, glyph in curves.find(grid, figure.glyphs) {
    invariant every kept, _ in figure.glyphs { not words.is_part_of_word(grid, kept) }

    figure.glyphs[place] = glyph
  }

  figure.unravel(figure.glyphs.keys(), (rest, place) => strays.is_stray(grid, rest, place))
  figure.remove_groups((whole, group) => strays.is_fragment(grid, whole, group))
  give_back(grid, edit figure, patterns.find(grid, figure))
  give_back(grid, edit figure, borders.find_punctuation(grid, figure))
  figure
}

// Makes text of what a rule has found after step 4, and of the strays that this leaves.
fn give_back(grid: Grid, edit figure: Figure, found: Set<Place>) {
  proved require joints_are_linked(figure.glyphs)
  claim every place, _ in figure.glyphs { (old figure.glyphs).has(place) }
  claim joints_are_linked(figure.glyphs)

  figure.unravel(
    found.keys(),
    (rest, place) => found.has(place) or strays.is_stray(grid, rest, place),
  )
}
