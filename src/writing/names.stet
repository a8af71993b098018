// Keeps the underscores and the slash of a name as text, as in `__pycache__/`.
import ../curves
import ../figure { Figure }
import ../geometry { Place, sides }
import ../glyphs { is_box_drawing }
import ../grid { Grid }
import ./words

// Finds the end of `__pycache__/`, but not that of `clk__/` in a waveform. `draft` has all the
// candidates, and no curves yet.
pub fn find(grid: Grid, draft: Figure) -> Set<Place> {
  slashes = Set.of(draft.glyphs.filter_map((place, glyph) => {
    is_found = glyph.is_diagonal()
      and is_in_name(grid, place)
      and not is_corner(draft, place)
      and not draft.neighbors(place).any(next => leads_out_of_name(grid, draft, next))
    if is_found { some(place) } else { none }
  }))

  var found = Set<Place>()
  for slash in slashes {
    if not is_box_drawing(grid.symbol(slash)) { found.add(slash) }
    for side in sides {
      run = [1, 2].map(distance => slash.step(side, distance))
      if is_name_underscore(grid, run[0]) {
        found.extend(run.filter(place => grid.symbol(place) == '_'))
      }
    }

    for next in draft.neighbors(slash) {
      if is_word_slash(grid, draft, next, other => slashes.has(other)) { found.add(next) }
    }
  }

  found
}

// Finds the underscores and the slashes of `/__mocks__/`.
fn is_in_name(grid: Grid, place: Place) -> Bool {
  glyph = glyphs.for_symbol(grid.symbol(place)) else return false
  if glyph.is_diagonal() {
    return sides.any(side => is_name_underscore(grid, place.step(side)))
  }

  is_name_underscore(grid, place)
}

// Whether this is one of one or two underscores that touch a letter or digit.
fn is_name_underscore(grid: Grid, place: Place) -> Bool {
  if grid.symbol(place) != '_' { return false }
  first = words.end_of_run(grid, place, :west)
  last = words.end_of_run(grid, place, :east)
  last.column - first.column + 1 < words.min_line_length
    and (grid.is_alphanumeric(first.step(:west)) or grid.is_alphanumeric(last.step(:east)))
}

fn is_corner(draft: Figure, place: Place) -> Bool {
  curves.slash_as_corner(draft.glyphs, place, draft.glyph(place)) is not none
}

// Whether this is a diagonal or an underscore that's part of no label.
fn leads_out_of_name(grid: Grid, draft: Figure, place: Place) -> Bool {
  glyph = draft.glyph(place)
  (glyph is :underscore or glyph.has_diagonal_end())
    and not is_corner(draft, place)
    and not is_in_name(grid, place)
    and not is_word_slash(grid, draft, place, other => is_in_name(grid, other))
}

// Finds the slash of `src/` where it's a candidate only for lining up with one that's text.
fn is_word_slash(grid: Grid, draft: Figure, place: Place, is_text: fn(Place) -> Bool) -> Bool {
  grid.symbol(place) is '/' | '\\'
    and not is_in_name(grid, place)
    and draft.glyph(place)
      .ends()
      .list()
      .all(end => not words.continues_slash(grid, place, end) or is_text(place.step(end)))
    and words.has_prose_beside(grid, place)
}
