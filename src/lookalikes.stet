// Finds the parts of labels that can only be told from drawing by what they meet.
import ./curves
import ./figure { Figure }
import ./geometry { Direction, Place, sides, uprights }
import ./glyphs { is_box_drawing }
import ./grid { Grid }
import ./writing

// Finds the end of `__pycache__/`, but not that of `clk__/` in a waveform. `draft` has all the
// candidates, and no curves yet.
pub fn names(grid: Grid, draft: Figure) -> Set<Place> {
  slashes = Set.of(draft.glyphs.filter_map((place, glyph) => {
    is_found = glyph.is_diagonal()
      and writing.is_in_name(grid, place)
      and not is_corner(draft, place)
      and not draft.neighbors(place).any(next => leads_out_of_name(grid, draft, next))
    if is_found { some(place) } else { none }
  }))

  var found = Set<Place>()
  for slash in slashes {
    if not is_box_drawing(grid.symbol(slash)) { found.add(slash) }
    for side in sides {
      run = [1, 2].map(distance => slash.step(side, distance))
      if writing.is_name_underscore(grid, run[0]) {
        found.extend(run.filter(place => grid.symbol(place) == '_'))
      }
    }

    for next in draft.neighbors(slash) {
      if is_word_slash(grid, draft, next, other => slashes.has(other)) { found.add(next) }
    }
  }

  found
}

fn is_corner(draft: Figure, place: Place) -> Bool {
  curves.slash_as_corner(draft.glyphs, place, draft.glyph(place)) is not none
}

// Whether this is a diagonal or an underscore that's part of no label.
fn leads_out_of_name(grid: Grid, draft: Figure, place: Place) -> Bool {
  glyph = draft.glyph(place)
  (glyph is :underscore or glyph.has_diagonal_end())
    and not is_corner(draft, place)
    and not writing.is_in_name(grid, place)
    and not is_word_slash(grid, draft, place, other => writing.is_in_name(grid, other))
}

// Finds the slash of `src/` where it's a candidate only for lining up with one that's text.
fn is_word_slash(grid: Grid, draft: Figure, place: Place, is_text: fn(Place) -> Bool) -> Bool {
  grid.symbol(place) is '/' | '\\'
    and not writing.is_in_name(grid, place)
    and writing.is_slash_in_prose_without(grid, place, draft.glyph(place), is_text)
}

// Finds the comma of `| Src, Dst |`, which the pluses of its borders would make a wall.
pub fn punctuation_between_borders(grid: Grid, figure: Figure) -> Set<Place> {
  Set.of(figure.glyphs.filter_map((place, glyph) => {
    is_found = glyph is :junction | :corner(_) | :dot | :ring
      and not sides.any(side => figure.has_link(place, side))  // This settles most, and quickly.
      and figure.links(place).list().all(link => is_plus_of_border(grid, figure, place, link))
    if is_found { some(place) } else { none }
  }))
}

// Whether this link leads up or down to a plus, from right between two level lines.
fn is_plus_of_border(grid: Grid, figure: Figure, place: Place, link: Direction) -> Bool {
  link.dx == 0
    and grid.symbol(place.step(link)) == '+'
    and uprights.all(end => is_on_level_line(figure, place.step(end)))
}

// Whether a line comes to this cell from both sides.
fn is_on_level_line(figure: Figure, place: Place) -> Bool {
  glyph = figure.glyphs.get(place) else return false
  sides.all(side => if glyph is :underscore {
    figure.neighbors(place).has(place.step(side))
  } else {
    figure.links(place).has(side)
  })
}
