// Finds the parts of labels that can only be told from drawing by what they meet.
import ./figure { Figure }
import ./geometry { Direction, Place, sides, uprights }
import ./grid { Grid }

// Finds the comma of `| Src, Dst |`, which the pluses of its borders would make a wall.
pub fn punctuation_between_borders(grid: Grid, figure: Figure) -> Set<Place> {
  Set.of(figure.glyphs.filter_map((place, glyph) => {
    is_found = glyph is :junction | :corner(_) | :dot | :ring
      and not sides.any(side => figure.has_link(place, side))  // This settles most, and quickly.
      and figure.links(place).list().all(link => is_plus_of_border(grid, figure, place, link))
    if is_found { some(place) } else { none }
  }))
}

// Whether this link leads up or down to a plus, from right between two level lines.
fn is_plus_of_border(grid: Grid, figure: Figure, place: Place, link: Direction) -> Bool {
  link.dx == 0
    and grid.symbol(place.step(link)) == '+'
    and uprights.all(end => is_on_level_line(figure, place.step(end)))
}

// Whether a line comes to this cell from both sides.
fn is_on_level_line(figure: Figure, place: Place) -> Bool {
  glyph = figure.glyphs.get(place) else return false
  sides.all(side => if glyph is :underscore {
    figure.neighbors(place).has(place.step(side))
  } else {
    figure.links(place).has(side)
  })
}
