// Draws each glyph of a figure, and records what it was drawn as.
import ./figure { Figure }
import ./geometry { Direction, Directions, Place }
import ./glyphs { Glyph }
import ./grid { Grid }
import ./mesh { Mesh }

// How a character was interpreted, and the letter that stands for that.
pub table Role | code: Str {
  text         | "t"
  stroke       | "S"
  junction     | "J"
}

pub type Drawing { pub readonly mesh: Mesh = Mesh(), roles: Map<Place, Role> = Map() }

pub fn Drawing.of(grid: Grid) -> Drawing {
  figure = Figure.find(grid)
  var drawing = Drawing {}
  for place in figure.glyphs.keys().sorted_by(place => (place.row, place.column)) {
    role = drawing.draw(figure, place)
    drawing.roles[place] = role
  }

  drawing
}

// Whatever wasn't drawn is text, so no character can be left out.
pub fn Drawing.role(self, place: Place) -> Role { @roles.get(place) else :text }

fn Drawing.draw(edit self, figure: Figure, place: Place) -> Role {
  glyph = figure.glyph(place)
  links = figure.links(place)
  match glyph {
    :dash | :bar => {
      @draw_arms(place, line_arms(glyph, links))
      :stroke
    }
    :junction => {
      @draw_arms(place, links)
      :junction
    }
  }
}

// An arm runs from the center of a cell to its edge.
fn Drawing.draw_arms(edit self, place: Place, arms: Directions) {
  for arm in Direction.all {
    if arms.has(arm) { @mesh.draw(place.center(), arm) }
  }
}

fn line_arms(glyph: Glyph, links: Directions) -> Directions {
  Directions.matching(
    arm => links.has(arm) or (glyph.ends().has(arm) and not overshoots(glyph, links, arm))
  )
}

// Whether an end that links to nothing would stick out past a turn. A bar is left whole, since it
// may be a tick, as in `|---|`.
fn overshoots(glyph: Glyph, links: Directions, end: Direction) -> Bool {
  glyph is :dash and links.has(end.opposite()) and links.count() > 1
}
