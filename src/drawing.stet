// Draws each glyph of a figure, and records what it was drawn as.
import ./figure { Figure }
import ./geometry { Direction, Directions, Place, Point }
import ./glyphs { Glyph }
import ./grid { Grid }
import ./mesh { Mesh }

// How a character was interpreted, and the letter that stands for that.
pub table Role | code: Str {
  text         | "t"
  stroke       | "S"
  junction     | "J"
  curve        | "C"
}

// How far from a corner its curve starts, in pixels, if there's room.
pub table Bend | radius: Int {
  slight       | 4
  full         | 10
}

pub type Drawing {
  pub readonly mesh: Mesh = Mesh(),
  bends: Map<Point, Bend> = Map(),
  roles: Map<Place, Role> = Map(),
}

pub fn Drawing.of(grid: Grid) -> Drawing {
  figure = Figure.find(grid)
  var drawing = Drawing {}
  for place in figure.glyphs.keys().sorted_by(place => (place.row, place.column)) {
    role = drawing.draw(figure, place)
    drawing.roles[place] = role
  }

  drawing
}

// Whatever wasn't drawn is text, so no character can be left out.
pub fn Drawing.role(self, place: Place) -> Role { @roles.get(place) else :text }

pub fn Drawing.bend(self, point: Point) -> Bend? {
  // Rounding never pulls a stroke away from a third one that meets it there.
  claim if result is not none { @mesh.arms(point).count() == 2 }

  if @mesh.arms(point).is_turn() { @bends.get(point) } else { none }
}

// Whether there's nothing at this point but a straight line.
pub fn Drawing.only_passes_through(self, point: Point, heading: Direction) -> Bool {
  @mesh.arms(point) == Directions.of([heading, heading.opposite()])
}

fn Drawing.draw(edit self, figure: Figure, place: Place) -> Role {
  glyph = figure.glyph(place)
  links = figure.links(place)
  match glyph {
    :dash | :bar => {
      @draw_arms(place, line_arms(glyph, links))
      :stroke
    }
    :junction => @draw_joint(place, links, :slight)
    :corner(_) => @draw_joint(place, links, :full)
  }
}

fn Drawing.draw_joint(edit self, place: Place, arms: Directions, bend: Bend) -> Role {
  @draw_arms(place, arms)
  if not arms.is_turn() { return :junction }
  @bends[place.center()] = bend
  :curve
}

// An arm runs from the center of a cell to its edge.
fn Drawing.draw_arms(edit self, place: Place, arms: Directions) {
  for arm in Direction.all {
    if arms.has(arm) { @mesh.draw(place.center(), arm) }
  }
}

fn line_arms(glyph: Glyph, links: Directions) -> Directions {
  Directions.matching(
    arm => links.has(arm) or (glyph.ends().has(arm) and not overshoots(glyph, links, arm))
  )
}

// Whether an end that links to nothing would stick out past a turn. A bar is left whole, since it
// may be a tick, as in `|---|`.
fn overshoots(glyph: Glyph, links: Directions, end: Direction) -> Bool {
  glyph is :dash and links.has(end.opposite()) and links.count() > 1
}
