// Draws each glyph of a figure, and records what it was drawn as.
import ./figure { Figure, shafts }
import ./geometry { Direction, Directions, Place, Point }
import ./glyphs { Bend, Glyph }
import ./grid { Grid }
import ./mesh { Mesh }
import ./writing

// How a character was interpreted, with its code in an explanation and its color in an overlay.
pub table Role | code: Str | color: Str {
  text         | "t"       | "#4b5563"
  stroke       | "S"       | "#1d4ed8"
  junction     | "J"       | "#b45309"
  curve        | "C"       | "#15803d"
  arrowhead    | "A"       | "#dc2626"
  dot          | "D"       | "#a21caf"
}

// `center` is that of the arrowhead's cell, and `shafts` are the strokes that lead into it.
pub data Arrowhead { tip: Point, heading: Direction, center: Point, shafts: List<Direction> }

pub data Dot { center: Point, is_hollow: Bool }

// A short mark across a line, as on an axis.
pub data Tick { center: Point, across: Direction }

pub type Drawing {
  pub readonly mesh: Mesh = Mesh(),
  pub readonly arrowheads: List<Arrowhead> = [],
  pub readonly dots: List<Dot> = [],
  pub readonly ticks: List<Tick> = [],
  bends: Map<Point, Bend> = Map(),
  roles: Map<Place, Role> = Map(),
}

pub fn Drawing.of(grid: Grid) -> Drawing {
  // A hyphen between two letters stays text, whatever else is around it.
  claim every place: Place {
    if writing.is_hyphen_in_word(grid, place) { result.role(place) == :text }
  }

  figure = Figure.find(grid)
  var drawing = Drawing {}
  for place in figure.glyphs.keys().sorted_by(place => (place.row, place.column)) {
    role = drawing.draw(figure, place)
    drawing.roles[place] = role
  }

  drawing
}

// Whatever wasn't drawn is text, so no character can be left out.
pub fn Drawing.role(self, place: Place) -> Role { @roles.get(place) else :text }

pub fn Drawing.bend(self, point: Point) -> Bend? {
  // Rounding never pulls a stroke away from a third one that meets it there.
  claim if result is not none { @mesh.arms(point).count() == 2 }

  if @mesh.arms(point).is_turn() { @bends.get(point) } else { none }
}

// Whether there's nothing at this point but a straight line.
pub fn Drawing.only_passes_through(self, point: Point, heading: Direction) -> Bool {
  @mesh.arms(point) == Directions.of([heading, heading.opposite()])
}

fn Drawing.draw(edit self, figure: Figure, place: Place) -> Role {
  // What's drawn is never written as text too.
  claim result != :text

  links = figure.links(place)
  match figure.glyph(place) {
    :dash | :bar | :slash | :backslash => {
      @draw_arms(place, line_arms(figure, place, links))
      :stroke
    }
    :underscore => {
      @draw_underscore(figure, place)
      :stroke
    }
    :junction => {
      // Where nothing turns or branches, a plus would vanish into its line.
      if links.count() <= 2 and not links.is_turn() {
        across: Direction = if links.has(:east) or links.has(:west) { :south } else { :east }
        @ticks.push(Tick { center: place.center(), across })
      }

      @draw_joint(place, links, :slight)
    }
    :corner(_) => @draw_joint(place, links, :full)
    :piece(ends) => @draw_joint(place, links.union(ends), :slight)
    :elbow(ends, bend) => {
      role = @draw_joint(place, links.union(ends), bend)
      if bend is :wide { :curve } else { role }
    }
    :arrowhead(front) => @draw_arrowhead(figure, place, front)
    :dot | :ring => {
      @draw_arms(place, links)
      @dots.push(Dot { center: place.center(), is_hollow: figure.glyph(place) is :ring })
      :dot
    }
  }
}

fn Drawing.draw_joint(edit self, place: Place, arms: Directions, bend: Bend) -> Role {
  @draw_arms(place, arms)
  if not arms.is_turn() { return :junction }
  @bends[place.center()] = bend
  :curve
}

fn Drawing.draw_arrowhead(edit self, figure: Figure, place: Place, front: Direction) -> Role {
  links = figure.links(place)
  if is_diamond_point(figure, place) { return @draw_joint(place, links, :slight) }

  behind = shafts(front, links)
  heading = if behind is [only] and not links.has(front) { only.opposite() } else { front }
  center = place.center()
  tip = center.step(heading, steps_to_tip(figure, place, front))
  @draw_arms(place, links)
  @arrowheads.push(Arrowhead { tip, heading, center, shafts: behind })
  :arrowhead
}

// An arrowhead between two diagonals is the point of a diamond.
fn is_diamond_point(figure: Figure, place: Place) -> Bool {
  :arrowhead(front) = figure.glyph(place) else return false
  behind = shafts(front, figure.links(place))
  behind.size == 2 and behind.all(shaft => shaft.is_diagonal())
}

// The tip touches the line that the arrow points at. With no such line, it's at the cell's edge.
fn steps_to_tip(figure: Figure, place: Place, front: Direction) -> Int {
  links = figure.links(place)
  if links.has(front.turned(2)) or links.has(front.turned(-2)) { return 0 }
  if not links.has(front) { return 1 }
  target = figure.glyph(place.step(front))
  is_across = target.is_line() and not target.ends().has(front.opposite())
  if is_across or target is :junction or is_diamond_point(figure, place.step(front)) {
    2
  } else {
    1
  }
}

// An arm runs from the center of a cell to its edge.
fn Drawing.draw_arms(edit self, place: Place, arms: Directions) {
  for arm in Direction.all {
    if arms.has(arm) { @mesh.draw(place.center(), arm) }
  }
}

// An underscore stretches along the floor as far as the ends of the lines that touch it.
fn Drawing.draw_underscore(edit self, figure: Figure, place: Place) {
  floor = place.center().step(:south)
  var left = floor.x - 1, right = floor.x + 1
  for direction in Direction.all {
    other = figure.glyphs.get(place.step(direction)) else continue
    end = other.touching_end(direction.opposite(), :underscore) else continue
    x = place.step(direction).center().step(end).x
    left = min(left, x)
    right = max(right, x)
  }

  @mesh.draw(Point { x: left, y: floor.y }, :east, right - left)
}

fn line_arms(figure: Figure, place: Place, links: Directions) -> Directions {
  glyph = figure.glyph(place)
  Directions.matching(arm => {
    if links.has(arm) { return true }
    glyph.ends().has(arm)
      and (not overshoots(glyph, links, arm) or figure.is_touched(place, arm, _ => true))
  })
}

// Whether an end that links to nothing would stick out past a turn. A bar is left whole at a square
// turn, since it may be a tick, as in `|---|`.
fn overshoots(glyph: Glyph, links: Directions, end: Direction) -> Bool {
  if glyph is not :bar and links.has(end.opposite()) { return links.count() > 1 }
  [end.turned(-1), end.turned(1)].any(link => links.has(link) and not links.has(link.opposite()))
}
