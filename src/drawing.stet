// Draws each glyph of a figure, and records what it was drawn as.
import ./figure { Figure, is_attached, is_joined, joints_are_linked, shafts }
import ./geometry { Direction, Directions, Place, Point }
import ./glyphs { Bend, Glyph }
import ./grid { Grid }
import ./merges
import ./mesh { Edge, Mesh, edge_from, one_if }
import ./writing/sieve
import ./writing/words

// How a character was interpreted, with its code in an explanation and its color in an overlay.
// A Drawing calls every line a stroke, and leaves its style to `Styles`.
pub table Role | code: Str | color: Str {
  text         | "t"       | "#4b5563"
  stroke       | "S"       | "#1d4ed8"
  junction     | "J"       | "#b45309"
  curve        | "C"       | "#15803d"
  arrowhead    | "A"       | "#dc2626"
  dot          | "D"       | "#a21caf"
  dashed       | "d"       | "#0891b2"
  heavy        | "h"       | "#000000"
}

// `center` is that of the arrowhead's cell, and `shafts` are the strokes that lead into it.
pub data Arrowhead { tip: Point, heading: Direction, center: Point, shafts: List<Direction> }

pub data Dot { center: Point, is_hollow: Bool }

// A short mark across a line, as on an axis.
pub data Tick { center: Point, across: Direction }

pub type Drawing {
  pub readonly mesh: Mesh = Mesh(),
  pub readonly arrowheads: List<Arrowhead> = [],
  pub readonly dots: List<Dot> = [],
  pub readonly ticks: List<Tick> = [],
  bends: Map<Point, Bend> = Map(),
  roles: Map<Place, Role> = Map(),
}

pub fn Drawing.of(grid: Grid) -> Drawing {
  // A word's hyphens and letters stay text, whatever else is around them.
  claim every place: Place {
    if words.is_part_of_word(grid, place) { result.role(place) == :text }
  }

  // A character that isn't text leaves ink, and no stroke passes through one that is.
  claim every place: Place { result.role(place) == :text or result.has_ink(place) }
  claim every place: Place {
    if result.role(place) == :text { result.is_clear(place) }
  }

  // Two characters that link are joined by a stroke from one's center to the other's.
  claim if sieve.sift(grid) returns found {
    every place: Place { result.has_links(found, place) }
  }

  // A character is called an arrowhead or a dot exactly when it has that mark.
  claim every place: Place { result.has_marks_of(result.role(place), place) }

  // Whether a `v` closes a shape only shows once the figure is drawn.
  figure = sieve.sift(grid)
  draft = Drawing.of_figure(figure, merged: Set())
  merged = merges.find(figure, draft)
  if merged.is_empty() { draft } else { Drawing.of_figure(figure, merged) }
}

// Of the arrowheads that are between two diagonals, those in `merged` are drawn as heads, and the
// others as points.
fn Drawing.of_figure(figure: Figure, merged: Set<Place>) -> Drawing {
  proved require joints_are_linked(figure.glyphs)
  claim every place: Place { (result.role(place) != :text) == figure.glyphs.has(place) }
  claim every place: Place {
    if figure.glyphs.has(place) { result.has_ink(place) } else { result.is_clear(place) }
  }

  claim every place: Place { result.has_links(figure, place) }
  claim every place: Place { result.has_marks_of(result.role(place), place) }

  places = figure.glyphs.keys().sorted_by(place => (place.row, place.column))
  prove every place: Place { places.has(place) == figure.glyphs.has(place) }
  prove every later in 0..places.size { not places[..later].has(places[later]) }
  var drawing = Drawing {}
  for index, place in places {
    invariant every other: Place { drawing.roles.has(other) == places[..index].has(other) }
    invariant every done, role in drawing.roles {
      role != :text and drawing.has_ink(done) and drawing.has_links(figure, done)
    }

    invariant every other: Place { drawing.roles.has(other) or drawing.is_clear(other) }
    invariant every other: Place { drawing.has_marks_of(drawing.role(other), other) }

    role = drawing.draw(figure, merged, place)
    drawing.roles[place] = role
  }

  drawing
}

// Whatever wasn't drawn is text, so no character can be left out.
pub fn Drawing.role(self, place: Place) -> Role { @roles.get(place) else :text }

pub fn Drawing.bend(self, point: Point) -> Bend? {
  // Rounding never pulls a stroke away from a third one that meets it there.
  claim if result is not none { @mesh.arms(point).count() == 2 }

  if @mesh.arms(point).is_turn() { @bends.get(point) } else { none }
}

// Whether there's nothing at this point but a straight line.
pub fn Drawing.only_passes_through(self, point: Point, heading: Direction) -> Bool {
  claim result == every arm: Direction {
    @mesh.has(edge_from(point, arm)) == (arm == heading or arm == heading.opposite())
  }

  @mesh.arms(point) == Directions.of([heading, heading.opposite()])
}

fn Drawing.draw(edit self, figure: Figure, merged: Set<Place>, place: Place) -> Role {
  proved require is_attached(figure.glyphs, place)

  // What's drawn is never written as text too.
  claim result != :text
  claim @has_ink(place), @has_links(figure, place), adds_only_to(old @mesh, @mesh, place)
  claim identical(@roles, old @roles)
  claim every other: Place {
    @arrowheads_at(other)
        == (old self).arrowheads_at(other) + one_if(other == place and result == :arrowhead)
      and @dots_at(other) == (old self).dots_at(other) + one_if(other == place and result == :dot)
  }

  links = figure.links(place)
  match figure.glyph(place) {
    :dash | :bar | :slash | :backslash => {
      @draw_arms(place, line_arms(figure, place, links))
      :stroke
    }
    :underscore => {
      @draw_underscore(figure, place)
      :stroke
    }
    :junction => {
      // Where nothing turns or branches, a plus would vanish into its line.
      if links.count() <= 2 and not links.is_turn() {
        across: Direction = if links.has(:east) or links.has(:west) { :south } else { :east }
        @ticks.push(Tick { center: place.center(), across })
      }

      @draw_joint(place, links, :slight)
    }
    :corner(_) => @draw_joint(place, links, :full)
    :piece(ends) => @draw_joint(place, links.union(ends), :slight)
    :elbow(ends, bend) => {
      role = @draw_joint(place, links.union(ends), bend)
      if bend is :wide { :curve } else { role }
    }
    :shoulder(ends) => @draw_joint(place, links.union(ends), :wide)
    :arrowhead(front) => @draw_arrowhead(figure, merged, place, front)
    :dot | :ring => {
      @draw_arms(place, links)
      @dots.push(Dot { center: place.center(), is_hollow: figure.glyph(place) is :ring })
      :dot
    }
  }
}

fn Drawing.draw_joint(edit self, place: Place, arms: Directions, bend: Bend) -> Role {
  @draw_arms(place, arms)
  if not arms.is_turn() { return :junction }
  @bends[place.center()] = bend
  :curve
}

fn Drawing.draw_arrowhead(
  edit self,
  figure: Figure,
  merged: Set<Place>,
  place: Place,
  front: Direction,
) -> Role {
  links = figure.links(place)
  if is_point(figure, merged, place) { return @draw_joint(place, links, :slight) }

  behind = shafts(front, links)
  heading = if behind is [only] and not links.has(front) { only.opposite() } else { front }
  center = place.center()
  tip = center.step(heading, steps_to_tip(figure, merged, place, front))
  @draw_arms(place, links)
  @arrowheads.push(Arrowhead { tip, heading, center, shafts: behind })
  :arrowhead
}

fn is_point(figure: Figure, merged: Set<Place>, place: Place) -> Bool {
  figure.is_between_diagonals(place) and not merged.has(place)
}

// The tip touches the line that the arrow points at. With no such line, it's at the cell's edge.
fn steps_to_tip(figure: Figure, merged: Set<Place>, place: Place, front: Direction) -> Int {
  links = figure.links(place)
  if links.has(front.turned(2)) or links.has(front.turned(-2)) { return 0 }
  if not links.has(front) { return 1 }
  target = figure.glyph(place.step(front))
  is_across = target.is_line() and not target.ends().has(front.opposite())
  if is_across or target is :junction or is_point(figure, merged, place.step(front)) {
    2
  } else {
    1
  }
}

// An arm runs from the center of a cell to its edge.
fn Drawing.draw_arms(edit self, place: Place, arms: Directions) {
  claim every arm: Direction {
    if arms.has(arm) { @mesh.has(arm_of(place, arm)) }
  }

  claim adds_only_to(old @mesh, @mesh, place)
  claim identical(self, Drawing { ..old self, mesh: @mesh })

  for index, arm in Direction.all {
    invariant every done: Direction {
      if Int(done) < index and arms.has(done) { @mesh.has(arm_of(place, done)) }
    }

    if arms.has(arm) { @mesh.draw_edge(place.center(), arm) }
  }
}

// An underscore stretches along the floor as far as the ends of the lines that touch it.
fn Drawing.draw_underscore(edit self, figure: Figure, place: Place) {
  claim @has_floor(place), adds_only_to(old @mesh, @mesh, place)
  claim identical(self, Drawing { ..old self, mesh: @mesh })

  floor = place.center().step(:south)
  var left = floor.x - 1, right = floor.x + 1
  for direction in Direction.all {
    invariant left < floor.x < right

    other = figure.glyphs.get(place.step(direction)) else continue
    end = other.touching_end(direction.opposite(), :underscore) else continue
    x = place.step(direction).center().step(end).x
    left = min(left, x)
    right = max(right, x)
  }

  start = Point { x: left, y: floor.y }
  @mesh.draw(start, :east, right - left)
  spec finish = Point { x: right, y: floor.y }
  prove start.step(:east, right - left) == finish
  prove Edge { x: floor.x, y: floor.y, heading: :east }.lies_between(start, finish)
  prove Edge { x: floor.x, y: floor.y, heading: :west }.lies_between(start, finish)
}

fn line_arms(figure: Figure, place: Place, links: Directions) -> Directions {
  claim every arm: Direction {
    if links.has(arm) { result.has(arm) }
  }

  claim if figure.glyphs.get(place) is some(line) and line.is_line() { not result.is_empty() }

  glyph = figure.glyph(place)
  Directions.matching(arm => {
    if links.has(arm) { return true }
    glyph.ends().has(arm)
      and (not overshoots(glyph, links, arm) or figure.is_touched(place, arm, _ => true))
  })
}

// Whether an end that links to nothing would stick out past a turn. A bar is left whole at a square
// turn, since it may be a tick, as in `|---|`.
fn overshoots(glyph: Glyph, links: Directions, end: Direction) -> Bool {
  if glyph is not :bar and links.has(end.opposite()) { return links.count() > 1 }
  [end.turned(-1), end.turned(1)].any(link => links.has(link) and not links.has(link.opposite()))
}

// Whether a stroke leaves the center of this cell, or runs along its floor as an underscore does.
pub spec fn Drawing.has_ink(self, place: Place) -> Bool {
  @has_floor(place) or any arm: Direction { @mesh.has(arm_of(place, arm)) }
}

spec fn Drawing.has_floor(self, place: Place) -> Bool {
  middle = Edge { x: 2 * place.column + 1, y: 2 * place.row + 2, heading: :east }
  @mesh.has(middle) and @mesh.has(Edge { ..middle, heading: :west })
}

pub spec fn Drawing.is_clear(self, place: Place) -> Bool {
  every edge: Edge { not (@mesh.has(edge) and edge.is_inside(place)) }
}

pub spec fn Drawing.has_links(self, figure: Figure, place: Place) -> Bool {
  every link: Direction {
    if is_joined(figure.glyphs, place, link) { @mesh.has(arm_of(place, link)) }
  }
}

pub spec fn Drawing.has_marks_of(self, role: Role, place: Place) -> Bool {
  @arrowheads_at(place) == one_if(role == :arrowhead) and @dots_at(place) == one_if(role == :dot)
}

spec fn Drawing.arrowheads_at(self, place: Place) -> Int {
  @arrowheads.count(arrowhead => is_center_of(place, arrowhead.center))
}

spec fn Drawing.dots_at(self, place: Place) -> Int {
  @dots.count(dot => is_center_of(place, dot.center))
}

spec fn is_center_of(place: Place, point: Point) -> Bool {
  point.x == 2 * place.column + 1 and point.y == 2 * place.row + 1
}

spec fn arm_of(place: Place, heading: Direction) -> Edge {
  Edge { x: 2 * place.column + 1, y: 2 * place.row + 1, heading }
}

// Nothing was erased, and nothing was drawn inside any other cell.
spec fn adds_only_to(before: Mesh, after: Mesh, place: Place) -> Bool {
  (every edge: Edge {
    if before.has(edge) { after.has(edge) }
  })
    and every edge: Edge {
      every other: Place {
        if after.has(edge) and edge.is_inside(other) { before.has(edge) or other == place }
      }
    }
}
