// Tells the head of two arrows that merge from the point of a shape. Both are a `v` under `\ /`.
import ./drawing { Drawing }
import ./figure { Figure }
import ./geometry { Direction, Place, Point }
import ./mesh { Mesh }
import ./shapes

// The strokes that stop being walls when such a `v` is an arrowhead.
const arrow_arms: [Direction; 3] = [:north_west, :north_east, :south]

// The `v`s that are heads. In `draft`, they're all drawn as points.
pub fn find(figure: Figure, draft: Drawing) -> Set<Place> {
  var points = Map<Point, Place>(), heads = Set<Place>()
  for place, glyph in figure.glyphs {
    if glyph is :arrowhead(:south) and figure.is_between_diagonals(place) {
      points[place.center()] = place
    }
  }

  if points.is_empty() { return heads }

  // A head is an arrow in the outlines that it's on, so it may make heads of their points too.
  var walls = shapes.walls_of(draft)
  loop {
    found = heads_among(walls, points.keys())
    if found.is_empty() { return heads }
    for center in found {
      heads.add(points.swap_remove(center) else panic("each head was a point"))
      for arm in arrow_arms { walls.erase(center, arm) }
    }
  }
}

// Those whose diagonals aren't both sides of one shape.
fn heads_among(walls: Mesh, centers: [Point]) -> List<Point> {
  var heads = Set.of(centers)
  shapes.each_outline(walls, Map.of(centers, center => (center, walls.arms(center))), ring => {
    for index, point in ring {
      previous = ring[(index + ring.size - 1) % ring.size]
      next = ring[(index + 1) % ring.size]
      if previous.y < point.y and next.y < point.y { heads.swap_remove(point) }
    }
  })

  heads.keys()
}
