// Tells the head of two arrows that merge from the point of a shape. Both are a `v` under `\ /`.
import graph { UnionFind }
import ./drawing { Drawing }
import ./figure { Figure }
import ./geometry { Direction, Place, Point }
import ./mesh { Mesh }
import ./shapes

// The strokes that stop being walls when such a `v` is an arrowhead.
const arrow_arms: [Direction; 3] = [:north_west, :north_east, :south]

// The `v`s that are heads. In `draft`, they're all drawn as points.
pub fn find(figure: Figure, draft: Drawing) -> Set<Place> {
  var points = Map<Point, Place>(), heads = Set<Place>()
  for place, glyph in figure.glyphs {
    if glyph is :arrowhead(:south) and figure.is_between_diagonals(place) {
      points[place.center()] = place
    }
  }

  if points.is_empty() { return heads }

  // Heads may cut a part of a shape loose, which only shows when the outlines are walked again.
  var walls = shapes.walls_of(draft)
  loop {
    found = heads_among(walls, points.keys())
    if found.is_empty() { return heads }
    for center in found {
      heads.add(points.swap_remove(center) else panic("each head was a point"))
      for arm in arrow_arms { walls.erase(center, arm) }
    }
  }
}

// Those whose diagonals aren't both sides of one shape. A head opens the shapes that it's on, which
// may make heads of their points too. Following that here keeps a long chain of merges quick.
fn heads_among(walls: Mesh, centers: [Point]) -> List<Point> {
  var regions = Regions.around(walls, centers), heads = Set<Point>(), pending = copy centers
  while pending.pop() is some(center) {
    if heads.has(center) or regions.has_point_at(center) { continue }
    heads.add(center)
    for arm in arrow_arms { pending.append(regions.join_across(center, arm)) }
  }

  heads.keys()
}

// Shapes are numbered from 1. As the lowest number, this also stands for those that are opened.
const outside = 0

// The regions on each side of a stroke, as it leaves a `v`.
type Sides { left: Size = outside, right: Size = outside }

// The shapes that the `v`s are on, and which of them have become one.
type Regions {
  beside: Map<(Point, Direction), Sides> = Map(),
  joined: UnionFind = UnionFind(),
  watchers: List<List<Point>>,  // for each region, the `v`s that its joining another may affect
}

fn Regions.around(walls: Mesh, centers: [Point]) -> Regions {
  starts = Map.of(centers, center => (center, walls.arms(center)))
  var regions = Regions { watchers: [copy centers] }
  shapes.each_outline(walls, starts, ring => {
    shape = regions.watchers.size
    regions.watchers.push(ring.filter(point => starts.has(point)))
    for index, point in ring {
      if not starts.has(point) { continue }
      back = point.direction_to(ring[(index + ring.size - 1) % ring.size])
      ahead = point.direction_to(ring[(index + 1) % ring.size])
      regions.beside.get_or_insert((point, back), Sides {}).left = shape
      regions.beside.get_or_insert((point, ahead), Sides {}).right = shape
    }
  })

  regions
}

// A stroke that's on no outline has the outside on both sides.
fn Regions.sides(edit self, center: Point, arm: Direction) -> Sides {
  first = @beside.get((center, arm)) else Sides {}
  Sides { left: @joined.find(first.left), right: @joined.find(first.right) }
}

// Whether both diagonals are sides of the shape between them, or of one that they're a notch in.
fn Regions.has_point_at(edit self, center: Point) -> Bool {
  west = @sides(center, :north_west)
  east = @sides(center, :north_east)
  is_tip = west.right == east.left and west.right != outside
  is_notch = west.left == east.right and west.left != outside
  (is_tip or is_notch) and west.left != west.right and east.left != east.right
}

// Returns the `v`s to look at again. Any that's affected watches both regions, so the shorter list
// will do.
fn Regions.join_across(edit self, center: Point, arm: Direction) -> List<Point> {
  sides = @sides(center, arm)
  if not @joined.union(sides.left, sides.right) { return [] }
  kept = min(sides.left, sides.right)
  var fewer = replace(edit @watchers[max(sides.left, sides.right)], [])
  if fewer.size > @watchers[kept].size { swap(edit fewer, edit @watchers[kept]) }
  @watchers[kept].extend(fewer)
  fewer
}
