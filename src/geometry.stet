// Directions, and positions in the text and in the drawing. Both grow to the right and downward.

// These are in clockwise order.
pub table Direction | dx: Int | dy: Int {
  east              | 1       | 0
  south_east        | 1       | 1
  south             | 0       | 1
  south_west        | -1      | 1
  west              | -1      | 0
  north_west        | -1      | -1
  north             | 0       | -1
  north_east        | 1       | -1
}

pub const sides: [Direction; 2] = [:west, :east]
pub const uprights: [Direction; 2] = [:north, :south]

pub fn Direction.is_diagonal(self) -> Bool { @dx != 0 and @dy != 0 }

// Turns clockwise by eighths of a circle, or counterclockwise if they're negative.
pub fn Direction.turned(self, eighths: Int) -> Direction {
  Direction.all[(Int(self) + eighths).floor_mod(8)]
}

pub fn Direction.opposite(self) -> Direction {
  claim result.dx == -@dx and result.dy == -@dy

  @turned(4)
}

// The angle between two directions, in eighths of a circle, from 0 to 4.
pub fn Direction.eighths_to(self, other: Direction) -> Int {
  clockwise = (Int(other) - Int(self)).floor_mod(8)
  min(clockwise, 8 - clockwise)
}

// A set of directions.
pub type Directions { bits: u8 = 0 }

fn bit_for(direction: Direction) -> u8 { u8(1) << Int(direction) }

pub fn Directions.of(directions: [Direction]) -> Directions {
  claim every each: Direction { result.has(each) == directions.has(each) }

  var set = Directions {}
  for direction in directions { set.add(direction) }
  set
}

pub fn Directions.matching(is_member: fn(Direction) -> Bool) -> Directions {
  var set = Directions {}
  for direction in Direction.all {
    if is_member(direction) { set.add(direction) }
  }

  set
}

pub fn Directions.is_empty(self) -> Bool { @bits == 0 }
pub fn Directions.has(self, direction: Direction) -> Bool { (@bits & bit_for(direction)) != 0 }

pub fn Directions.add(edit self, direction: Direction) {
  claim every each: Direction { @has(each) == ((old self).has(each) or each == direction) }

  @bits |= bit_for(direction)
}

pub fn Directions.remove(edit self, direction: Direction) {
  claim every each: Direction { @has(each) == ((old self).has(each) and each != direction) }

  @bits &= ~bit_for(direction)
}

pub fn Directions.union(self, other: Directions) -> Directions {
  Directions { bits: @bits | other.bits }
}

pub fn Directions.count(self) -> Int { Direction.all.count(each => @has(each)) }
pub fn Directions.list(self) -> List<Direction> { Direction.all.filter(each => @has(each)) }

// Whether these are two directions that don't make a straight line.
pub fn Directions.is_turn(self) -> Bool {
  @count() == 2 and not Direction.all.any(each => @has(each) and @has(each.opposite()))
}

// A cell of the text, counted from 0. It may be outside the text.
pub data Place { column: Int, row: Int }

pub fn Place.step(self, direction: Direction, count: Int = 1) -> Place {
  Place { column: @column + direction.dx * count, row: @row + direction.dy * count }
}

// Whether `step` wouldn't overflow. Claims are about every place, however far from the text.
pub spec fn Place.can_step(self, direction: Direction) -> Bool {
  Int.min_value() <= @column + direction.dx <= Int.max_value()
    and Int.min_value() <= @row + direction.dy <= Int.max_value()
}

// A position in the drawing, in half cells. So a cell's center has odd coordinates, and its corners
// have even ones. Strokes only ever end at these points, which is why they meet exactly.
pub data Point { x: Int, y: Int }

pub fn Point.step(self, direction: Direction, count: Int = 1) -> Point {
  Point { x: @x + direction.dx * count, y: @y + direction.dy * count }
}

pub fn Point.direction_to(self, other: Point) -> Direction {
  dx = (other.x - @x).sign()
  dy = (other.y - @y).sign()
  Direction.all.first_where(each => each.dx == dx and each.dy == dy) else panic("the points differ")
}

pub fn Place.center(self) -> Point { Point { x: 2 * @column + 1, y: 2 * @row + 1 } }

// Strokes that two neighboring cells draw toward each other end at exactly the same point.
pub proof fn neighbors_meet(place: Place, direction: Direction) {
  claim place.center().step(direction) == place.step(direction).center().step(direction.opposite())
}
