// Directions, and positions in the text. Columns grow to the right, and rows grow downward.

// These are in clockwise order.
pub table Direction | dx: Int | dy: Int {
  east              | 1       | 0
  south_east        | 1       | 1
  south             | 0       | 1
  south_west        | -1      | 1
  west              | -1      | 0
  north_west        | -1      | -1
  north             | 0       | -1
  north_east        | 1       | -1
}

// A cell of the text, counted from 0. It may be outside the text.
pub data Place { column: Int, row: Int }

pub fn Place.step(self, direction: Direction, count: Int = 1) -> Place {
  Place { column: @column + direction.dx * count, row: @row + direction.dy * count }
}
