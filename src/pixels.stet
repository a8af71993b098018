// Positions in the picture. They're whole numbers, so no rounding can part two strokes that meet.
import ./geometry { Direction, Point }

pub const cell_width = 10
pub const cell_height = 20

pub data Pixel { x: Int, y: Int }

pub Pixel is Shown {
  fn text(self) -> Text { "{@x},{@y}" }
}

pub fn Pixel.at(point: Point) -> Pixel {
  claim 2 * result.x == point.x * cell_width and 2 * result.y == point.y * cell_height

  Pixel { x: point.x * cell_width / 2, y: point.y * cell_height / 2 }
}

// The distance from one Point to the next. Here and below, a diagonal is measured by its height.
pub fn step_length(heading: Direction) -> Int {
  if heading.dy == 0 { cell_width / 2 } else { cell_height / 2 }
}

pub fn Pixel.moved(self, heading: Direction, length: Int) -> Pixel {
  across = if heading.is_diagonal() { length * cell_width / cell_height } else { length }
  down = if heading.is_diagonal() { across * cell_height / cell_width } else { length }
  Pixel { x: @x + heading.dx * across, y: @y + heading.dy * down }
}

// Whether this is further in some direction than another pixel on the same line.
pub fn Pixel.is_past(self, other: Pixel, heading: Direction) -> Bool {
  (@x - other.x) * heading.dx + (@y - other.y) * heading.dy > 0
}

// The angle clockwise from east, to the nearest degree. Cells aren't square, so diagonals are
// steep.
pub fn degrees(heading: Direction) -> F64 {
  F64(heading.dy * cell_height).atan2(F64(heading.dx * cell_width)).to_degrees().round()
}

expect [degrees(:east), degrees(:south_east), degrees(:north)] == [0.0, 63.0, -90.0]
