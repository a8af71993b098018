// What a character can be in a drawing, and which neighbors it connects to.
import ./geometry { Direction, Directions }

pub type Glyph =
  | dash
  | bar
  | junction
  | corner(opening: Direction)  // A period opens to the south, and an apostrophe to the north.

pub table for_symbol(symbol: Char) -> Glyph? {
  '-' or '='  => :dash
  '|'         => :bar
  '+'         => :junction
  '.' or ','  => :corner(:south)
  '\'' or '`' => :corner(:north)
  else        => none
}

// Where a line runs to, whatever is around it. The other glyphs are joints, which have no ends of
// their own, and take their shape from their neighbors.
pub fn Glyph.ends(self) -> Directions {
  match self {
    :dash => Directions.of([:east, :west])
    :bar => Directions.of([:north, :south])
    :junction | :corner(_) => Directions.of([])
  }
}

pub fn Glyph.is_line(self) -> Bool { not @ends().is_empty() }

// Whether a stroke runs between this glyph and the `other` one, which is next to it in `direction`.
pub fn Glyph.links_to(self, direction: Direction, other: Glyph) -> Bool {
  if @is_line() or other.is_line() {
    return @ends().has(direction) or other.ends().has(direction.opposite())
  }

  match (self, other) {
    (:corner(opening), :corner(facing)) => opening == direction and facing == direction.opposite()
    else => not direction.is_diagonal()
  }
}

// A stroke is never drawn toward a neighbor that doesn't draw one back.
pub proof fn links_are_mutual(first: Glyph, direction: Direction, second: Glyph) {
  claim first.links_to(direction, second) == second.links_to(direction.opposite(), first)
}
