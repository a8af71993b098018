// What a character can be in a drawing, and which neighbors it connects to.
import ./geometry { Direction, Directions, Point }

// How far from a corner its curve starts, in pixels, if there's room.
pub table Bend | radius: Int {
  slight       | 4
  full         | 10
  wide         | 20
}

pub type Ends = Directions where not it.is_empty()
pub type Front = Direction where not it.is_diagonal()

pub type Glyph =
  | dash
  | bar
  | slash
  | backslash
  | underscore
  | junction
  | corner(opening: Direction)  // A period opens to the south, and an apostrophe to the north.
  | arrowhead(front: Front)
  | dot
  | ring
  | piece(ends: Ends)              // a corner or a junction with a fixed shape, such as ┬
  | elbow(ends: Ends, bend: Bend)  // a curve such as ╭, or a part of a wide one
  | shoulder(ends: Ends)           // the blank cell where a wide curve turns

pub fn for_symbol(symbol: Char) -> Glyph? { for_ordinary(symbol) else for_box_drawing(symbol) }

// These characters are used in writing too.
table for_ordinary(symbol: Char) -> Glyph? {
  '-' or '='        => :dash
  '|'               => :bar
  '/'               => :slash
  '\\'              => :backslash
  '_'               => :underscore
  '+'               => :junction
  '.' or ','        => :corner(:south)
  '\'' or '`'       => :corner(:north)
  '>' or '►' or '▶' => :arrowhead(:east)
  '<' or '◄' or '◀' => :arrowhead(:west)
  '^' or '▲'        => :arrowhead(:north)
  'v' or 'V' or '▼' => :arrowhead(:south)
  '*'               => :dot
  'o'               => :ring
  else              => none
}

// The range only saves time, since it settles most characters without the table.
pub fn is_box_drawing(symbol: Char) -> Bool {
  claim result == (for_box_drawing(symbol) is not none)

  symbol is '─'..='╿' and for_box_drawing(symbol) is not none
}

// These are only ever drawing. A range holds one shape in each mix of weights.
table for_box_drawing(symbol: Char) -> Glyph? {
  '─' or '━' or '═' or '╼' or '╾' => :dash
  '│' or '┃' or '║' or '╽' or '╿' => :bar
  '\u{2571}'                      => :slash
  '\u{2572}'                      => :backslash
  '┌'..='┏' or '╒'..='╔'          => piece([:east, :south])
  '┐'..='┓' or '╕'..='╗'          => piece([:west, :south])
  '└'..='┗' or '╘'..='╚'          => piece([:east, :north])
  '┘'..='┛' or '╛'..='╝'          => piece([:west, :north])
  '├'..='┣' or '╞'..='╠'          => piece([:north, :south, :east])
  '┤'..='┫' or '╡'..='╣'          => piece([:north, :south, :west])
  '┬'..='┳' or '╤'..='╦'          => piece([:west, :east, :south])
  '┴'..='┻' or '╧'..='╩'          => piece([:west, :east, :north])
  '┼'..='╋' or '╪'..='╬'          => piece([:west, :east, :north, :south])
  '╴' or '╸'                      => piece([:west])
  '╵' or '╹'                      => piece([:north])
  '╶' or '╺'                      => piece([:east])
  '╷' or '╻'                      => piece([:south])
  '\u{2573}'                      => piece([:north_west, :north_east, :south_west, :south_east])
  '╭'                             => elbow(:east, :south)
  '╮'                             => elbow(:west, :south)
  '╰'                             => elbow(:east, :north)
  '╯'                             => elbow(:west, :north)
  else                            => none
}

// The ends of a solid character that are heavy or double.
pub fn heavy_ends(symbol: Char) -> Directions {
  Directions.matching(end => heavy_toward(end).chars.has(symbol))
}

table heavy_toward(end: Direction) -> Str {
  :east  => "=━═╺╼┍┏┕┗┝┡┢┣┮┯┲┳┶┷┺┻┾┿╄╆╇╈╊╋╒╔╘╚╞╠╤╦╧╩╪╬"
  :west  => "=━═╸╾┑┓┙┛┥┩┪┫┭┯┱┳┵┷┹┻┽┿╃╅╇╈╉╋╕╗╛╝╡╣╤╦╧╩╪╬"
  :north => "┃║╹╿┖┗┚┛┞┠┡┣┦┨┩┫┸┹┺┻╀╂╃╄╇╉╊╋╙╚╜╝╟╠╢╣╨╩╫╬"
  :south => "┃║╻╽┎┏┒┓┟┠┢┣┧┨┪┫┰┱┲┳╁╂╅╆╈╉╊╋╓╔╖╗╟╠╢╣╥╦╫╬"
  else   => ""
}

fn piece(ends: [Direction]) -> Glyph { :piece(Directions.of(ends)) }

pub fn elbow(from: Direction, to: Direction, bend: Bend = :full) -> Glyph {
  :elbow(Directions.of([from, to]), bend)
}

// Where a line runs to, whatever is around it. The other glyphs are joints, which have no ends of
// their own, and take their shape from their neighbors.
pub fn Glyph.ends(self) -> Directions {
  match self {
    :dash | :underscore => Directions.of([:east, :west])
    :bar => Directions.of([:north, :south])
    :slash => Directions.of([:north_east, :south_west])
    :backslash => Directions.of([:north_west, :south_east])
    :piece(ends) | :elbow(ends, _) | :shoulder(ends) => ends
    :junction | :corner(_) | :arrowhead(_) | :dot | :ring => Directions.of([])
  }
}

pub fn Glyph.is_line(self) -> Bool { not @ends().is_empty() }

pub fn Glyph.is_diagonal(self) -> Bool { self is :slash | :backslash }

// This is true of a cross too.
pub fn Glyph.has_diagonal_end(self) -> Bool { @ends().list().any(end => end.is_diagonal()) }

// Some neighbors meet at the edge of their cells, with no stroke from one center to the other, as
// in `/\`, `__` and `|_`. This returns the end of this glyph that meets `other` in that way.
pub fn Glyph.touching_end(self, direction: Direction, other: Glyph) -> Direction? {
  match (self, other) {
    (:underscore, :underscore) => if direction.dy == 0 { direction } else { none }
    (:underscore, _) => other.end_on_underscore(direction.opposite()).map(_ => direction)
    (_, :underscore) => @end_on_underscore(direction)
    (:slash, :backslash) | (:backslash, :slash) if not direction.is_diagonal() => if @ends()
        .has(direction.turned(1)) {
      direction.turned(1)
    } else {
      direction.turned(-1)
    }
    else => none
  }
}

// An underscore lies on the floor of its cell, so it's level with the feet of the upright lines
// beside it, and with the heads of those in the row below.
fn Glyph.end_on_underscore(self, direction: Direction) -> Direction? {
  if direction.dy > 0 or self is :shoulder(_) { return none }
  level = if direction.dy == 0 { 1 } else { -1 }
  Direction.all.first_where(end => end.dy == level and @ends().has(end))
}

// Whether a stroke runs from the center of this glyph to that of `other`, which is next to it in
// `direction`.
pub fn Glyph.links_to(self, direction: Direction, other: Glyph) -> Bool {
  if self is :underscore or other is :underscore { return false }
  back = direction.opposite()
  if @refuses(direction, other) or other.refuses(back, self) { return false }
  if @is_line() or other.is_line() { return @reaches(direction) or other.reaches(back) }

  match (self, other) {
    (:corner(opening), :corner(facing)) => opening == direction and facing == back
    (:arrowhead(front), :arrowhead(facing)) => front == direction or facing == back
    else => not direction.is_diagonal()
  }
}

fn Glyph.reaches(self, direction: Direction) -> Bool {
  @ends().has(direction) or (self is :arrowhead(front) and front == direction)
}

// Nothing joins an arrowhead beside its tip, and only a line may cross it. A shoulder is a gap to
// all but its own curve.
fn Glyph.refuses(self, direction: Direction, other: Glyph) -> Bool {
  if self is :shoulder(ends) { return not ends.has(direction) }
  :arrowhead(front) = self else return false
  match front.eighths_to(direction) {
    1 => true
    2 => not other.is_line()
    else => false
  }
}

// A stroke is never drawn toward a neighbor that doesn't draw one back.
pub proof fn links_are_mutual(first: Glyph, direction: Direction, second: Glyph) {
  claim first.links_to(direction, second) == second.links_to(direction.opposite(), first)
}

pub proof fn touching_is_mutual(first: Glyph, direction: Direction, second: Glyph) {
  claim (first.touching_end(direction, second) is none)
    == (second.touching_end(direction.opposite(), first) is none)
}
