// The characters that are drawing, and how they're joined. writing/sieve.stet picks them.
part proofs/figure

import ./geometry { Direction, Directions, Place }
import ./glyphs { Glyph }

// A character that isn't in `glyphs` is text.
pub data Figure { glyphs: Map<Place, Glyph> }

// Whether two diagonals, and nothing else, lead into an arrowhead, as at the point of a diamond.
pub fn Figure.is_between_diagonals(self, place: Place) -> Bool {
  :arrowhead(front) = @glyph(place) else return false
  behind = shafts(front, @links(place))
  behind.size == 2 and behind.all(shaft => shaft.is_diagonal())
}

// The directions of the neighbors that a glyph draws a stroke to.
pub fn Figure.links(self, place: Place) -> Directions {
  claim every direction: Direction {
    result.has(direction) == is_joined(@glyphs, place, direction)
  }

  Directions.matching(direction => {
    next = place.step(direction)
    @glyphs.has(next)
      and (@has_link(place, direction)
        or @runs_on(place, direction)
        or @runs_on(next, direction.opposite()))
  })
}

pub fn Figure.has_link(self, place: Place, direction: Direction) -> Bool {
  claim result == is_linked(@glyphs, place, direction)

  glyph = @glyph(place)
  other = @glyphs.get(place.step(direction)) else return false
  if not glyph.links_to(direction, other) { return false }
  glyph == other
    or not (@is_apex(place, direction) or @is_apex(place.step(direction), direction.opposite()))
}

// A diagonal that comes into an arrowhead goes on past its tip, if there's more of it.
fn Figure.runs_on(self, place: Place, heading: Direction) -> Bool {
  claim result == passes_arrowhead(@glyphs, place, heading)

  next = place.step(heading)
  back = heading.opposite()
  heading.is_diagonal()
    and @glyph(place) is :arrowhead(_)
    and @has_link(place, back)
    and @glyph(next).ends().has(back)
    and not @is_apex(next, back)
}

// The point of `/\` is finished, so it doesn't run on into whatever is above it.
fn Figure.is_apex(self, place: Place, end: Direction) -> Bool {
  claim result == ends_at_apex(@glyphs, place, end)

  end.is_diagonal() and @is_touched(place, end, other => other.is_diagonal())
}

// Whether an end of a line meets a neighbor of some kind at the edge of its cell.
pub fn Figure.is_touched(self, place: Place, end: Direction, is_kind: fn(Glyph) -> Bool) -> Bool {
  glyph = @glyph(place)
  Direction.all.any(direction => {
    other = @glyphs.get(place.step(direction)) else return false
    is_kind(other) and glyph.touching_end(direction, other) == end
  })
}

pub fn Figure.glyph(self, place: Place) -> Glyph {
  @glyphs.get(place) else panic("this place is part of the figure")
}

// The glyphs that this one links to or touches.
pub fn Figure.neighbors(self, place: Place) -> List<Place> {
  claim every direction: Direction {
    if is_linked(@glyphs, place, direction) {
      place.can_step(direction) and result.has(place.step(direction))
    }
  }

  glyph = @glyph(place)
  links = @links(place)
  Direction.all.filter_map(direction => {
    next = place.step(direction)
    other = try @glyphs.get(next)
    if links.has(direction) or glyph.touching_end(direction, other) is not none {
      some(next)
    } else {
      none
    }
  })
}

// Removes each of `pending` that `is_text` picks in what's left of the figure. It may have held its
// neighbors, so they're then looked at too.
pub fn Figure.unravel(edit self, take pending: List<Place>, is_text: fn(Figure, Place) -> Bool) {
  proved require every place, _ in @glyphs { pending.has(place) or is_attached(@glyphs, place) }
  claim every place, _ in @glyphs { (old @glyphs).has(place) }
  claim joints_are_linked(@glyphs)

  while pending.pop() is some(place) {
    invariant every kept, _ in @glyphs { (old @glyphs).has(kept) }
    invariant every kept, _ in @glyphs { pending.has(kept) or is_attached(@glyphs, kept) }

    if @glyphs.has(place) and is_text(self, place) {
      spec before = @glyphs
      pending.extend(@neighbors(place))
      _ = @glyphs.swap_remove(place)
      prove every kept, _ in @glyphs { pending.has(kept) or is_attached(@glyphs, kept) } by {
        only_neighbors_come_loose(before, @glyphs, place, pending, kept)
      }
    }
  }
}

// The links that come into an arrowhead from behind.
pub fn shafts(front: Direction, links: Directions) -> List<Direction> {
  links.list().filter(link => front.eighths_to(link) > 2)
}

// Removes each group of connected glyphs that `is_text` picks.
pub fn Figure.remove_groups(edit self, is_text: fn(Figure, [Place]) -> Bool) {
  proved require joints_are_linked(@glyphs)
  claim every place, _ in @glyphs { (old @glyphs).has(place) }
  claim joints_are_linked(@glyphs)

  var is_kept = Map<Place, Bool>()
  for place, _ in @glyphs {
    invariant links_agree(@glyphs, is_kept)

    if is_kept.has(place) { continue }
    group = @group_of(place)
    is_drawing = not is_text(self, group)
    spec before = is_kept
    for index, member in group {
      invariant every other: Place {
        is_kept.get(other)
          == if group[..index].has(other) { some(is_drawing) } else { before.get(other) }
      }

      is_kept[member] = is_drawing
    }

    proof whole_groups_agree(@glyphs, before, is_kept, group, is_drawing)
  }

  @glyphs.retain((place, _) => is_kept.get(place) == true)
  prove every place, _ in @glyphs { is_attached(@glyphs, place) } by {
    kept_stay_attached(old @glyphs, @glyphs, is_kept, place)
  }
}

// All the glyphs that this one is connected to, by any route.
fn Figure.group_of(self, place: Place) -> List<Place> {
  claim is_closed_group(@glyphs, result)

  var reached = Set.of([place]), pending: List<Place> = [place]
  while pending.pop() is some(member) {
    invariant every seen in reached { pending.has(seen) or links_stay_in(@glyphs, seen, reached) }

    spec before = reached
    spec waiting = pending
    neighbors = @neighbors(member)
    for index, next in neighbors {
      invariant every seen in before { reached.has(seen) }
      invariant every seen in waiting { pending.has(seen) }
      invariant every seen in reached { before.has(seen) or pending.has(seen) }
      invariant every seen in neighbors[..index] { reached.has(seen) }

      if reached.add(next) { pending.push(next) }
    }

    prove links_stay_in(@glyphs, member, reached)
  }

  reached.keys()
}

pub spec fn joints_are_linked(present: Map<Place, Glyph>) -> Bool {
  every place, _ in present { is_attached(present, place) }
}

pub spec fn is_attached(present: Map<Place, Glyph>, place: Place) -> Bool {
  (present.get(place) is some(glyph) and glyph.is_line())
    or any direction: Direction { is_linked(present, place, direction) }
}

// A level or upright line links to whatever it points at, and a diagonal to more of itself.
// Underscores lie on the floor, and so link to nothing. A shoulder is blank, and so is no target.
pub proof fn lines_run_into_things(
  present: Map<Place, Glyph>,
  place: Place,
  end: Direction,
  line: Glyph,
  target: Glyph,
) {
  require place.can_step(end)
    and present.get(place) == line
    and present.get(place.step(end)) == target
  require line.ends().has(end), line is not :underscore, target is not :underscore | :shoulder(_)
  claim if not end.is_diagonal() or target == line { is_linked(present, place, end) }
}

// What `links` works out.
pub spec fn is_joined(present: Map<Place, Glyph>, place: Place, direction: Direction) -> Bool {
  is_linked(present, place, direction)
    or passes_arrowhead(present, place, direction)
    or (place.can_step(direction)
      and passes_arrowhead(present, place.step(direction), direction.opposite()))
}

spec fn passes_arrowhead(present: Map<Place, Glyph>, place: Place, heading: Direction) -> Bool {
  opaque
  heading.is_diagonal()
    and place.can_step(heading)
    and present.get(place) is some(:arrowhead(_))
    and is_linked(present, place, heading.opposite())
    and present.get(place.step(heading)) is some(next)
    and next.ends().has(heading.opposite())
    and not ends_at_apex(present, place.step(heading), heading.opposite())
}

// A link that lasts for as long as its two glyphs do.
pub spec fn is_linked(present: Map<Place, Glyph>, place: Place, direction: Direction) -> Bool {
  opaque
  place.can_step(direction)
    and present.get(place) is some(glyph)
    and present.get(place.step(direction)) is some(other)
    and glyph.links_to(direction, other)
    and (glyph == other
      or not (ends_at_apex(present, place, direction)
        or ends_at_apex(present, place.step(direction), direction.opposite())))
}

spec fn ends_at_apex(present: Map<Place, Glyph>, place: Place, end: Direction) -> Bool {
  opaque
  end.is_diagonal() and any side: Direction {
    place.can_step(side)
      and present.get(place) is some(glyph)
      and present.get(place.step(side)) is some(other)
      and other.is_diagonal()
      and glyph.touching_end(side, other) == end
  }
}
