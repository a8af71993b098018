// Why no joint is left without a link. A link is only lost when one of its two glyphs is dropped.
// The other is then looked at again, or is dropped with it.
part of figure

pub proof fn links_go_both_ways(present: Map<Place, Glyph>, place: Place, direction: Direction) {
  require is_linked(present, place, direction)
  claim place.can_step(direction) and present.has(place) and present.has(place.step(direction))
  claim is_linked(present, place.step(direction), direction.opposite())
}

spec fn is_subset(fewer: Map<Place, Glyph>, more: Map<Place, Glyph>) -> Bool {
  every place, glyph in fewer { more.get(place) == glyph }
}

proof fn link_survives(
  before: Map<Place, Glyph>,
  after: Map<Place, Glyph>,
  place: Place,
  direction: Direction,
) {
  require is_subset(after, before), is_linked(before, place, direction)
  require place.can_step(direction) and after.has(place) and after.has(place.step(direction))
  claim is_linked(after, place, direction)

  no_new_apex(before, after, place, direction)
}

proof fn no_new_apex(
  before: Map<Place, Glyph>,
  after: Map<Place, Glyph>,
  place: Place,
  end: Direction,
) {
  require is_subset(after, before)
  claim if ends_at_apex(after, place, end) { ends_at_apex(before, place, end) }
}

proof fn only_neighbors_come_loose(
  before: Map<Place, Glyph>,
  after: Map<Place, Glyph>,
  dropped: Place,
  pending: [Place],
  kept: Place,
) {
  require is_subset(after, before), after.has(kept)
  require every place, _ in before { place == dropped or after.has(place) }
  require every direction: Direction {
    if is_linked(before, dropped, direction) {
      dropped.can_step(direction) and pending.has(dropped.step(direction))
    }
  }

  claim if is_attached(before, kept) { pending.has(kept) or is_attached(after, kept) }

  prove every direction: Direction {
    if is_linked(before, kept, direction) { pending.has(kept) or is_linked(after, kept, direction) }
  } by {
    links_go_both_ways(before, kept, direction)
    if kept.step(direction) != dropped { link_survives(before, after, kept, direction) }
  }
}

// Two glyphs that are linked are both kept, both dropped, or both undecided.
spec fn links_agree(present: Map<Place, Glyph>, is_kept: Map<Place, Bool>) -> Bool {
  every place: Place {
    every direction: Direction {
      if is_linked(present, place, direction) and place.can_step(direction) {
        is_kept.get(place) == is_kept.get(place.step(direction))
      }
    }
  }
}

spec fn links_stay_in(present: Map<Place, Glyph>, place: Place, group: Set<Place>) -> Bool {
  every direction: Direction {
    if is_linked(present, place, direction) and place.can_step(direction) {
      group.has(place.step(direction))
    }
  }
}

spec fn is_closed_group(present: Map<Place, Glyph>, group: [Place]) -> Bool {
  every place in group {
    every direction: Direction {
      if is_linked(present, place, direction) and place.can_step(direction) {
        group.has(place.step(direction))
      }
    }
  }
}

proof fn whole_groups_agree(
  present: Map<Place, Glyph>,
  before: Map<Place, Bool>,
  after: Map<Place, Bool>,
  group: [Place],
  verdict: Bool,
) {
  require links_agree(present, before), is_closed_group(present, group)
  require every place: Place {
    after.get(place) == if group.has(place) { some(verdict) } else { before.get(place) }
  }

  claim links_agree(present, after)

  prove every place: Place {
    every direction: Direction {
      if is_linked(present, place, direction) and place.can_step(direction) {
        group.has(place) == group.has(place.step(direction))
      }
    }
  } by {
    links_go_both_ways(present, place, direction)
  }
}

proof fn kept_stay_attached(
  before: Map<Place, Glyph>,
  after: Map<Place, Glyph>,
  is_kept: Map<Place, Bool>,
  kept: Place,
) {
  require is_subset(after, before), links_agree(before, is_kept)
  require every place, _ in before { after.has(place) == (is_kept.get(place) == true) }
  require after.has(kept), is_attached(before, kept)
  claim is_attached(after, kept)

  prove every direction: Direction {
    if is_linked(before, kept, direction) { is_linked(after, kept, direction) }
  } by {
    link_survives(before, after, kept, direction)
  }
}
