// Finds the parts of labels that can only be told from drawing by what they meet.
import ./curves
import ./figure { Figure }
import ./geometry { Direction, Place, sides, uprights }
import ./glyphs { Glyph, is_box_drawing }
import ./grid { Grid }
import ./writing

// Finds the end of `__pycache__/`, but not that of `clk__/` in a waveform. `draft` has all the
// candidates, and no curves yet.
pub fn names(grid: Grid, draft: Figure) -> Set<Place> {
  slashes = Set.of(draft.glyphs.filter_map((place, glyph) => {
    is_found = glyph.is_diagonal()
      and writing.is_in_name(grid, place)
      and not is_corner(draft, place)
      and not draft.neighbors(place).any(next => leads_out_of_name(grid, draft, next))
    if is_found { some(place) } else { none }
  }))

  var found = Set<Place>()
  for slash in slashes {
    if not is_box_drawing(grid.symbol(slash)) { found.add(slash) }
    for side in sides {
      run = [1, 2].map(distance => slash.step(side, distance))
      if writing.is_name_underscore(grid, run[0]) {
        found.extend(run.filter(place => grid.symbol(place) == '_'))
      }
    }

    for next in draft.neighbors(slash) {
      if is_word_slash(grid, draft, next, other => slashes.has(other)) { found.add(next) }
    }
  }

  found
}

fn is_corner(draft: Figure, place: Place) -> Bool {
  curves.slash_as_corner(draft.glyphs, place, draft.glyph(place)) is not none
}

// Whether this is a diagonal or an underscore that's part of no label.
fn leads_out_of_name(grid: Grid, draft: Figure, place: Place) -> Bool {
  glyph = draft.glyph(place)
  (glyph is :underscore or glyph.has_diagonal_end())
    and not is_corner(draft, place)
    and not writing.is_in_name(grid, place)
    and not is_word_slash(grid, draft, place, other => writing.is_in_name(grid, other))
}

// Finds the slash of `src/` where it's a candidate only for lining up with one that's text.
fn is_word_slash(grid: Grid, draft: Figure, place: Place, is_text: fn(Place) -> Bool) -> Bool {
  grid.symbol(place) is '/' | '\\'
    and not writing.is_in_name(grid, place)
    and writing.is_slash_in_prose_without(grid, place, draft.glyph(place), is_text)
}

// Finds the stars and hyphens of `logs-*-*`, but not those of `o-*-o` or `A-*->B`.
pub fn patterns(grid: Grid, figure: Figure) -> Set<Place> {
  var in_words = Set<Place>()
  for run in runs_of_stars(grid) {
    ends = [run[0].step(:west), run[run.size - 1].step(:east)]
    if ends.any(end => grid.is_alphanumeric(end) and not figure.glyphs.has(end)) {
      in_words.extend(run.filter(place => figure.glyphs.has(place)))
    }
  }

  // A line may meet them through a joint, or through a pattern in the next row. Without one, those
  // are all text.
  var reached = Set<Place>(), found = Set<Place>()
  for start in in_words {
    if not reached.add(start) { continue }
    var group = List<Place>(), pending: List<Place> = [start], is_met = false
    while pending.pop() is some(place) {
      group.push(place)
      for next in firmly_linked(grid, figure, place) {
        if not in_words.has(next) and not is_punctuation(figure.glyph(next)) {
          is_met = true
        } else if reached.add(next) {
          pending.push(next)
        }
      }
    }

    if not is_met { found.extend(group) }
  }

  found
}

// Each stretch of a row where stars and single hyphens alternate.
fn runs_of_stars(grid: Grid) -> List<List<Place>> {
  grid.characters.filter_map(character => {
    var end = character.place
    if not alternates(grid, end, :east) or alternates(grid, end, :west) { return none }
    var run: List<Place> = [end]
    while alternates(grid, end, :east) {
      end = end.step(:east)
      run.push(end)
    }

    some(run)
  })
}

fn alternates(grid: Grid, place: Place, side: Direction) -> Bool {
  next = place.step(side)
  match (grid.symbol(place), grid.symbol(next)) {
    ('*', '-') => writing.is_single_hyphen(grid, next)
    ('-', '*') => writing.is_single_hyphen(grid, place)
    else => false
  }
}

// Finds the comma of `| Src, Dst |`, which the pluses of its borders would make a wall.
pub fn punctuation_between_borders(grid: Grid, figure: Figure) -> Set<Place> {
  var found = Set<Place>()
  for place, glyph in figure.glyphs {
    // This only saves time, since it settles most glyphs without their links.
    may_be_found = is_punctuation(glyph)
      and uprights.any(end => grid.symbol(place.step(end)) == '+')
      and not sides.any(side => figure.glyphs.get(place.step(side)) is some(:dash))
    if not may_be_found { continue }

    marks = marks_of_word(grid, figure, place)
    is_found = marks.all(
      mark => is_between_level_lines(figure, mark)
        and firmly_linked(grid, figure, mark).all(next => marks.has(next))
    )
    if is_found { found.extend(marks) }
  }

  found
}

// The linked marks of `C++,` are judged together, so that they don't hold each other. One that
// touches no word is judged alone.
fn marks_of_word(grid: Grid, figure: Figure, place: Place) -> List<Place> {
  var marks: List<Place> = [place]
  if not writing.touches_word(grid, place) { return marks }
  for side in sides {
    var end = place
    while figure.links(end).has(side) {
      end = end.step(side)
      if not is_punctuation(figure.glyph(end)) or not writing.touches_word(grid, end) { break }
      marks.push(end)
    }
  }

  marks
}

// Whether it's neither a line nor an arrowhead.
fn is_punctuation(glyph: Glyph) -> Bool { glyph is :junction | :corner(_) | :dot | :ring }

// What a glyph links to, apart from the links between a label and the pluses of its borders.
fn firmly_linked(grid: Grid, figure: Figure, place: Place) -> List<Place> {
  figure.links(place).list().filter_map(link => {
    next = place.step(link)
    is_slight = is_plus_of_border(grid, figure, place, link)
      or is_plus_of_border(grid, figure, next, link.opposite())
    if is_slight { none } else { some(next) }
  })
}

// Whether this link leads up or down to a plus, from punctuation right between two level lines.
fn is_plus_of_border(grid: Grid, figure: Figure, place: Place, link: Direction) -> Bool {
  link.dx == 0
    and grid.symbol(place.step(link)) == '+'
    and is_punctuation(figure.glyph(place))
    and is_between_level_lines(figure, place)
}

fn is_between_level_lines(figure: Figure, place: Place) -> Bool {
  uprights.all(end => is_on_level_line(figure, place.step(end)))
}

// Whether a line comes to this cell from both sides.
fn is_on_level_line(figure: Figure, place: Place) -> Bool {
  glyph = figure.glyphs.get(place) else return false
  sides.all(side => if glyph is :underscore {
    figure.neighbors(place).has(place.step(side))
  } else {
    figure.links(place).has(side)
  })
}
