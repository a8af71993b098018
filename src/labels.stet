// Gathers the characters that stay text into phrases, so that a reader can search and select them.
import ./geometry { Place }
import ./grid { Character }

pub data Label { text: Text, place: Place, width: Int }

pub fn of_character(character: Character) -> Label {
  Label { text: character.text, place: character.place, width: character.width }
}

// `characters` are all of a grid's, in reading order. A label ends at a character that isn't text,
// or at a gap of more than one column. A bare accent is a label by itself, since a browser would
// give it no room, and so would shift the rest.
pub fn gather(characters: [Character], is_text: fn(Place) -> Bool) -> List<Label> {
  var labels = List<Label>(), is_open = false
  for character in characters {
    if not is_text(character.place) {
      is_open = false
      continue
    }

    if is_open and labels[labels.size - 1].is_continued_by(character) {
      labels[labels.size - 1].add(character)
    } else {
      labels.push(of_character(character))
    }

    is_open = not character.is_bare_accent
  }

  labels
}

fn Label.gap_before(self, next: Character) -> Int { next.place.column - @place.column - @width }

fn Label.is_continued_by(self, next: Character) -> Bool {
  next.place.row == @place.row and @gap_before(next) <= 1 and not next.is_bare_accent
}

fn Label.add(edit self, next: Character) {
  gap = @gap_before(next)
  if gap > 0 { @text.push(' ') }
  @text.add(next.text)
  @width += gap + next.width
}
