// Gathers the characters that stay text into phrases, so that a reader can search and select them.
import ./geometry { Place }
import ./grid { Character, is_in_reading_order }

pub data Label {
  text: Text,
  place: Place,
  width: Int,
  characters: ProofOnly<List<Character>> = proof_only([]),  // those that it was made from
}

pub fn of_character(character: Character) -> Label {
  claim result.characters == [character], result.is_faithful()

  Label {
    text: character.text,
    place: character.place,
    width: character.width,
    characters: proof_only([character]),
  }
}

// `characters` are all of a grid's, in reading order. A label ends at a character that isn't text,
// or at a gap of more than one column. A bare accent is a label by itself, since a browser would
// give it no room, and so would shift the rest.
pub fn gather(characters: [Character], is_text: fn(Place) -> Bool) -> List<Label> {
  proved require is_in_reading_order(characters)

  // Each character that's text is in a label once, and no other character is in any.
  claim characters_in(result) == characters.filter(character => is_text(character.place))

  // Each label spells its characters, and keeps them in their row and their columns.
  claim every label in result { label.is_faithful() }

  var labels = List<Label>(), is_open = false
  for index, character in characters {
    invariant characters_in(labels) == characters[..index].filter(done => is_text(done.place))
    invariant every label in labels { label.is_faithful() }
    invariant if is_open {
      index > 0 and labels.size > 0 and labels[labels.size - 1].ends_with(characters[index - 1])
    }

    if not is_text(character.place) {
      is_open = false
      continue
    }

    if is_open and labels[labels.size - 1].is_continued_by(character) {
      labels[labels.size - 1].add(character)
    } else {
      labels.push(of_character(character))
    }

    is_open = not character.is_bare_accent
  }

  labels
}

fn Label.gap_before(self, next: Character) -> Int { next.place.column - @place.column - @width }

fn Label.is_continued_by(self, next: Character) -> Bool {
  next.place.row == @place.row and @gap_before(next) <= 1 and not next.is_bare_accent
}

fn Label.add(edit self, next: Character) {
  proved require @is_faithful(), next.place.row == @place.row
  proved require 0 <= next.place.column - @place.column - @width <= 1
  claim @characters == old @characters + [next], @is_faithful(), @ends_with(next)

  gap = @gap_before(next)
  if gap > 0 { @text.push(' ') }
  @text.add(next.text)
  @width += gap + next.width
  @characters = proof_only(@characters + [next])
}

pub spec fn characters_in(labels: [Label]) -> [Character] {
  labels.flat_map(label => label.characters)
}

pub spec fn Label.is_faithful(self) -> Bool {
  @characters.size > 0
    and @place == @characters[0].place
    and @ends_with(@characters[@characters.size - 1])
    and (every character in @characters { character.place.row == @place.row })
    and (every index in 1..@characters.size {
      0 <= @characters[index].place.column - @characters[index - 1].end() <= 1
    })
    and @text.bytes == spelling(@characters)
}

spec fn Label.ends_with(self, last: Character) -> Bool {
  @place.row == last.place.row and @place.column + @width == last.end()
}

// The characters, with a space for each column between them.
spec fn spelling(characters: [Character]) -> [u8] {
  last = characters.last() else return []
  before = characters[..characters.size - 1]
  previous = before.last() else return last.text.bytes
  spelling(before)
    + repeated_byte(' ', max(last.place.column - previous.end(), 0))
    + last.text.bytes
}
