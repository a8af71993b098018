import ./grid { Grid }

// Treats # as drawing, and everything else as text.
fn labels_of(source: Str) -> List<Text> {
  grid = Grid.parse(source)
  gather(grid.characters, place => grid.symbol(place) != '#')
    .map(label => "{label.text}@{label.place.column}+{label.width}")
}

expect labels_of("two words  apart") == ["two words@0+9", "apart@11+5"]
expect labels_of("a#b") == ["a@0+1", "b@2+1"]
expect labels_of("a\n b") == ["a@0+1", "b@1+1"]
expect labels_of("日本 x") == ["日本 x@0+6"]

test "a bare accent doesn't shift the text around it" {
  expect labels_of(" \u{301}v") == [" \u{301}@0+1", "v@1+1"]
  expect labels_of("a\u{200b}\u{301}b") == ["a@0+1", "\u{301}@1+1", "b@2+1"]
  expect labels_of("e\u{301}v") == ["e\u{301}v@0+2"]
}
