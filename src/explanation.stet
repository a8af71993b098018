// Shows in plain text how each character was interpreted.
import unicode
import ./drawing { Drawing }
import ./grid { Character, Grid }
import ./styles { Styles }

// Each row that isn't blank, with its line number, above a row with the code of each character.
pub fn render(grid: Grid, drawing: Drawing, styles: Styles) -> Text {
  gutter = "{grid.height()}".size
  var output = ""
  for row in grid.characters.chunks_by(character => character.place.row) {
    number = "{row[0].place.row + 1}".pad_start(gutter)
    output.add(
      "{number}  {spread(row, character => unicode.pad_start(character.text, character.width))}\n"
    )
    codes =
      spread(row, character => styles.role(drawing, character.place).code.repeat(character.width))
    output.add("{" ".repeat(gutter)}  {codes}\n")
  }

  legend = styles.legend.map(role => "{role.code} {role.name}").join(", ")
  "{output}\n{legend}\n"
}

// Puts what `show` gives for each character in that character's columns.
fn spread(row: [Character], show: fn(Character) -> Text) -> Text {
  var line = "", column = 0
  for character in row {
    line.add(" ".repeat(character.place.column - column))
    line.add(show(character))
    column = character.place.column + character.width
  }

  line
}
