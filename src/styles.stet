// Which lines are heavy. A style changes how a line looks, and never where it lies.
import ./drawing { Drawing, Role }
import ./geometry { Direction, Place }
import ./glyphs
import ./grid { Grid }

// `role` is that of a stroke in this style.
pub table Style | role: Role {
  plain         | :stroke
  heavy         | :heavy
}

// `legend` has the roles that the overlays may show. A stroke that isn't listed is plain.
pub type Styles { pub readonly legend: List<Role>, strokes: Map<Place, Style> = Map() }

// Every line is plain.
pub fn Styles.off() -> Styles {
  Styles { legend: Role.all.filter(role => role is not :heavy) }
}

// Draws a figure with its styles.
pub fn draw(grid: Grid) -> (Drawing, Styles) {
  drawing = Drawing.of(grid)
  var styles = Styles { legend: copy Role.all }
  for character in grid.characters {
    place = character.place
    if drawing.role(place) == :stroke and not glyphs.heavy_ends(grid.symbol(place)).is_empty() {
      styles.strokes[place] = :heavy
    }
  }

  (drawing, styles)
}

// The role that the overlays show.
pub fn Styles.role(self, drawing: Drawing, place: Place) -> Role {
  @strokes.get(place)?.role else drawing.role(place)
}
