// Cuts a rounded stroke wherever its style changes.
import ./drawing { Drawing }
import ./geometry { Direction, Point }
import ./outline { Curve, Pen }
import ./pixels { Pixel }
import ./strokes { Stroke }
import ./styles { Style, Styles }

// As much of a stroke as has one style. Its length is in pixels.
pub data Stretch { style: Style, path_data: Text, length: F64 }

// The rounded stroke is cut up, and not the mesh, so that it lies where it would with no styles.
pub fn of(drawing: Drawing, styles: Styles, stroke: Stroke) -> List<Stretch> {
  var pieces = pieces_of(drawing, styles, stroke)
  first = pieces[0].style
  change = pieces.find_where(piece => piece.style != first) else return [
    Stretch {
      style: first,
      path_data: outline.path_data(drawing, stroke),
      length: length_of(pieces),
    },
  ]

  // Otherwise a loop would be cut where it happens to start.
  if stroke.is_closed { pieces.rotate_left(change) }
  pieces.chunks_by(piece => piece.style).map(run => {
    var pen = Pen {}
    for piece in run { draw(edit pen, piece.course) }
    Stretch { style: run[0].style, path_data: pen.commands, length: length_of(run) }
  })
}

type Course = line(from: Pixel, to: Pixel) | curve(Curve)
type Piece { style: Style, course: Course }

fn draw(edit pen: Pen, course: Course) {
  match course {
    :line(from, to) => {
      pen.go_to(from)
      pen.go_to(to)
    }
    :curve(curve) => pen.draw_curve(curve)
  }
}

fn length_of(pieces: [Piece]) -> F64 {
  pieces.sum(piece => match piece.course {
    :line(from, to) => F64(to.x - from.x).hypot(F64(to.y - from.y))
    :curve(curve) => curve.length()
  })
}

fn pieces_of(drawing: Drawing, styles: Styles, stroke: Stroke) -> List<Piece> {
  var pieces = List<Piece>()
  count = stroke.vertices.size
  curves = List.filled_by(count, index => outline.curve_at(drawing, stroke, index))
  for index, vertex in stroke.vertices {
    if curves[index] is some(curve) {
      pieces.push(Piece { style: styles.of_curve(curve), course: :curve(curve) })
    }

    if index + 1 == count and not stroke.is_closed { break }
    next = (index + 1) % count
    from = curves[index]?.end else Pixel.at(vertex)
    to = curves[next]?.start else Pixel.at(stroke.vertices[next])
    pieces.append(lines_of(styles, vertex, vertex.direction_to(stroke.vertices[next]), from, to))
  }

  pieces
}

// Cuts a segment that leaves `vertex` wherever its style changes. Curves have taken all of it that
// isn't between `from` and `to`.
fn lines_of(
  styles: Styles,
  vertex: Point,
  heading: Direction,
  from: Pixel,
  to: Pixel,
) -> List<Piece> {
  var lines = List<Piece>(), start = from, point = vertex
  while start != to {
    style = styles.of_edge(point, heading)
    point = point.step(heading)
    end = if Pixel.at(point).is_past(to, heading) { to } else { Pixel.at(point) }
    if end.is_past(start, heading) and (end == to or styles.of_edge(point, heading) != style) {
      lines.push(Piece { style, course: :line(start, end) })
      start = end
    }
  }

  lines
}
