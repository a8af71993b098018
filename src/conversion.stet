// Reads one figure, and turns it into its output. A single run and --beside both do it this way.
import io
import ./drawing { Drawing }
import ./explanation
import ./failures { Failure }
import ./file_ids { FileId }
import ./grid { Grid }
import ./options { Options }
import ./styles { Styles }
import ./svg

// Reads a figure, and returns what's to be written to `out`.
pub fn convert(figure: Path?, out: Path?, options: Options) -> Text {
  claim if succeeds { Source.is_at(_, out) returned false }
  claim never uses files except [files.read]

  source = read_source(figure) catch e { fail Failure.cannot_read(e) }
  is_input = source.is_at(out) catch e { fail Failure.cannot_write(e) }
  if is_input { fail Failure.replaces_figure }

  grid = Grid.parse(source.bytes) catch e { fail Failure.not_text(e) }
  render(grid, options)
}

// `file` identifies where the bytes came from. It's none if standard input can only be read in
// order, as when it's a pipe, or a file that's partly read already.
pub type Source { bytes: List<u8>, file: FileId? }

fn read_source(path: Path?) -> Source {
  claim never uses files except [files.read]

  if path is some(named) {
    return Source { bytes: io.reader(named).read_all(), file: file_ids.existing(named) }
  }

  if io.open_stdin() is some(redirected) {
    return Source { bytes: redirected.read_all(), file: FileId.of(redirected.stat()) }
  }

  Source { bytes: io.read_stdin(), file: none }
}

fn Source.is_at(self, path: Path?) -> Bool {
  claim never uses files except [files.read]

  named = path else return false
  other = file_ids.existing(named) else return false
  if @file is some(own) { return own == other }
  other.is_regular and file_ids.existing("/dev/stdin") == other
}

fn render(grid: Grid, options: Options) -> Text {
  claim never uses files

  (drawing, looks) = if options.styles {
    styles.draw(grid)
  } else {
    (Drawing.of(grid), Styles.off())
  }

  if options.explain { return explanation.render(grid, drawing, looks) }
  if options.overlay {
    svg.render_overlay(grid, drawing, looks)
  } else {
    svg.render(grid, drawing, looks)
  }
}
