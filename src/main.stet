// The `strokes` command. This is the only module that reads or writes anything.
import cli
import io
import ./drawing { Drawing }
import ./explanation
import ./grid { Grid, Unreadable }
import ./styles { Styles }
import ./svg

// Turns a text illustration into SVG.
data Options {
  file: cli.FileOrDash?,  // the illustration, or else standard input
  out: cli.FileOrDash?,   // write to this file, and not to standard output
  overlay: Bool,          // lay the characters over the picture, colored by how they were read
  explain: Bool,          // write how each character was read as plain text, in place of the SVG
  styles: Bool,           // draw dashed and heavy lines
} where not (overlay and explain), "choose either --overlay or --explain"

Options is cli.Cli { file as "FILE", out as "-o --out FILE" }

// Why a figure gave no output.
type Failure =
  | not_text(Unreadable)
  | cannot_read(io.Error)
  | replaces_figure
  | cannot_write(io.Error)

table exit_code(failure: Failure) -> u8 {
  :not_text(_)     => 1
  :cannot_read(_)  => 2
  :replaces_figure => 2
  :cannot_write(_) => 3
}

// `file` identifies where the bytes came from. It's none if standard input can only be read in
// order, as when it's a pipe, or a file that's partly read already.
type Source { bytes: List<u8>, file: io.Stat? }

fn read_source(path: Path?) -> Source {
  claim never uses files except [files.read]

  if path is some(named) {
    return Source { bytes: io.reader(named).read_all(), file: io.stat(named) }
  }

  if io.open_stdin() is some(redirected) {
    return Source { bytes: redirected.read_all(), file: redirected.stat() }
  }

  Source { bytes: io.read_stdin(), file: none }
}

fn Source.is_at(self, path: Path?) -> Bool {
  claim never uses files except [files.read]

  named = path else return false
  other = io.stat(named) else return false
  if @file is some(own) { return own.is_same_file(other) }
  other.kind is :file and io.is_same_file("/dev/stdin", named)
}

fn render(grid: Grid, options: Options) -> Text {
  (drawing, looks) = if options.styles {
    styles.draw(grid)
  } else {
    (Drawing.of(grid), Styles.off())
  }

  if options.explain { return explanation.render(grid, drawing, looks) }
  if options.overlay {
    svg.render_overlay(grid, drawing, looks)
  } else {
    svg.render(grid, drawing, looks)
  }
}

// Reads a figure, and returns what's to be written to `out`.
fn convert(figure: Path?, out: Path?, options: Options) -> Text {
  claim if succeeds { Source.is_at(_, out) returned false }
  claim never uses files except [files.read]

  source = read_source(figure) catch e { fail Failure.cannot_read(e) }
  is_input = source.is_at(out) catch e { fail Failure.cannot_write(e) }
  if is_input { fail Failure.replaces_figure }

  grid = Grid.parse(source.bytes) catch e { fail Failure.not_text(e) }
  render(grid, options)
}

fn report(failure: Failure) -> u8 {
  code = exit_code(failure)
  match failure {
    :not_text(e) => io.report(code, "strokes: {e}")
    :cannot_read(e) | :cannot_write(e) => io.report(code, "strokes: {e}")
    :replaces_figure => cli.report(cli.invalid("strokes", "--out is the input"))
  }
}

fn main() -> u8 {
  // Nothing is written but the output, and only to a path that was found not to be the input.
  claim before io.save_or_print(path, _) { Source.is_at(_, path) returned false }
  claim never uses files except [read_source, Source.is_at, io.save_or_print]

  options = cli.read<Options>("strokes") catch e { return cli.report(e) }
  out = options.out?.path()
  output = convert(options.file?.path(), out, options) catch e { return report(e) }
  io.save_or_print(out, add => add(output)) catch e { return report(:cannot_write(e)) }
  0
}
