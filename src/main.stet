// The `strokes` command. This is the only module that reads or writes anything.
import cli
import io
import ./drawing { Drawing }
import ./explanation
import ./grid { Grid, Unreadable }
import ./styles { Styles }
import ./svg

// Turns a text illustration into SVG.
data Options {
  files: List<cli.FileOrDash>,  // the illustration, or else standard input
  out: cli.FileOrDash?,  // write to this file, and not to standard output
  beside: Bool,  // take one FILE or more, and save each one's picture beside it, as NAME.svg
  overlay: Bool,  // lay the characters over the picture, colored by how they were read
  explain: Bool,  // write how each character was read as plain text, in place of the SVG
  styles: Bool,  // draw dashed and heavy lines
}
  where beside or files.size <= 1, "too many arguments for [FILE]: expected at most 1",
    not (overlay and explain), "choose either --overlay or --explain",
    not (beside and out is not none), "choose either --beside or --out",
    not (beside and explain), "choose either --beside or --explain",
    not beside or names_only_files(files), "--beside needs one FILE or more, and can't take -"

Options is cli.Cli { files as "FILE", out as "-o --out FILE" }

fn names_only_files(files: [cli.FileOrDash]) -> Bool {
  not files.is_empty() and files.all(given => given.file() is not none)
}

// Why a figure gave no output.
type Failure =
  | not_text(Unreadable)
  | cannot_read(io.Error)
  | replaces_figure
  | cannot_write(io.Error)

table exit_code(failure: Failure) -> u8 {
  :not_text(_)     => 1
  :cannot_read(_)  => 2
  :replaces_figure => 2
  :cannot_write(_) => 3
}

// `file` identifies where the bytes came from. It's none if standard input can only be read in
// order, as when it's a pipe, or a file that's partly read already.
type Source { bytes: List<u8>, file: io.Stat? }

fn read_source(path: Path?) -> Source {
  claim never uses files except [files.read]

  if path is some(named) {
    return Source { bytes: io.reader(named).read_all(), file: io.stat(named) }
  }

  if io.open_stdin() is some(redirected) {
    return Source { bytes: redirected.read_all(), file: redirected.stat() }
  }

  Source { bytes: io.read_stdin(), file: none }
}

fn Source.is_at(self, path: Path?) -> Bool {
  claim never uses files except [files.read]

  named = path else return false
  other = io.stat(named) else return false
  if @file is some(own) { return own.is_same_file(other) }
  other.kind is :file and io.is_same_file("/dev/stdin", named)
}

fn render(grid: Grid, options: Options) -> Text {
  (drawing, looks) = if options.styles {
    styles.draw(grid)
  } else {
    (Drawing.of(grid), Styles.off())
  }

  if options.explain { return explanation.render(grid, drawing, looks) }
  if options.overlay {
    svg.render_overlay(grid, drawing, looks)
  } else {
    svg.render(grid, drawing, looks)
  }
}

// Reads a figure, and returns what's to be written to `out`.
fn convert(figure: Path?, out: Path?, options: Options) -> Text {
  claim if succeeds { Source.is_at(_, out) returned false }
  claim never uses files except [files.read]

  source = read_source(figure) catch e { fail Failure.cannot_read(e) }
  is_input = source.is_at(out) catch e { fail Failure.cannot_write(e) }
  if is_input { fail Failure.replaces_figure }

  grid = Grid.parse(source.bytes) catch e { fail Failure.not_text(e) }
  render(grid, options)
}

fn report(failure: Failure) -> u8 {
  code = exit_code(failure)
  match failure {
    :not_text(e) => io.report(code, "strokes: {e}")
    :cannot_read(e) | :cannot_write(e) => io.report(code, "strokes: {e}")
    :replaces_figure => cli.report(cli.invalid("strokes", "--out is the input"))
  }
}

// The device and the inode of each figure, which are the same by any name or link.
type Figures { identities: Set<(Int, Int)> }

fn Figures.of(files: [cli.File]) -> Figures {
  var identities = Set<(Int, Int)>()
  for file in files {
    // One that can't be looked at can't be read either, which is reported in its turn.
    found = io.stat(file.path()) catch _ { continue }
    if found is some(stat) and stat.kind is :file { identities.add((stat.device, stat.inode)) }
  }

  Figures { identities }
}

fn Figures.has(self, path: Path) -> Bool {
  stat = io.stat(path) else return false
  @identities.has((stat.device, stat.inode))
}

// Returns the picture's path, as it's to be printed.
fn save_beside(figure: cli.File, figures: Figures, options: Options) -> List<u8> {
  // What's saved is what `convert` made with these options, and a saved figure hasn't failed.
  claim before io.save(_, picture, _) {
    any convert(_, _, used) returned output { used == options and output.bytes == picture }
  }

  claim succeeds == (io.save returned _)

  name = figure.setting().with_extension("svg")
    else fail Failure.cannot_read(io.error(figure.path(), :is_folder))
  out: Path = "{name}"
  picture = convert(figure.path(), out, options)

  is_figure = figures.has(out) catch e { fail Failure.cannot_write(e) }
  if is_figure { fail Failure.replaces_figure }

  // A durable save syncs after its rename, so it can fail with the older picture already gone.
  io.save(out, picture, durable: false) catch e { fail Failure.cannot_write(e) }
  name.exact_bytes()
}

fn report_figure(figure: cli.File, failure: Failure) -> u8 {
  code = exit_code(failure)
  match failure {
    :not_text(e) => io.report(code, "strokes: {figure}: {e}")
    :cannot_read(e) => io.report(code, "strokes: {e}")
    :replaces_figure => io.report(code, "strokes: {figure}: its picture would replace a figure")
    :cannot_write(e) => io.report(code, "strokes: {figure}: can't write {e}")
  }
}

// Returns the exit code that this figure would give by itself.
fn run_figure(figure: cli.File, figures: Figures, options: Options) -> u8 {
  claim before io.write_stdout(_) { save_beside returned _ }
  claim (result == 0) == (io.write_stdout returned _)

  saved = save_beside(figure, figures, options) catch e { return report_figure(figure, e) }
  io.write_stdout(concat([saved, "\n"])) catch e {
    return io.report(exit_code(:cannot_write(e)), "strokes: {figure}: saved, but not listed: {e}")
  }

  0
}

fn run_beside(files: [cli.File], options: Options) -> u8 {
  // No failure stops the run, and none goes unnoticed in its exit code.
  claim run_figure.calls.size == files.size
  claim (result == 0) == (every run_figure(_, _, _) returned code { code == 0 })

  figures = Figures.of(files)
  var first_code: u8 = 0
  for figure in files {
    code = run_figure(figure, figures, options)
    if first_code == 0 { first_code = code }
  }

  first_code
}

fn main() -> u8 {
  // Nothing is written but the output, and only to a path that was found not to be the input.
  claim before io.save_or_print(path, _) { Source.is_at(_, path) returned false }
  claim before io.save(path, _, _) {
    Source.is_at(_, path) returned false and Figures.has(_, path) returned false
  }

  claim never uses files except [files.read, io.save_or_print, io.save]

  options = cli.read<Options>("strokes") catch e { return cli.report(e) }
  if options.beside {
    return run_beside(options.files.filter_map(given => given.file()), options)
  }

  out = options.out?.path()
  output = convert(options.files.first()?.path(), out, options) catch e { return report(e) }
  io.save_or_print(out, add => add(output)) catch e { return report(:cannot_write(e)) }
  0
}
