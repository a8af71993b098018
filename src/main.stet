// The `strokes` command. This is the only module that reads or writes anything.
import cli
import io
import system { Setting }
import ./drawing { Drawing }
import ./explanation
import ./failures { Failure, exit_code, report }
import ./file_ids { FileId }
import ./grid { Grid }
import ./plans { Plan }
import ./styles { Styles }
import ./svg

// Turns a text illustration into SVG.
data Options {
  files: List<cli.FileOrDash>,  // the illustration, or else standard input
  out: cli.FileOrDash?,  // write to this file, and not to standard output
  beside: Bool,  // take one FILE or more, and save each one's picture beside it, as NAME.svg
  overlay: Bool,  // lay the characters over the picture, colored by how they were read
  explain: Bool,  // write how each character was read as plain text, in place of the SVG
  styles: Bool,  // draw dashed and heavy lines
}
  where beside or files.size <= 1, "too many arguments for [FILE]: expected at most 1",
    not (overlay and explain), "choose either --overlay or --explain",
    not (beside and out is not none), "choose either --beside or --out",
    not (beside and explain), "choose either --beside or --explain",
    not beside or names_only_files(files), "--beside needs one FILE or more, and can't take -"

Options is cli.Cli { files as "FILE", out as "-o --out FILE" }

fn names_only_files(files: [cli.FileOrDash]) -> Bool {
  not files.is_empty() and files.all(given => given.file() is not none)
}

// `file` identifies where the bytes came from. It's none if standard input can only be read in
// order, as when it's a pipe, or a file that's partly read already.
type Source { bytes: List<u8>, file: FileId? }

fn read_source(path: Path?) -> Source {
  claim never uses files except [files.read]

  if path is some(named) {
    return Source { bytes: io.reader(named).read_all(), file: file_ids.existing(named) }
  }

  if io.open_stdin() is some(redirected) {
    return Source { bytes: redirected.read_all(), file: FileId.of(redirected.stat()) }
  }

  Source { bytes: io.read_stdin(), file: none }
}

fn Source.is_at(self, path: Path?) -> Bool {
  claim never uses files except [files.read]

  named = path else return false
  other = file_ids.existing(named) else return false
  if @file is some(own) { return own == other }
  other.is_regular and file_ids.existing("/dev/stdin") == other
}

fn render(grid: Grid, options: Options) -> Text {
  claim never uses files

  (drawing, looks) = if options.styles {
    styles.draw(grid)
  } else {
    (Drawing.of(grid), Styles.off())
  }

  if options.explain { return explanation.render(grid, drawing, looks) }
  if options.overlay {
    svg.render_overlay(grid, drawing, looks)
  } else {
    svg.render(grid, drawing, looks)
  }
}

// Reads a figure, and returns what's to be written to `out`.
fn convert(figure: Path?, out: Path?, options: Options) -> Text {
  claim if succeeds { Source.is_at(_, out) returned false }
  claim never uses files except [files.read]

  source = read_source(figure) catch e { fail Failure.cannot_read(e) }
  is_input = source.is_at(out) catch e { fail Failure.cannot_write(e) }
  if is_input { fail Failure.replaces_figure }

  grid = Grid.parse(source.bytes) catch e { fail Failure.not_text(e) }
  render(grid, options)
}

fn picture_name(figure: cli.File) -> Setting? { figure.setting().with_extension("svg") }

// The files of a run with --beside.
type Figures {
  identities: Set<FileId>,
  rivals: Set<List<u8>>,              // the arguments whose picture is a different figure's too
  saved: Map<FileId, Saved> = Map(),  // by picture
}

type Saved { figure: Path, picture: Path }

fn Figures.of(files: [cli.File]) -> Figures {
  var identities = Set<FileId>(), planned = List<Plan>()
  for file in files {
    // What can't be looked at can't be read or written either, which is reported in its turn.
    figure = file_ids.foreseen(file.path())
    if figure is some(identity) { identities.add(identity) }
    name = picture_name(file) else continue
    picture = file_ids.foreseen("{name}") else continue
    planned.push(Plan { argument: file.setting().exact_bytes(), figure, picture })
  }

  Figures { identities, rivals: plans.rivals(planned) }
}

fn Figures.has_rival(self, figure: cli.File) -> Bool { @rivals.has(figure.setting().exact_bytes()) }

// Why this figure's picture mustn't replace the file that's at `out` now.
fn Figures.objection(self, figure: Path, out: Path) -> Failure? {
  claim never uses files except [files.read]

  older = try file_ids.existing(out)
  if older.is_regular and @identities.has(older) { return :replaces_figure }

  // A rival can't always be foreseen, since a disk that ignores case takes two new names for one.
  // The path is looked at again, in case that picture was replaced, and its inode used again.
  earlier = try @saved.get(older)
  if file_ids.existing(earlier.picture) != older { return none }
  first = file_ids.existing(earlier.figure) else return :shares_picture
  if file_ids.existing(figure) == first { none } else { :shares_picture }
}

// Returns the picture's path, as it's to be printed.
fn save_beside(figure: cli.File, edit figures: Figures, options: Options) -> List<u8> {
  // What's saved is what `convert` made with these options, and a saved figure hasn't failed.
  claim before io.save(_, picture, _) {
    any convert(_, _, used) returned output { used == options and output.bytes == picture }
  }

  claim before io.save(_, _, _) { Figures.has_rival(_, figure) returned false }
  claim succeeds == (io.save returned _)

  name = picture_name(figure) else fail Failure.cannot_read(io.error(figure.path(), :is_folder))
  out: Path = "{name}"

  // This comes before the figure is read, so that it's refused whatever it holds.
  if figures.has_rival(figure) {
    reason = figures.objection(figure.path(), out) catch _ { none }
    fail reason else Failure.shares_picture
  }

  picture = convert(figure.path(), out, options)

  objection = figures.objection(figure.path(), out) catch e { fail Failure.cannot_write(e) }
  if objection is some(failure) { fail failure }

  // A durable save syncs after its rename, so it can fail with the older picture already gone.
  io.save(out, picture, durable: false) catch e { fail Failure.cannot_write(e) }
  if file_ids.foreseen(out) is some(identity) {
    figures.saved[identity] = Saved { figure: figure.path(), picture: out }
  }

  name.exact_bytes()
}

// Returns the exit code that this figure would give by itself.
fn run_figure(figure: cli.File, edit figures: Figures, options: Options) -> u8 {
  claim before io.write_stdout(_) { save_beside returned _ }
  claim (result == 0) == (io.write_stdout returned _)

  saved = save_beside(figure, edit figures, options) catch e { return report(e, figure) }
  io.write_stdout(concat([saved, "\n"])) catch e {
    return io.report(exit_code(:cannot_write(e)), "strokes: {figure}: saved, but not listed: {e}")
  }

  0
}

fn run_beside(files: [cli.File], options: Options) -> u8 {
  // No failure stops the run, and none goes unnoticed in its exit code.
  claim run_figure.calls.size == files.size
  claim (result == 0) == (every run_figure(_, _, _) returned code { code == 0 })

  var figures = Figures.of(files), first_code: u8 = 0
  for figure in files {
    code = run_figure(figure, edit figures, options)
    if first_code == 0 { first_code = code }
  }

  first_code
}

fn main() -> u8 {
  // Nothing is written but the output, and only to a path that was found not to be the input.
  claim before io.save_or_print(path, _) { Source.is_at(_, path) returned false }
  claim before io.save(path, _, _) {
    Source.is_at(_, path) returned false and Figures.objection(_, _, path) returned none
  }

  // Only these three read a file or look at one, and each claims to change none.
  claim never uses files except [
    read_source,
    file_ids.existing,
    file_ids.foreseen,
    io.save_or_print,
    io.save,
  ]

  options = cli.read<Options>("strokes") catch e { return cli.report(e) }
  if options.beside {
    return run_beside(options.files.filter_map(given => given.file()), options)
  }

  out = options.out?.path()
  output = convert(options.files.first()?.path(), out, options) catch e { return report(e) }
  io.save_or_print(out, add => add(output)) catch e { return report(:cannot_write(e)) }
  0
}
