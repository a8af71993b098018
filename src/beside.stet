// --beside, which saves the picture of each figure in that figure's folder.
import cli
import io
import system { Setting }
import ./conversion { convert }
import ./failures { Failure, exit_code, report }
import ./file_ids { FileId }
import ./options { Options }
import ./plans { Plan }

pub fn run(files: [cli.File], options: Options) -> u8 {
  // No failure stops the run, and none goes unnoticed in its exit code.
  claim run_figure.calls.size == files.size
  claim (result == 0) == (every run_figure(_, _, _) returned code { code == 0 })

  var batch = Batch.of(files), first_code: u8 = 0
  for figure in files {
    code = run_figure(figure, edit batch, options)
    if first_code == 0 { first_code = code }
  }

  first_code
}

// Returns the exit code that this figure would give by itself.
fn run_figure(figure: cli.File, edit batch: Batch, options: Options) -> u8 {
  claim before io.write_stdout(_) { save_picture returned _ }
  claim (result == 0) == (io.write_stdout returned _)

  saved = save_picture(figure, edit batch, options) catch e { return report(e, figure) }
  io.write_stdout(concat([saved, "\n"])) catch e {
    return io.report(exit_code(:cannot_write(e)), "strokes: {figure}: saved, but not listed: {e}")
  }

  0
}

// Returns the picture's path, as it's to be printed.
fn save_picture(figure: cli.File, edit batch: Batch, options: Options) -> List<u8> {
  // What's saved is what `convert` made with these options, and a saved figure hasn't failed.
  claim before io.save(_, picture, _) {
    any convert(_, _, used) returned output { used == options and output.bytes == picture }
  }

  claim before io.save(_, _, _) { Batch.has_rival(_, figure) returned false }
  claim succeeds == (io.save returned _)

  name = picture_name(figure) else fail Failure.cannot_read(io.error(figure.path(), :is_folder))
  out: Path = "{name}"

  // This comes before the figure is read, so that it's refused whatever it holds.
  if batch.has_rival(figure) { fail batch.failure_of_rival(out) }

  picture = convert(figure.path(), out, options)

  objection = batch.objection(figure.path(), out) catch e { fail Failure.cannot_write(e) }
  if objection is some(failure) { fail failure }

  // A durable save syncs after its rename, so it can fail with the older picture already gone.
  io.save(out, picture, durable: false) catch e { fail Failure.cannot_write(e) }
  if file_ids.foreseen(out) is some(identity) {
    batch.saved[identity] = Saved { figure: figure.path(), picture: out }
  }

  name.exact_bytes()
}

fn picture_name(figure: cli.File) -> Setting? { figure.setting().with_extension("svg") }

// The files of one run.
pub type Batch {
  figures: Set<FileId>,
  rivals: Set<List<u8>>,              // the arguments whose picture is a different figure's too
  saved: Map<FileId, Saved> = Map(),  // by picture
}

type Saved { figure: Path, picture: Path }

fn Batch.of(files: [cli.File]) -> Batch {
  var figures = Set<FileId>(), planned = List<Plan>()
  for file in files {
    // What can't be looked at can't be read or written either, which is reported in its turn.
    figure = file_ids.foreseen(file.path())
    if figure is some(identity) { figures.add(identity) }
    name = picture_name(file) else continue
    picture = file_ids.foreseen("{name}") else continue
    planned.push(Plan { argument: file.setting().exact_bytes(), figure, picture })
  }

  Batch { figures, rivals: plans.rivals(planned) }
}

fn Batch.has_rival(self, figure: cli.File) -> Bool { @rivals.has(figure.setting().exact_bytes()) }

// If the picture that rivals share is a figure too, that's the worse harm, so it's the one
// reported.
fn Batch.failure_of_rival(self, out: Path) -> Failure {
  older = file_ids.existing(out) catch _ { none }
  if older is some(file) and @is_figure(file) { :replaces_figure } else { :shares_picture }
}

fn Batch.is_figure(self, file: FileId) -> Bool { file.is_regular and @figures.has(file) }

// Why this figure's picture mustn't replace the file that's at `out` now.
fn Batch.objection(self, figure: Path, out: Path) -> Failure? {
  claim never uses files except [files.read]

  older = try file_ids.existing(out)
  if @is_figure(older) { return :replaces_figure }

  // A rival can't always be foreseen, since a disk that ignores case takes two new names for one.
  // The path is looked at again, in case that picture was replaced, and its inode used again.
  earlier = try @saved.get(older)
  if file_ids.existing(earlier.picture) != older { return none }
  first = file_ids.existing(earlier.figure) else return :shares_picture
  if file_ids.existing(figure) == first { none } else { :shares_picture }
}
