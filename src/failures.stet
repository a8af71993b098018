// Why a figure gave no output, and how that's reported.
import cli
import io
import ./grid { Unreadable }

pub type Failure =
  | not_text(Unreadable)
  | cannot_read(io.Error)
  | replaces_figure
  | shares_picture
  | cannot_write(io.Error)

pub table exit_code(failure: Failure) -> u8 {
  :not_text(_)     => 1
  :cannot_read(_)  => 2
  :replaces_figure => 2
  :shares_picture  => 2
  :cannot_write(_) => 3
}

// Returns the exit code. With --beside, `figure` says which of the run's figures failed.
pub fn report(failure: Failure, figure: cli.File? = none) -> u8 {
  code = exit_code(failure)
  prefix: LogLine = if figure is some(named) { "strokes: {named}" } else { "strokes" }
  match failure {
    :not_text(e) => io.report(code, "{prefix}: {e}")
    :cannot_read(e) => io.report(code, "strokes: {e}")  // The error names the figure.
    :replaces_figure if figure is none => cli.report(cli.invalid("strokes", "--out is the input"))
    :replaces_figure => io.report(code, "{prefix}: its picture would replace a figure")
    :shares_picture => io.report(code, "{prefix}: another figure's picture would be the same file")
    :cannot_write(e) if figure is none => io.report(code, "{prefix}: {e}")
    :cannot_write(e) => io.report(code, "{prefix}: can't write {e}")
  }
}
