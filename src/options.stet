// The command line.
import cli

// Turns a text illustration into SVG.
pub data Options {
  files: List<cli.FileOrDash>,  // the illustration, or else standard input
  out: cli.FileOrDash?,  // write to this file, and not to standard output
  beside: Bool,  // take one FILE or more, and save each one's picture beside it, as NAME.svg
  overlay: Bool,  // lay the characters over the picture, colored by how they were read
  explain: Bool,  // write how each character was read as plain text, in place of the SVG
  styles: Bool,  // draw dashed and heavy lines
}
  where beside or files.size <= 1, "too many arguments for [FILE]: expected at most 1",
    not (overlay and explain), "choose either --overlay or --explain",
    not (beside and out is not none), "choose either --beside or --out",
    not (beside and explain), "choose either --beside or --explain",
    not beside or names_only_files(files), "--beside needs one FILE or more, and can't take -"

pub Options is cli.Cli { files as "FILE", out as "-o --out FILE" }

fn names_only_files(files: [cli.FileOrDash]) -> Bool {
  not files.is_empty() and files.all(given => given.file() is not none)
}
