// The `strokes` command.
import cli
import io
import ./beside { Batch }
import ./conversion { Source, convert }
import ./failures { report }
import ./file_ids
import ./options { Options }

fn main() -> u8 {
  // Nothing is written but the output, and only to a path that was found not to be the input.
  claim before io.save_or_print(path, _) { Source.is_at(_, path) returned false }
  claim before io.save(path, _, _) {
    Source.is_at(_, path) returned false and Batch.objection(_, _, path) returned none
  }

  // Only these three read a file or look at one, and each claims to change none.
  claim never uses files except [
    conversion.read_source,
    file_ids.existing,
    file_ids.foreseen,
    io.save_or_print,
    io.save,
  ]

  options = cli.read<Options>("strokes") catch e { return cli.report(e) }
  if options.beside {
    return beside.run(options.files.filter_map(given => given.file()), options)
  }

  out = options.out?.path()
  output = convert(options.files.first()?.path(), out, options) catch e { return report(e) }
  io.save_or_print(out, add => add(output)) catch e { return report(:cannot_write(e)) }
  0
}
