// These tests run the real main on a simulated machine.
import server/scenarios { CommandResult, read_file, run_command, write_file }

const sample = "a --> b\n"

fn with_tool(scene: fn()) {
  scenarios.run(main, autostart: false, files: [("in", sample)], scene)
}

test "a file and standard input give the same picture, printed or saved" with scenarios {
  with_tool(() => {
    picture = run_command("in").stdout
    expect picture.starts_with("<svg ") and picture.ends_with("</svg>\n")
    expect run_command("", input: sample) == CommandResult { stdout: picture }
    expect run_command("- -o -", input: sample) == CommandResult { stdout: picture }
    expect run_command("in -o out.svg") == CommandResult {}
    expect read_file("out.svg") == picture
  })
}

test "the picture never replaces its source" with scenarios {
  with_tool(() => {
    refused = run_command("in -o ./in")
    expect refused.exit_code == 2 and refused.stderr.contains("--out is the input")
    expect read_file("in") == sample
  })
}

test "each failure has its message and its exit code, and leaves the old picture" with scenarios {
  with_tool(() => {
    write_file("out.svg", "old")
    expect run_command("-o out.svg", input: "a\n\u{1b}") == CommandResult {
      exit_code: 1,
      stderr: "strokes: line 2 has the unprintable character U+001B\n",
    }

    expect run_command("x -o out.svg")
      == CommandResult { exit_code: 2, stderr: "strokes: \"x\": no such file or folder\n" }
    expect run_command("in -o missing/out.svg").exit_code == 3
    expect read_file("out.svg") == "old"
  })
}

test "markup in a label is escaped" with scenarios {
  with_tool(() => {
    expect run_command("", input: "<script>&").stdout.contains(">&lt;script&gt;&amp;</text>")
  })
}

test "the overlay and the explanation are written only when they're asked for" with scenarios {
  with_tool(() => {
    expect not run_command("in").stdout.contains("overlay")
    expect run_command("in --overlay").stdout.contains("<g class=\"overlay\">")
    expect run_command("in --explain").stdout.starts_with("1  a --> b\n   t SSA t\n")
    expect run_command("in --overlay --explain").exit_code == 2
  })
}

const gallery_text: Str = embed "../examples/gallery.txt"
const gallery_picture: Str = embed "../examples/gallery.svg"

test "the gallery's picture is up to date" with scenarios {
  with_tool(() => {
    expect run_command("", input: gallery_text) == CommandResult { stdout: gallery_picture }
  })
}
