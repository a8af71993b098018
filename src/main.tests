// These tests run the real main on a simulated machine.
import server/scenarios { CommandResult, main_host, read_file, run_command, write_file }

pub const sample = "a --> b\n"
pub const box = "+---+\n| a |\n+---+\n"

pub fn with_tool(files: [(Str, [u8])] = [("in", sample)], scene: fn()) {
  scenarios.run(main, autostart: false, files: files, scene)
}

pub fn file_names() -> List<Text> {
  var names = List<Text>()
  main_host().edit_disk(disk => { names = disk.files.keys().sorted() })
  names
}

test "a file and standard input give the same picture, printed or saved" with scenarios {
  with_tool(() => {
    picture = run_command("in").stdout
    expect picture.starts_with("<svg ") and picture.ends_with("</svg>\n")
    expect run_command("", input: sample) == CommandResult { stdout: picture }
    expect run_command("- -o -", input: sample) == CommandResult { stdout: picture }
    expect run_command("in -o out.svg") == CommandResult {}
    expect read_file("out.svg") == picture
  })
}

test "the picture never replaces its source" with scenarios {
  with_tool(() => {
    refused = run_command("in -o ./in")
    expect refused.exit_code == 2 and refused.stderr.contains("--out is the input")
    expect read_file("in") == sample
  })
}

test "a refused output makes no file" with scenarios {
  with_tool([("a.txt", box)], () => {
    expect run_command("a.txt -o ./a.txt")
      == CommandResult { exit_code: 2, stderr: "strokes: --out is the input (see --help)\n" }
    expect file_names() == ["a.txt"] and read_file("a.txt") == box
  })
}

test "each failure has its message and its exit code, and leaves the old picture" with scenarios {
  with_tool(() => {
    write_file("out.svg", "old")
    expect run_command("-o out.svg", input: "a\n\u{1b}") == CommandResult {
      exit_code: 1,
      stderr: "strokes: line 2 has the unprintable character U+001B\n",
    }

    expect run_command("x -o out.svg")
      == CommandResult { exit_code: 2, stderr: "strokes: \"x\": no such file or folder\n" }
    expect run_command("in -o missing/out.svg").exit_code == 3
    expect read_file("out.svg") == "old"
  })
}

test "a second file is refused without --beside" with scenarios {
  with_tool(() => {
    expect run_command("in in") == CommandResult {
      exit_code: 2,
      stderr: "strokes: too many arguments for [FILE]: expected at most 1 (see --help)\n",
    }
  })
}

test "markup in a label is escaped" with scenarios {
  with_tool(() => {
    expect run_command("", input: "<script>&").stdout.contains(">&lt;script&gt;&amp;</text>")
  })
}

test "the overlay and the explanation are written only when they're asked for" with scenarios {
  with_tool(() => {
    expect not run_command("in").stdout.contains("overlay")
    expect run_command("in --overlay").stdout.contains("<g class=\"overlay\">")
    expect run_command("in --explain").stdout.starts_with("1  a --> b\n   t SSA t\n")
    expect run_command("in --overlay --explain").exit_code == 2
  })
}

test "the overlays only name the styles when they're asked for" with scenarios {
  with_tool(() => {
    legend = "t text, S stroke, J junction, C curve, A arrowhead, D dot"
    expect run_command("in --explain").stdout.ends_with("\n{legend}\n")
    expect run_command("in --styles --explain").stdout.ends_with("\n{legend}, d dashed, h heavy\n")
    expect not run_command("--overlay", input: "===").stdout.contains("heavy")

    // There's a tag for each character, and one in the legend.
    expect run_command("--styles --overlay", input: "===").stdout.count("<title>heavy<") == 4
  })
}

test "a heavy line is twice as thick, and has a class" with scenarios {
  with_tool(() => {
    heavy = `<path class="heavy" stroke-width="4" d="M0,10 L30,10"/>`
    expect run_command("--styles -o out.svg", input: "===") == CommandResult {}
    expect read_file("out.svg") is some(saved) and saved.contains(heavy)
    expect run_command("--styles --overlay", input: "===").stdout.contains(heavy)
    expect run_command("", input: "===") == run_command("", input: "---")
  })
}

test "a dashed line is one path with a pattern and a class" with scenarios {
  with_tool(() => {
    dashed = `<path class="dashed" stroke-dasharray="6.25 5" d="M0,10 L40,10"/>`
    expect run_command("--styles", input: "....").stdout.contains(dashed)
    expect run_command("--styles --overlay", input: "....").stdout.count("<title>dashed<") == 5
    expect not run_command("--overlay", input: "....").stdout.contains("dashed")
  })
}

test "a box that says GET / is one box with one label" with scenarios {
  with_tool(() => {
    expect run_command("", input: "+-------+\n| GET / |\n+-------+\n").stdout == `
      <svg xmlns="http://www.w3.org/2000/svg" width="110" height="80" viewBox="-10 -10 110 80"
        color="#1f2937" font-family="DejaVu Sans Mono, Menlo, Consolas, monospace" font-size="16.6">
      <rect class="paper" x="-10" y="-10" width="110" height="80" fill="#fff"/>
      <g class="shapes" fill="#93b8ee" fill-opacity="0.25">
      <path d="M5,14 A4,4 0 0 1 9,10 L81,10 A4,4 0 0 1 85,14 L85,46 A4,4 0 0 1 81,50 L9,50 A4,4 0 0 1 5,46 Z"/>
      </g>
      <g class="strokes" fill="none" stroke="currentColor" stroke-width="2" stroke-linecap="round" stroke-linejoin="round">
      <path d="M5,14 A4,4 0 0 1 9,10 L81,10 A4,4 0 0 1 85,14 L85,46 A4,4 0 0 1 81,50 L9,50 A4,4 0 0 1 5,46 Z"/>
      </g>
      <g class="marks" fill="currentColor" stroke="currentColor" stroke-width="2" stroke-linejoin="round">
      </g>
      <g class="labels" fill="currentColor">
      <text x="20" y="35" textLength="50">GET /</text>
      </g>
      </svg>

      `
  })
}

const gallery_text: Str = embed "../examples/gallery.txt"
const gallery_picture: Str = embed "../examples/gallery.svg"

test "the gallery's picture is up to date" with scenarios {
  with_tool(() => {
    expect run_command("", input: gallery_text) == CommandResult { stdout: gallery_picture }
  })
}

test "a figure whose lines are all solid and light looks the same with styles" with scenarios {
  with_tool(() => {
    expect run_command("--styles", input: gallery_text) == CommandResult { stdout: gallery_picture }
  })
}

const dashed_text: Str = embed "../examples/dashed.txt"
const dashed_picture: Str = embed "../examples/dashed.svg"
pub const heavy_text: Str = embed "../examples/heavy.txt"
const heavy_picture: Str = embed "../examples/heavy.svg"

test "the dashed and the heavy example are up to date" with scenarios {
  with_tool(() => {
    expect run_command("--styles", input: dashed_text) == CommandResult { stdout: dashed_picture }
    expect run_command("--styles", input: heavy_text) == CommandResult { stdout: heavy_picture }
  })
}
