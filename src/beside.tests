import file_details
import tasks
import server/scenarios { CommandResult, main_host, read_file, run_command, write_file }
import ./main { box, file_names, heavy_text, sample, with_tool }

const not_text = "bell \u{7}\n"

fn picture_of(figure: Str, options: Str = "") -> Text {
  alone = run_command("{options} {figure}")
  expect alone.exit_code == 0
  alone.stdout
}

test "--beside saves each picture in its figure's folder" with scenarios {
  with_tool([("docs/login.txt", sample), ("docs/net/layers.txt", box)], () => {
    expect run_command("--beside docs/login.txt docs/net/layers.txt")
      == CommandResult { stdout: "docs/login.svg\ndocs/net/layers.svg\n" }
    expect read_file("docs/login.svg") == picture_of("docs/login.txt")
    expect read_file("docs/net/layers.svg") == picture_of("docs/net/layers.txt")
  })
}

test "a picture's name has .svg in place of the last extension" with scenarios {
  with_tool(
    [
      ("v1.2.txt", box),
      ("flow", sample),
      (".plan", box),
      ("old.d/tree", sample),
      ("my map.art", ""),
    ],
    () => {
      expect run_command("--beside v1.2.txt flow .plan old.d/tree 'my map.art'")
        == CommandResult { stdout: "v1.2.svg\nflow.svg\n.plan.svg\nold.d/tree.svg\nmy map.svg\n" }
      expect read_file("my map.svg") == picture_of("'my map.art'")

      for name in ["old.d/.plan", ".plan.txt", "end."] { write_file(name, box) }
      expect run_command("--beside old.d/.plan .plan.txt end. ./flow old.d/../flow")
        == CommandResult {
          stdout: "old.d/.plan.svg\n.plan.svg\nend.svg\n./flow.svg\nold.d/../flow.svg\n",
        }
    },
  )
}

test "the options apply to every figure, and an older picture is replaced" with scenarios {
  options = each("", "--styles", "--overlay", "--styles --overlay")
  with_tool([("a.txt", "<- - - reply\n"), ("b.txt", heavy_text), ("a.svg", "old")], () => {
    expect run_command("{options} --beside b.txt a.txt")
      == CommandResult { stdout: "b.svg\na.svg\n" }
    expect read_file("a.svg") == picture_of("a.txt", options)
    expect read_file("b.svg") == picture_of("b.txt", options)
  })
}

test "a figure that fails is named, keeps its older picture and doesn't stop the rest"
    with scenarios {
  with_tool([("a.txt", box), ("bad.txt", not_text), ("b.txt", sample)], () => {
    for name in ["bad.svg", "gone.svg"] { write_file(name, "old") }
    expect run_command("--beside a.txt bad.txt gone.txt b.txt") == CommandResult {
      exit_code: 1,
      stdout: "a.svg\nb.svg\n",
      stderr: "strokes: bad.txt: line 1 has the unprintable character U+0007\n"
        + "strokes: \"gone.txt\": no such file or folder\n",
    }

    expect read_file("bad.svg") == "old" and read_file("gone.svg") == "old"
    expect read_file("b.svg") == picture_of("b.txt")
  })
}

test "the exit code is the first failure's" with scenarios {
  with_tool(
    [("a.txt", box), ("a.svg/keep.txt", "kept"), ("b.txt", sample), ("bad.txt", not_text)],
    () => {
      unread = run_command("--beside gone.txt a.txt b.txt")
      expect unread.exit_code == 2 and unread.stdout == "b.svg\n"
      expect unread.stderr.starts_with("strokes: \"gone.txt\": ")

      unwritten = run_command("--beside a.txt b.txt bad.txt")
      expect unwritten.exit_code == 3 and unwritten.stdout == "b.svg\n"
      expect unwritten.stderr.starts_with("strokes: a.txt: can't write \"a.svg\": ")
      expect read_file("a.svg/keep.txt") == "kept"
    },
  )
}

test "no picture replaces its own figure or another" with scenarios {
  order = each("a.txt a.svg", "a.svg a.txt", "./a.svg a.txt")
  with_tool([("a.txt", box), ("a.svg", sample), ("b.txt", box)], () => {
    expect run_command("--beside a.svg") == CommandResult {
      exit_code: 2,
      stderr: "strokes: a.svg: its picture would replace a figure\n",
    }

    refused = run_command("--beside {order} b.txt")
    expect refused.exit_code == 2 and refused.stdout == "b.svg\n"
    expect refused.stderr.contains("a.txt: its picture would replace a figure\n")
    expect read_file("a.svg") == sample
  })
}

test "two figures whose pictures have one name both fail, and the rest are done" with scenarios {
  with_tool(
    [("step.1", "A-->B\n"), ("step.2", "C-->D\n"), ("intro.txt", sample), ("step.svg", "older\n")],
    () => {
      expect run_command("--beside step.1 intro.txt ./step.2") == CommandResult {
        exit_code: 2,
        stdout: "intro.svg\n",
        stderr: "strokes: step.1: another figure's picture would be the same file\n"
          + "strokes: ./step.2: another figure's picture would be the same file\n",
      }

      expect read_file("step.svg") == "older\n"
    },
  )
}

test "a missing figure keeps another from replacing the picture that they'd share" with scenarios {
  with_tool([("a.txt", box), ("a.svg", "older\n"), ("b.txt", "A-->B\n")], () => {
    expect run_command("--beside a.txt a.gone b.txt") == CommandResult {
      exit_code: 2,
      stdout: "b.svg\n",
      stderr: "strokes: a.txt: another figure's picture would be the same file\n"
        + "strokes: a.gone: another figure's picture would be the same file\n",
    }

    expect file_names() == ["a.svg", "a.txt", "b.svg", "b.txt"]
    expect read_file("a.txt") == box and read_file("a.svg") == "older\n"
    expect read_file("b.txt") == "A-->B\n"
  })
}

test "figures whose shared picture is a figure are told that it would be replaced" with scenarios {
  with_tool([("a.txt", box), ("a.svg", "C-->D\n"), ("b.txt", "A-->B\n")], () => {
    expect run_command("--beside a.txt a.svg b.txt") == CommandResult {
      exit_code: 2,
      stdout: "b.svg\n",
      stderr: "strokes: a.txt: its picture would replace a figure\n"
        + "strokes: a.svg: its picture would replace a figure\n",
    }

    expect file_names() == ["a.svg", "a.txt", "b.svg", "b.txt"]
    expect read_file("a.txt") == box and read_file("a.svg") == "C-->D\n"
    expect read_file("b.txt") == "A-->B\n"
  })
}

test "one figure may be named twice, and pictures in two folders may have one name" with scenarios {
  with_tool([("a.txt", "A-->B\n"), ("d/a.art", "C-->D\n")], () => {
    expect run_command("--beside a.txt ./a.txt d/a.art")
      == CommandResult { stdout: "a.svg\n./a.svg\nd/a.svg\n" }
  })
}

// Ways to name a figure among the files of `with_links`, and where it and its picture really are.
table Naming     | path: Str     | figure: Str | picture: Str {
  plain          | "a.txt"       | "a.txt"     | "a.svg"
  roundabout     | "d/../a.txt"  | "a.txt"     | "a.svg"
  linked         | "a.soft"      | "a.txt"     | "a.svg"
  hard_linked    | "a.hard"      | "a.txt"     | "a.svg"
  linked_away    | "z.soft"      | "a.txt"     | "z.svg"
  same_stem      | "a.art"       | "a.art"     | "a.svg"
  not_text       | "a.bad"       | "a.bad"     | "a.svg"
  missing        | "a.gone"      | "a.gone"    | "a.svg"
  linked_picture | "b.txt"       | "b.txt"     | "a.svg"
  two_links      | "c.txt"       | "c.txt"     | "z.svg"
  in_folder      | "d/a.txt"     | "d/a.txt"   | "d/a.svg"
  folder_alias   | "alias/a.txt" | "d/a.txt"   | "d/a.svg"
  aliased_stem   | "alias/a.art" | "d/a.art"   | "d/a.svg"
}

fn with_links(scene: fn()) {
  with_tool([("a.bad", not_text)], () => {
    for name in ["a.txt", "a.art", "b.txt", "c.txt", "d/a.txt", "d/a.art"] {
      write_file(name, "{name} --> out")
    }

    main_host().edit_disk(disk => {
      with Fs, Disk, FileInfo, FileControl = edit disk {
        file_details.make_symlink("a.txt", "a.soft")
        file_details.make_hard_link("a.txt", "a.hard")
        file_details.make_symlink("a.txt", "z.soft")
        file_details.make_symlink("a.svg", "b.svg")
        file_details.make_symlink("alias/hop", "c.svg")
        file_details.make_symlink("../z.svg", "d/hop")
        file_details.make_symlink("d", "alias")
      }
    })

    scene()
  })
}

test "a picture is saved just if no other figure's would be the same file, by any path or link" (
  first: Naming,
  rest: List<Naming>,
  has_older: Bool,
) with scenarios {
  run = [first] + rest
  pictures = ["a.svg", "z.svg", "d/a.svg"]
  saved = run.filter(
    one => one is not :not_text | :missing
      and run.all(other => other.picture != one.picture or other.figure == one.figure)
  )
  with_links(() => {
    if has_older {
      for picture in pictures { write_file(picture, "older") }
    }

    result = run_command("--beside {run.map(one => one.path).join(" ")}")
    expect result.stdout == saved.map(one => "{one.path.cut_last('.').0}.svg\n").join("")

    failed = run.filter(one => not saved.has(one))
    messages = result.stderr.lines()
    expect messages.size == failed.size
    for index, one in failed { expect messages[index].contains(one.path) }
    is_only_bad = failed.first() == :not_text
      and run.all(other => other.picture != "a.svg" or other is :not_text)
    expect result.exit_code == (if failed.is_empty() { 0 } else if is_only_bad { 1 } else { 2 })

    for picture in pictures {
      if saved.first_where(one => one.picture == picture) is some(one) {
        expect read_file(picture) == picture_of(one.path)
      } else {
        expect read_file(picture) == (if has_older { some("older") } else { none })
      }
    }
  })
}

test "no picture replaces another on a disk that ignores case" with scenarios {
  has_older = each(false, true)
  with_tool([("Step.1", box), ("step.2", sample)], () => {
    main_host().edit_disk(disk => { disk.ignores_case = true })
    if has_older { write_file("step.svg", "older") }

    // With no older picture, nothing shows that the two names are one until the first is saved.
    run = run_command("--beside Step.1 step.2")
    expect run.exit_code == 2 and run.stderr.contains("strokes: step.2: another figure's")
    expect run.stdout == (if has_older { "" } else { "Step.svg\n" })
    if has_older {
      expect read_file("step.svg") == "older"
    } else {
      expect read_file("Step.svg") == picture_of("Step.1")
    }
  })
}

test "a wrong command line with --beside writes nothing" with scenarios {
  rest = each("a.txt -o out.svg", "a.txt -o -", "a.txt --explain", "a.txt -", "- a.txt", "-", "")
  with_tool([("a.txt", box)], () => {
    refused = run_command("--beside {rest}", input: sample)
    expect refused.exit_code == 2 and refused.stdout == ""
    expect refused.stderr.ends_with("(see --help)\n")
    expect read_file("a.svg") is none and read_file("out.svg") is none
  })
}

test "whichever change to the disk fails, a figure is saved and listed, or keeps its older picture"
    with scenarios {
  passing = each(0..16)
  with_tool([("a.txt", box), ("b.txt", sample), ("a.svg", "old"), ("b.svg", "old")], () => {
    main_host().edit_disk(disk => { disk.failing_changes = [passing] })
    run = run_command("--beside a.txt b.txt")
    listed = run.stdout.lines()
    expect listed.size >= 1
    if passing == 0 { expect listed == ["b.svg"] }
    if passing == 15 { expect listed.size == 2 }  // So every change has had its turn to fail.
    expect run.exit_code == (if listed.size == 2 { 0 } else { 3 })
    for name in ["a", "b"] {
      is_listed = listed.has("{name}.svg")
      expect run.stderr.contains("strokes: {name}.txt: ") == not is_listed
      expect read_file("{name}.svg") == (if is_listed { picture_of("{name}.txt") } else { "old" })
    }
  })
}

test "two runs at once both save whole pictures" with scenarios {
  with_tool([("a.txt", box), ("b.txt", sample)], () => {
    runs = tasks.map_index(2, _ => run_command("--beside a.txt b.txt"))
    for run in runs { expect run == CommandResult { stdout: "a.svg\nb.svg\n" } }
    expect read_file("a.svg") == picture_of("a.txt") and read_file("b.svg") == picture_of("b.txt")
  })
}
