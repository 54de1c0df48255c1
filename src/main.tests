// These tests run the real main on a simulated machine.
import server/scenarios {
  CommandResult, becomes_true, check_all_or_nothing, check_concurrent, read_file, run_command,
  start_command, write_file,
}
import system { FakeDisk }
import tasks

fn with_tool(scene: fn()) {
  scenarios.run(
    main,
    autostart: false,
    files: [("one.txt", "# A comment\n\nball 0 1 phi\n")],
    scene,
  )
}

test "commands come from a script or from standard input" with scenarios {
  with_tool(() => {
    placed = CommandResult { stdout: "Ball 1 is at (0, 1, phi).\n" }
    expect run_command("one.txt") == placed
    expect run_command("", input: "ball 0 1 φ\nquit\nlist") == placed
    expect run_command("x")
      == CommandResult { exit_code: 2, stderr: "struts: \"x\": no such file or folder\n" }
  })
}

test "a script stops at its first mistake" with scenarios {
  with_tool(() => {
    expect run_command("", input: "\nstrut 1 b1+1\nlist\n")
      == CommandResult { exit_code: 2, stderr: "struts: line 2: there's no ball 1\n" }
  })
}

test "a person can go on after a mistake" with scenarios {
  with_tool(() => {
    toy = start_command("", has_terminal: true)
    toy.type_text("undo\nball 0 0 0\n")
    expect becomes_true(1s, () => toy.terminal_output().contains("Ball 1 is at (0, 0, 0)."))
    expect toy.terminal_output().contains("there's nothing to undo")
    toy.type_text("quit\n")
    expect toy.wait_for_exit(1s) == 0
  })
}

// What a person does next. With `is_hasty`, they don't wait for the program first.
data Keys { kind: KeysKind, is_hasty: Bool }
type KeysKind = whole_line | half_line_and_ctrl_c | ctrl_c

test "Ctrl-C costs a person only the half-typed line, whenever it's pressed" (presses: List<Keys>)
    with scenarios {
  with_tool(() => {
    toy = start_command("", has_terminal: true)
    expect becomes_true(1s, () => toy.terminal_output().ends_with("> "))
    var balls = 0
    for keys in presses.first_items(12) {
      if not keys.is_hasty { _ = tasks.sleep(1s) }
      if keys.kind is :whole_line {
        toy.type_text("ball {balls} 0 0\n")
        balls += 1
        continue
      }

      if keys.kind is :half_line_and_ctrl_c {
        toy.type_text("clear")
        _ = tasks.sleep(1s)
      }

      prompts = toy.terminal_output().count("> ")
      toy.signal(:int)
      expect keys.is_hasty or becomes_true(1s, () => toy.terminal_output().count("> ") > prompts)
    }

    toy.type_text("tally\nquit\n")
    expect toy.wait_for_exit(1s) == 0
    expect toy.terminal_output().contains("> {balls.with_noun("ball", "balls")} and 0 struts.")
  })
}

test "a script's exit code says whether its last check found a gap" with scenarios {
  with_tool(() => {
    open = "ball 0 0 0\nstrut 1 b1+1 b2-1 to 1\ncheck\n"
    expect run_command("", input: open).exit_code == 1
    expect run_command("", input: open + "undo\ncheck all\n").exit_code == 0
  })
}

// Saves a sculpture, and writes scripts that replace it and list it.
fn prepare_saves() {
  expect run_command("", input: "ball 0 0 0\nsave work").exit_code == 0
  write_file("red.txt", "ball 0 0 0\nstrut 1 r1+1\nsave work")
  write_file("blue.txt", "ball 0 0 0\nstrut 1 b1+1 b1+2\nsave work")
  write_file("show.txt", "load work\nlist")
}

test "whatever fails during a save, the file is the old sculpture or the new one" with scenarios {
  with_tool(() => {
    prepare_saves()
    check_all_or_nothing("red.txt", reads: ["show.txt"])
  })
}

test "two runs that share a file act as if one ran after the other" with scenarios {
  other = each("blue.txt", "show.txt")
  with_tool(() => {
    prepare_saves()
    check_concurrent("red.txt", other)
  })
}

test "a script may have a byte-order mark, CR LF and bytes that aren't text" with scenarios {
  with_tool(() => {
    script =
      concat(["\u{feff}ball 0 0 0\r\nball 0 0 0 # ", [u8(0xff)], "\r\nstrut 1 b1+1\r\nx\r\n"])
    write_file("odd.txt", script)
    expect run_command("odd.txt") == CommandResult {
      exit_code: 2,
      stdout: """
        Ball 1 is at (0, 0, 0).
        Ball 1 is already at (0, 0, 0).
        b1+1 from 1 to 2 ends in a new ball at (2, 0, 0).

        """,
      stderr: "struts: line 4: there's no command `x`: try `help`\n",
    }
  })
}

test "a name that isn't UTF-8 doesn't replace the file of another" with scenarios {
  with_tool(() => {
    write_file("caf\u{fffd}.struts", "earlier work")
    write_file("odd.txt", concat(["ball 0 0 0\nsave caf", [u8(0xe9)], "\n"]))
    refused = run_command("odd.txt")
    expect read_file("caf\u{fffd}.struts") == "earlier work"
    expect refused.exit_code == 2
    expect refused.stderr == "struts: line 2: a file's name has to be UTF-8 text\n"
  })
}

test "saving and drawing write the file that was named, and no other" (picks: List<u8>)
    with Fs, Disk, FileInfo, FileControl = FakeDisk.new() {
  set_time_limit(120s)
  parts: List<List<u8>> = [['a'], ['2'], ['#'], ['.'], [';'], ['"'], ['%'], [0xcf, 0x86], [0xe9]]
  name = concat(["n", picks.first_items(80).flat_map(pick => parts[Int(pick) % parts.size])])
  (verb, extension) = each(("save", ".struts"), ("draw", ".svg"))
  line = concat([verb, " ", name, each("", " #2", "\t#{" and so on".repeat(9)}")])

  var toy = Session.new(), reply = Buffer()
  run_line(edit toy, "ball 0 0 0", edit reply)
  if name.utf8() is some(text) {
    run_line(edit toy, line, edit reply)
    expect Fs.files.keys() == ["{text}{extension}"]
  } else {
    expect run_line(edit toy, line, edit reply) fails Refusal { .. }
    expect Fs.files.is_empty()
  }
}
