// These tests run the real main on a simulated machine.
import server/scenarios {
  CommandResult, becomes_true, check_all_or_nothing, check_concurrent, read_file, run_command,
  start_command, write_file,
}
import system { FakeDisk }
import tasks

fn with_tool(scene: fn()) {
  scenarios.run(
    main,
    autostart: false,
    files: [("one.txt", "# A comment\n\nball 0 1 phi\n")],
    scene,
  )
}

test "commands come from a script or from standard input" with scenarios {
  with_tool(() => {
    placed = CommandResult { stdout: "Ball 1 is at (0, 1, phi).\n" }
    expect run_command("one.txt") == placed
    expect run_command("", input: "ball 0 1 φ\nquit\nlist") == placed
    expect run_command("x")
      == CommandResult { exit_code: 2, stderr: "struts: \"x\": no such file or folder\n" }
  })
}

test "a script stops at its first mistake" with scenarios {
  with_tool(() => {
    expect run_command("", input: "\nstrut 1 b1+1\nlist\n")
      == CommandResult { exit_code: 2, stderr: "struts: line 2: there's no ball 1\n" }
  })
}

test "a person can go on after a mistake" with scenarios {
  with_tool(() => {
    toy = start_command("", has_terminal: true)
    toy.type_text("undo\nball 0 0 0\n")
    expect becomes_true(1s, () => toy.terminal_output().contains("Ball 1 is at (0, 0, 0)."))
    expect toy.terminal_output().contains("there's nothing to undo")
    toy.type_text("quit\n")
    expect toy.wait_for_exit(1s) == 0
  })
}

// What a person does next. With `is_hasty`, they don't wait for the program first.
data Keys { kind: KeysKind, is_hasty: Bool }
type KeysKind = whole_line | half_line_and_ctrl_c | ctrl_c

test "Ctrl-C costs a person only the half-typed line, whenever it's pressed" (presses: List<Keys>)
    with scenarios {
  with_tool(() => {
    toy = start_command("", has_terminal: true)
    expect becomes_true(1s, () => toy.terminal_output().ends_with("> "))
    var balls = 0
    for keys in presses.first_items(12) {
      if not keys.is_hasty { _ = tasks.sleep(1s) }
      if keys.kind is :whole_line {
        toy.type_text("ball {balls} 0 0\n")
        balls += 1
        continue
      }

      if keys.kind is :half_line_and_ctrl_c {
        toy.type_text("clear")
        _ = tasks.sleep(1s)
      }

      prompts = toy.terminal_output().count("> ")
      toy.signal(:int)
      expect keys.is_hasty or becomes_true(1s, () => toy.terminal_output().count("> ") > prompts)
    }

    toy.type_text("tally\nquit\n")
    expect toy.wait_for_exit(1s) == 0
    expect toy.terminal_output().contains("> {balls.with_noun("ball", "balls")} and 0 struts.")
  })
}

test "a script's exit code says whether its last check found a gap" with scenarios {
  with_tool(() => {
    open = "ball 0 0 0\nstrut 1 b1+1 b2-1 to 1\ncheck\n"
    expect run_command("", input: open).exit_code == 1
    expect run_command("", input: open + "undo\ncheck all\n").exit_code == 0
  })
}

// Saves a sculpture, and writes scripts that replace it and list it.
fn prepare_saves() {
  expect run_command("", input: "ball 0 0 0\nsave work").exit_code == 0
  write_file("red.txt", "ball 0 0 0\nstrut 1 r1+1\nsave work")
  write_file("blue.txt", "ball 0 0 0\nstrut 1 b1+1 b1+2\nsave work")
  write_file("show.txt", "load work\nlist")
}

test "whatever fails during a save, the file is the old sculpture or the new one" with scenarios {
  with_tool(() => {
    prepare_saves()
    check_all_or_nothing("red.txt", reads: ["show.txt"])
  })
}

test "two runs that share a file act as if one ran after the other" with scenarios {
  other = each("blue.txt", "show.txt")
  with_tool(() => {
    prepare_saves()
    check_concurrent("red.txt", other)
  })
}

test "a script may have a byte-order mark, CR LF and bytes that aren't text" with scenarios {
  with_tool(() => {
    script =
      concat(["\u{feff}ball 0 0 0\r\nball 0 0 0 # ", [u8(0xff)], "\r\nstrut 1 b1+1\r\nx\r\n"])
    write_file("odd.txt", script)
    expect run_command("odd.txt") == CommandResult {
      exit_code: 2,
      stdout: """
        Ball 1 is at (0, 0, 0).
        Ball 1 is already at (0, 0, 0).
        b1+1 from 1 to 2 ends in a new ball at (2, 0, 0).

        """,
      stderr: "struts: line 4: there's no command `x`: try `help`\n",
    }
  })
}

test "a name that isn't UTF-8 doesn't replace the file of another" with scenarios {
  with_tool(() => {
    write_file("caf\u{fffd}.struts", "earlier work")
    write_file("odd.txt", concat(["ball 0 0 0\nsave caf", [u8(0xe9)], "\n"]))
    refused = run_command("odd.txt")
    expect read_file("caf\u{fffd}.struts") == "earlier work"
    expect refused.exit_code == 2
    expect refused.stderr == "struts: line 2: a file's name has to be UTF-8 text\n"
  })
}

test "saving and drawing write the file that was named, and no other" (picks: List<u8>)
    with Fs, Disk, FileInfo, FileControl = FakeDisk.new() {
  set_time_limit(120s)
  parts: List<List<u8>> = [['a'], ['2'], ['#'], ['.'], [';'], ['"'], ['%'], [0xcf, 0x86], [0xe9]]
  name = concat(["n", picks.first_items(80).flat_map(pick => parts[Int(pick) % parts.size])])
  (verb, extension) = each(("save", ".struts"), ("draw", ".svg"))
  line = concat([verb, " ", name, each("", " #2", "\t#{" and so on".repeat(9)}")])

  var toy = Session.new(), reply = Buffer()
  toy.run_line("ball 0 0 0", edit reply, measure_screen)
  if name.utf8() is some(text) {
    toy.run_line(line, edit reply, measure_screen)
    expect Fs.files.keys() == ["{text}{extension}"]
  } else {
    expect toy.run_line(line, edit reply, measure_screen) fails Refusal { .. }
    expect Fs.files.is_empty()
  }
}

// The rest are whole scripts, with all that they print. Semicolons stand for line breaks.
fn run_piped(script: Str) -> CommandResult { run_command("", input: script.replace("; ", "\n")) }

test "check shows five gaps and check all the rest, and both trace only five loops" with scenarios {
  with_tool(() => {
    write_file(
      "open.txt",
      """
        # A long loop, and six more gaps
        ball 0 0 0 as a
        strut a b1+1 b1+1 b1+1 b1+1 b1+1 b1+1 b1+1 b1+1 b1+1 b1+1 b1+1 b1+1 b1+1 to a
        ball 0 9 0 as p
        ball 0 9 5 as q
        strut p b1+3 to q
        strut p b2+3 to q
        strut p b3+3 to q
        strut p b4+3 to q
        strut p b1-3 to q
        strut p b2-3 to q
        check
        check all

        """,
    )
    built = """
      Ball a is at (0, 0, 0).
      b1+1 from a to 2 ends in a new ball at (2, 0, 0).
      b1+1 from 2 to 3 ends in a new ball at (4, 0, 0).
      b1+1 from 3 to 4 ends in a new ball at (6, 0, 0).
      b1+1 from 4 to 5 ends in a new ball at (8, 0, 0).
      b1+1 from 5 to 6 ends in a new ball at (10, 0, 0).
      b1+1 from 6 to 7 ends in a new ball at (12, 0, 0).
      b1+1 from 7 to 8 ends in a new ball at (14, 0, 0).
      b1+1 from 8 to 9 ends in a new ball at (16, 0, 0).
      b1+1 from 9 to 10 ends in a new ball at (18, 0, 0).
      b1+1 from 10 to 11 ends in a new ball at (20, 0, 0).
      b1+1 from 11 to 12 ends in a new ball at (22, 0, 0).
      b1+1 from 12 to 13 ends in a new ball at (24, 0, 0).
      b1+1 from 13 to a misses by (-26, 0, 0), about 26.00.
      Ball p is at (0, 9, 0).
      Ball q is at (0, 9, 5).
      b1+3 from p to q misses by (0, 0, 3), about 3.00.
      b2+3 from p to q misses by (0, 0, 5-2phi), about 1.76.
      b3+3 from p to q misses by (0, 0, 3-2phi), about 0.236.
      b4+3 from p to q misses by (0, 0, 3-4phi), about 3.47.
      b1-3 from p to q misses by (0, 0, 7), about 7.00.
      b2-3 from p to q misses by (0, 0, 5+2phi), about 8.24.

      """
    first_five = """
      15 balls and 19 struts in 2 parts, with 6 independent loops.
      OPEN: 7 struts miss their balls.
        b1+1 from 13 to a misses by (-26, 0, 0), about 26.00
          in the loop of 13 struts through a 2 3 4 5 6 ... 8 9 10 11 12 13
        b1+3 from p to q misses by (0, 0, 3), about 3.00
          no seated struts link those balls
        b1-3 from p to q misses by (0, 0, 7), about 7.00
          no seated struts link those balls
        b2+3 from p to q misses by (0, 0, 5-2phi), about 1.76
          no seated struts link those balls
        b2-3 from p to q misses by (0, 0, 5+2phi), about 8.24
          no seated struts link those balls

      """
    last_two = """
        b3+3 from p to q misses by (0, 0, 3-2phi), about 0.236
        b4+3 from p to q misses by (0, 0, 3-4phi), about 3.47

      """
    expect run_command("open.txt") == CommandResult {
      exit_code: 1,
      stdout: "{built}{first_five}  and 2 more, which `check all` lists\n{first_five}{last_two}",
    }
  })
}

test "a new name replaces the old, and a removed ball's number isn't used again" with scenarios {
  with_tool(() => {
    script = """
      ball phi+1 -φ +3 as old; ball 1+phi -1phi 3 as new; strut new y2-1; remove 2; strut 1 y2-1
      list; undo; undo; list; strut old b1+1
      """
    expect run_piped(script) == CommandResult {
      exit_code: 2,
      stdout: """
        Ball old is at (1+phi, -phi, 3).
        Ball new is already at (1+phi, -phi, 3).
        y2-1 from new to 2 ends in a new ball at (1, -2phi, 3-phi).
        Removed, leaving 1 ball and 0 struts.
        y2-1 from new to 3 ends in a new ball at (1, -2phi, 3-phi).
        ball 1 (new) at (1+phi, -phi, 3)
        ball 3 at (1, -2phi, 3-phi)
        strut y2-1 from new to 3
        2 balls and 1 strut.
        Undone, leaving 1 ball and 0 struts.
        Undone, leaving 2 balls and 1 strut.
        ball 1 (new) at (1+phi, -phi, 3)
        ball 2 at (1, -2phi, 3-phi)
        strut y2-1 from new to 2
        2 balls and 1 strut.

        """,
      stderr: "struts: line 10: there's no ball old\n",
    }
  })
}

test "join keeps to its limit, and reuses what's on its bridge" with scenarios {
  with_tool(() => {
    script = """
      ball 0 0 0 as a; ball 4 2 0 as b; ball 1 0 0 as half; bridge a b 1; bridge a b
      bridge a half; join a b; join a b; undo; join a b 1
      """
    expect run_piped(script) == CommandResult {
      exit_code: 2,
      stdout: """
        Ball a is at (0, 0, 0).
        Ball b is at (4, 2, 0).
        Ball half is at (1, 0, 0).
        From a to b is (4, 2, 0), about 4.47.
        There's no bridge within the limit of 1 strut.
        From a to b is (4, 2, 0), about 4.47.
        The shortest bridge has 3 struts:
          strut a b1+1 b1+1 b1+2 to b
        From a to half is (1, 0, 0), about 1.00.
        There's no bridge of any length: struts never add up to that.
        b1+1 from a to 4 ends in a new ball at (2, 0, 0).
        b1+1 from 4 to 5 ends in a new ball at (4, 0, 0).
        b1+2 from 5 to b lands exactly.
        b1+1 from a to 4 is already there.
        b1+1 from 4 to 5 is already there.
        b1+2 from 5 to b is already there.
        Undone, leaving 3 balls and 0 struts.

        """,
      stderr: "struts: line 10: there's no bridge within the limit of 1 strut\n",
    }
  })
}

test "a file that was written by hand keeps its numbers, and loading it can be undone"
    with scenarios {
  with_tool(() => {
    write_file("hand.struts", concat([
      `{ "struts": [{ "from": 4, "to": 3, "strut": "b1-2" },`,
      "\n",
      `{ "strut": "b1-1", "from": 3, "to": 1 }, { "from": 4, "to": 1, "strut": "r1-5" }],`,
      "\n",
      `"balls": [{ "x": [0, 0], "y": [0, 0], "z": [0, 0], "name": "hub" }, null,`,
      "\n",
      `{ "x": [2, 0], "y": [0, 0], "z": [0, 0] }, { "x": [2, 0], "y": [2, 0], "z": [0, 0] }, null] }`,
    ]))
    script = """
      sample pentagram; load hand; ball 0 0 2; list; save again; clear; load again; check; undo
      undo; undo; undo
      """
    expect run_piped(script) == CommandResult {
      exit_code: 1,
      stdout: """
        Starting from 5 balls and 10 struts.
        Starting from 3 balls and 3 struts.
        Ball 6 is at (0, 0, 2).
        ball 1 (hub) at (0, 0, 0)
        ball 3 at (2, 0, 0)
        ball 4 at (2, 2, 0)
        ball 6 at (0, 0, 2)
        strut b1+1 from hub to 3
        strut b1+2 from 3 to 4
        strut r1-5 from 4 to hub (misses)
        4 balls and 3 struts.
        Saved 4 balls and 3 struts in again.struts.
        Starting from 0 balls and 0 struts.
        Starting from 4 balls and 3 struts.
        4 balls and 3 struts in 2 parts, with 1 independent loop.
        OPEN: 1 strut misses its ball.
          r1-5 from 4 to hub misses by (-1, -2+phi, 0), about 1.07
            in the loop of 3 struts through hub 3 4
        Undone, leaving 0 balls and 0 struts.
        Undone, leaving 4 balls and 3 struts.
        Undone, leaving 3 balls and 3 struts.
        Undone, leaving 5 balls and 10 struts.

        """,
    }
  })
}

test "a file with a very long name loads, and one with a ball twice is refused" with scenarios {
  with_tool(() => {
    (origin, beside) = (`{"x":[0,0],"y":[0,0],"z":[0,0]}`, `{"x":[2,0],"y":[0,0],"z":[0,0]}`)
    write_file("long.struts", concat([
      `{"balls":[{"x":[0,0],"y":[0,0],"z":[0,0],"name":"`,
      "n".repeat(1100),
      `"},`,
      beside,
      `],"struts":[{"from":1,"to":2,"strut":"b1+1"}]}`,
      "\n",
    ]))
    write_file("twice.struts", concat([
      `{"balls":[`,
      "{origin},{beside},{origin}",
      `],"struts":[]}`,
      "\n",
    ]))
    script = "load long; name 1 short; list; load twice; list"
    expect run_piped(script) == CommandResult {
      exit_code: 2,
      stdout: """
        Starting from 2 balls and 1 strut.
        Ball 1 is named short.
        ball 1 (short) at (0, 0, 0)
        ball 2 at (2, 0, 0)
        strut b1+1 from short to 2
        2 balls and 1 strut.

        """,
      stderr: "struts: line 4: twice.struts is damaged: balls 1 and 3 are in the same place\n",
    }
  })
}

test "a row has all three kinds of warning, before and after some edits" with scenarios {
  with_tool(() => {
    script = """
      ball 0 0 0; strut 1 b2+1; ball 1 -1 0; strut 3 b1+2; ball 2 0 0; ball 0 2-phi 0
      repeat along b2+3 5; check; remove 3; remove 5; check all
      """
    expect run_piped(script) == CommandResult {
      stdout: """
        Ball 1 is at (0, 0, 0).
        b2+1 from 1 to 2 ends in a new ball at (2phi, 0, 0).
        Ball 3 is at (1, -1, 0).
        b1+2 from 3 to 4 ends in a new ball at (1, 1, 0).
        Ball 5 is at (2, 0, 0).
        Ball 6 is at (0, 2-phi, 0).
        Repeated, making 36 balls and 12 struts.
        36 balls and 12 struts in 24 parts, with 0 independent loops.
        CLOSED: every strut lands exactly, so every loop closes.
        Warning: balls that nearly coincide: 6
          ball 6 misses ball 1 by (0, -2+phi, 0), about 0.382
          ball 12 misses ball 7 by (0, -2+phi, 0), about 0.382
          ball 18 misses ball 13 by (0, -2+phi, 0), about 0.382
          ball 24 misses ball 19 by (0, -2+phi, 0), about 0.382
          ball 30 misses ball 25 by (0, -2+phi, 0), about 0.382
          and 1 more, which `check all` lists
        Warning: struts that cross: 6
          b2+1 from 1 to 2 crosses b1+2 from 3 to 4
          b2+1 from 7 to 8 crosses b1+2 from 9 to 10
          b2+1 from 13 to 14 crosses b1+2 from 15 to 16
          b2+1 from 19 to 20 crosses b1+2 from 21 to 22
          b2+1 from 25 to 26 crosses b1+2 from 27 to 28
          and 1 more, which `check all` lists
        Warning: struts that run through a ball: 6
          b2+1 from 1 to 2 runs through 5
          b2+1 from 7 to 8 runs through 11
          b2+1 from 13 to 14 runs through 17
          b2+1 from 19 to 20 runs through 23
          b2+1 from 25 to 26 runs through 29
          and 1 more, which `check all` lists
        Removed, leaving 35 balls and 11 struts.
        Removed, leaving 34 balls and 11 struts.
        34 balls and 11 struts in 23 parts, with 0 independent loops.
        CLOSED: every strut lands exactly, so every loop closes.
        Warning: balls that nearly coincide: 6
          ball 6 misses ball 1 by (0, -2+phi, 0), about 0.382
          ball 12 misses ball 7 by (0, -2+phi, 0), about 0.382
          ball 18 misses ball 13 by (0, -2+phi, 0), about 0.382
          ball 24 misses ball 19 by (0, -2+phi, 0), about 0.382
          ball 30 misses ball 25 by (0, -2+phi, 0), about 0.382
          ball 36 misses ball 31 by (0, -2+phi, 0), about 0.382
        Warning: struts that cross: 5
          b2+1 from 7 to 8 crosses b1+2 from 9 to 10
          b2+1 from 13 to 14 crosses b1+2 from 15 to 16
          b2+1 from 19 to 20 crosses b1+2 from 21 to 22
          b2+1 from 25 to 26 crosses b1+2 from 27 to 28
          b2+1 from 31 to 32 crosses b1+2 from 33 to 34
        Warning: struts that run through a ball: 5
          b2+1 from 7 to 8 runs through 11
          b2+1 from 13 to 14 runs through 17
          b2+1 from 19 to 20 runs through 23
          b2+1 from 25 to 26 runs through 29
          b2+1 from 31 to 32 runs through 35

        """,
    }
  })
}

test "a repeat about a ball copies gaps, and refuses to make halves" with scenarios {
  with_tool(() => {
    script = """
      ball 2 0 0 as c; strut c b1+1 b1+2; strut 3 y1-1 to c; repeat mirror b1 about c; list
      repeat around b1 about c; check; ball 3 0 0 as odd; repeat around r1 about c
      """
    expect run_piped(script) == CommandResult {
      exit_code: 2,
      stdout: """
        Ball c is at (2, 0, 0).
        b1+1 from c to 2 ends in a new ball at (4, 0, 0).
        b1+2 from 2 to 3 ends in a new ball at (4, 2, 0).
        y1-1 from 3 to c misses by (-1, -1, 1), about 1.73.
        Repeated, making 5 balls and 6 struts.
        ball 1 (c) at (2, 0, 0)
        ball 2 at (4, 0, 0)
        ball 3 at (4, 2, 0)
        ball 4 at (0, 0, 0)
        ball 5 at (0, 2, 0)
        strut b1+1 from c to 2
        strut b1-1 from c to 4
        strut b1+2 from 2 to 3
        strut y1-1 from 3 to c (misses)
        strut b1+2 from 4 to 5
        strut y1+4 from 5 to c (misses)
        5 balls and 6 struts.
        Repeated, making 7 balls and 10 struts.
        7 balls and 10 struts in 1 part, with 4 independent loops.
        OPEN: 4 struts miss their balls.
          y1-1 from 3 to c misses by (-1, -1, 1), about 1.73
            in the loop of 3 struts through c 2 3
          y1+4 from 5 to c misses by (1, -1, 1), about 1.73
            in the loop of 3 struts through c 4 5
          y1-4 from 6 to c misses by (-1, 1, -1), about 1.73
            in the loop of 3 struts through c 2 6
          y1+1 from 7 to c misses by (1, 1, -1), about 1.73
            in the loop of 3 struts through c 4 7
        Ball odd is at (3, 0, 0).

        """,
      stderr: "struts: line 9: no struts could join ball odd to the center, so its copies would need halves\n",
    }
  })
}

test "help, the samples and the kit are listed, and nothing runs after quit" with scenarios {
  with_tool(() => {
    script = "help; sample; kit; quit; list"
    expect run_piped(script) == CommandResult {
      stdout: """
        ball X Y Z [as NAME]                           place a ball, as in: ball 0 1 -1+2phi
        strut BALL STRUT... [as NAME | to BALL]        build a chain; `to` says where it's meant to end
        name BALL NAME                                 name a ball
        move BALL X Y Z                                move a ball; struts that landed in it stay behind
        remove BALL [BALL]                             remove a ball, or the struts between two
        repeat GROUP [about BALL] | along STRUT COUNT  copy everything by symmetry, or in a row
        undo                                           take back the last change
        check [all]                                    prove that every loop closes, or show the gaps
        bridge BALL BALL [LIMIT]                       suggest the fewest struts between two balls
        join BALL BALL [LIMIT]                         find that bridge, and build it
        route BALL BALL [LIMIT] [using KIND...]        suggest the fewest with nothing in their way
        connect BALL BALL [LIMIT] [using KIND...]      find that route, and build it
        view [AXIS]                                    show a projection, from an angle or along an axis
        draw FILE [AXIS]                               save that projection as FILE.svg
        list                                           list the balls and struts
        tally                                          count the struts of each kind, to lay them out
        save FILE                                      save the sculpture as FILE.struts
        load FILE                                      replace it with a saved one
        sample [NAME]                                  replace it with a sample, or list the samples
        clear                                          start again with nothing
        kit                                            list the struts that you can build with
        help                                           show this
        quit                                           leave, without saving
        A BALL is a number or a name. A STRUT is like r2+3, and an AXIS is like r3: see `kit`.
        A GROUP is icosahedral, full (with mirrors), around AXIS, mirror AXIS or inversion.
        A LIMIT is up to 16 struts, and is 12 if you leave it out.
        For a route it's up to 6, and is 6 if you leave it out.
        A KIND is a color and a size, from blue1 to red4, or a color alone for all its sizes.
        A bridge reaches farther, but ignores what's there. Use a route for one that you can really build.
        buckyball          Twelve pentagons and twenty hexagons, as on a football
        dodecahedron       Twelve pentagons, from one edge
        hyperdodecahedron  The shadow of a four-dimensional solid that's made of 120 dodecahedra
        pentagram          A star in a pentagon, which closes but whose struts cross
        spire              Five rafters that look as if they reach the peak, and don't
        starburst          An icosahedron with a spike on each face, and spokes to its center
        triacontahedron    Thirty golden rhombuses, all in red
        A strut is written as its color, size, direction and axis. So r2+3 is the red strut of size 2
        along the axis r3, and r2-3 points the other way. Each axis is shown with its strut of size 1,
        and each size up to 4 is phi times the one before.

        blue, on the 2-fold axes, in lengths 2.000, 3.236, 5.236, 8.472
          b1  (2, 0, 0)            b2  (0, 2, 0)             b3  (0, 0, 2)
          b4  (phi, 1, -1+phi)     b5  (phi, 1, 1-phi)       b6  (phi, -1, -1+phi)
          b7  (phi, -1, 1-phi)     b8  (-1+phi, phi, 1)      b9  (-1+phi, phi, -1)
          b10 (-1+phi, -phi, 1)    b11 (-1+phi, -phi, -1)    b12 (1, -1+phi, phi)
          b13 (1, -1+phi, -phi)    b14 (1, 1-phi, phi)       b15 (1, 1-phi, -phi)

        yellow, on the 3-fold axes, in lengths 1.732, 2.803, 4.535, 7.337
          y1  (1, 1, 1)           y2  (1, 1, -1)           y3  (1, -1, 1)
          y4  (1, -1, -1)         y5  (0, phi, -1+phi)     y6  (0, phi, 1-phi)
          y7  (-1+phi, 0, phi)    y8  (-1+phi, 0, -phi)    y9  (phi, -1+phi, 0)
          y10 (phi, 1-phi, 0)

        red, on the 5-fold axes, in lengths 1.902, 3.078, 4.980, 8.057
          r1  (0, 1, phi)     r2  (0, 1, -phi)    r3  (phi, 0, 1)
          r4  (phi, 0, -1)    r5  (1, phi, 0)     r6  (1, -phi, 0)

        """,
    }
  })
}
