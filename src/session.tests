import random
import system { FakeDisk }
import ./helpers { contents, refused, reply_to, run }
import ./kit
import ./loading

with Fs, Disk, FileInfo, FileControl = FakeDisk.new()

test "a chain says where each strut ends" {
  expect reply_to("ball 0 0 0 as hub; strut hub b1+1; strut hub b2+1 b1+2 b1-1 to 2; list")
    .contains("strut b1-1 from 4 to 2 (misses)\n")
  expect reply_to("ball 0 0 0 as hub; strut hub r1+1 r1-1 r2+1 as top") == """
    r1+1 from hub to 2 ends in a new ball at (0, 1, phi).
    r1-1 from 2 to hub is already there.
    r2+1 from hub to top ends in a new ball at (0, phi, 1+phi).

    """
  expect reply_to("ball 0 0 0; ball 2 0 0; strut 1 b1+1") == "b1+1 from 1 to 2 lands exactly.\n"
  expect reply_to("ball 0 0 0; ball 7-3phi 0 0; strut 1 b1+1 to 2")
    == "b1+1 from 1 to 2 misses by (5-3phi, 0, 0), about 0.146.\n"
}

test "balls can be named, removed and listed" {
  expect reply_to(
    "ball 0 0 0; strut 1 b1+1 b1+2 b1+3; name 2 elbow; remove 4; remove 1 elbow; list"
  ) == """
    ball 1 at (0, 0, 0)
    ball 2 (elbow) at (2, 0, 0)
    ball 3 at (2, 2, 0)
    strut b1+2 from elbow to 3
    3 balls and 1 strut.

    """
}

test "a tally has each kind that's used, including struts that miss" {
  expect reply_to("tally") == "0 balls and 0 struts.\n"
  expect reply_to("sample spire; tally") == """
    15 balls and 29 struts.
      blue2 10
      yellow3 5
      red1 4
      red2 10

    """
  expect reply_to("ball 0 0 0; strut 1 r4+1; strut 1 b4-2 to 2; repeat along y1+1 999; tally")
    == "2,000 balls and 2,000 struts.\n  blue4 1,000\n  red4 1,000\n"
}

test "a tally agrees with the list of struts" (steps: List<helpers.Edit>) {
  var toy = Session(helpers.built(steps))
  listed = run(edit toy, "list")
  var expected = "{listed.lines().last() else ""}\n"
  for color in ["blue", "yellow", "red"] {
    for size in 1..=4 {
      count = listed.count("strut {color[..1]}{size}")
      if count > 0 { expected.add("  {color}{size} {count}\n") }
    }
  }

  expect run(edit toy, "tally") == expected
}

test "undo takes back a whole command, and passes over those that changed nothing" {
  expect reply_to("ball 0 0 0; strut 1 b1+1 b1+2; ball 0 0 0; list; undo")
    == "Undone, leaving 1 ball and 0 struts.\n"
  expect reply_to("ball 0 0 0; undo; undo") == "refused: there's nothing to undo"
}

test "a sculpture is repeated about the origin or a ball" {
  expect reply_to("ball 0 1 phi; strut 1 b1-2; repeat icosahedral")
    == "Repeated, making 12 balls and 30 struts.\n"
  expect reply_to("ball 1 0 0; strut 1 y1+1; repeat around r1 about 1")
    == "Repeated, making 6 balls and 5 struts.\n"
  expect reply_to("ball 1 0 0; repeat along y1+1 9") == "Repeated, making 10 balls and 0 struts.\n"
  expect reply_to("ball 1 0 0; repeat full")
    .contains("ball 1 to the center, so its copies would need halves")
}

test "a repeat that adds nothing says so, and is no step to undo" {
  script = """
    sample pentagram; name 1 top; repeat around r1; undo; repeat inversion; repeat inversion; undo
    clear; repeat along b1+1 3; undo
    """
  expect helpers.transcript(script) == """
    Starting from 5 balls and 10 struts.
    Ball 1 is named top.
    Nothing changed: every copy is already there.
    Undone, leaving 5 balls and 10 struts.
    Repeated, making 10 balls and 20 struts.
    Nothing changed: every copy is already there.
    Undone, leaving 5 balls and 10 struts.
    Starting from 0 balls and 0 struts.
    Nothing changed: every copy is already there.
    Undone, leaving 5 balls and 10 struts.

    """
}

// The same repeat is tried again, and then after an edit, which may leave it just one thing to add.
test "a repeat says that it worked just if there's something for undo to take back" (
  steps: List<helpers.Edit>,
  later_step: helpers.Edit,
) {
  set_time_limit(120s)
  line = "repeat {each("inversion", "around r1", "mirror b4", "along b1+1 2")}"
  var model = helpers.built(steps.first_items(8))
  for round in 0..3 {
    if round == 2 { helpers.apply(edit model, later_step) }
    var toy = Session(model)
    reply = run(edit toy, line)
    repeated = copy toy.model()
    if contents(repeated) == contents(model) {
      expect reply == "Nothing changed: every copy is already there.\n"
      expect run(edit toy, "undo") fails Refusal { .. }
    } else {
      expect reply == "Repeated, making {report.totals(repeated)}.\n"
      run(edit toy, "undo")
      expect contents(toy.model()) == contents(model)
    }

    model = repeated
  }
}

test "a suggested bridge is a command, which builds what join does" {
  ends = "ball 0 0 0 as a; ball 9+2phi 1 3+4phi as b"
  suggestion = reply_to("{ends}; bridge a b").lines().map(line => copy line)
  expect suggestion[0] == "From a to b is (9+2phi, 1, 3+4phi), about 15.51."
  expect suggestion[1] == "The shortest bridge has 6 struts:"
  expect reply_to("{ends}; {suggestion[2]}") == reply_to("{ends}; join a b")
  expect reply_to("{ends}; join a b; check").contains("7 balls and 6 struts in 1 part")
  expect reply_to("{ends}; join a b").ends_with("to b lands exactly.\n")
}

test "finding no bridge is an answer, but building none is a mistake" {
  ends = "ball 0 0 0; ball 100 0 0; ball 1 0 0"
  expect reply_to("{ends}; bridge 1 2 3")
    .ends_with("There's no bridge within the limit of 3 struts.\n")
  expect reply_to("{ends}; join 1 2") == "refused: there's no bridge within the limit of 12 struts"
  expect reply_to("{ends}; bridge 1 3").contains("no bridge of any length")
}

test "connect builds what route suggests, as one step that adds no warning" (seed: u32) {
  set_time_limit(120s)
  var rng = random.new(Int(seed)), toy = Session.new()
  run(edit toy, "sample {["spire", "pentagram", "starburst"][rng.below(3)]}")
  balls = toy.model().balls()
  for _ in 0..4 {
    (from, to) = (balls[rng.below(balls.size)], balls[rng.below(balls.size)])
    if from == to { continue }
    request = "{from} {to} 4{["", " using blue", " using red yellow2 red1"][rng.below(3)]}"
    (before, changes) = (contents(toy.model()), toy.history.steps.size)
    warnings = helpers.warning_count(toy.model())
    suggestion = run(edit toy, "route {request}")
    expect contents(toy.model()) == before
    line = suggestion.lines().get(2) else {
      expect run(edit toy, "connect {request}") fails Refusal { .. }
      continue
    }

    var typed = copy toy
    expect run(edit toy, "connect {request}") == run(edit typed, line)
    expect contents(toy.model()) == contents(typed.model())
      and toy.history.steps.size == changes + 1
    expect helpers.warning_count(toy.model()) == warnings
  }
}

test "a route's balls and offsets are refused as a bridge's are" {
  (start, balls) = ("ball 0 0 0; ball 1 0 0", each("1 1", "1 3", "3 4", "1 2"))
  expect reply_to("{start}; route {balls} using red") == reply_to("{start}; bridge {balls}")
  expect reply_to("{start}; connect {balls}") == reply_to("{start}; join {balls}")
}

test "kinds may overlap or repeat, and a ball may be named using" {
  ends = "ball 0 0 0 as a; ball 2 0 0 as using"
  expect reply_to("{ends}; route a using 6 using yellow1 yellow yellow red2")
    .ends_with("2 struts:\n  strut a y1+1 y1+4 to using\n")
  expect reply_to("{ends}; route using a").ends_with("1 strut:\n  strut using b1-1 to a\n")
  expect reply_to("{ends}; route a using using")
    == "refused: usage: route BALL BALL [LIMIT] [using KIND...]"
}

test "a route that would be too large is refused, and is still suggested" {
  var toy = Session.new()
  run(edit toy, "ball 0 0 0; ball 4 0 0")
  toy.max_size = 4
  expect run(edit toy, "route 1 2").ends_with("strut 1 b1+1 b1+1 to 2\n")
  expect run(edit toy, "connect 1 2") fails replies.too_large(4)
}

test "loading can be undone, and so can what came before it" {
  steps = "ball 0 0 0; save one; strut 1 b1+1; load one.struts"
  expect reply_to(steps) == "Starting from 1 ball and 0 struts.\n"
  expect reply_to("{steps}; undo") == "Undone, leaving 2 balls and 1 strut.\n"
  expect reply_to("{steps}; undo; undo") == "Undone, leaving 1 ball and 0 struts.\n"
  expect reply_to("{steps}; undo; undo; undo") == "Undone, leaving 0 balls and 0 struts.\n"
}

test "a picture needs something to show" {
  expect reply_to(each("view", "draw empty r1")) == "refused: there's nothing to see yet"
  expect reply_to("ball 0 0 0 as hub; view y1").trim() == "hub"
  expect reply_to("ball 0 0 0; draw dot") == "Drew 1 ball and 0 struts in dot.svg.\n"
  expect Fs.files.get("dot.svg")?.starts_with("<svg ") == true
}

test "each sample has the counts that its solid should, and only two have faults" {
  (name, counts, fault) = each(
    ("buckyball", "60 balls and 90 struts", none),
    ("dodecahedron", "20 balls and 30 struts", none),
    ("hyperdodecahedron", "330 balls and 620 struts", none),
    ("starburst", "33 balls and 102 struts", none),
    ("triacontahedron", "32 balls and 60 struts", none),
    ("pentagram", "5 balls and 10 struts", some("Warning: struts that cross: 5\n")),
    ("spire", "15 balls and 29 struts", some("OPEN: 5 struts miss their balls.\n")),
  )
  findings = reply_to("sample {name}; check")
  expect findings.starts_with("{counts} in 1 part,") and reply_to("sample").contains(name)
  if fault is some(text) {
    expect findings.contains(text)
  } else {
    expect findings.ends_with("every loop closes.\n")
  }
}

test "clearing can be undone" {
  expect reply_to("sample spire; clear") == "Starting from 0 balls and 0 struts.\n"
  expect reply_to("sample spire; clear; undo") == "Undone, leaving 15 balls and 29 struts.\n"
}

test "a file has to be inside the working folder" {
  (verb, name) = (each("save", "load"), each("../up", "/top"))
  expect reply_to("{verb} {name}") == "refused: {name}.struts isn't inside the working folder"
}

test "a file in the working folder may be named with a dot for that folder" {
  expect reply_to("ball 0 0 0; save ./here") == "Saved 1 ball and 0 struts in ./here.struts.\n"
  expect reply_to("load {each("here", "./here", ".//here")}")
    == "Starting from 1 ball and 0 struts.\n"
  expect reply_to("ball 0 0 0; draw ./here") == "Drew 1 ball and 0 struts in ./here.svg.\n"
}

test "overflow is reported" {
  expect reply_to(
    each(
      "ball 1000000000001 0 0",
      "ball 0 0 -99999999999999999999phi",
      "ball 0 1000000000000phi 0; strut 1 r2+1",
    )
  ) == "refused: overflow: each part of a coordinate has to be within ±1,000,000,000,000"
}

test "a command that's refused changes nothing" {
  var toy = Session.new()
  run(edit toy, "ball 999999999997 0 0 as edge; strut edge b1+2")
  before = contents(toy.model())
  line = each(
    "strut edge b1+1 b1+1 b1+1",
    "strut 2 b1+3 b1+3 as edge",
    "strut edge b1+3 b1-3 b1+2 to edge",
    "strut edge b1+3 b1+3 to 3",
    "strut edge to 2",
    "ball 1 1 1 as edge",
    "ball 1 1 1 as 7",
    "ball 1 1.5 1",
    "ball 1 1",
    "move 3 0 0 0",
    "move nowhere 0 0 0",
    "move edge 0 1.5 0",
    "move edge 0 0 1000000000001phi",
    "move edge 999999999997 2 0",
    "move edge 0 0",
    "move edge 0 0 0 as hub",
    "remove 0",
    "remove edge edge",
    "polish",
    "sample teapot",
    "load missing",
    "save ../outside",
    "save missing/folder",
    "join edge edge",
    "join 1 2 0",
    "bridge 1 2 17",
    "connect edge edge",
    "connect 1 3",
    "connect 1 2 0",
    "connect 1 2 7",
    "connect 1 2 1",
    "connect 1 2 using",
    "connect 1 2 3 using",
    "connect 1 2 3 blue",
    "connect 1 2 using blue 3",
    "connect 1 2 using blue5",
    "connect 1 2 using blue01",
    "connect 1 2 using b1",
    "route 1",
    "tally all",
    "repeat full",
    "repeat mirror r1",
    "repeat around r7",
    "repeat about edge",
    "repeat along b1+1 3",
    "repeat along b1+1 0",
    "repeat along b1+1",
  )
  expect run(edit toy, line) fails Refusal { .. }
  expect contents(toy.model()) == before
  expect run(edit toy, "undo") == "Undone, leaving 1 ball and 0 struts.\n"
}

expect reply_to("kit").contains("red, on the 5-fold axes, in lengths 1.902, 3.078, 4.980, 8.057\n")
expect reply_to("help").contains("ball X Y Z [as NAME]")
expect reply_to("help").contains("move BALL X Y Z")
expect reply_to("help").contains("connect BALL BALL [LIMIT] [using KIND...]")

test "a step that's read quickly has the usual answer, and is undone as usual" {
  line = each(
    "strut 1 b1+2",
    "strut 001 y4-10",
    "strut 2 b1-1",
    "strut 1 b1+1",
    "strut 2 b1+1",
    "strut 3 b1+2",
    "strut  b1+2",
    "strut 1 b1+22",
    "strut 1 b1+2 ",
    "strut 99999999999999999999 b1+2",
  )

  var toy = Session.new(), out = Buffer(), usual_out = Buffer()
  run(edit toy, "ball 999999999997 0 0; strut 1 b1+1")
  var usual = copy toy
  is_answered = toy.answer_step(line.bytes, edit out)
  expect is_answered
    == ["strut 1 b1+2", "strut 001 y4-10", "strut 2 b1-1", "strut 1 b1+1"].has(line)
  if is_answered { usual.answer(line, edit usual_out, default_screen) }
  expect out.contents() == usual_out.contents()
  expect run(edit toy, "undo; list") == run(edit usual, "undo; list")
}

// Its struts are along few axes, so that they often meet. Many of these will be refused.
fn any_command(edit rng: random.Rng, model: Sculpture) -> Text {
  end = model.frame.sites.end()
  (ball, other) = (1 + rng.below(end), 1 + rng.below(end))
  strut = Piece { size: 1 + rng.below(2), axis: rng.below(4), is_backward: rng.below(2) == 0 }
  is_small = end < 40
  match rng.below(20) {
    0 => "ball {["0", "1", "65536", "999999999998", "-1000000000000"][rng.below(5)]} 0 0"
    1 | 2 => "strut {ball} {strut} to {other}"
    3 => "strut {ball} {strut} {kit.pieces[rng.below(kit.piece_count)]} as n{rng.below(3)}"
    4 => "name {ball} n{rng.below(3)}"
    5 => "remove {ball}"
    6 => "remove {ball} {other}"
    7 | 8 if is_small => "repeat along {strut} {1 + rng.below(12)}"
    9 if is_small => "repeat {["inversion", "around y1", "mirror b4"][rng.below(3)]} about {ball}"
    10 => "load earlier"
    11 => "save earlier"
    12 => "join {ball} {other} 3"
    13 | 14 => "undo"
    15 => "connect {ball} {other} 3 using blue1 blue2"
    16..=18 if model.has_ball(other) => {
      place = model.point(other).plus(strut.vector())
      "move {ball} {place.x} {place.y} {place.z}"
    }
    else => "strut {ball} {strut}"
  }
}

// The other tests go the way that main does, so their plain steps all take the quick way.
test "any command does the same by the general way as by main's" (seed: u32) {
  set_time_limit(120s)
  var rng = random.new(Int(seed)), toy = Session.new()
  run(edit toy, "ball 0 0 0")
  for _ in 0..30 {
    line = any_command(edit rng, toy.model())
    var general = copy toy, out = Buffer()
    general.answer(line, edit out, default_screen) catch Refusal(refusal) {
      out.add(refused(refusal))
    }

    reply = run(edit toy, line) catch Refusal(refusal) { refused(refusal) }
    expect reply.bytes == out.contents()
    expect contents(toy.model()) == contents(general.model())
    expect toy.history.steps == general.history.steps
  }
}

// The claims say nothing of a panic, or of which file a command means. They'd also allow the quick
// loader to give up on every file.
test "after any command, a sculpture can be checked, reloaded and undone" (seed: u32) {
  set_time_limit(120s)
  var rng = random.new(Int(seed)), toy = Session.new(), earlier = List<Text>()
  earlier.push(contents(toy.model()))
  run(edit toy, "ball 0 0 0")
  var last_saved: Text? = none
  for _ in 0..30 {
    (line, before, changes) =
      (any_command(edit rng, toy.model()), contents(toy.model()), toy.history.steps.size)
    _ = run(edit toy, line) catch _ {
      expect contents(toy.model()) == before and toy.history.steps.size == changes
      expect line != "save earlier" and (line != "load earlier" or last_saved is none)
      continue
    }

    after = contents(toy.model())
    if line == "save earlier" { last_saved = after }
    if line == "load earlier" { expect after == last_saved }
    if line == "undo" {
      expect after == earlier.pop()
    } else if toy.history.steps.size > changes {
      earlier.push(before)
    } else {
      expect after == before
    }

    is_closed = toy.model().struts().all(strut => toy.model().is_seated(strut))
    expect run(edit toy, "check").contains(if is_closed { "\nCLOSED: " } else { "\nOPEN: " })
    run(edit toy, "save now")
    expect loading.load("now.struts", 200).map(model => contents(model)) == after
  }
}

test "a check is right after a ball was placed and removed between two rows" {
  findings = reply_to(
    "ball 0 0 0; ball 2-phi 0 0; repeat along b1+2 1; ball 9 9 9; remove 5; repeat along b1+3 1; check"
  )
  expect findings.ends_with("""
    Warning: balls that nearly coincide: 4
      ball 2 misses ball 1 by (-2+phi, 0, 0), about 0.382
      ball 4 misses ball 3 by (-2+phi, 0, 0), about 0.382
      ball 7 misses ball 6 by (-2+phi, 0, 0), about 0.382
      ball 9 misses ball 8 by (-2+phi, 0, 0), about 0.382

    """)
}

// A check starts from what earlier commands have left for it, so here they run with none between.
test "a check says the same of a sculpture however it was reached" {
  set_time_limit(120s)
  var toy = Session.new()
  run(edit toy, "ball 0 0 0; ball 2-phi 0 0; strut 1 b2+1; ball 1 -1 0; strut 4 b1+2")
  run(edit toy, each("check", "repeat along b1+2 2"))
  for _ in 0..4 {
    newest = toy.model().frame.sites.end() - 1
    line = each(
      "repeat along b1+3 3",
      "ball 9 9 {newest}",
      "strut 2 b1+2",
      "remove {newest}",
      "undo",
      "check",
    )
    _ = run(edit toy, line) catch _ { return }
  }

  expect run(edit toy, "check") == run(edit toy, "save same; load same; check")
}

// The first move puts ball 4 inside a strut, the second beside ball 1, and the last where it began.
test "a check says the same of a sculpture however its balls were moved" {
  set_time_limit(120s)
  var toy = Session.new()
  run(edit toy, "ball 0 0 0; strut 1 b2+1 b1+2; ball 1 -1 0; strut 4 b1+2; strut 3 b1-2 to 4")
  run(edit toy, each("check", "repeat along b1+3 2"))
  for _ in 0..4 {
    line = each(
      "move 4 2 0 0",
      "move 4 2-phi 0 0",
      "move 4 1 -1 0",
      "repeat along b1+3 3",
      "undo",
      "check",
    )
    _ = run(edit toy, line) catch _ { return }
  }

  expect run(edit toy, "check") == run(edit toy, "save same; load same; check")
}

// Each command is tried with room for just its result, with room for one less, and on a sculpture
// that's too large already. What it does with plenty of room says what's right.
test "a command is too large just if it would add something and leave more than the limit" (
  seed: u32,
) {
  set_time_limit(120s)
  var rng = random.new(Int(seed)), roomy = Session.new()
  run(edit roomy, "ball 0 0 0")
  for _ in 0..20 {
    before = copy roomy
    line = any_command(edit rng, before.model())
    reply = run(edit roomy, line) catch Refusal(refusal) { refused(refusal) }
    size = roomy.model().size()
    is_adding = size > before.model().size() and line != "undo" and line != "load earlier"
    for max_size in [size, max(size - 1, 0), 0] {
      var toy = Session { ..before, max_size }
      answer = run(edit toy, line) catch Refusal(refusal) { refused(refusal) }
      is_refused = reply.starts_with("refused") or (is_adding and size > max_size)
      if reply.starts_with("refused") and not line.starts_with("repeat along") {
        expect answer == reply or answer.starts_with("refused: too large")
      } else if is_adding and size > max_size {
        expect answer
          == "refused: too large: a sculpture can have up to {max_size.with_commas()} balls and struts in all"
      } else {
        expect answer == reply
      }

      expected = if is_refused { before } else { roomy }
      expect contents(toy.model()) == contents(expected.model())
        and toy.history.steps == expected.history.steps
    }
  }
}

test "a # within a file's name is part of it" {
  var toy = Session.new()
  expect [
    "#Two towers",
    "sample pentagram",
    "save tower #2",
    "sample dodecahedron\t# the second",
    "save tower#2",
    "draw tower#2 r1",
    "load tower",
    "load tower#2",
  ]
      .map(line => run(edit toy, line))
      .join("")
    == """
      Starting from 5 balls and 10 struts.
      Saved 5 balls and 10 struts in tower.struts.
      Starting from 20 balls and 30 struts.
      Saved 20 balls and 30 struts in tower#2.struts.
      Drew 20 balls and 30 struts in tower#2.svg.
      Starting from 5 balls and 10 struts.
      Starting from 20 balls and 30 struts.

      """
}

test "a # within a ball's number or name is a mistake" {
  expect reply_to("ball 0 0 0; strut 1 b1+1; remove 1#2") == "refused: there's no ball 1#2"
  expect reply_to("ball 0 0 0 as a#1")
    == "refused: a name is a letter, and then letters, digits or underscores"
}

test "a large sculpture's picture shows its loose balls, and one that's only aimed at" {
  row = "ball 0 0 0; strut 1 b1+1; repeat along b1+1 159"
  loose = "ball 100 40 0 as far; ball 250 20 0 as aim; strut 101 b4+2 to aim"
  expect reply_to("{row}; {loose}; view b3").lines()
    == ["o".pad_start(26), "", "o".pad_start(63), "", "X".pad_start(50), "⠉".repeat(80)]
  expect reply_to("sample hyperdodecahedron; ball 40 0 0; view b3").count("o") == 1
}

test "a label that another would cover is left out, and listed" {
  expect reply_to("sample spire; view r1") == """
                                                ⣀⡠⠤⠒⡺X
                                         ⢀⣀⡤⠴⠒⠊⠉  ⢀peak
                                   ⢀⣀⠤⠔⠒⠉⠁       ⡠⠋  ⡇
                             ⢀⣀⠤⢴15⠁           ⢀⠜⠁   ⡇
                       ⣀⡠⠤⠒⠚⠉⠁ ⡔⠁  ⠑⠢⡀        ⡠⠊     ⡇
                    knee     ⢠⠊      ⠈⠑⠤⡀   ⢀⡔⠁      ⡇
                  ⢠⠊ ⠈⢢     ⡔⠁          ⠈⠒⢄4⠊        ⡇
                 ⡰⠁    ⠱⡀ ⢀⠎             ⢀⡴⠉⠢⢄       ⡇
               ⢀⠎       ⠈⣶⠁             ⢠⠎    ⠑⠢⣀    ⡇
              ⡠⠃       ⢀⠎ ⠣⡀           ⡴⠃        ⠑⠤⡀ ⡇
            ⢀⠜        ⡰⠁   ⠘⢄        ⢀⠞            ⠈⢒13
           ⡠⠊       14      ⠈⠢⡀     3⠋             ⡠⠊⡇
          ⡔⠁  ⢀⣀⠤⠔⠊⠉⢸⠑⠢⡀      ⠑⡄  ⢀⡜⠁             ⡔⠁ ⡇
        ⢠⣊⡠⠔⠒⠉⠁     ⢸  ⠈⠑⢄⡀    ⠈⢢⣠⠋             ⢠⠊   ⡇
        foot        ⢸     ⠈⠢⢄  ⢀⡼9⠒⠢⠤⣀⡀        ⡰⠁    ⡇
         ⠈⢆         ⢸        ⠑⣢⡎      ⠈⠉⠒⠢⠤⣀⣀⢀⠎      ⡇
           ⠱⡀       ⢸       ⢀⡴⠁⠈⠑⢄⡀         ⡠⠋⠑⠒⠤⢄⣀  ⡇
            ⠈⢆      ⢸      ⢠2     ⠈⠢⢄     ⢀⠜       ⠉⢱11
              ⠱⡀    ⢸     ⡴⠃         ⠑⠢⡀ ⡠⠊        ⡔⠁
               ⠘⢄   ⢸   ⢀⠞           ⣀⡠⠬12       ⢠⠊
                 ⠣⡀ ⢸  ⡰⠃      ⣀⡠⠤⠒⠊⠉   ⢸       ⡔⠁
                  ⠘⢄⢸⢀⠜ ⢀⣀⠤⠔⠒⠉⠉         ⢸     ⢀⠎
                    8⢗⣒⠉⠁               ⢸    ⡰⠁
                       ⠉⠑⠒⠤⢄⣀           ⢸  ⢀⠎
                             ⠉⠑⠒⠢⠤⣀⡀    ⢸ ⡰⠁
                                   ⠈⠉⠒⠢⠤10
    Not labeled: hub

    """
}

test "so is one that would touch another, and the nearer ball's is shown" {
  names = "ball 0 0 0 as background; ball 0 0 2 as front; ball -1+phi 0 -2 as touch"
  expect reply_to("{names}; ball 1 0 -4 as q; ball 4 0 0 as p; ball 4 0 -6; view b3")
    == "    front   q                       p\nNot labeled: background touch 6\n"
}

test "a label may be as wide as the screen, and no wider" {
  name = "w".repeat(80)
  expect reply_to("ball 0 0 0 as {name}; view") == "{name}\n"
  expect reply_to("ball 0 0 0 as {name}w; ball 0 0 -2; view b3") == "    2\nNot labeled: {name}w\n"
}

// Each pair is at the same depth, or all but, and falls on one cell.
test "the nearer ball is told exactly, and in a tie the higher number is shown" {
  (balls, axis, left_out) = each(
    ("ball 0 0 0; ball 13-8phi 0 0", "b3", 1),
    ("ball 0 0 0; ball -221+136phi 208-128phi 0; ball 0 -999 0", "", 1),
    ("ball 0 0 -9; ball 0 0 591286729879-365435296162phi; ball 0 0 0; remove 1", "b3", 2),
    ("ball 0 0 -9; ball 0 0 -591286729879+365435296162phi; ball 0 0 0; remove 1", "b3", 3),
  )
  expect reply_to("{balls}; view {axis}").ends_with("\nNot labeled: {left_out}\n")
}
