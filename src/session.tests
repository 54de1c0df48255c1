// What holds for every command, and the replies to the simplest. The tests of each other command
// are with its module, or in a file whose name ends in _commands.tests.
import random
import system { FakeDisk }
import ./helpers { contents, refused, reply_to, run }
import ./kit
import ./loading

with Fs, Disk, FileInfo, FileControl = FakeDisk.new()

test "a chain says where each strut ends" {
  expect reply_to("ball 0 0 0 as hub; strut hub b1+1; strut hub b2+1 b1+2 b1-1 to 2; list")
    .contains("strut b1-1 from 4 to 2 (misses)\n")
  expect reply_to("ball 0 0 0 as hub; strut hub r1+1 r1-1 r2+1 as top") == """
    r1+1 from hub to 2 ends in a new ball at (0, 1, phi).
    r1-1 from 2 to hub is already there.
    r2+1 from hub to top ends in a new ball at (0, phi, 1+phi).

    """
  expect reply_to("ball 0 0 0; ball 2 0 0; strut 1 b1+1") == "b1+1 from 1 to 2 lands exactly.\n"
  expect reply_to("ball 0 0 0; ball 7-3phi 0 0; strut 1 b1+1 to 2")
    == "b1+1 from 1 to 2 misses by (5-3phi, 0, 0), about 0.146.\n"
}

test "balls can be named, removed and listed" {
  expect reply_to(
    "ball 0 0 0; strut 1 b1+1 b1+2 b1+3; name 2 elbow; remove 4; remove 1 elbow; list"
  ) == """
    ball 1 at (0, 0, 0)
    ball 2 (elbow) at (2, 0, 0)
    ball 3 at (2, 2, 0)
    strut b1+2 from elbow to 3
    3 balls and 1 strut.

    """
}

test "overflow is reported" {
  expect reply_to(
    each(
      "ball 1000000000001 0 0",
      "ball 0 0 -99999999999999999999phi",
      "ball 0 1000000000000phi 0; strut 1 r2+1",
    )
  ) == "refused: overflow: each part of a coordinate has to be within ±1,000,000,000,000"
}

test "a command that's refused changes nothing" {
  var toy = Session.new()
  run(edit toy, "ball 999999999997 0 0 as edge; strut edge b1+2")
  before = contents(toy.model())
  line = each(
    "strut edge b1+1 b1+1 b1+1",
    "strut 2 b1+3 b1+3 as edge",
    "strut edge b1+3 b1-3 b1+2 to edge",
    "strut edge b1+3 b1+3 to 3",
    "strut edge to 2",
    "ball 1 1 1 as edge",
    "ball 1 1 1 as 7",
    "ball 1 1.5 1",
    "ball 1 1",
    "move 3 0 0 0",
    "move nowhere 0 0 0",
    "move edge 0 1.5 0",
    "move edge 0 0 1000000000001phi",
    "move edge 999999999997 2 0",
    "move edge 0 0",
    "move edge 0 0 0 as hub",
    "remove 0",
    "remove edge edge",
    "polish",
    "sample teapot",
    "load missing",
    "save ../outside",
    "save missing/folder",
    "join edge edge",
    "join 1 2 0",
    "bridge 1 2 17",
    "connect edge edge",
    "connect 1 3",
    "connect 1 2 0",
    "connect 1 2 7",
    "connect 1 2 1",
    "connect 1 2 using",
    "connect 1 2 3 using",
    "connect 1 2 3 blue",
    "connect 1 2 using blue 3",
    "connect 1 2 using blue5",
    "connect 1 2 using blue01",
    "connect 1 2 using b1",
    "route 1",
    "tally all",
    "repeat full",
    "repeat mirror r1",
    "repeat around r7",
    "repeat about edge",
    "repeat along b1+1 3",
    "repeat along b1+1 0",
    "repeat along b1+1",
  )
  expect run(edit toy, line) fails Refusal { .. }
  expect contents(toy.model()) == before
  expect run(edit toy, "undo") == "Undone, leaving 1 ball and 0 struts.\n"
}

test "a step that's read quickly has the usual answer, and is undone as usual" {
  line = each(
    "strut 1 b1+2",
    "strut 001 y4-10",
    "strut 2 b1-1",
    "strut 1 b1+1",
    "strut 2 b1+1",
    "strut 3 b1+2",
    "strut  b1+2",
    "strut 1 b1+22",
    "strut 1 b1+2 ",
    "strut 99999999999999999999 b1+2",
  )

  var toy = Session.new(), out = Buffer(), usual_out = Buffer()
  run(edit toy, "ball 999999999997 0 0; strut 1 b1+1")
  var usual = copy toy
  is_answered = toy.answer_step(line.bytes, edit out)
  expect is_answered
    == ["strut 1 b1+2", "strut 001 y4-10", "strut 2 b1-1", "strut 1 b1+1"].has(line)
  if is_answered { usual.answer(line, edit usual_out, default_screen) }
  expect out.contents() == usual_out.contents()
  expect run(edit toy, "undo; list") == run(edit usual, "undo; list")
}

// Its struts are along few axes, so that they often meet. Many of these will be refused.
fn any_command(edit rng: random.Rng, model: Sculpture) -> Text {
  end = model.frame.sites.end()
  (ball, other) = (1 + rng.below(end), 1 + rng.below(end))
  strut = Piece { size: 1 + rng.below(2), axis: rng.below(4), is_backward: rng.below(2) == 0 }
  is_small = end < 40
  match rng.below(20) {
    0 => "ball {["0", "1", "65536", "999999999998", "-1000000000000"][rng.below(5)]} 0 0"
    1 | 2 => "strut {ball} {strut} to {other}"
    3 => "strut {ball} {strut} {kit.pieces[rng.below(kit.piece_count)]} as n{rng.below(3)}"
    4 => "name {ball} n{rng.below(3)}"
    5 => "remove {ball}"
    6 => "remove {ball} {other}"
    7 | 8 if is_small => "repeat along {strut} {1 + rng.below(12)}"
    9 if is_small => "repeat {["inversion", "around y1", "mirror b4"][rng.below(3)]} about {ball}"
    10 => "load earlier"
    11 => "save earlier"
    12 => "join {ball} {other} 3"
    13 | 14 => "undo"
    15 => "connect {ball} {other} 3 using blue1 blue2"
    16..=18 if model.has_ball(other) => {
      place = model.point(other).plus(strut.vector())
      "move {ball} {place.x} {place.y} {place.z}"
    }
    else => "strut {ball} {strut}"
  }
}

// The other tests go the way that main does, so their plain steps all take the quick way.
test "any command does the same by the general way as by main's" (seed: u32) {
  set_time_limit(120s)
  var rng = random.new(Int(seed)), toy = Session.new()
  run(edit toy, "ball 0 0 0")
  for _ in 0..30 {
    line = any_command(edit rng, toy.model())
    var general = copy toy, out = Buffer()
    general.answer(line, edit out, default_screen) catch Refusal(refusal) {
      out.add(refused(refusal))
    }

    reply = run(edit toy, line) catch Refusal(refusal) { refused(refusal) }
    expect reply.bytes == out.contents()
    expect contents(toy.model()) == contents(general.model())
    expect toy.history.steps == general.history.steps
  }
}

// The claims say nothing of a panic, or of which file a command means. They'd also allow the quick
// loader to give up on every file.
test "after any command, a sculpture can be checked, reloaded and undone" (seed: u32) {
  set_time_limit(120s)
  var rng = random.new(Int(seed)), toy = Session.new(), earlier = List<Text>()
  earlier.push(contents(toy.model()))
  run(edit toy, "ball 0 0 0")
  var last_saved: Text? = none
  for _ in 0..30 {
    (line, before, changes) =
      (any_command(edit rng, toy.model()), contents(toy.model()), toy.history.steps.size)
    _ = run(edit toy, line) catch _ {
      expect contents(toy.model()) == before and toy.history.steps.size == changes
      expect line != "save earlier" and (line != "load earlier" or last_saved is none)
      continue
    }

    after = contents(toy.model())
    if line == "save earlier" { last_saved = after }
    if line == "load earlier" { expect after == last_saved }
    if line == "undo" {
      expect after == earlier.pop()
    } else if toy.history.steps.size > changes {
      earlier.push(before)
    } else {
      expect after == before
    }

    is_closed = toy.model().struts().all(strut => toy.model().is_seated(strut))
    expect run(edit toy, "check").contains(if is_closed { "\nCLOSED: " } else { "\nOPEN: " })
    run(edit toy, "save now")
    expect loading.load("now.struts", 200).map(model => contents(model)) == after
  }
}

// Each command is tried with room for just its result, with room for one less, and on a sculpture
// that's too large already. What it does with plenty of room says what's right.
test "a command is too large just if it would add something and leave more than the limit" (
  seed: u32,
) {
  set_time_limit(120s)
  var rng = random.new(Int(seed)), roomy = Session.new()
  run(edit roomy, "ball 0 0 0")
  for _ in 0..20 {
    before = copy roomy
    line = any_command(edit rng, before.model())
    reply = run(edit roomy, line) catch Refusal(refusal) { refused(refusal) }
    size = roomy.model().size()
    is_adding = size > before.model().size() and line != "undo" and line != "load earlier"
    for max_size in [size, max(size - 1, 0), 0] {
      var toy = Session { ..before, max_size }
      answer = run(edit toy, line) catch Refusal(refusal) { refused(refusal) }
      is_refused = reply.starts_with("refused") or (is_adding and size > max_size)
      if reply.starts_with("refused") and not line.starts_with("repeat along") {
        expect answer == reply or answer.starts_with("refused: too large")
      } else if is_adding and size > max_size {
        expect answer
          == "refused: too large: a sculpture can have up to {max_size.with_commas()} balls and struts in all"
      } else {
        expect answer == reply
      }

      expected = if is_refused { before } else { roomy }
      expect contents(toy.model()) == contents(expected.model())
        and toy.history.steps == expected.history.steps
    }
  }
}
