// Whole sessions with `repeat`.
import system { FakeDisk }
import ./command { Refusal }
import ./helpers { contents, reply_to, run }
import ./report
import ./session { Session }

with Fs, Disk, FileInfo, FileControl = FakeDisk.new()

test "a sculpture is repeated about the origin or a ball" {
  expect reply_to("ball 0 1 phi; strut 1 b1-2; repeat icosahedral")
    == "Repeated, making 12 balls and 30 struts.\n"
  expect reply_to("ball 1 0 0; strut 1 y1+1; repeat around r1 about 1")
    == "Repeated, making 6 balls and 5 struts.\n"
  expect reply_to("ball 1 0 0; repeat along y1+1 9") == "Repeated, making 10 balls and 0 struts.\n"
  expect reply_to("ball 1 0 0; repeat full")
    .contains("ball 1 to the center, so its copies would need halves")
}

test "a repeat that adds nothing says so, and is no step to undo" {
  script = """
    sample pentagram; name 1 top; repeat around r1; undo; repeat inversion; repeat inversion; undo
    clear; repeat along b1+1 3; undo
    """
  expect helpers.transcript(script) == """
    Starting from 5 balls and 10 struts.
    Ball 1 is named top.
    Nothing changed: every copy is already there.
    Undone, leaving 5 balls and 10 struts.
    Repeated, making 10 balls and 20 struts.
    Nothing changed: every copy is already there.
    Undone, leaving 5 balls and 10 struts.
    Starting from 0 balls and 0 struts.
    Nothing changed: every copy is already there.
    Undone, leaving 5 balls and 10 struts.

    """
}

// The same repeat is tried again, and then after an edit, which may leave it just one thing to add.
test "a repeat says that it worked just if there's something for undo to take back" (
  steps: List<helpers.Edit>,
  later_step: helpers.Edit,
) {
  set_time_limit(120s)
  line = "repeat {each("inversion", "around r1", "mirror b4", "along b1+1 2")}"
  var model = helpers.built(steps.first_items(8))
  for round in 0..3 {
    if round == 2 { helpers.apply(edit model, later_step) }
    var toy = Session(model)
    reply = run(edit toy, line)
    repeated = copy toy.model()
    if contents(repeated) == contents(model) {
      expect reply == "Nothing changed: every copy is already there.\n"
      expect run(edit toy, "undo") fails Refusal { .. }
    } else {
      expect reply == "Repeated, making {report.totals(repeated)}.\n"
      run(edit toy, "undo")
      expect contents(toy.model()) == contents(model)
    }

    model = repeated
  }
}
