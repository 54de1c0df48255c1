// Whole sessions with `tally` and `kit`.
import system { FakeDisk }
import ./helpers { reply_to, run }
import ./session { Session }

with Fs, Disk, FileInfo, FileControl = FakeDisk.new()

test "a tally has each kind that's used, including struts that miss" {
  expect reply_to("tally") == "0 balls and 0 struts.\n"
  expect reply_to("sample spire; tally") == """
    15 balls and 29 struts.
      blue2 10
      yellow3 5
      red1 4
      red2 10

    """
  expect reply_to("ball 0 0 0; strut 1 r4+1; strut 1 b4-2 to 2; repeat along y1+1 999; tally")
    == "2,000 balls and 2,000 struts.\n  blue4 1,000\n  red4 1,000\n"
}

test "a tally agrees with the list of struts" (steps: List<helpers.Edit>) {
  var toy = Session(helpers.built(steps))
  listed = run(edit toy, "list")
  var expected = "{listed.lines().last() else ""}\n"
  for color in ["blue", "yellow", "red"] {
    for size in 1..=4 {
      count = listed.count("strut {color[..1]}{size}")
      if count > 0 { expected.add("  {color}{size} {count}\n") }
    }
  }

  expect run(edit toy, "tally") == expected
}

expect reply_to("kit").contains("red, on the 5-fold axes, in lengths 1.902, 3.078, 4.980, 8.057\n")
