// Whole sessions with `check`.
import system { FakeDisk }
import ./helpers { reply_to, run }
import ./session { Session }

with Fs, Disk, FileInfo, FileControl = FakeDisk.new()

test "a check is right after a ball was placed and removed between two rows" {
  findings = reply_to(
    "ball 0 0 0; ball 2-phi 0 0; repeat along b1+2 1; ball 9 9 9; remove 5; repeat along b1+3 1; check"
  )
  expect findings.ends_with("""
    Warning: balls that nearly coincide: 4
      ball 2 misses ball 1 by (-2+phi, 0, 0), about 0.382
      ball 4 misses ball 3 by (-2+phi, 0, 0), about 0.382
      ball 7 misses ball 6 by (-2+phi, 0, 0), about 0.382
      ball 9 misses ball 8 by (-2+phi, 0, 0), about 0.382

    """)
}

// A check starts from what earlier commands have left for it, so here they run with none between.
test "a check says the same of a sculpture however it was reached" {
  set_time_limit(120s)
  var toy = Session.new()
  run(edit toy, "ball 0 0 0; ball 2-phi 0 0; strut 1 b2+1; ball 1 -1 0; strut 4 b1+2")
  run(edit toy, each("check", "repeat along b1+2 2"))
  for _ in 0..4 {
    newest = toy.model().frame.sites.end() - 1
    line = each(
      "repeat along b1+3 3",
      "ball 9 9 {newest}",
      "strut 2 b1+2",
      "remove {newest}",
      "undo",
      "check",
    )
    _ = run(edit toy, line) catch _ { return }
  }

  expect run(edit toy, "check") == run(edit toy, "save same; load same; check")
}
