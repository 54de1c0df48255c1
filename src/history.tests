// Whole sessions with `undo`.
import system { FakeDisk }
import ./helpers { reply_to }

with Fs, Disk, FileInfo, FileControl = FakeDisk.new()

test "undo takes back a whole command, and passes over those that changed nothing" {
  expect reply_to("ball 0 0 0; strut 1 b1+1 b1+2; ball 0 0 0; list; undo")
    == "Undone, leaving 1 ball and 0 struts.\n"
  expect reply_to("ball 0 0 0; undo; undo") == "refused: there's nothing to undo"
}

test "loading can be undone, and so can what came before it" {
  steps = "ball 0 0 0; save one; strut 1 b1+1; load one.struts"
  expect reply_to(steps) == "Starting from 1 ball and 0 struts.\n"
  expect reply_to("{steps}; undo") == "Undone, leaving 2 balls and 1 strut.\n"
  expect reply_to("{steps}; undo; undo") == "Undone, leaving 1 ball and 0 struts.\n"
  expect reply_to("{steps}; undo; undo; undo") == "Undone, leaving 0 balls and 0 struts.\n"
}

test "clearing can be undone" {
  expect reply_to("sample spire; clear") == "Starting from 0 balls and 0 struts.\n"
  expect reply_to("sample spire; clear; undo") == "Undone, leaving 15 balls and 29 struts.\n"
}
