// Whole sessions with `bridge` and `join`.
import system { FakeDisk }
import ./helpers { reply_to }

with Fs, Disk, FileInfo, FileControl = FakeDisk.new()

test "a suggested bridge is a command, which builds what join does" {
  ends = "ball 0 0 0 as a; ball 9+2phi 1 3+4phi as b"
  suggestion = reply_to("{ends}; bridge a b").lines().map(line => copy line)
  expect suggestion[0] == "From a to b is (9+2phi, 1, 3+4phi), about 15.51."
  expect suggestion[1] == "The shortest bridge has 6 struts:"
  expect reply_to("{ends}; {suggestion[2]}") == reply_to("{ends}; join a b")
  expect reply_to("{ends}; join a b; check").contains("7 balls and 6 struts in 1 part")
  expect reply_to("{ends}; join a b").ends_with("to b lands exactly.\n")
}

test "finding no bridge is an answer, but building none is a mistake" {
  ends = "ball 0 0 0; ball 100 0 0; ball 1 0 0"
  expect reply_to("{ends}; bridge 1 2 3")
    .ends_with("There's no bridge within the limit of 3 struts.\n")
  expect reply_to("{ends}; join 1 2") == "refused: there's no bridge within the limit of 12 struts"
  expect reply_to("{ends}; bridge 1 3").contains("no bridge of any length")
}
