import system { FakeDisk }
import ./helpers { reply_to }

with Fs, Disk, FileInfo, FileControl = FakeDisk.new()

test "a line is split into words as usual" (picks: List<u8>) {
  parts = ["a", "strut", " ", " ", "\t", "\r", "\u{c}", "\u{b}", "φ", "1", "2", "#"]
  line = picks.map(pick => parts[Int(pick) % parts.size]).join("").first_bytes(63)
  edges = word_edges(line.bytes)
  places = List.filled_by(64, at => at).filter(at => (edges >> at) & 1 == 1)
  expect places.chunks(2).map(pair => line[pair[0]..pair[1]]) == uncommented(line).words().list()
}

// A comment begins with a # that's at the start of the line or after white space.
fn uncommented(line: Str) -> Str {
  for at, byte in line.bytes {
    if byte == '#' and (at == 0 or line[at - 1].is_space()) { return line[..at] }
  }

  line
}

test "a comment begins in the same place however long the line is" (picks: List<u8>) {
  parts = ["a", "#", " #", "\t#", "φ"]
  line = "remove 1{picks.map(pick => parts[Int(pick) % parts.size]).join("")}"
  expect Command.parse(line + " ".repeat(each(0, 64))) is some(:remove_ball(label))
    and "remove {label}" == uncommented(line).trim()
}

test "a line may be long, or have many words" {
  line = "strut 1{" b1+1".repeat(each(6, 7, 11, 12))}{" ".repeat(each(0, 1, 2, 30))}"
  expect Command.parse(line) is some(:strut("1", pieces, :free)) and pieces.size == line.count("+")
}

test "a # within a ball's number or name is a mistake" {
  expect reply_to("ball 0 0 0; strut 1 b1+1; remove 1#2") == "refused: there's no ball 1#2"
  expect reply_to("ball 0 0 0 as a#1")
    == "refused: a name is a letter, and then letters, digits or underscores"
}

expect reply_to("help").contains("ball X Y Z [as NAME]")
expect reply_to("help").contains("move BALL X Y Z")
expect reply_to("help").contains("connect BALL BALL [LIMIT] [using KIND...]")
