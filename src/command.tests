test "a line is split into words as usual" (picks: List<u8>) {
  parts = ["a", "strut", " ", " ", "\t", "\r", "\u{c}", "\u{b}", "φ", "1", "2", "#"]
  line = picks.map(pick => parts[Int(pick) % parts.size]).join("").first_bytes(63)
  edges = word_edges(line.bytes)
  places = List.filled_by(64, at => at).filter(at => (edges >> at) & 1 == 1)
  expect places.chunks(2).map(pair => line[pair[0]..pair[1]]) == line.cut('#').0.words().list()
}

test "a line may be long, or have many words" {
  line = "strut 1{" b1+1".repeat(each(6, 7, 11, 12))}{" ".repeat(each(0, 1, 2, 30))}"
  expect Command.parse(line) is some(:strut("1", pieces, :free)) and pieces.size == line.count("+")
}
