fn Links.rows(self, count: Int) -> List<List<u32>> {
  List.filled_by(count, ball => copy @row(ball))
}

test "links agree with plain sorted lists" (steps: List<(u8, u8, Bool)>) {
  var links = Links(), plain = List.filled(3, List<u32>())
  for (pick, item, is_added) in steps {
    (ball, other) = (Int(pick) % 3, u32(item % 16))
    was_there = plain[ball].has(other)
    if is_added {
      expect links.add(ball, other) == not was_there
      plain[ball].push_unique(other)
      plain[ball].sort()
    } else {
      expect links.remove(ball, other) == was_there
      plain[ball].retain(kept => kept != other)
    }

    expect links.rows(3) == plain and links.size == plain.sum(row => row.size)
  }
}

test "rows that keep moving don't keep taking more room" {
  var links = Links()
  for other in 0..248 {
    for ball in 0..2 { links.add(ball, other) }
  }

  expect links.items.size <= 1000 and links.row(1) == List.filled_by(248, other => u32(other))
}
