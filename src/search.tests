import random
import ./slow_bridge_search

test "the search chooses the same bridge as listing every position does" {
  set_time_limit(120s)
  var rng = random.new(each(0..4)), lengths = Set<Int?>()
  for round in 0..45 {
    var target = Vector { ..space.origin }
    for _ in 0..round {
      target = target.plus(kit.pieces[rng.below(kit.piece_count)].vector())
    }

    expected = slow_bridge_search.shortest(target, 8)
    expect shortest(target, 8) == expected
    lengths.add(expected?.size)
  }

  expect lengths.size >= 8
}
