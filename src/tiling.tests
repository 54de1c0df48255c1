import random
import ./helpers { add_seated, piece, point }
import ./sculpture { Sculpture }
import ./kit

fn rows_of(rows: [(Str, Int)]) -> List<(Text, Int)> {
  rows.map(((name, copies)) => (copy name, copies))
}

test "short rows give the counts of long ones" {
  set_time_limit(120s)
  (rows, is_cut_short) = each(
    (rows_of([("b1+1", 44)]), true),
    (rows_of([("b4+1", 9), ("b4-2", 8)]), true),
    (rows_of([("b3+1", 12), ("b4+4", 11)]), true),
    (rows_of([("b4+1", 7), ("b1+1", 40)]), false),
    (rows_of([("b4+1", 2), ("b4-1", 3), ("b4+1", 2)]), false),
    (rows_of([("b2+1", 3), ("b4+1", 12)]), true),
    (rows_of([("b4+1", 6), ("b4+2", 2), ("r4+1", 9)]), true),
  )

  var rng = random.new(each(0..2)), model = Sculpture.new()
  _ = model.place_ball(space.origin)
  for _ in 0..24 {
    start = model.point(1 + rng.below(min(model.ball_count(), 4)))
    _ = add_seated(edit model, start, kit.pieces[rng.below(4) * 62 + rng.below(10)])
  }

  // Whatever was drawn, there's a crossing, a near miss and a gap in the numbers.
  _ = add_seated(edit model, point("-1 0 1"), piece("b1+1"))
  _ = add_seated(edit model, point("0 -1 1"), piece("b1+2"))
  _ = model.place_ball(point("2-phi 0 0"))
  model.remove_ball(7)

  // These are whole steps apart, so the copies share balls and struts.
  for start in ["0 0 9", "2+4phi 0 9", "4+8phi 2+4phi 9", "6 0 9"] {
    _ = add_seated(edit model, point(start), piece("b4+2"))
    _ = add_seated(edit model, point(start).plus(point("-1 1 0")).to_point(), piece("b2+1"))
  }

  var tiled = Tiling(model.frame)
  for (name, copies) in rows {
    model.repeat_along(piece(name).vector(), copies)
    tiled.add_row(piece(name).vector(), copies, model.frame.sites.end())
  }

  whole = census.count(model.frame)
  for quick in [
    tiled.count_in_short_rows(),
    tiled.count_in_tile() else panic("the tile is small"),
  ] {
    expect (quick.crossings, quick.piercings) == (whole.crossings, whole.piercings)
    expect quick.pierced == whole.pierced
    for first in 0..kit.axis_count {
      for second in 0..first {
        expect quick.may_cross(first, second) == whole.may_cross(first, second)
      }
    }
  }

  expect tiled.crowding() == Crowding(model.frame.sites)
  expect whole.crossings > 0
  expect (2 * tiled.range_of(rows.size - 1, 0.0) < rows[rows.size - 1].1) == is_cut_short
}
