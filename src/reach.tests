import ./helpers { plain_distances }

// How many positions a layer's cells stand for.
fn Reach.position_count(self, depth: Int) -> Int {
  @layers[depth].sum(number => {
    (x, y, z) = corner(@bounds.side(), number)
    signs = 1 << [x, y, z].count(packed => packed != 0)
    if x == y and y == z { signs } else { 3 * signs }
  })
}

test "the kit has the symmetries that cells rely on" {
  for piece in kit.pieces {
    vector = piece.vector()
    expect Piece.spanning(Vector(vector.x.negated(), vector.y, vector.z)) is not none
    expect Piece.spanning(Vector(vector.y, vector.z, vector.x)) is not none
  }
}

test "every coordinate in the box is packed, and comes back" {
  bounds = Bounds { radius: each(1..=max_radius) }
  for ones in -max_ones * bounds.radius..=max_ones * bounds.radius {
    for phis in -max_phis * bounds.radius..=max_phis * bounds.radius {
      packed = bounds.pack(Golden(ones, phis))
      expect packed.abs() < bounds.side() and bounds.unpack(packed) == Golden(ones, phis)
    }
  }

  expect bounds.side().pow(3) <= u32.max_value()
}

test "the layers hold just the positions that the plain search finds" {
  set_time_limit(120s)
  reach = Reach(3)
  var counts = [0; 4]
  for position, distance in plain_distances(3) {
    expect reach.is_at_depth(position, distance)
    counts[distance] += 1
  }

  for depth, count in counts { expect reach.position_count(depth) == count }
}

// These come from a plain breadth-first search, which takes too long to run here.
test "the number of positions that take each count of struts" {
  reach = Reach(5)
  expect List.filled_by(6, depth => reach.position_count(depth))
    == [1, 248, 7828, 72_268, 348_928, 1_167_180]
}
