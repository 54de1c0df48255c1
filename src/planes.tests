test "each pair of axes is in one family" {
  expect families.size == 121
  for first in 0..kit.axis_count {
    for second in 0..first {
      expect families.count(
        family => has_axis(family.axes, first) and has_axis(family.axes, second)
      ) == 1
    }
  }
}

test "a plane's sum has room for both parts of its dot product" {
  for family in families {
    ones = family.weights.sum(weight => ((weight + (1 << 27)).floor_mod(1 << 28) - (1 << 27)).abs())
    expect ones * max_spread < 1 << 27
  }
}

fn lane_of(sieve: Sieve, axis: AxisIndex) -> Low {
  var weights = [i16(0); 6]
  for i, row in sieve { weights[i] = row[axis] }
  weights
}

test "a hash is the same all along a line, or all over a plane" {
  for piece in kit.pieces {
    low = points.low_of(piece.vector())
    expect hash_of(low, line_hashes[piece.axis]) == 0
    for other in 0..kit.axis_count {
      expect hash_of(low, lane_of(plane_sieves[piece.axis], other)) == 0
      expect hash_of(low, lane_of(plane_sieves[other], piece.axis)) == 0
    }
  }
}
