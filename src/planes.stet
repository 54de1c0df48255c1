// The planes and lines that struts can lie in, and quick ways to tell which one a point is in.
import ./golden
import ./kit { AxisIndex }
import ./points { Low }
import ./space { Vector }

// A set of axes, with a bit for each.
pub type Axes = u32

pub const all_axes: Axes = (1 << kit.axis_count) - 1

// All the planes that face one way, and have two or more of the kit's axes in them.
pub data Family {
  axes: Axes,

  // A point's integers are weighted by these and added up. Two points whose integers differ by at
  // most `max_spread` get the same sum just if they're in the same plane.
  weights: [Weight; 6],

  // Two of x, y and z, which are enough to tell apart the points in one plane.
  across: Int where 0 <= it < 3,
  along: Int where 0 <= it < 3,
}

pub const max_spread = 1 << 19

// An integer of a point that's measured from the middle of such a sculpture.
pub type CenteredPart = i32 where -max_spread / 2 <= it <= max_spread / 2

type Weight = Int where -(1 << 32) <= it <= 1 << 32

pub const families: List<Family> = make_families()

// The indexes of the families that each axis is in.
pub const families_by_axis: List<List<Int>> = List.filled_by(kit.axis_count, axis => {
  List
    .filled_by(families.size, index => index)
    .filter(index => has_axis(families[index].axes, axis))
})

// For each axis, weights that give all the points on a line along it the same sum, modulo 2^16.
// Points on different lines seldom get the same.
pub const line_hashes: List<Low> =
  kit.axes.map(axis => { hash_weights(point => point.cross(axis.unit).parts()) })

// The weights of a hash for each axis, side by side.
pub type Sieve = [[i16; 32]; 6]

pub const line_sieve: Sieve = sieve_of(line_hashes)

// Each axis has a sieve of the planes that it shares with the others, and of its own lines.
pub const plane_sieves: List<Sieve> = List.filled_by(kit.axis_count, own => {
  sieve_of(List.filled_by(kit.axis_count, other => {
    if other == own { return line_hashes[own] }
    normal = kit.axes[own].unit.cross(kit.axes[other].unit)
    hash_weights(point => [point.dot(normal).ones, point.dot(normal).phis, 0, 0, 0, 0])
  }))
})

fn sieve_of(hashes: [Low]) -> Sieve {
  var sieve = [[i16(0); 32]; 6]
  for axis, weights in hashes {
    for i in 0..6 { sieve[i][axis] = weights[i] }
  }

  sieve
}

pub inline fn Family.plane_of(self, point: [CenteredPart; 6]) -> Int {
  var sum = 0
  for i in 0..6 { sum += @weights[i] * point[i] }
  sum
}

pub fn has_axis(axes: Axes, axis: AxisIndex) -> Bool { (axes >> axis) & 1 == 1 }

pub fn list_axes(axes: Axes) -> List<AxisIndex> {
  var list = List<AxisIndex>()
  for axis in 0..kit.axis_count {
    if has_axis(axes, axis) { list.push(axis) }
  }

  list
}

fn make_families() -> List<Family> {
  var found = List<Family>()
  for first in 0..kit.axis_count {
    for second in first + 1..kit.axis_count {
      if found.any(family => has_axis(family.axes, first) and has_axis(family.axes, second)) {
        continue
      }

      found.push(family_facing(kit.axes[first].unit.cross(kit.axes[second].unit)))
    }
  }

  found
}

fn family_facing(normal: Vector) -> Family {
  var axes: Axes = 0
  for index, axis in kit.axes {
    if axis.unit.dot(normal) == golden.zero { axes |= u32(1) << index }
  }

  // The integer part of a dot product with a normal is below 2^27, so the two parts don't overlap.
  var weights: [Weight; 6] = [0; 6]
  for i, unit in unit_vectors {
    weights[i] = unit.dot(normal).ones + unit.dot(normal).phis * (1 << 28)
  }

  dropped = [normal.x, normal.y, normal.z].find_where(number => number != golden.zero)
    else panic("different axes aren't parallel")
  Family { axes, weights, across: (dropped + 1) % 3, along: (dropped + 2) % 3 }
}

const unit_vectors: List<Vector> = List.filled_by(6, index => {
  var parts = [0; 6]
  parts[index] = 1
  Vector.of_parts(parts)
})

// Returns the weights of a hash of a linear function's results.
fn hash_weights(measure: fn(Vector) -> [Int; 6]) -> Low {
  mixers = [10_368_889, 6_408_334, 13_547_231, 3_826_467, 8_489_252, 15_379_749]
  sums = unit_vectors.map(unit => {
    var sum = 0
    for i, part in measure(unit) { sum += part * mixers[i] }
    sum
  })

  // If the weights were all even, the hash would use only half of its values.
  twos = sums.map(sum => u64.wrap(sum).trailing_zeros()).min() else panic("it has six")
  var weights = [i16(0); 6]
  for i, sum in sums { weights[i] = i16.wrap(sum >> twos) }
  weights
}

pub inline fn hash_of(low: Low, weights: Low) -> u16 {
  var sum: i16 = 0
  for i in 0..6 { sum = sum +% low[i] *% weights[i] }
  u16.wrap(sum)
}

// A set of 16-bit hashes.
pub type Hashes { words: [u64; 1024] = [0; 1024] }

pub fn Hashes.new() -> Hashes { Hashes {} }

pub inline fn Hashes.add(edit self, hash: u16) { @words[hash >> 6] |= u64(1) << (hash & 63) }

pub inline fn Hashes.has(self, hash: u16) -> Bool { (@words[hash >> 6] >> (hash & 63)) & 1 == 1 }
