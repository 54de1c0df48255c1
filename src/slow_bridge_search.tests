// The slow search for a bridge that search.stet is compared with. It lists every position that a
// few struts can reach from a ball, one strut at a time, and doesn't use the hull.
//
// Three things make it fast enough.
// - A coordinate's two parts are packed into one integer, so that adding a strut takes three sums.
// - The kit looks the same with any coordinate negated, or with the three shifted around in a
//   cycle. So up to 24 positions are equally far away, and they share one *cell*.
// - The positions fill a small box, so the cells that have been seen are bits in an array, and
//   there's no hashing.
import ./golden { Golden }
import ./helpers { plain_distances }
import ./kit { Piece }
import ./space { Vector }

// At this radius the box takes 154 MB, though little of it is touched. Soon after it, a cell's
// number wouldn't fit in a u32.
pub const max_radius = 8

pub type Radius = Int where 1 <= it <= max_radius

// The most that one strut can change each part of a coordinate.
const max_ones = largest_part(number => number.ones)
const max_phis = largest_part(number => number.phis)

type Packed = Int where -2048 <= it <= 2048
type Side = Int where 1 <= it <= 2048

// The box that holds everything within `radius` struts.
type Bounds { radius: Radius }

pub type Reach {
  bounds: Bounds,
  seen: List<u64>,
  layers: List<List<u32>>,  // layers[n] has the cells that take exactly n struts, in order.
}

fn largest_part(part: fn(Golden) -> Int) -> Int {
  var largest = 0
  for piece in kit.pieces {
    vector = piece.vector()
    for number in [vector.x, vector.y, vector.z] { largest = max(largest, part(number).abs()) }
  }

  largest
}

// A quick test. If it's false, that many struts certainly can't span the vector.
pub fn may_span(vector: Vector, struts: Int) -> Bool {
  [vector.x, vector.y, vector.z].all(number => is_within(number, struts))
}

fn is_within(number: Golden, struts: Int) -> Bool {
  number.ones.abs() <= max_ones * struts and number.phis.abs() <= max_phis * struts
}

// How many values the integer part of a coordinate can have.
fn Bounds.width(self) -> Int { 2 * max_ones * @radius + 1 }

// How many values a packed coordinate can have, leaving out its sign.
fn Bounds.side(self) -> Side { max_phis * @radius * @width() + max_ones * @radius + 1 }

// Inside the box, packing is one to one, and commutes with sums and with negation.
fn Bounds.pack(self, number: Golden) -> Packed {
  require is_within(number, @radius)

  number.phis * @width() + number.ones
}

fn Bounds.unpack(self, packed: Packed) -> Golden {
  phis = (packed + max_ones * @radius).floor_div(@width())
  Golden(packed - phis * @width(), phis)
}

// Takes a position's packed coordinates, without their signs.
inline fn cell(side: Side, x: Int, y: Int, z: Int) -> Int {
  min((x * side + y) * side + z, min((y * side + z) * side + x, (z * side + x) * side + y))
}

// Returns one of the positions in a cell.
inline fn corner(side: Side, number: u32) -> (Packed, Packed, Packed) {
  (Int(number) / side / side, Int(number) / side % side, Int(number) % side)
}

inline fn has_bit(bits: [u64], index: Int) -> Bool { (bits[index >> 6] >> (index & 63)) & 1 == 1 }

pub fn Reach.new(radius: Radius) -> Reach {
  bounds = Bounds { radius }
  side = bounds.side()
  steps: List<[Packed; 3]> = kit.pieces.map(piece => {
    vector = piece.vector()
    [bounds.pack(vector.x), bounds.pack(vector.y), bounds.pack(vector.z)]
  })

  var seen = List.filled((side * side * side).ceil_div(64), u64(0)), layers: List<List<u32>> = [[0]]
  seen[0] = 1
  for depth in 0..radius {
    layers.push(next_layer(layers[depth], steps, side, edit seen))
  }

  Reach { bounds, seen, layers }
}

fn next_layer(layer: [u32], steps: [[Packed; 3]], side: Side, edit seen: [u64]) -> List<u32> {
  var next = List<u32>()
  for number in layer {
    (x, y, z) = corner(side, number)
    for step in steps {
      index = cell(side, (x + step[0]).abs(), (y + step[1]).abs(), (z + step[2]).abs())
      if has_bit(seen, index) { continue }
      seen[index >> 6] |= u64(1) << (index & 63)
      next.push(u32(index))
    }
  }

  // In order, neighboring cells touch the same words of `seen`, which then stay in the cache.
  next.sort_by_int(number => Int(number))
  next
}

// Returns a position that takes exactly `depth` struts, and is within the radius of the target.
// What's in reach of the target is what's in reach of the start, moved over, so one table serves
// both ends of the search.
pub fn Reach.meeting_point(self, target: Vector, depth: Int) -> Vector? {
  side = @bounds.side()
  (rest_x, rest_y, rest_z) = (@rests(target.x), @rests(target.y), @rests(target.z))
  for number in @layers[depth] {
    (a, b, c) = corner(side, number)
    for (x, y, z) in [(a, b, c), (b, c, a), (c, a, b)] {
      for signed_x in [x, -x] {
        far_x = rest_x[side + signed_x] else continue
        for signed_y in [y, -y] {
          far_y = rest_y[side + signed_y] else continue
          for signed_z in [z, -z] {
            far_z = rest_z[side + signed_z] else continue
            if has_bit(@seen, cell(side, far_x, far_y, far_z)) {
              return Vector(
                @bounds.unpack(signed_x),
                @bounds.unpack(signed_y),
                @bounds.unpack(signed_z),
              )
            }
          }
        }
      }
    }
  }

  none
}

// For each packed coordinate c, the item at side + c is what's left of the way to the target,
// packed and without its sign. It's none if that's outside the box.
fn Reach.rests(self, target: Golden) -> List<Packed?> {
  side = @bounds.side()
  List.filled_by(2 * side, index => {
    rest = target.minus(@bounds.unpack(index - side))
    if is_within(rest, @bounds.radius) { @bounds.pack(rest).abs() } else { none }
  })
}

// Returns struts that add up to a vector, which has to take exactly that many.
pub fn Reach.struts_to(self, vector: Vector, count: Int) -> List<Piece> {
  var struts = List<Piece>(), left = vector
  for depth in reverse 0..count {
    piece = kit.pieces.first_where(piece => @is_at_depth(left.minus(piece.vector()), depth))
      else panic("each layer comes from the one before")
    struts.push(piece)
    left = left.minus(piece.vector())
  }

  struts
}

fn Reach.is_at_depth(self, vector: Vector, depth: Int) -> Bool {
  if not may_span(vector, @bounds.radius) { return false }
  (x, y, z) = (@bounds.pack(vector.x), @bounds.pack(vector.y), @bounds.pack(vector.z))
  wanted = u32(cell(@bounds.side(), x.abs(), y.abs(), z.abs()))
  layer = @layers[depth]
  layer.get(layer.partition_point(number => number < wanted)) == wanted
}

// Tries each length in turn, so the first bridge that's found is a shortest one.
pub fn shortest(target: Vector, limit: Int) -> List<Piece>? {
  if target == space.origin { return List<Piece>() }

  // Each radius gets a new table, whose box is no larger than it needs, so a short bridge is cheap.
  for radius in 1..=limit.ceil_div(2) {
    longest = min(2 * radius, limit)
    if not may_span(target, longest) { continue }

    nearby = Reach(radius)
    for length in 2 * radius - 1..=longest {
      near_count = length - radius
      middle = nearby.meeting_point(target, near_count) else continue

      // The far half takes the whole radius, or a shorter bridge would have been found.
      return nearby.struts_to(middle, near_count) + nearby.struts_to(target.minus(middle), radius)
    }
  }

  none
}

// How many positions a layer's cells stand for.
fn Reach.position_count(self, depth: Int) -> Int {
  @layers[depth].sum(number => {
    (x, y, z) = corner(@bounds.side(), number)
    signs = 1 << [x, y, z].count(packed => packed != 0)
    if x == y and y == z { signs } else { 3 * signs }
  })
}

test "the kit has the symmetries that cells rely on" {
  for piece in kit.pieces {
    vector = piece.vector()
    expect Piece.spanning(Vector(vector.x.negated(), vector.y, vector.z)) is not none
    expect Piece.spanning(Vector(vector.y, vector.z, vector.x)) is not none
  }
}

test "every coordinate in the box is packed, and comes back" {
  bounds = Bounds { radius: each(1..=max_radius) }
  for ones in -max_ones * bounds.radius..=max_ones * bounds.radius {
    for phis in -max_phis * bounds.radius..=max_phis * bounds.radius {
      packed = bounds.pack(Golden(ones, phis))
      expect packed.abs() < bounds.side() and bounds.unpack(packed) == Golden(ones, phis)
    }
  }

  expect bounds.side().pow(3) <= u32.max_value()
}

test "the layers hold just the positions that the plain search finds" {
  set_time_limit(120s)
  reach = Reach(3)
  var counts = [0; 4]
  for position, distance in plain_distances(3) {
    expect reach.is_at_depth(position, distance)
    counts[distance] += 1
  }

  for depth, count in counts { expect reach.position_count(depth) == count }
}

// These come from a plain breadth-first search, which takes too long to run here.
test "the number of positions that take each count of struts" {
  reach = Reach(5)
  expect List.filled_by(6, depth => reach.position_count(depth))
    == [1, 248, 7828, 72_268, 348_928, 1_167_180]
}
