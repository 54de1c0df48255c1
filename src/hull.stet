// Quick proofs that a vector is too far for some number of struts.
//
// A *facet* measures a vector by weighting its six integers and adding them up. If no strut
// measures more than r, then n struts can't measure more than n r. That's true of any weights, so
// no answer depends on the ones here. These are the facets of the kit's convex hull in six
// dimensions, which makes the test sharp: within 8 struts, it's right about 98% of positions, and
// is one strut short for the rest.
import masks
import ./chains { is_bound, is_out_of_reach, measure }
import ./golden { Golden }
import ./kit { span_of }
import ./space { Vector }
import ./symmetry { Group }

pub const max_struts = 16

// The hull is tested on vectors that are at most one strut beyond `max_struts`.
const max_part = 4 * (max_struts + 1)

pub type Count = Int where 0 <= it <= max_struts

// With these ranges, a measure fits in 16 bits, and 32 of them are worked out at once.
pub type NarrowPart = i16 where -max_part <= it <= max_part
type Weight = i16 where -80 <= it <= 80
type Reach = i16 where 0 <= it <= 120

pub data Facet { weights: [Weight; 6], reach: Reach }

// The measures that a facet allows.
pub data Slab { weights: [Weight; 6], low: i16, high: i16 }

data FacetBlock { weights: [[Weight; 32]; 6], reach: [Reach; 32] }

// The build tests the tables of these types too, and the proofs start from them.
type FacetBlocks = List<FacetBlock>
  where every index in 0..it.size {
    every lane in 0..32 {
      bounds_the_kit(it[index].weights_of(lane), it[index].reach[lane])
    }
  }

type PieceBlocks = [[[NarrowPart; 32]; 6]; 8]
  where every piece in 0..kit.piece_count {
    every i in 0..6 {
      it[piece / 32][i][piece % 32] == kit.vector_of(piece).parts()[i]
    }
  }

type FullSet = PieceSet
  where every piece in 0..kit.piece_count { (it[piece / 32] >> (piece % 32)) & 1 == 1 }

// A set of the kit's pieces, with a bit for each index.
pub type PieceSet = [u32; 8]

// There's one for each family of facets under the kit's symmetries. Each is a vector, and its facet
// measures the phi part of a dot product with it.
const seeds: [[Int; 6]; _] = [
  [-1, 1, 0, 0, 0, 0],
  [-1, 1, 0, 0, 4, -2],
  [3, -1, 0, 0, -4, 3],
  [-1, 1, -2, 2, -3, 2],
  [0, 1, 5, -3, 0, 0],
  [3, -1, 2, 0, 7, -4],
  [1, 0, 4, -2, -2, 1],
  [0, 1, 0, 0, -5, 3],
  [-1, 2, 6, -4, -4, 3],
  [-4, 5, 6, -4, -10, 6],
  [0, 2, 2, 0, -13, 7],
  [-1, 1, -1, 1, 0, 0],
  [1, 0, 2, -1, 2, -1],
  [1, 0, 0, 0, -1, 1],
  [0, 1, 4, -2, 4, -2],
  [-1, 2, 3, -2, -5, 3],
  [-3, 3, -1, 1, -7, 4],
  [-5, 4, 0, 0, 8, -4],
  [7, -3, 5, -2, 0, 0],
  [7, -3, 0, 0, -6, 3],
  [-6, 5, -3, 3, 0, 0],
  [-1, 2, 1, 0, -9, 5],
  [-4, 4, -2, 2, -9, 5],
  [7, -3, 7, -3, 0, 0],
  [1, 0, 12, -6, -6, 5],
  [-7, 6, 0, 0, 13, -7],
  [6, -1, 2, 0, -13, 7],
  [12, -5, 11, -5, 0, 0],
  [-11, 9, 0, 0, -8, 7],
  [-11, 10, 0, 0, -15, 9],
  [-10, 9, -1, 2, -18, 10],
  [-13, 11, 0, 0, -16, 13],
  [27, -13, 0, 0, 0, 3],
  [-15, 14, 0, 0, -25, 15],
  [-16, 15, 15, -9, 0, 0],
  [-10, 11, 6, -4, -25, 15],
]

// Opposite facets count as one.
const facets: List<Facet> = make_facets()

// These can rule out x and y before z is chosen.
pub const facets_without_z: List<Facet> =
  facets.filter(facet => facet.weights[4] == 0 and facet.weights[5] == 0)

const facet_blocks: FacetBlocks = facets.chunks(32).map(chunk => block_of(chunk))
const piece_blocks: PieceBlocks = make_piece_blocks()

pub const all_pieces: FullSet = make_all_pieces()

pub spec fn has_piece(pieces: PieceSet, piece: Int) -> Bool {
  0 <= piece < 256 and has_bit32(pieces[piece / 32], piece % 32)
}

fn bounds_the_kit(weights: [Weight; 6], reach: Reach) -> Bool {
  claim if result { is_bound(weights, reach) }

  for piece in 0..kit.piece_count {
    invariant every done in 0..piece { measure(weights, span_of(done)).abs() <= reach }

    if measured(weights, kit.vector_of(piece)).abs() > reach { return false }
  }

  true
}

inline fn measured(weights: [Weight; 6], vector: Vector) -> Int {
  claim result == measure(weights, vector)

  var total = 0
  for i, part in vector.parts() { total += part * weights[i] }
  total
}

fn FacetBlock.weights_of(self, lane: masks.Lane32) -> [Weight; 6] {
  w = @weights
  [w[0][lane], w[1][lane], w[2][lane], w[3][lane], w[4][lane], w[5][lane]]
}

fn make_facets() -> List<Facet> {
  rotations = Group.icosahedral.symmetries()
  var found = Set<Facet>()
  for seed in seeds {
    // It's doubled so that its images have no halves.
    normal = Vector.of_parts(seed).scaled(Golden(2, 0))
    reach = kit.pieces.map(piece => piece.vector().dot(normal).phis).max() else panic("it has some")
    for rotation in rotations {
      image = rotation.apply(normal) else panic("it's even")
      if not found.has(facet_of(image.negated(), reach)) { found.add(facet_of(image, reach)) }
    }
  }

  found.keys()
}

fn facet_of(normal: Vector, reach: Int) -> Facet {
  parts = normal.parts()
  var weights: [Weight; 6] = [0; 6]
  for i in 0..6 by 2 {
    weights[i] = i16(parts[i + 1])
    weights[i + 1] = i16(parts[i] + parts[i + 1])
  }

  Facet { weights, reach: i16(reach) }
}

// Spare lanes have no weights, so they allow everything.
fn block_of(chunk: [Facet]) -> FacetBlock {
  var block = FacetBlock { weights: [[0; 32]; 6], reach: [0; 32] }
  for lane, facet in chunk {
    block.reach[lane] = facet.reach
    for i in 0..6 { block.weights[i][lane] = facet.weights[i] }
  }

  block
}

fn make_piece_blocks() -> [[[NarrowPart; 32]; 6]; 8] {
  var blocks: [[[NarrowPart; 32]; 6]; 8] = [[[0; 32]; 6]; 8]
  for index, piece in kit.pieces {
    for i, part in narrowed(piece.vector()) { blocks[index / 32][i][index % 32] = part }
  }

  blocks
}

fn make_all_pieces() -> PieceSet {
  var all = [u32(0); 8]
  for index in 0..kit.piece_count { all[index / 32] |= u32(1) << (index % 32) }
  all
}

inline fn narrowed(vector: Vector) -> [NarrowPart; 6] {
  claim every i in 0..6 { result[i] == vector.parts()[i] }

  var parts: [NarrowPart; 6] = [0; 6]
  for i, part in vector.parts() { parts[i] = i16(part) }
  parts
}

// Whether a coordinate could be that of so many struts. No strut has an a + b phi in which a, or
// b - a, is beyond 2.
pub fn may_span(number: Golden, count: Count) -> Bool {
  number.ones.abs() <= 2 * count and (number.phis - number.ones).abs() <= 2 * count
}

pub fn may_span_all(vector: Vector, count: Count) -> Bool {
  claim result or is_out_of_reach(vector, count)

  may = may_span(vector.x, count) and may_span(vector.y, count) and may_span(vector.z, count)
  prove every struts: List<kit.Piece> {
    if struts.size == count and chains.adds_up_to(struts, vector) { may }
  } by {
    chains.coordinates_are_bounded(struts, 0)
    chains.coordinates_are_bounded(struts, 1)
    chains.coordinates_are_bounded(struts, 2)
  }

  may
}

// Returns a facet which shows that `count` struts can't span a vector, if there is one.
pub simd fn obstacle(vector: Vector, count: Count) -> Facet? {
  // The hull never rules out a position that's in reach.
  claim if result is some(facet) {
    is_out_of_reach(vector, count) and is_bound(facet.weights, facet.reach)
  }

  parts = narrowed(vector)
  for block in facet_blocks {
    w = block.weights
    exceeded = masks.bitmask_x32(k => {
      sum = w[0][k] * parts[0]
        + w[1][k] * parts[1]
        + w[2][k] * parts[2]
        + w[3][k] * parts[3]
        + w[4][k] * parts[4]
        + w[5][k] * parts[5]
      max(sum, -sum) > block.reach[k] * i16(count)
    })

    if exceeded != 0 {
      lane = exceeded.trailing_zeros()
      proof chains.too_far(block.weights_of(lane), block.reach[lane], vector, count)
      return Facet { weights: block.weights_of(lane), reach: block.reach[lane] }
    }
  }

  none
}

// What the facet allows of a point that's `near` struts from the origin and `far` from the target.
pub fn Facet.between(self, target: Vector, near: Count, far: Count) -> Slab {
  total = measured(@weights, target)
  Slab {
    weights: @weights,
    low: i16(max(-near * @reach, total - far * @reach)),
    high: i16(min(near * @reach, total + far * @reach)),
  }
}

// Drops pieces that can't begin a chain of `count` struts to the target.
pub fn Facet.rule_out(self, target: Vector, count: Count, edit pieces: PieceSet) {
  require count >= 1
  proved require is_bound(@weights, @reach)
  claim every piece in 0..kit.piece_count {
    if has_piece(old pieces, piece) {
      has_piece(pieces, piece) or chains.is_dead_end(target, count, piece)
    }
  }

  slab = @between(target, 1, count - 1)
  slab.sift(edit pieces)
  prove every piece in 0..kit.piece_count {
    slab.low <= measure(@weights, span_of(piece)) <= slab.high
      or chains.is_dead_end(target, count, piece)
  } by {
    chains.too_far_after(@weights, @reach, target, count, piece)
  }
}

// Drops the pieces that are outside the slab.
simd fn Slab.sift(self, edit pieces: PieceSet) {
  claim every piece in 0..kit.piece_count {
    if has_piece(old pieces, piece) and @low <= measure(@weights, span_of(piece)) <= @high {
      has_piece(pieces, piece)
    }
  }

  for index in 0..8 {
    invariant every piece in 0..kit.piece_count {
      if has_piece(old pieces, piece) and @low <= measure(@weights, span_of(piece)) <= @high {
        has_piece(pieces, piece)
      }
    }

    pieces[index] &= @inside(index)
  }
}

// Returns a bit for each piece of a block that's inside the slab.
inline fn Slab.inside(self, index: Int) -> u32 {
  claim every piece in 0..kit.piece_count {
    if piece / 32 == index and @low <= measure(@weights, span_of(piece)) <= @high {
      has_bit32(result, piece % 32)
    }
  }

  (w, parts) = (@weights, piece_blocks[index])
  inside = masks.bitmask_x32(k => {
    sum = w[0] * parts[0][k]
      + w[1] * parts[1][k]
      + w[2] * parts[2][k]
      + w[3] * parts[3][k]
      + w[4] * parts[4][k]
      + w[5] * parts[5][k]
    (@low <= sum) & (sum <= @high)
  })

  prove every k in 0..32 {
    has_bit32(inside, k) == (@low <= lane_measure(w, parts, k) <= @high)
  }

  prove every piece in 0..kit.piece_count {
    if piece / 32 == index {
      lane_measure(w, parts, piece % 32) == measure(w, span_of(piece))
    }
  } by {
    prove every i in 0..6 { parts[i][piece % 32] == span_of(piece).parts()[i] }
  }

  inside
}

spec fn lane_measure(w: [i16; 6], parts: [[NarrowPart; 32]; 6], k: Int) -> Int {
  require 0 <= k < 32

  Int(w[0]) * parts[0][k]
    + Int(w[1]) * parts[1][k]
    + Int(w[2]) * parts[2][k]
    + Int(w[3]) * parts[3][k]
    + Int(w[4]) * parts[4][k]
    + Int(w[5]) * parts[5][k]
}

// Up to 32 values of one coordinate, with a bit in `used` for each.
pub data Choices {
  ones: [NarrowPart; 32] = [0; 32],
  phis: [NarrowPart; 32] = [0; 32],
  used: u32 = 0,
}

pub fn Choices.get(self, lane: Int) -> Golden { Golden(@ones[lane], @phis[lane]) }

// Returns a bit for each choice of y that all of the slabs allow. They can't depend on z.
pub simd fn allowed_ys(slabs: [Slab], x: Golden, ys: Choices) -> u32 {
  parts = narrowed(Vector(x, golden.zero, golden.zero))
  var allowed = ys.used
  for slab in slabs {
    w = slab.weights
    base = w[0] * parts[0] + w[1] * parts[1]
    allowed &= masks.bitmask_x32(k => {
      sum = base + w[2] * ys.ones[k] + w[3] * ys.phis[k]
      (slab.low <= sum) & (sum <= slab.high)
    })

    if allowed == 0 { break }
  }

  allowed
}

// Returns a bit for each choice of z that all of the slabs allow.
pub simd fn allowed_zs(slabs: [Slab], x: Golden, y: Golden, zs: Choices) -> u32 {
  parts = narrowed(Vector(x, y, golden.zero))
  var allowed = zs.used
  for slab in slabs {
    w = slab.weights
    base = w[0] * parts[0] + w[1] * parts[1] + w[2] * parts[2] + w[3] * parts[3]
    allowed &= masks.bitmask_x32(k => {
      sum = base + w[4] * zs.ones[k] + w[5] * zs.phis[k]
      (slab.low <= sum) & (sum <= slab.high)
    })

    if allowed == 0 { break }
  }

  allowed
}
