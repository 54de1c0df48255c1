// What a chain of struts can add up to, for the claims about bridges.
import ./kit { Piece, span_of }
import ./space { Vector }

// One of the six integers of the sum of some struts.
pub spec fn total(struts: [Piece], part: Int) -> Int {
  require 0 <= part < 6

  struts.sum(strut => span_of(strut.index()).parts()[part])
}

pub spec fn adds_up_to(struts: [Piece], vector: Vector) -> Bool {
  every part in 0..6 { total(struts, part) == vector.parts()[part] }
}

// Whether no chain of exactly this many struts adds up to the vector.
pub spec fn is_out_of_reach(vector: Vector, count: Int) -> Bool {
  opaque
  every struts: List<Piece> { not (struts.size == count and adds_up_to(struts, vector)) }
}

// The same, for the chains that begin with one piece.
pub spec fn is_dead_end(vector: Vector, count: Int, first: Int) -> Bool {
  opaque
  every struts: List<Piece> {
    not (struts.size == count > 0 and struts[0].index() == first and adds_up_to(struts, vector))
  }
}

pub proof fn first_and_rest(struts: [Piece]) {
  require struts.size > 0
  claim every part in 0..6 {
    total(struts, part) == span_of(struts[0].index()).parts()[part] + total(struts[1..], part)
  }
}

pub proof fn leads_to_dead_end(vector: Vector, count: Int, first: Int, rest: Vector) {
  require space.is_shifted(rest, span_of(first), 1, vector), is_out_of_reach(rest, count - 1)
  claim is_dead_end(vector, count, first)

  prove every struts: List<Piece> {
    not (struts.size == count > 0 and struts[0].index() == first and adds_up_to(struts, vector))
  } by {
    first_and_rest(struts)
  }
}

pub proof fn all_are_dead_ends(vector: Vector, count: Int) {
  require count > 0, every first in 0..kit.piece_count { is_dead_end(vector, count, first) }
  claim is_out_of_reach(vector, count)

  prove every struts: List<Piece> { not (struts.size == count and adds_up_to(struts, vector)) } by {
    prove is_dead_end(vector, count, struts[0].index())
  }
}

// The sum of a vector's integers, each with a weight.
pub spec fn measure(weights: [i16; 6], vector: Vector) -> Int {
  weights[0] * vector.x.ones
    + weights[1] * vector.x.phis
    + weights[2] * vector.y.ones
    + weights[3] * vector.y.phis
    + weights[4] * vector.z.ones
    + weights[5] * vector.z.phis
}

spec fn chain_measure(weights: [i16; 6], struts: [Piece]) -> Int {
  weights[0] * total(struts, 0)
    + weights[1] * total(struts, 1)
    + weights[2] * total(struts, 2)
    + weights[3] * total(struts, 3)
    + weights[4] * total(struts, 4)
    + weights[5] * total(struts, 5)
}

// Whether no strut measures more than `reach`, either way.
pub spec fn is_bound(weights: [i16; 6], reach: Int) -> Bool {
  opaque
  every piece in 0..kit.piece_count { measure(weights, span_of(piece)).abs() <= reach }
}

proof fn chain_is_bounded(weights: [i16; 6], reach: Int, struts: [Piece]) {
  require is_bound(weights, reach)
  claim chain_measure(weights, struts).abs() <= struts.size * reach

  if struts.size > 0 {
    chain_is_bounded(weights, reach, struts[1..])
    first_and_rest(struts)
  }
}

pub proof fn too_far(weights: [i16; 6], reach: Int, vector: Vector, count: Int) {
  require is_bound(weights, reach)
  claim if measure(weights, vector).abs() > count * reach { is_out_of_reach(vector, count) }

  prove every struts: List<Piece> {
    if struts.size == count and adds_up_to(struts, vector) {
      measure(weights, vector).abs() <= count * reach
    }
  } by {
    chain_is_bounded(weights, reach, struts)
  }
}

// The same, for what's left after a first piece.
pub proof fn too_far_after(weights: [i16; 6], reach: Int, vector: Vector, count: Int, first: Int) {
  require is_bound(weights, reach)

  spec rest = measure(weights, vector) - measure(weights, span_of(first))
  claim if rest.abs() > (count - 1) * reach { is_dead_end(vector, count, first) }

  prove every struts: List<Piece> {
    if struts.size == count > 0 and struts[0].index() == first and adds_up_to(struts, vector) {
      rest.abs() <= (count - 1) * reach
    }
  } by {
    chain_is_bounded(weights, reach, struts[1..])
    first_and_rest(struts)
  }
}

// In each a + b phi of a sum of struts, both a and b - a are at most twice their number.
pub proof fn coordinates_are_bounded(struts: [Piece], axis: Int) {
  require 0 <= axis < 3
  claim total(struts, 2 * axis).abs() <= 2 * struts.size
  claim (total(struts, 2 * axis + 1) - total(struts, 2 * axis)).abs() <= 2 * struts.size

  if struts.size > 0 {
    coordinates_are_bounded(struts[1..], axis)
    kit.struts_are_short_and_even(struts[0].index())
  }
}

// In any sum of struts, both parts of phi^2 x + phi y + z are even.
pub proof fn sums_are_even(struts: [Piece]) {
  claim (total(struts, 0) + total(struts, 1) + total(struts, 3) + total(struts, 4)) % 2 == 0
  claim (total(struts, 0) + total(struts, 2) + total(struts, 3) + total(struts, 5)) % 2 == 0

  if struts.size > 0 {
    sums_are_even(struts[1..])
    kit.struts_are_short_and_even(struts[0].index())
  }
}
