// Finds the fewest struts that lead from one point to another. `search.shortest` finds how many
// from one end, pruned by the hull, and only then chooses among those bridges by a halfway point.
import ./chains
import ./golden { Golden }
import ./hull
import ./kit { Piece }
import ./search
import ./space { Point, Vector }

pub const max_limit = hull.max_struts
pub const default_limit = 12

// The most struts that a bridge may have.
pub type Limit = Int where 1 <= it <= max_limit

pub type Outcome =
  | found(List<Piece>)
  | none_within_limit
  | impossible  // No number of struts would do.

// Whether a chain of struts leads exactly from one point to the other.
pub spec fn leads(from: Vector, struts: [Piece], to: Vector) -> Bool {
  every part in 0..6 {
    from.parts()[part] + chains.total(struts, part) == to.parts()[part]
  }
}

pub fn find(from: Point, to: Point, limit: Limit) -> Outcome {
  claim if result is :found(struts) { struts.size <= limit and leads(from, struts, to) }
  claim every other: List<Piece> {
    if leads(from, other, to) {
      match result {
        :found(struts) => other.size >= struts.size
        :none_within_limit => other.size > limit
        :impossible => false
      }
    }
  }

  target = to.minus(from)
  if not has_strut_parity(target) { return :impossible }
  :found(untangled(search.shortest(target, limit) else return :none_within_limit))
}

// For every strut, both parts of phi^2 x + phi y + z are even. So that's true of any sum of them.
pub fn has_strut_parity(vector: Vector) -> Bool {
  claim every struts: List<Piece> {
    if chains.adds_up_to(struts, vector) { result }
  } by {
    chains.sums_are_even(struts)
  }

  vector.dot(Vector(Golden(1, 1), golden.phi, golden.one)).halved() is not none
}

// Struts reach the same point in any order. But one that doubles straight back would overlap the
// last, so those that go both ways along an axis are put at opposite ends of the bridge.
fn untangled(struts: [Piece]) -> List<Piece> {
  claim result.size == struts.size
    and every part in 0..6 { chains.total(result, part) == chains.total(struts, part) }

  struts.sorted_by(strut => {
    is_opposed =
      struts.any(other => other.axis == strut.axis and other.is_backward != strut.is_backward)
    place = if not is_opposed { 1 } else if strut.is_backward { 2 } else { 0 }
    (place, strut.axis)
  })
}
