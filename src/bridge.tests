import random
import ./helpers { piece, plain_distances, point }
import ./kit { AxisIndex }

fn end_of(start: Vector, struts: [Piece]) -> Vector {
  var position = start
  for strut in struts { position = position.plus(strut.vector()) }
  position
}

fn length_of(target: Vector, limit: Limit) -> Int? {
  :found(struts) = find(space.origin, target.to_point(), limit) else return none
  struts.size
}

// The plain search from both ends, which is right for up to twice the radius of `distances`.
fn plain_length(distances: Map<Vector, Int>, target: Vector) -> Int? {
  var best: Int? = none
  for position, near in distances {
    far = distances.get(target.minus(position)) else continue
    best = min(near + far, best else near + far)
  }

  best
}

test "a bridge is as short as the plain search's, at every limit up to six" {
  set_time_limit(120s)
  distances = plain_distances(3)
  var rng = random.new(1), lengths = Set<Int?>()
  for round in 0..60 {
    struts = List.filled_by(round % 30, _ => kit.pieces[rng.below(kit.piece_count)])
    target = end_of(space.origin, struts)
    expected = plain_length(distances, target)
    lengths.add(expected)
    for limit in 1..=6 {
      expect length_of(target, limit) == if expected is some(n) and n <= limit { n } else { none }
    }
  }

  expect lengths.size == 8  // It met each length from 0 to 6, and a target that's out of reach.
}

test "a chain that exists is never missed or beaten by its limit" (
  chain: List<Piece>,
  start: Point,
) {
  struts = chain.first_items(5)
  end = Point.of(end_of(start, struts)) else return
  :found(bridge) = find(start, end, max(struts.size, 1)) else panic("the chain is a bridge")
  expect bridge.size <= struts.size and end_of(start, bridge) == end
}

// Nothing is longer than a blue 4, so a straight row of them can't be beaten. These end on the
// very edge of the hull that prunes the search.
test "a row of the longest struts needs them all" {
  count = each(2..=8)
  target = piece(each("b4+1", "b4-3", "b4+9")).vector().scaled(Golden(count, 0))
  expect length_of(target, count) == count and length_of(target, count - 1) is none
}

// The claims say nothing of a search that panics, as one would if its narrow integers overflowed.
test "a long chain that wanders is found at every limit that allows it, and at no lower one" {
  set_time_limit(120s)
  var rng = random.new(each(0..4)), lengths = Set<Int>()
  longest = kit.pieces.filter(strut => strut.size >= 3)
  for count in 9..=max_limit {
    // Its struts all head roughly one way, so that few can be saved.
    heading = longest[rng.below(longest.size)].vector()
    choices = longest.filter(strut => strut.vector().dot(heading).to_float() > 20.0)
    target = end_of(space.origin, List.filled_by(count, _ => choices[rng.below(choices.size)]))
    :found(struts) = find(space.origin, target.to_point(), max_limit) else panic("there's a chain")
    expect struts.size <= count and end_of(space.origin, struts) == target
    expect find(space.origin, target.to_point(), struts.size) == :found(struts)
    expect find(space.origin, target.to_point(), struts.size - 1) == :none_within_limit
    lengths.add(struts.size)
  }

  expect lengths.count(length => length > 8) >= 3
}

test "half of a blue strut can never be bridged" {
  expect kit.pieces.all(strut => has_strut_parity(strut.vector()))
  expect find(space.origin, point("1 0 0"), max_limit) == :impossible
}

test "opposite corners of space are out of reach" {
  expect find(point("1000000000000 0 0"), point("-1000000000000 0 0"), max_limit)
    == :none_within_limit
}

test "a bridge doubles straight back only if it all lies along one axis" (
  picks: List<(AxisIndex, Bool)>,
) {
  struts = picks.map(((axis, is_backward)) => Piece { size: 1, axis: axis % 3, is_backward })
  ordered = untangled(struts)
  expect end_of(space.origin, ordered) == end_of(space.origin, struts)
    and ordered.size == struts.size
  if struts.all(strut => strut.axis == struts[0].axis) { return }
  for i in 1..ordered.size { expect ordered[i] != ordered[i - 1].reversed() }
}
