// The search for a shortest bridge, which the kit's hull keeps to the positions that could be on
// one.
//
// There are usually many shortest bridges. The one that's chosen goes through the halfway point
// that comes first by `Rank`, and each half takes the kit's earliest piece that it can at each
// step.
import ./chains { adds_up_to, is_dead_end, is_out_of_reach }
import ./golden { Golden }
import ./hull { Choices, Count, PieceSet, Slab, has_piece }
import ./kit { Piece }
import ./space { Vector }

// A halfway point's coordinates by `order_of`, starting from the one that makes this least. Then
// which coordinate that is, and which of x, y and z are negative.
type Rank = [Int; 5]

// Each vector here has been shown to need more than the struts beside it.
type DeadEnds = Set<(Vector, Count)>

spec fn are_dead(dead_ends: DeadEnds) -> Bool {
  every known: (Vector, Count) {
    if dead_ends.has(known) { is_out_of_reach(known.0, known.1) }
  }
}

// The values that a coordinate of a halfway point can have, by how many struts lead to it.
const coordinates: List<List<Golden>> =
  List.filled_by(hull.max_struts / 2 + 1, count => coordinates_within(count))

fn coordinates_within(count: Count) -> List<Golden> {
  var numbers = List<Golden>()
  for phis in -4 * count..=4 * count {
    for ones in -2 * count..=2 * count {
      if hull.may_span(Golden(ones, phis), count) { numbers.push(Golden(ones, phis)) }
    }
  }

  numbers.sorted_by(number => order_of(number))
}

// Orders coordinates by their phi parts and then their integer parts, leaving out their signs.
fn packed(number: Golden) -> Int { 256 * number.phis + number.ones }
fn order_of(number: Golden) -> Int { packed(number).abs() }

// Tries each length in turn, so the first bridge that's found is a shortest one.
pub fn shortest(target: Vector, limit: Count) -> List<Piece>? {
  claim if result is some(struts) { struts.size <= limit and adds_up_to(struts, target) }
  claim every length in 0..(result?.size else limit + 1) { is_out_of_reach(target, length) }

  var dead_ends = DeadEnds()
  for length in 0..limit + 1 {
    if not hull.may_span_all(target, length) { continue }
    if hull.obstacle(target, length) is not none { continue }
    struts = chain(target, length, edit dead_ends) else continue
    if length < 2 { return struts }
    return Halves {
      target,
      near: length / 2,
      far: length - length / 2,
      dead_ends,
      struts,
    }.first_bridge()
  }

  none
}

// Returns `count` struts that add up to the vector, if there are any.
fn chain(vector: Vector, count: Count, edit dead_ends: DeadEnds) -> List<Piece>? {
  proved require are_dead(dead_ends)
  claim are_dead(dead_ends)
  claim if result is some(struts) {
    struts.size == count and adds_up_to(struts, vector)
  } else {
    is_out_of_reach(vector, count)
  }

  if count <= 1 { return short_chain(vector, count) }
  if dead_ends.has((vector, count)) { return none }

  var untried: PieceSet = hull.all_pieces
  for word in 0..untried.size {
    invariant are_dead(dead_ends) and are_left(untried, word, vector, count)

    while untried[word] != 0 {
      invariant are_dead(dead_ends) and are_left(untried, word, vector, count)

      index = take_first(edit untried, word)
      rest = vector.minus(kit.vector_of(index))
      if hull.obstacle(rest, count - 1) is some(facet) {
        // What rules out one piece rules out many.
        facet.rule_out(vector, count, edit untried)
      } else if take chain(rest, count - 1, edit dead_ends) is some(found) {
        var struts = found
        struts.insert(0, kit.piece_at(index))
        return struts
      }

      proof chains.leads_to_dead_end(vector, count, index, rest)
    }
  }

  proof chains.all_are_dead_ends(vector, count)
  dead_ends.add((vector, count))
  none
}

// Whether each piece that could begin the chain is still to be tried, in this word or a later one.
spec fn are_left(untried: PieceSet, word: Int, vector: Vector, count: Int) -> Bool {
  every first in 0..kit.piece_count {
    (first >= 32 * word and has_piece(untried, first)) or is_dead_end(vector, count, first)
  }
}

inline fn take_first(edit pieces: PieceSet, word: Int) -> kit.PieceIndex {
  claim every piece in 0..kit.piece_count {
    if has_piece(old pieces, piece) { piece == result or has_piece(pieces, piece) }
  }

  bits = pieces[word]
  pieces[word] = bits & (bits - 1)
  32 * word + bits.trailing_zeros()
}

fn short_chain(vector: Vector, count: Count) -> List<Piece>? {
  require count <= 1
  claim if result is some(struts) {
    struts.size == count and adds_up_to(struts, vector)
  } else {
    is_out_of_reach(vector, count)
  }

  if count == 1 { return [try Piece.spanning(vector)] }
  if vector == space.origin { List<Piece>() } else { none }
}

// The search for a point that's `near` struts from the start and `far` from the target.
type Halves {
  target: Vector,
  near: Count,
  far: Count,
  dead_ends: DeadEnds,
  best: Rank = [Int.max_value(); 5],
  struts: List<Piece>,  // The best bridge so far.
}
  claim are_dead(@dead_ends) and @struts.size == @near + @far and adds_up_to(@struts, @target)
  claim every method {
    @target == old @target and @near == old @near and @far == old @far
  }

// The kit looks the same with its coordinates shifted around in a cycle. This is the part of the
// search that has been shifted `turns` times, so that x is the coordinate that's ranked first.
type Turn {
  turns: Int,
  target: Vector,
  ys: List<Choices>,
  zs: [List<Choices>; 4],  // By `parity`.
  flat_slabs: List<Slab>,
  slabs: List<Slab> = [],  // Each has been the obstacle to some point.
}

fn shifted(vector: Vector, turns: Int) -> Vector {
  match turns % 3 {
    0 => vector
    1 => Vector(vector.z, vector.x, vector.y)
    else => Vector(vector.y, vector.z, vector.x)
  }
}

fn parity(number: Golden) -> Int { (number.ones & 1) + 2 * (number.phis & 1) }

fn add_choice(edit blocks: List<Choices>, number: Golden) {
  if blocks.last()?.used is none | some(0xffff_ffff) { blocks.push(Choices {}) }
  edit block = blocks[blocks.size - 1]
  lane = block.used.count_ones()
  block.ones[lane] = i16(number.ones)
  block.phis[lane] = i16(number.phis)
  block.used |= u32(1) << lane
}

fn Halves.turn(self, turns: Int) -> Turn {
  target = shifted(@target, turns)
  var ys = List<Choices>(), zs: [List<Choices>; 4] = [[], [], [], []]
  for number in coordinates[@near] {
    if hull.may_span(target.y.minus(number), @far) { add_choice(edit ys, number) }
    if hull.may_span(target.z.minus(number), @far) { add_choice(edit zs[parity(number)], number) }
  }

  flat_slabs = hull.facets_without_z.map(facet => facet.between(target, @near, @far))
  Turn { turns, target, ys, zs, flat_slabs }
}

// There can't be a bridge that's shorter.
fn Halves.first_bridge(take self) -> List<Piece> {
  claim result.size == @near + @far and adds_up_to(result, @target)

  var turns = List.filled_by(3, count => @turn(count))
  for x in coordinates[@near] {
    if order_of(x) > @best[0] { break }
    for edit turn in turns {
      if hull.may_span(turn.target.x.minus(x), @far) { @try_x(edit turn, x) }
    }
  }

  @struts
}

fn Halves.try_x(edit self, edit turn: Turn, x: Golden) {
  for block in 0..turn.ys.size {
    var allowed = hull.allowed_ys(turn.flat_slabs, x, turn.ys[block])
    while allowed != 0 {
      y = turn.ys[block].get(allowed.trailing_zeros())
      if order_of(y) > @best[1] { return }
      @try_y(edit turn, x, y)
      allowed &= allowed - 1
    }
  }
}

fn Halves.try_y(edit self, edit turn: Turn, x: Golden, y: Golden) {
  // In any sum of struts, both parts of phi^2 x + phi y + z are even.
  class = parity(x.times(Golden(1, 1)).plus(y.times(golden.phi)))
  for block in 0..turn.zs[class].size {
    var untried = u32.max_value()
    loop {
      untried &= hull.allowed_zs(turn.slabs, x, y, turn.zs[class][block])
      if untried == 0 { break }
      @try_point(edit turn, Vector(x, y, turn.zs[class][block].get(untried.trailing_zeros())))
      untried &= untried - 1
    }
  }
}

fn Halves.try_point(edit self, edit turn: Turn, point: Vector) {
  middle = shifted(point, 3 - turn.turns)
  signs = 4 * Int(packed(middle.x) < 0) + 2 * Int(packed(middle.y) < 0) + Int(packed(middle.z) < 0)
  rank = [order_of(point.x), order_of(point.y), order_of(point.z), turn.turns, signs]
  if not (rank < @best) { return }

  obstacle = hull.obstacle(point, @near) else hull.obstacle(turn.target.minus(point), @far)
  if obstacle is some(facet) {
    turn.slabs.push(facet.between(turn.target, @near, @far))
    return
  }

  first = chain(middle, @near, edit @dead_ends) else return
  second = chain(@target.minus(middle), @far, edit @dead_ends) else return
  @struts = first + second
  @best = rank
}
