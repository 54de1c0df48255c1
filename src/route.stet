// Finds the best chain of new struts between two balls that has nothing in its way.
//
// Each length is tried in turn. A search from both ends finds the positions that could be on a
// route of that length. It heeds the sculpture, but can't see a whole route, whose own struts may
// clash. So routes are then built a strut at a time, and each strut narrows the positions for the
// rest.
part route_rules

import ./bridge { Outcome }
import ./chains
import ./frame { Frame }
import ./hull
import ./kit { Kind, Piece }
import ./obstacles { Obstacles, Step }
import ./space { Point, Vector, is_shifted }

pub const max_limit = 6

// The most struts that a route may have.
pub type Limit = Int where 1 <= it <= max_limit

// The positions that more struts than this can reach are too many to try against the sculpture.
// The search from the goal tries the few that it meets.
const max_tried_ahead = 2

// The positions that a route could be at after some number of struts. Each has a weight, or sum of
// sizes, that the rest of the route can't be below. A list of layers goes by that number of struts.
type Layer = Map<Vector, Int>

// A search for routes of `count` struts. The pieces that they may use are in the kit's order, which
// is also the order for ties.
data Task { around: read Obstacles, from: Point, to: Point, pieces: [Piece], count: Limit }

pub fn find(frame: Frame, from: Point, to: Point, limit: Limit, kinds: [Kind]) -> Outcome {
  claim if result is :found(struts) {
    struts.size <= limit
      and bridge.leads(from, struts, to)
      and every strut in struts { kinds.has(strut.kind()) }
  }

  claim every other: List<Piece> {
    if bridge.leads(from, other, to) { result is not :impossible }
  }

  // Any other answer is that of `shortest`, which claims that no route is better.
  claim result is :impossible
    or match shortest(Obstacles(frame, from, to, limit), from, to, pieces_of(kinds), limit) {
      some(steps) => result is :found(struts) and struts == steps.map(step => step.piece)
      none => result is :none_within_limit
    }

  if not bridge.has_strut_parity(to.minus(from)) { return :impossible }
  steps = shortest(Obstacles(frame, from, to, limit), from, to, pieces_of(kinds), limit)
    else return :none_within_limit
  proof struts_add_up(steps, to, 0, steps.size)
  :found(steps.map(step => step.piece))
}

fn pieces_of(kinds: [Kind]) -> List<Piece> {
  claim every piece: Piece { result.has(piece) == kinds.has(piece.kind()) }
  claim are_in_order(result)

  var pieces = List<Piece>()
  for index in 0..kit.piece_count {
    invariant every piece: Piece {
      pieces.has(piece) == (piece.index() < index and kinds.has(piece.kind()))
    }

    next = kit.piece_at(index)
    if kinds.has(next.kind()) { pieces.push(next) }
  }

  pieces
}

// Tries each length in turn, so the first route that's found is a shortest one.
fn shortest(
  around: Obstacles,
  from: Point,
  to: Point,
  pieces: [Piece],
  limit: Limit,
) -> List<Step>? {
  proved require are_in_order(pieces)
  claim if result is some(steps) {
    steps.size <= limit and is_route(around, from, to, pieces, steps)
  }

  claim every other: List<Step> {
    if 1 <= other.size <= limit and is_route(around, from, to, pieces, other) {
      result is some(steps)
        and (steps.size < other.size or (steps.size == other.size and is_preferred(steps, other)))
    }
  }

  for count in 1..limit + 1 {
    return Task { around, from, to, pieces, count }.best() else continue
  }

  none
}

fn Task.best(self) -> List<Step>? {
  proved require are_in_order(@pieces)
  claim if result is some(steps) { @wants([], steps) }
  claim every other: List<Step> {
    if @wants([], other) { result is some(steps) and is_preferred(steps, other) }
  }

  var front: List<Layer> = [only(@from)]
  prove every other: List<Step> {
    if @wants([], other) {
      @is_noted(front[0], 0, other) and total_size(other) <= kit.size_count * @count
    }
  }

  for done in 1..@count / 2 + 1 {
    invariant front.size == done and every at in 0..done { @is_complete(front[at], at, []) }

    layer = @layer_after(front[done - 1], done)
    if layer.is_empty() { return none }
    front.push(layer)
  }

  @best_after([], @from, front, kit.size_count * @count)
}

fn only(position: Vector) -> Layer {
  claim result.get(position) == 0
    and every other: Vector { result.has(other) == (other == position) }

  var layer = Layer()
  layer[position] = 0
  layer
}

// Returns the layer for `done` struts, from the one before it.
fn Task.layer_after(self, earlier: Layer, done: Int) -> Layer {
  proved require 1 <= done < @count, @is_complete(earlier, done - 1, [])
  claim @is_complete(result, done, [])

  var layer = Layer(), refused = Set<Vector>()
  for start, _ in earlier {
    invariant every steps: List<Step> {
      if @wants([], steps) and not _rest.has(joint(steps, @to, done - 1)) {
        layer.has(joint(steps, @to, done))
      }
    }

    @add_tips(edit layer, edit refused, start, done)
  }

  layer
}

// Adds the positions that are one strut after `start`. One that's refused is remembered, since many
// struts lead to it.
fn Task.add_tips(self, edit layer: Layer, edit refused: Set<Vector>, start: Vector, done: Int) {
  proved require 1 <= done < @count,
    @avoids(refused, done, []),
    every _, least in layer { least == 0 }
  claim @avoids(refused, done, []) and every _, least in layer { least == 0 }
  claim every position: Vector {
    if (old layer).has(position) { layer.has(position) }
  }

  claim every steps: List<Step> {
    if @wants([], steps) and joint(steps, @to, done - 1) == start {
      layer.has(joint(steps, @to, done))
    }
  }

  is_tried = done <= max_tried_ahead
  for at, piece in @pieces {
    invariant @avoids(refused, done, []) and every _, least in layer { least == 0 }

    invariant every steps: List<Step> {
      if @wants([], steps) and joint(steps, @to, done - 1) == start {
        layer.has(joint(steps, @to, done)) or @pieces[at..].has(steps[done - 1].piece)
      }
    }

    step = Step { start, piece }
    tip = step.tip()
    if layer.has(tip) or refused.has(tip) { continue }
    if not @may_reach_goal(tip, done) or (is_tried and not @allows_joint(tip, done)) {
      refused.add(tip)
    } else if not is_tried or @allows_after([], step) {
      layer[tip] = 0
    }
  }
}

// Returns the best route that begins with some struts, which lead to `start`, unless its weight is
// over the budget. It has to pass through as many layers as are known.
fn Task.best_after(self, begun: [Step], start: Vector, known: [Layer], budget: Int) -> List<Step>? {
  proved require are_in_order(@pieces), begun.size <= @count, @are_complete(known, begun)
  proved require is_route(@around, @from, start, @pieces, begun)
  proved require begun.size == 0 or @may_stop(start, begun.size)
  claim if result is some(steps) { @wants(begun, steps) and total_size(steps) <= budget }
  claim every other: List<Step> {
    if @wants(begun, other) and total_size(other) <= budget {
      result is some(steps) and is_preferred(steps, other)
    }
  }

  if begun.size == @count {
    return if weight(begun) <= budget { copy begun } else { none }
  }

  layers = @layers_after(begun, known)
  var best: List<Step>? = none, allowed = budget
  for at, piece in @pieces {
    invariant if best is some(steps) {
      @wants(begun, steps)
        and allowed == total_size(steps) - 1
        and allowed < budget
        and @pieces[..at].has(steps[begun.size].piece)
    } else {
      allowed == budget
    }

    spec before = best
    step = Step { start, piece }
    found = @best_by_way_of(begun, step, layers, allowed)
    if take found is some(steps) {
      // A later piece loses a tie.
      allowed = weight(steps) - 1
      best = steps
    }

    prove every other: List<Step> {
      if @wants(begun, other)
          and total_size(other) <= budget
          and not @pieces[at + 1..].has(other[begun.size].piece) {
        best is some(chosen) and is_preferred(chosen, other)
      }
    } by {
      @goes_on(begun, start, other)
      if other[begun.size].piece == piece
          and total_size(other) > allowed
          and best is some(chosen)
          and best == before {
        @earlier_piece_wins(begun, chosen, other)
      }
    }
  }

  best
}

// The same, for the routes that go on with one more strut.
fn Task.best_by_way_of(
  self,
  begun: [Step],
  next: Step,
  layers: [Layer],
  budget: Int,
) -> List<Step>? {
  proved require are_in_order(@pieces), begun.size < @count, @are_complete(layers, begun)
  proved require layers.size == @count + 1, @is_sound(layers[begun.size + 1], begun.size + 1)
  proved require is_route(@around, @from, next.start, @pieces, begun), @pieces.has(next.piece)
  proved require begun.size == 0 or @may_stop(next.start, begun.size)
  claim if result is some(steps) {
    @wants(begun, steps)
      and steps.size == @count
      and steps[begun.size] == next
      and total_size(steps) <= budget
  }

  claim every other: List<Step> {
    if @wants(begun, other) and other[begun.size] == next and total_size(other) <= budget {
      result is some(steps) and is_preferred(steps, other)
    }
  }

  tip = next.tip()
  prove every other: List<Step> {
    if @wants(begun, other) and other[begun.size] == next {
      layers[begun.size + 1].get(tip) is some(rest)
        and total_size(begun) + next.piece.size + rest <= total_size(other)
        and @may_follow(begun, next)
    }
  } by {
    @strut_of_route(begun, other, begun.size)
  }

  least = try layers[begun.size + 1].get(tip)
  if weight(begun) + next.piece.size + least > budget or not @allows_after(begun, next) {
    return none
  }

  longer = begun + [next]
  proof @one_strut_longer(begun, next, tip, longer)
  @best_after(longer, tip, layers, budget)
}

// Works back from the goal, with a route's first struts in the way too. Otherwise two ends whose
// only free holes clash would be found out only after trying each of millions of middles.
fn Task.layers_after(self, begun: [Step], known: [Layer]) -> List<Layer> {
  proved require begun.size < @count, @are_complete(known, begun)
  claim result.size == @count + 1 and @are_complete(result, begun)
  claim @is_sound(result[begun.size + 1], begun.size + 1)

  var layers = List.filled(@count + 1, Layer())
  layers[@count] = only(@to)
  for done in reverse begun.size + 1..@count {
    invariant layers.size == @count + 1 and @is_sound(layers[done], done)

    layers[done] = @layer_before(layers[done + 1], done, begun, known)
  }

  layers
}

// Returns the layer for `done` struts, from the one after it.
fn Task.layer_before(self, later: Layer, done: Int, begun: [Step], known: [Layer]) -> Layer {
  proved require begun.size < done < @count,
    @are_complete(known, begun),
    @is_complete(later, done + 1, begun)
  claim @is_complete(result, done, begun) and @is_sound(result, done)

  var layer = Layer(), refused = Set<Vector>()
  for tip, least in later {
    invariant every steps: List<Step> {
      if @wants(begun, steps) and not _rest.has(joint(steps, @to, done + 1)) {
        @is_noted(layer, done, steps)
      }
    }

    @add_starts(edit layer, edit refused, tip, least, done, begun, known)
  }

  layer
}

// Adds the positions that are one strut before `tip`, from where the rest weighs at least `least`.
fn Task.add_starts(
  self,
  edit layer: Layer,
  edit refused: Set<Vector>,
  tip: Vector,
  least: Int,
  done: Int,
  begun: [Step],
  known: [Layer],
) {
  proved require begun.size < done < @count, @are_complete(known, begun)
  proved require @avoids(refused, done, begun), @is_sound(layer, done)
  claim @avoids(refused, done, begun) and @is_sound(layer, done) and is_no_higher(layer, old layer)
  claim every steps: List<Step> {
    if @wants(begun, steps)
        and joint(steps, @to, done + 1) == tip
        and least <= total_size(steps[done + 1..]) {
      @is_noted(layer, done, steps)
    }
  }

  for at, piece in @pieces {
    invariant @avoids(refused, done, begun)
      and @is_sound(layer, done)
      and is_no_higher(layer, old layer)
    invariant every steps: List<Step> {
      if @wants(begun, steps)
          and joint(steps, @to, done + 1) == tip
          and least <= total_size(steps[done + 1..]) {
        @is_noted(layer, done, steps) or @pieces[at..].has(steps[done].piece)
      }
    }

    start = tip.minus(piece.vector())
    step = Step { start, piece }
    prove every steps: List<Step> {
      if @wants(begun, steps) {
        steps.size == @count
          and if joint(steps, @to, done + 1) == tip and steps[done].piece == piece {
            steps[done] == step
              and @may_follow(begun, step)
              and (done >= known.size or known[done].has(start))
              and total_size(steps[done..]) == piece.size + total_size(steps[done + 1..])
          }
      }
    } by {
      @strut_of_route(begun, steps, done)
      prove done >= known.size or @is_noted(known[done], done, steps)
    }

    if (done < known.size and not known[done].has(start)) or refused.has(start) { continue }
    if layer.get(start) is some(other) {
      if other <= piece.size + least { continue }
    } else if not @may_be_reached(start, done) or not @allows_joint(start, done) {
      refused.add(start)
      continue
    }

    if done + 2 == @count and not @allows_before_last(step) { continue }
    if @allows_after(begun, step) { layer[start] = piece.size + least }
  }
}

fn Task.allows_joint(self, position: Vector, done: Int) -> Bool {
  proved require 0 < done < @count
  claim result == is_joint_allowed(@around, position)
  claim result or @is_never_at(position, done)

  @around.allows_joint(position)
}

fn Task.allows_after(self, begun: [Step], next: Step) -> Bool {
  claim result == @may_follow(begun, next)

  for at, step in begun {
    invariant every earlier in 0..at { are_both_allowed(@around, begun[earlier], next) }

    if not @around.allows_both(step, next) { return false }
  }

  @around.allows_strut(next)
}

// Only one strut can finish a route, so a clash with it is known before the route's start is.
fn Task.allows_before_last(self, step: Step) -> Bool {
  proved require @count >= 2
  claim every steps: List<Step> {
    if @wants([], steps) and steps[@count - 2] == step { result }
  }

  tip = step.tip()
  last = Piece.spanning(@to.minus(tip))
  prove every steps: List<Step> {
    if @wants([], steps) and steps[@count - 2] == step {
      last is some(piece) and are_both_allowed(@around, step, Step { start: tip, piece })
    }
  } by {
    if last is some(piece) {
      kit.struts_differ(piece.index(), steps[@count - 1].piece.index())
    }
  }

  @around.allows_both(step, Step { start: tip, piece: last else return false })
}

fn Task.may_be_reached(self, position: Vector, done: Int) -> Bool {
  proved require 0 <= done <= @count
  claim result or @is_never_at(position, done)

  offset = position.minus(@from)
  prove every steps: List<Step> {
    if @wants([], steps) and joint(steps, @to, done) == position {
      not chains.is_out_of_reach(offset, done)
    }
  } by {
    @parts_are_in_reach([], steps, 0, done, offset)
  }

  may_span(offset, done)
}

fn Task.may_reach_goal(self, position: Vector, done: Int) -> Bool {
  proved require 0 <= done <= @count
  claim result or @is_never_at(position, done)

  offset = @to.minus(position)
  prove every steps: List<Step> {
    if @wants([], steps) and joint(steps, @to, done) == position {
      not chains.is_out_of_reach(offset, @count - done)
    }
  } by {
    @parts_are_in_reach([], steps, done, @count, offset)
  }

  may_span(offset, @count - done)
}

fn weight(steps: [Step]) -> Int {
  claim result == total_size(steps)

  steps.sum(step => step.piece.size)
}

fn may_span(vector: Vector, count: hull.Count) -> Bool {
  claim result or chains.is_out_of_reach(vector, count)

  hull.may_span_all(vector, count) and hull.obstacle(vector, count) is none
}
