// What a route is, and which is best, for the claims about the search.
part of route

// The claims take these three tests as given. They're compared with the warnings in
// obstacles.tests.
spec fn is_joint_allowed(around: Obstacles, point: Vector) -> Bool {
  opaque
  if around.allows_joint(point) returns is_allowed { is_allowed }
}

spec fn is_strut_allowed(around: Obstacles, step: Step) -> Bool {
  opaque
  if around.allows_strut(step) returns is_allowed { is_allowed }
}

spec fn are_both_allowed(around: Obstacles, earlier: Step, later: Step) -> Bool {
  opaque
  if around.allows_both(earlier, later) returns is_allowed { is_allowed }
}

// Where a chain is after some of its struts.
spec fn joint(steps: [Step], end: Vector, done: Int) -> Vector {
  if 0 <= done < steps.size { steps[done].start } else { end }
}

spec fn lands_at(step: Step, tip: Vector) -> Bool {
  is_shifted(step.start, kit.span_of(step.piece.index()), 1, tip)
}

// Whether some struts lead exactly from one point to the other, using only certain pieces, with
// nothing in their way.
spec fn is_route(
  around: Obstacles,
  from: Vector,
  to: Vector,
  pieces: [Piece],
  steps: [Step],
) -> Bool {
  opaque
  joint(steps, to, 0) == from and every at in 0..steps.size {
    lands_at(steps[at], joint(steps, to, at + 1))
      and pieces.has(steps[at].piece)
      and (at == 0 or is_joint_allowed(around, steps[at].start))
      and is_strut_allowed(around, steps[at])
      and every earlier in 0..at { are_both_allowed(around, steps[earlier], steps[at]) }
  }
}

spec fn total_size(steps: [Step]) -> Int { steps.sum(step => step.piece.size) }

// Whether a route would be taken before another with as many struts, or is that route.
spec fn is_preferred(own: [Step], other: [Step]) -> Bool {
  opaque
  total_size(own) < total_size(other)
    or (total_size(own) == total_size(other) and every at in 0..min(own.size, other.size) {
      if every earlier in 0..at { own[earlier] == other[earlier] } {
        own[at].piece.index() <= other[at].piece.index()
      }
    })
}

spec fn are_in_order(pieces: [Piece]) -> Bool {
  opaque
  every later in 0..pieces.size {
    every earlier in 0..later { pieces[earlier].index() < pieces[later].index() }
  }
}

// Whether a route is one that the task is for, and begins with some struts.
spec fn Task.wants(self, begun: [Step], steps: [Step]) -> Bool {
  steps.size == @count
    and is_route(@around, @from, @to, @pieces, steps)
    and begun.size <= steps.size
    and every at in 0..begun.size { steps[at] == begun[at] }
}

// Whether a layer has a route's position, with no more than the weight of the rest of that route.
spec fn Task.is_noted(self, layer: Layer, done: Int, steps: [Step]) -> Bool {
  0 <= done <= steps.size
    and layer.get(joint(steps, @to, done)) is some(least)
    and least <= total_size(steps[done..])
}

// The same, for every route that begins with some struts.
spec fn Task.is_complete(self, layer: Layer, done: Int, begun: [Step]) -> Bool {
  every steps: List<Step> {
    if @wants(begun, steps) { @is_noted(layer, done, steps) }
  }
}

// The layers for the struts that have been chosen no longer matter.
spec fn Task.are_complete(self, layers: [Layer], begun: [Step]) -> Bool {
  every done in begun.size + 1..layers.size { @is_complete(layers[done], done, begun) }
}

// Whether a route may be at a position after some struts.
spec fn Task.may_stop(self, position: Vector, done: Int) -> Bool {
  if done == @count { position == @to } else { is_joint_allowed(@around, position) }
}

spec fn Task.is_sound(self, layer: Layer, done: Int) -> Bool {
  every position: Vector {
    if layer.has(position) { @may_stop(position, done) }
  }
}

spec fn Task.is_never_at(self, position: Vector, done: Int) -> Bool {
  every steps: List<Step> {
    if @wants([], steps) { joint(steps, @to, done) != position }
  }
}

spec fn Task.avoids(self, positions: Set<Vector>, done: Int, begun: [Step]) -> Bool {
  every steps: List<Step> {
    if @wants(begun, steps) { not positions.has(joint(steps, @to, done)) }
  }
}

spec fn Task.may_follow(self, begun: [Step], next: Step) -> Bool {
  is_strut_allowed(@around, next) and every step in begun { are_both_allowed(@around, step, next) }
}

spec fn is_no_higher(layer: Layer, before: Layer) -> Bool {
  every position: Vector {
    if before.get(position) is some(bound) { layer.get(position) is some(least) and least <= bound }
  }
}

proof fn Task.goes_on(self, begun: [Step], start: Vector, steps: [Step]) {
  require @wants(begun, steps), begun.size < @count, is_route(@around, @from, start, @pieces, begun)
  claim steps.size == @count and steps[begun.size].start == start
  claim total_size(steps) == total_size(begun) + total_size(steps[begun.size..])

  @strut_of_route(begun, steps, max(begun.size - 1, 0))
}

proof fn Task.earlier_piece_wins(self, begun: [Step], own: [Step], other: [Step]) {
  require @wants(begun, own), @wants(begun, other), begun.size < @count
  require total_size(own) <= total_size(other),
    own[begun.size].piece.index() < other[begun.size].piece.index()
  claim is_preferred(own, other)
}

proof fn Task.one_strut_longer(self, begun: [Step], next: Step, tip: Vector, longer: [Step]) {
  require longer == begun + [next],
    begun.size < @count,
    is_route(@around, @from, next.start, @pieces, begun)
  require lands_at(next, tip), @pieces.has(next.piece), @may_follow(begun, next)
  require begun.size == 0 or is_joint_allowed(@around, next.start)
  claim is_route(@around, @from, tip, @pieces, longer)
  claim every steps: List<Step> {
    @wants(longer, steps) == (@wants(begun, steps) and steps[begun.size] == next)
  }
}

// What's known of one strut of a route.
proof fn Task.strut_of_route(self, begun: [Step], steps: [Step], at: Int) {
  require @wants(begun, steps), 0 <= at < @count
  claim steps.size == @count and joint(steps, @to, 0) == @from
  claim lands_at(steps[at], joint(steps, @to, at + 1)) and @pieces.has(steps[at].piece)
  claim is_strut_allowed(@around, steps[at])
  claim at == 0 or is_joint_allowed(@around, steps[at].start)
  claim at < begun.size or every step in begun { are_both_allowed(@around, step, steps[at]) }
  claim at == 0 or are_both_allowed(@around, steps[at - 1], steps[at])
  claim total_size(steps[at..]) == steps[at].piece.size + total_size(steps[at + 1..])
  claim total_size(steps[at + 1..]) >= 0
}

proof fn struts_add_up(steps: [Step], end: Vector, first: Int, last: Int) {
  require 0 <= first <= last <= steps.size
  require every at in 0..steps.size { lands_at(steps[at], joint(steps, end, at + 1)) }
  claim every part in 0..6 {
    joint(steps, end, first).parts()[part]
        + chains.total(steps[first..last].map(step => step.piece), part)
      == joint(steps, end, last).parts()[part]
  }

  decreases last - first

  if first < last { struts_add_up(steps, end, first + 1, last) }
}

// The hull never rules out a part of a route.
proof fn Task.parts_are_in_reach(
  self,
  begun: [Step],
  steps: [Step],
  first: Int,
  last: Int,
  offset: Vector,
) {
  require @wants(begun, steps), 0 <= first <= last <= @count
  claim if is_shifted(joint(steps, @to, first), offset, 1, joint(steps, @to, last)) {
    not chains.is_out_of_reach(offset, last - first)
  }

  struts_add_up(steps, @to, first, last)
}
