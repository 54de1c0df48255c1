// Whether a sculpture's loops close.
//
// Every ball has one position. So if each strut spans exactly the difference between its balls,
// the struts around any loop add up to nothing, and there's no need to list the loops.
import ./kit { span_of }
import ./sculpture { Sculpture, Strut }
import ./snapshot
import ./space { Vector }

// `offset` leads from the strut's tip to the ball that it's meant to end in.
pub data Gap { strut: Strut, offset: Vector }

// A strut in a walk, which may be followed against the way that it points.
pub data Step { strut: Strut, is_backward: Bool }

// A vector's six integers, so that the claims here don't depend on the code's vector arithmetic.
pub type Component = x_ones | x_phis | y_ones | y_phis | z_ones | z_phis

spec fn part_of(vector: Vector, part: Component) -> Int {
  match part {
    :x_ones => vector.x.ones
    :x_phis => vector.x.phis
    :y_ones => vector.y.ones
    :y_phis => vector.y.phis
    :z_ones => vector.z.ones
    :z_phis => vector.z.phis
  }
}

spec fn position(model: Sculpture, ball: Int, part: Component) -> Int {
  part_of(model.points().at(ball), part)
}

spec fn shortfall(model: Sculpture, strut: Strut, part: Component) -> Int {
  position(model, strut.to, part)
    - position(model, strut.from, part)
    - part_of(span_of(strut.piece.index()), part)
}

spec fn lands(model: Sculpture, strut: Strut) -> Bool {
  every part: Component { shortfall(model, strut, part) == 0 }
}

// Whether every one of its struts lands.
pub spec fn is_closed(model: Sculpture) -> Bool {
  every strut: Strut {
    if model.holds(strut) { lands(model, strut) }
  }
}

spec fn is_listed(found: [Gap], strut: Strut) -> Bool { found.any(gap => gap.strut == strut) }

// Returns the struts that miss their balls.
pub fn gaps(model: Sculpture) -> List<Gap> {
  // Each gap is a real one, and is exact.
  claim every gap in result { model.holds(gap.strut) and gap.offset != space.origin }
  claim every gap in result {
    every part: Component {
      part_of(gap.offset, part) == shortfall(model, gap.strut, part)
    }
  }

  // None of the sculpture's struts is left out, though only those on record as missing are tried.
  claim every strut: Strut {
    if model.holds(strut) { lands(model, strut) or is_listed(result, strut) }
  }

  claim result.is_empty() == is_closed(model)

  var found = List<Gap>()
  struts = model.sorted_misses()
  for at, strut in struts {
    invariant every done in struts[..at] { lands(model, done) or is_listed(found, done) }
    invariant every gap in found { model.holds(gap.strut) and not lands(model, gap.strut) }

    offset = model.point(strut.to).minus(model.tip(strut))
    proof lands_by_parts(model, strut)
    if offset != space.origin { found.push(Gap { strut, offset }) }
  }

  prove every strut: Strut { lands(model, strut) == snapshot.lands(model.points(), strut) } by {
    lands_by_parts(model, strut)
  }

  prove found.is_empty() or not is_closed(model) by {
    if found.first() is some(gap) { prove model.holds(gap.strut) }
  }

  found
}

proof fn lands_by_parts(model: Sculpture, strut: Strut) {
  claim lands(model, strut) == snapshot.lands(model.points(), strut)
}

spec fn start(step: Step) -> Int {
  if step.is_backward { step.strut.to } else { step.strut.from }
}

spec fn end(step: Step) -> Int {
  if step.is_backward { step.strut.from } else { step.strut.to }
}

spec fn travel(step: Step, part: Component) -> Int {
  forward = part_of(span_of(step.strut.piece.index()), part)
  if step.is_backward { -forward } else { forward }
}

spec fn is_walk(steps: [Step]) -> Bool {
  steps.size > 0 and every i in 1..steps.size { end(steps[i - 1]) == start(steps[i]) }
}

spec fn is_loop(model: Sculpture, steps: [Step]) -> Bool {
  is_walk(steps)
    and end(steps[steps.size - 1]) == start(steps[0])
    and every step in steps { model.holds(step.strut) }
}

// Whether the struts around each of the sculpture's loops add up to exactly zero.
pub spec fn all_loops_close(model: Sculpture) -> Bool {
  every steps: List<Step> {
    every part: Component {
      if is_loop(model, steps) { steps.sum(step => travel(step, part)) == 0 }
    }
  }
}

pub proof fn every_loop_closes(model: Sculpture) {
  claim if is_closed(model) { all_loops_close(model) }

  prove every steps: List<Step> {
    every part: Component {
      if is_closed(model) and is_loop(model, steps) { steps.sum(step => travel(step, part)) == 0 }
    }
  } by {
    walk_spans_its_ends(model, steps, part)
  }
}

proof fn walk_spans_its_ends(model: Sculpture, steps: [Step], part: Component) {
  require is_walk(steps), every step in steps { shortfall(model, step.strut, part) == 0 }
  claim steps.sum(step => travel(step, part))
    == position(model, end(steps[steps.size - 1]), part) - position(model, start(steps[0]), part)

  if steps.size > 1 { walk_spans_its_ends(model, steps[..steps.size - 1], part) }
}
