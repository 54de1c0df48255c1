import random
import ./helpers { add_seated, piece, point, tangle, warning_count }
import ./sculpture { Sculpture }

fn step(start: Str, name: Str) -> Step { Step { start: point(start), piece: piece(name) } }

fn is_harmless(model: Sculpture, steps: [Step]) -> Bool {
  var built = copy model
  for next in steps {
    if Point.of(next.tip()) is none { return false }
    _ = add_seated(edit built, next.start.to_point(), next.piece)
  }

  built.strut_count() == model.strut_count() + steps.size
    and warning_count(built) == warning_count(model)
}

// The last two starts are at the edge of space, and near the origin with very large parts.
test "a chain is allowed just if it's new and adds no warning" (seed: u32) {
  set_time_limit(120s)
  start = point(each("0 0 0", "999999999996 0 0", "591286729879-365435296162phi 0 0"))
  var rng = random.new(Int(seed))
  axes = List.filled_by(4, _ => rng.below(kit.axis_count))
  choices = kit.pieces.filter(strut => strut.axis == 0 or axes.has(strut.axis))
  model = tangle(edit rng, start, choices, 14)
  for _ in 0..30 {
    from = model.point(1 + rng.below(model.ball_count()))
    var steps = List<Step>(), joints: List<Vector> = [from]
    for _ in 0..=rng.below(4) {
      steps.push(Step { start: joints[steps.size], piece: choices[rng.below(choices.size)] })

      joints.push(steps[steps.size - 1].tip())
    }

    to = Point.of(joints[steps.size]) else continue
    around = Obstacles(model.frame, from, to, steps.size)
    var is_allowed = true
    for at, next in steps {
      is_allowed &= around.allows_joint(next.tip()) and around.allows_strut(next)
      is_allowed &= steps[..at].all(earlier => around.allows_both(earlier, next))
    }

    expect is_allowed == (Set.of(joints).size == joints.size and is_harmless(model, steps))
  }
}

test "a warning that's there already is in nobody's way" {
  var model = Sculpture.new()
  _ = add_seated(edit model, point("-1 0 0"), piece("b4+1"))
  for place in ["0 0 0", "2 0 0", "2 2-phi 0"] { _ = model.place_ball(point(place)) }
  around = Obstacles(model.frame, point("0 0 0"), point("2 0 0"), 6)
  expect around.allows_joint(point("2 0 0")) and not around.allows_joint(point("4 0 0"))
  expect around.allows_strut(step("0 0 0", "b1+1"))
  expect around.allows_both(step("2 0 -2", "b1+3"), step("2 2-phi 2", "b1-3"))
  expect not around.allows_both(step("2 0 2", "b1+3"), step("2 2-phi 6", "b1-3"))
}

test "a route's own struts mustn't cross or double back" {
  model = Sculpture.new()
  around = Obstacles(model.frame, point("0 0 0"), point("2 0 0"), 6)
  expect not around.allows_both(step("0 0 0", "b1+1"), step("1 -1 0", "b1+2"))
  expect not around.allows_both(step("0 0 0", "b2+1"), step("2phi 0 0", "b1-1"))
  expect not around.allows_both(step("0 0 0", "b1+1"), step("2 -1 0", "b1+2"))
  expect around.allows_both(step("0 0 0", "b1+1"), step("2 0 0", "b1+1"))
}

test "what only just touches the longest route is still in its way" {
  var model = Sculpture.new()
  _ = add_seated(edit model, point("1 -1 0"), piece("b4+2"))
  _ = model.place_ball(point("2+4phi 2-phi 0"))
  around = Obstacles(model.frame, point("0 0 0"), point("4+8phi 0 0"), 2)
  expect not around.allows_strut(step("0 0 0", "b4+1"))
  expect not around.allows_joint(point("2+4phi 0 0"))
}

test "something near is in the way however large its parts are" {
  tiny = "591286729879-365435296162phi"
  var model = Sculpture.new()
  _ = add_seated(edit model, point("{tiny} 1 0"), piece("b1+1"))
  _ = add_seated(edit model, point("0 3 {tiny}"), piece("b1+1"))
  around = Obstacles(model.frame, point("1 0 0"), point("1 4 0"), 6)
  expect not around.allows_strut(step("1 0 0", "b1+2"))
  expect around.allows_strut(step("1 2 0", "b1+2"))
  expect not around.allows_joint(point("1 1 0")) and around.allows_joint(point("1 3 0"))
  expect not around.allows_joint(point("0 3 0"))
}
