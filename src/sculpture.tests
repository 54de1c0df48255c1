import random
import ./helpers { Edit, add_seated, apply, built, contents, piece, point, tangle }

test "balls coincide only when they're exactly equal" {
  var model = Sculpture.new()
  expect model.place_ball(point("1 0 0")) == 1

  // This is about a trillionth away, and floats would put it in the same place.
  expect model.place_ball(point("591286729880-365435296162phi 0 0")) == 2
  expect model.place_ball(point("1 0 0")) == 1 and model.ball_count() == 2
}

test "a seated strut is the same from either end, and one that misses isn't" {
  var model = Sculpture.new()
  _ = add_seated(edit model, space.origin, piece("b1+1"))
  expect not model.add_strut(Strut { from: 2, to: 1, piece: piece("b1-1") })
  expect model.add_strut(Strut { from: 1, to: 2, piece: piece("b2+1") })
  expect model.add_strut(Strut { from: 2, to: 1, piece: piece("b2-1") })
  expect model.remove_struts(2, 1) == 3 and model.strut_count() == 0
}

test "a removed ball takes its struts and its name, and its number isn't used again" {
  var model = Sculpture.new()
  _ = add_seated(edit model, space.origin, piece("b1+1"))
  model.rename(2, "tip")
  model.remove_ball(2)
  expect model.strut_count() == 0 and model.ball_named("tip") is none and not model.has_ball(2)
  expect model.place_ball(point("2 0 0")) == 3
}

test "a name belongs to one ball" {
  var model = Sculpture.new()
  _ = add_seated(edit model, space.origin, piece("b1+1"))
  model.rename(1, "hub")
  expect model.rename(2, "hub") fails NameTaken { owner: 1, .. }
  model.rename(1, "base")
  model.rename(2, "hub")
  expect (model.label(1), model.label(2)) == ("base", "hub")
}

test "rewinding goes back through every earlier state" (steps: List<Edit>) {
  var model = Sculpture.new(), earlier = List<(Size, Text)>()
  for step in steps {
    earlier.push((model.mark(), contents(model)))
    apply(edit model, step)
  }

  for (mark, expected) in reverse earlier {
    model.rewind(mark)
    expect contents(model) == expected
  }
}

test "every strut has both of its balls" (steps: List<Edit>) {
  model = built(steps)
  expect model.struts().all(strut => model.has_ball(strut.from) and model.has_ball(strut.to))
}

test "no two balls share a point" (steps: List<Edit>) {
  model = built(steps)
  expect Set.of(model.balls().map(ball => model.point(ball))).size == model.ball_count()
}

// The plain move, which follows the rules for a move in README.md. It builds the whole sculpture
// again.
fn rebuilt_with_move(model: Sculpture, moved: Ball, place: Point) -> Sculpture {
  var rebuilt = Sculpture.new()
  for ball in model.balls() {
    _ = rebuilt.place_ball(if ball == moved { place } else { model.point(ball) })
    if model.name(ball) is some(name) { rebuilt.rename(ball, name) }
  }

  for strut in model.struts() {
    is_left_behind = strut.from == moved and model.is_seated(strut)
    turned = Strut { from: strut.to, to: strut.from, piece: strut.piece.reversed() }
    rebuilt.add_strut(if is_left_behind { turned } else { strut })
  }

  rebuilt
}

test "a move gives what building it all again would, and can be taken back" (seed: u32) {
  choices = ["b1+1", "b1-1", "b1+2", "b1-2"].map(name => piece(name))
  start = point(each("0 0 0", "32766 -999999990000 0"))
  var rng = random.new(Int(seed)), model = tangle(edit rng, start, choices, 16)
  model.rename(1, "first")
  (mark, original) = (model.mark(), contents(model))
  for _ in 0..10 {
    (ball, beside) = (1 + rng.below(model.ball_count()), 1 + rng.below(model.ball_count()))
    place = model.point(beside).plus(choices[rng.below(choices.size)].vector()).to_point()
    owner = model.balls().first_where(other => model.point(other) == place)
    expected = contents(if owner is none { rebuilt_with_move(model, ball, place) } else { model })
    if owner is some(other) and other != ball {
      expect model.move_ball(ball, place) fails PointTaken { owner: other, point: place }
    } else {
      model.move_ball(ball, place)
    }

    expect contents(model) == expected
    touching = model.struts().count(strut => strut.from == ball or strut.to == ball)
    expect model.struts_at(ball).size == touching
  }

  model.rewind(mark)
  expect contents(model) == original
}
