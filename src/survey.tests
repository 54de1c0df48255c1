import random
import ./helpers { add_seated, piece, point, thicket }
import ./kit { Piece }
import ./sculpture { Sculpture }
import ./space

fn next_survey(take earlier: Survey?, edit model: Sculpture) -> Survey {
  changes = model.take_news()
  refreshed(earlier, model.frame, changes)
}

// Compares a survey with the full listings, and with a network that's built afresh.
fn Survey.expect_true_of(edit self, model: Sculpture) {
  expect @crossings() == crossings.crossings(model.frame, example_count)
  expect @piercings() == crossings.piercings(model.frame, example_count)
  expect @near_misses(model.frame) == near_misses.find(model.frame.sites, example_count)

  var joints = Network(model.frame)
  misses = model.sorted_misses()
  expect @part_count(model.misses) == joints.part_count(model.misses)
  expect @paths_around(misses) == misses.map(strut => joints.path(strut.to, strut.from))
}

// Its struts are along few axes, so that they often cross and close loops.
fn edit_at_random(edit model: Sculpture, edit rng: random.Rng, axis_count: Int) {
  balls = model.balls()
  (ball, other) = (balls[rng.below(balls.size)], balls[rng.below(balls.size)])
  strut = Piece {
    size: 1 + rng.below(4),
    axis: rng.below(axis_count),
    is_backward: rng.below(2) == 0,
  }

  match rng.below(12) {
    0 if balls.size > 2 => model.remove_ball(ball)
    1 if rng.choice(model.struts()) is some(one) => _ = model.remove_struts(one.from, one.to)
    2 if ball != other => model.add_strut(Strut { from: ball, to: other, piece: strut })
    3 => _ = model.place_ball(model.point(ball).plus(point("2-phi 0 0")).to_point())
    else => _ = add_seated(edit model, model.point(ball), strut)
  }
}

test "a survey that's kept up to date stays true, through edits and undos" {
  set_time_limit(120s)
  var rng = random.new(each(0..4)), model = Sculpture.new(), marks = List<Size>()
  _ = model.place_ball(point(each("0 0 0", "999999990000 32760 -999999990000phi")))
  axis_count = each(2, 5)
  var found = next_survey(none, edit model)
  for _ in 0..60 {
    for _ in 0..rng.below(9) {
      if rng.below(5) == 0 and marks.pop() is some(mark) {
        model.rewind(mark)
      } else {
        marks.push(model.mark())
        edit_at_random(edit model, edit rng, axis_count)
      }
    }

    found = next_survey(found, edit model)
    found.expect_true_of(model)
  }
}

// It goes to the tip of a strut that's meant for it, or else beside another ball. That may be
// inside a strut, too near the ball, or 1024 away, which has the same rough position.
fn move_at_random(edit model: Sculpture, edit rng: random.Rng) {
  balls = model.balls()
  (ball, other) = (balls[rng.below(balls.size)], balls[rng.below(balls.size)])
  offsets = ["1 0 0", "-1 0 0", "0 1 0", "2 0 0", "0 -2 0", "2-phi 0 0", "0 -2+phi 0", "1024 0 0"]
  aimed = model.sorted_misses().filter(strut => strut.to == ball)
  place = if rng.below(2) == 0 and rng.choice(aimed) is some(strut) {
    model.tip(strut)
  } else {
    model.point(other).plus(point(offsets[rng.below(offsets.size)]))
  }

  model.move_ball(ball, place.to_point()) catch _ {}
}

test "a survey follows the balls as they move, whether it began from a check or from rows" {
  set_time_limit(120s)
  var rng = random.new(each(0..4)), model = Sculpture.new(), marks = List<Size>()
  _ = model.place_ball(point(each("0 0 0", "999999990000 32760 -999999990000phi")))
  for _ in 0..12 { edit_at_random(edit model, edit rng, 2) }
  var found: Survey? = none
  if each(false, true) { model.repeat_along(piece("b1+2").vector(), 3) }
  for _ in 0..40 {
    for _ in 0..rng.below(6) {
      if rng.below(4) == 0 and marks.pop() is some(mark) {
        model.rewind(mark)
        continue
      }

      marks.push(model.mark())
      if rng.below(3) == 0 {
        edit_at_random(edit model, edit rng, 2)
      } else {
        move_at_random(edit model, edit rng)
      }
    }

    var latest = next_survey(found, edit model)
    latest.expect_true_of(model)
    found = latest
  }
}

test "after many changes, a survey starts again" {
  var model = thicket(1, false), found = next_survey(none, edit model)
  model.rewind(9)
  found = next_survey(found, edit model)
  found.expect_true_of(model)
}

expect kit.pieces.all(piece => piece.vector().to_floats().length() < contacts.max_length)

test "a survey of rows of copies allows for the edits before, between and after them" {
  set_time_limit(120s)
  var rng = random.new(each(0..6)), model = Sculpture.new()
  _ = model.place_ball(space.origin)
  for _ in 0..12 { edit_at_random(edit model, edit rng, 5) }
  model.repeat_along(piece("b4+1").vector(), 8)
  if each(false, true) { edit_at_random(edit model, edit rng, 5) }
  mark = model.mark()
  model.repeat_along(piece("b4+2").vector(), 7)
  for _ in 0..8 { edit_at_random(edit model, edit rng, 5) }
  var found = next_survey(none, edit model)
  found.expect_true_of(model)

  model.rewind(mark)
  found = next_survey(found, edit model)
  found.expect_true_of(model)
}

test "a survey is true of any number of rows" {
  var model = Sculpture.new()
  _ = add_seated(edit model, point("-1 0 0"), piece("b2+1"))
  _ = add_seated(edit model, point("0 -1 0"), piece("b2+2"))
  for row in 0..each(4, 5, 9) {
    model.repeat_along(piece(["b1+1", "b1+2"][row % 2]).vector(), 2)
  }

  var found = next_survey(none, edit model)
  found.expect_true_of(model)
}
