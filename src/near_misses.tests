import random
import ./golden { Golden }
import ./helpers { point }
import ./sculpture { Sculpture }

test "the near misses are those that trying every pair finds" {
  center = point(each("0 0 0", "999999999990+999999999990phi -999999999990 -999999999990phi"))
  var rng = random.new(each(0..3)), model = Sculpture.new()
  for _ in 0..400 {
    parts = List.filled_by(3, _ => Golden(rng.below(7) - 3, rng.below(5) - 2))
    _ = model.place_ball(center.plus(Vector(parts[0], parts[1], parts[2])).to_point())
  }

  balls = model.balls()
  expected = balls.filter(
    ball => balls.any(other => other < ball and is_near(model.frame.sites, ball, other))
  )
  found = find(model.frame.sites, 400)
  expect expected.size > 3 and found.examples.map(miss => miss.ball) == expected
  expect found.examples.all(
    miss => miss.earlier < miss.ball and is_near(model.frame.sites, miss.ball, miss.earlier)
  )
  expect (find(model.frame.sites, 3).count, find(model.frame.sites, 3).examples.size)
    == (expected.size, 3)
}
