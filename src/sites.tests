import random

// Few points, so that they're often used again. Some are the same modulo 2^16.
fn any_point(edit rng: random.Rng, is_far: Bool) -> Vector {
  far = if is_far { [0, 65_536, -32_769, space.max_part - 9][rng.below(4)] } else { 0 }
  Vector.of_parts([rng.below(5), 0, far, rng.below(5) - 2, 0, -rng.below(5)])
}

test "sites agree with a plain list of points" {
  var rng = random.new(each(0..4)), sites = Sites(), plain: List<Vector?> = [none]
  for round in 0..1500 {
    ball = 1 + rng.below(plain.size)
    match rng.below(48) {
      0 => sites.drop_index()
      1 => {
        end = if rng.below(8) == 0 { ball } else { max(1, plain.size - 2) }
        sites.truncate(end)
        plain.truncate(end)
      }
      2..=12 if sites.has(ball) => {
        sites.remove(ball)
        plain[ball] = none
      }
      13..=20 if ball < plain.size and not plain.has(sites.point(ball)) => {
        sites.restore(ball)
        plain[ball] = sites.point(ball)
      }
      21..=28 if sites.has(ball) => {
        point = any_point(edit rng, round > 500)
        if plain.has(point) { continue }
        left = sites.point(ball)
        sites.move(ball, point)
        plain[ball] = point
        expect sites.find(point) == ball and sites.find(left) is none
      }
      else => {
        point = any_point(edit rng, round > 500)
        plain.push_unique(point)
        expect sites.place(point) == plain.find(point)
      }
    }
  }

  expect plain == List.filled_by(sites.end(), n => if sites.has(n) { sites.point(n) } else { none })
  expect sites.count() == plain.count(slot => slot is not none)
}

test "a ball can be the first to go beyond 16 bits by moving there" {
  (near, far) = (Vector.of_parts([-1, 2, 0, 0, 0, 0]), Vector.of_parts([65_535, 2, 0, 0, 0, 0]))
  var sites = Sites()
  for point in [near, space.origin] { _ = sites.place(point) }
  sites.move(2, far)
  expect (sites.point(1), sites.point(2), sites.find(far)) == (near, far, 2)
  sites.move(2, space.origin)
  expect (sites.point(2), sites.find(far)) == (space.origin, none)
}

test "an index that's built in shares finds every ball, and any two that share a point" {
  var placed = Points()
  for n in 1..=2 * job_size {
    placed.push(Vector.of_parts([n % 200, n / 200, 0, 0, 0, 0]), true)
  }

  var sites = Sites.of(placed) else panic("they're all different")
  for ball in 1..placed.end() { expect sites.find(placed.point(ball)) == ball }

  expect are_distinct(placed)

  placed.push(placed.point(77), true)
  expect Sites.of(placed) is none
}
