import random
import ./helpers { point }
import ./golden

fn scattered(edit rng: random.Rng, center: Vector) -> Vector {
  var parts = [0; 6]
  for i, size in [7, 5, 7, 5, 7, 5] { parts[i] = rng.below(size) - size / 2 }
  center.plus(Vector.of_parts(parts))
}

fn expect_same_as_listing(crowding: Crowding, balls: Sites, places: Spots) {
  listed = near_misses.find(balls, balls.end())
  expect crowding.count == listed.count and listed.count > 3
  expect crowding.examples(balls, places, balls.end()) == listed.examples
}

test "the count of near misses matches their full list, as balls come and go" {
  center = point(each("0 0 0", "999999999990+999999999990phi -999999999990 -999999999990phi"))
  var rng = random.new(each(0..2)), balls = Sites()
  for _ in 0..600 { _ = balls.place(scattered(edit rng, center)) }
  var crowding = Crowding(balls), places = Spots(balls)
  expect_same_as_listing(crowding, balls, places)

  for _ in 0..100 {
    removed = 1 + rng.below(balls.end() - 1)
    if balls.has(removed) { balls.remove(removed) }
    crowding.update(balls, places, removed, balls.point(removed))
    added = balls.place(scattered(edit rng, center))
    places.set(added, balls.point(added))
    crowding.update(balls, places, added, balls.point(added))
  }

  expect_same_as_listing(crowding, balls, places)
}

test "a cell may have many rows of balls" {
  var balls = Sites()
  for n in 1..200 {
    whole = (F64(n) * golden.phi_as_float).floor().to_int_clamped(0, 999)
    _ = balls.place(Vector.of_parts([-whole, n, n % 2, 0, 0, 0]))
  }

  expect_same_as_listing(Crowding(balls), balls, Spots(balls))
}
