// The search for a route, compared with one that lists every chain.
import random
import ./helpers { add_seated, piece, point, tangle, warning_count }
import ./kit { Color, Piece }
import ./sculpture { Sculpture }

// The plain search, which follows the rules for a route in README.md. It lists every chain between
// the two points, and takes the first that can be built without a new warning.
fn plain_route(
  model: Sculpture,
  from: Point,
  to: Point,
  limit: Int,
  kinds: [Kind],
) -> List<Piece>? {
  choices = kit.pieces.filter(strut => kinds.has(Kind { color: strut.color(), size: strut.size }))
  warnings = warning_count(model)
  for count in 1..=limit {
    chains = all_chains(to.minus(from), choices, count).sorted_by(chain => {
      (chain.sum(strut => strut.size), chain.map(strut => tie_order(strut)))
    })

    for chain in chains {
      built = with_chain(model, from, chain) else continue
      if built.strut_count() == model.strut_count() + count and warning_count(built) == warnings {
        return chain
      }
    }
  }

  none
}

fn tie_order(strut: Piece) -> (Int, Int, Int, Bool) {
  color = [Color.blue, :yellow, :red].find(strut.color()) else panic("there are three")
  (strut.size, color, kit.axes[strut.axis].number, strut.is_backward)
}

fn all_chains(offset: Vector, choices: [Piece], count: Int) -> List<List<Piece>> {
  backs = chains_by_sum(choices, count / 2)
  var chains = List<List<Piece>>()
  for sum, fronts in chains_by_sum(choices, count - count / 2) {
    for back in backs.get(offset.minus(sum)) else continue {
      for front in fronts { chains.push(front + back) }
    }
  }

  chains
}

fn chains_by_sum(choices: [Piece], count: Int) -> Map<Vector, List<List<Piece>>> {
  var chains = Map<Vector, List<List<Piece>>>()
  if count == 0 {
    chains[space.origin] = [[]]
    return chains
  }

  for sum, shorter in chains_by_sum(choices, count - 1) {
    for strut in choices {
      edit longer = chains.get_or_insert(sum.plus(strut.vector()), [])
      for chain in shorter { longer.push(chain + [strut]) }
    }
  }

  chains
}

fn with_chain(model: Sculpture, from: Point, chain: [Piece]) -> Sculpture? {
  var built = copy model, start = from
  for strut in chain {
    tip = try Point.of(start.plus(strut.vector()))
    _ = add_seated(edit built, start, strut)
    start = tip
  }

  built
}

// Compares the two searches in a tangle, and builds each route, so that it's in the next one's way.
fn compare(edit rng: random.Rng, kinds: [Kind], limit: Limit, rounds: Int) -> Set<Int> {
  choices = kit.pieces.filter(strut => kinds.has(strut.kind()))
  start = point(["0 0 0", "0 0 0", "999999999999 1000000000000phi 0"][rng.below(3)])
  var model = tangle(edit rng, start, choices, 12), lengths = Set<Int>()
  from = model.point(1 + rng.below(model.ball_count()))
  var far: Vector = from
  for _ in 0..=rng.below(limit) { far = far.plus(choices[rng.below(choices.size)].vector()) }
  to = Point.of(far) else return lengths
  if to == from { return lengths }
  _ = model.place_ball(to)
  for _ in 0..rounds {
    expected = plain_route(model, from, to, limit, kinds)
    lengths.add(expected?.size else 0)
    found = find(model.frame, from, to, limit, kinds)
    expect found == if expected is some(chain) { :found(chain) } else { :none_within_limit }
    model = with_chain(model, from, expected else break) else panic("it was built before")
  }

  lengths
}

test "a route is the one that the plain search finds, for any kinds" (seed: u32) {
  set_time_limit(120s)
  var rng = random.new(Int(seed))
  kinds = List.filled_by(1 + rng.below(5), _ => kit.kinds[rng.below(kit.kinds.size)])
  _ = compare(edit rng, kinds, 3, 8)
}

test "a route is the one that the plain search finds, at every length up to six" {
  set_time_limit(120s)
  reds = each([1, 2], [1, 4], [2, 2]).map(size => Kind { color: :red, size })
  var rng = random.new(1), lengths = Set<Int>()
  for _ in 0..12 { lengths.add_all(compare(edit rng, reds, 6, 14)) }
  expect lengths.has(0) and lengths.has(5) and lengths.has(6)
}

test "half of a blue strut has no route of any length, and the far corner none within the limit" {
  model = Sculpture.new()
  expect find(model.frame, space.origin, point("1 0 0"), 6, kit.kinds) == :impossible
  expect find(model.frame, point("1000000000000 0 0"), point("-1000000000000 0 0"), 6, kit.kinds)
    == :none_within_limit
}

test "a row of the longest struts is a route" {
  (count, strut) = (each(1..=6), piece(each("b4+1", "b4-9")))
  var model = Sculpture.new(), ball = model.place_ball(space.origin)
  for _ in 0..count { ball = add_seated(edit model, model.point(ball), strut) }
  expect find(Sculpture.new().frame, space.origin, model.point(ball), count, kit.kinds)
    == :found(List.filled(count, strut))
  expect find(model.frame, space.origin, model.point(ball), count, kit.kinds) == :none_within_limit
}
