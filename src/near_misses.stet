// Finds balls that look like one joint, but aren't.
import ./findings { Findings, ListLimit }
import ./sculpture { Ball }
import ./sites { Sites }
import ./space { Vector }

// The shortest strut is about 1.73.
pub const near_distance = 0.5

// What's near a ball is in its own cell of a grid, or in the cells toward its nearest corner. That
// needs twice the distance, and the rest allows for rounding.
const cell_size = 1.25

pub data NearMiss { ball: Ball, earlier: Ball }

// Returns each ball that's near an earlier one, along with one such ball.
pub fn find(balls: Sites, max_examples: ListLimit) -> Findings<NearMiss> {
  var grid = Map<[Int; 3], List<Ball>>(), found = Findings<NearMiss> {}
  for ball in 1..balls.end() {
    if not balls.has(ball) { continue }
    position = balls.point(ball).to_floats()
    (xs, ys, zs) = (cells(position.x), cells(position.y), cells(position.z))
    for corner in 0..8 {
      neighbors = grid.get([xs[corner & 1], ys[(corner >> 1) & 1], zs[corner >> 2]]) else continue

      // In a tight cluster, the latest ball in the same cell is likely to do.
      earlier = neighbors.last_where(other => is_near(balls, ball, other)) else continue
      found.count += 1
      if found.examples.size < max_examples { found.examples.push(NearMiss { ball, earlier }) }
      break
    }

    grid.get_or_insert([xs[0], ys[0], zs[0]], []).push(ball)
  }

  found
}

// Returns the near miss that `find` gives for a ball, from some earlier balls that include all
// those near it.
pub fn choose(balls: Sites, ball: Ball, candidates: [Ball]) -> NearMiss {
  own = own_cell(balls.point(ball))
  earlier = candidates.filter(other => is_near(balls, ball, other)).min_by(other => {
    cell = own_cell(balls.point(other))
    (cell[2] != own[2], cell[1] != own[1], cell[0] != own[0], -other)
  }) else panic("it's near an earlier ball")

  NearMiss { ball, earlier }
}

pub fn is_near(balls: Sites, a: Ball, b: Ball) -> Bool {
  is_short(balls.point(a).minus(balls.point(b)))
}

pub fn is_short(offset: Vector) -> Bool { offset.to_floats().length() < near_distance }

fn own_cell(point: Vector) -> [Int; 3] {
  position = point.to_floats()
  [cells(position.x)[0], cells(position.y)[0], cells(position.z)[0]]
}

// Returns the cell that a coordinate is in, and the nearer of the two beside it.
fn cells(coordinate: F64) -> [Int; 2] {
  scaled = coordinate / cell_size
  own = scaled.floor().to_int() else panic("a point's coordinates are far smaller than an Int")
  [own, if scaled - F64(own) < 0.5 { own - 1 } else { own + 1 }]
}
