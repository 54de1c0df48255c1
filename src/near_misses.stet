// Finds balls that look like one joint, but aren't.
import ./crossings { Findings }
import ./sculpture { Ball, Sculpture }

// The shortest strut is about 1.73.
const near_distance = 0.5

// What's near a ball is in its own cell of a grid, or in the cells toward its nearest corner. That
// needs twice the distance, and the rest allows for rounding.
const cell_size = 1.25

pub data NearMiss { ball: Ball, earlier: Ball }

// Returns each ball that's near an earlier one, along with one such ball.
pub fn find(model: Sculpture, max_examples: Int) -> Findings<NearMiss> {
  var grid = Map<[Int; 3], List<Ball>>(), found = Findings<NearMiss> {}
  for ball in model.balls() {
    position = model.point(ball).to_floats()
    (xs, ys, zs) = (cells(position.x), cells(position.y), cells(position.z))
    for corner in 0..8 {
      neighbors = grid.get([xs[corner & 1], ys[(corner >> 1) & 1], zs[corner >> 2]]) else continue

      // In a tight cluster, the latest ball in the same cell is likely to do.
      earlier = neighbors.last_where(other => is_near(model, ball, other)) else continue
      found.count += 1
      if found.examples.size < max_examples { found.examples.push(NearMiss { ball, earlier }) }
      break
    }

    grid.get_or_insert([xs[0], ys[0], zs[0]], []).push(ball)
  }

  found
}

fn is_near(model: Sculpture, a: Ball, b: Ball) -> Bool {
  model.point(a).minus(model.point(b)).to_floats().length() < near_distance
}

// Returns the cell that a coordinate is in, and the nearer of the two beside it.
fn cells(coordinate: F64) -> [Int; 2] {
  scaled = coordinate / cell_size
  own = scaled.floor().to_int() else panic("a point's coordinates are far smaller than an Int")
  [own, if scaled - F64(own) < 0.5 { own - 1 } else { own + 1 }]
}
