// Divides space into cubes, so that things which touch can be found in a cube that they share.
import vectors { Vec3 }

const cell_size = 1.3

// It's far more than any rounding error in a position that's within a few struts of the origin.
pub const slack = 1e-6

pub type Cell = [Int; 3]

// A part of a line, whose start is 0 and whose end is 1.
data Stretch { low: F64 = 0.0, high: F64 = 1.0 }

// One coordinate of a line, which is thickened by a margin.
data Course { start: F64, change: F64, margin: F64 }

pub fn cell_at(position: Vec3<F64>) -> Cell {
  [layer_at(position.x), layer_at(position.y), layer_at(position.z)]
}

// Returns every cell that has a point within a margin of a line, and a few others.
pub fn cells_along(start: Vec3<F64>, end: Vec3<F64>, margin: F64) -> List<Cell> {
  reach = margin + slack
  xs = Course { start: start.x, change: end.x - start.x, margin: reach }
  ys = Course { start: start.y, change: end.y - start.y, margin: reach }
  zs = Course { start: start.z, change: end.z - start.z, margin: reach }

  var cells = List<Cell>()
  (first_x, last_x) = xs.layers(Stretch {})
  for x in first_x..=last_x {
    in_x = xs.inside(x, Stretch {})
    (first_y, last_y) = ys.layers(in_x)
    for y in first_y..=last_y {
      (first_z, last_z) = zs.layers(ys.inside(y, in_x))
      for z in first_z..=last_z { cells.push([x, y, z]) }
    }
  }

  cells
}

// The origin is in the middle of its cell.
fn layer_at(coordinate: F64) -> Int {
  (coordinate / cell_size + 0.5).floor().to_int() else panic("a coordinate is far less than an Int")
}

// The first and last layers of cells that a stretch reaches.
fn Course.layers(self, stretch: Stretch) -> (Int, Int) {
  (a, b) = (@start + stretch.low * @change, @start + stretch.high * @change)
  (layer_at(min(a, b) - @margin), layer_at(max(a, b) + @margin))
}

// The part of a stretch that reaches one of those layers.
fn Course.inside(self, layer: Int, stretch: Stretch) -> Stretch {
  if @change.abs() < slack { return stretch }
  (middle, reach) = (F64(layer) * cell_size - @start, cell_size / 2.0 + @margin)
  (a, b) = ((middle - reach) / @change, (middle + reach) / @change)
  Stretch { low: max(stretch.low, min(a, b)), high: min(stretch.high, max(a, b)) }
}
