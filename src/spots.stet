// Roughly where each ball is, in a form that can be scanned 32 balls at a time.
import masks
import parallel
import ./golden { Golden }
import ./sculpture { Ball }
import ./points
import ./sites { Sites }
import ./space { Vector }

// A rough position is in 64ths. The distance between two is within `error` of the true one.
pub const scale = 64
pub const error = 4

pub const lanes = 32

// It's phi times 2^60, which is close enough for any point's coordinates.
const scaled_phi = 1_865_466_180_814_546_881

// Each list has a coordinate for each ball's number, modulo 2^16, and then a row of spare items.
pub type Spots { columns: [List<i16>; 3] }

inline fn rough(number: Golden) -> Int {
  scale * number.ones + Int((i128(number.phis) * scaled_phi) >> 54)
}

pub inline fn rough_position(point: Vector) -> [Int; 3] {
  [rough(point.x), rough(point.y), rough(point.z)]
}

pub fn Spots.new(balls: Sites) -> Spots {
  var xs = column_for(balls), ys = column_for(balls), zs = column_for(balls)
  parallel.each_index(balls.end().ceil_div(points.job_size), job => {
    edit x = xs.chunk_up_to(job, points.job_size)
    edit y = ys.chunk_up_to(job, points.job_size)
    edit z = zs.chunk_up_to(job, points.job_size)
    for at in 0..min(points.job_size, balls.end() - job * points.job_size) {
      position = rough_position(balls.point(job * points.job_size + at))
      (x[at], y[at], z[at]) = (i16.wrap(position[0]), i16.wrap(position[1]), i16.wrap(position[2]))
    }
  })

  Spots { columns: [xs, ys, zs] }
}

fn column_for(balls: Sites) -> List<i16> { List.filled(balls.end() + 32 * lanes, i16(0)) }

pub fn Spots.set(edit self, ball: Ball, point: Vector) {
  for i, coordinate in rough_position(point) {
    @columns[i].grow_to(ball + lanes, 0)
    @columns[i][ball] = i16.wrap(coordinate)
  }
}

// A box in rough positions, modulo 2^16.
pub type Region { low: [i16; 3], sizes: [u16; 3] }

// It has everything that's within a margin of the line between two nearby points.
pub fn Region.new(first: Vector, second: Vector, margin: F64) -> Region {
  (a, b) = (rough_position(first), rough_position(second))
  reach = (margin * F64(scale)).ceil().to_int_clamped(0, 1000) + error
  var low = [i16(0); 3], sizes = [u16(0); 3]
  for i in 0..3 {
    low[i] = i16.wrap(min(a[i], b[i]) - reach)
    sizes[i] = u16((a[i] - b[i]).abs() + 2 * reach)
  }

  Region { low, sizes }
}

// It's false only if the line between two nearby balls misses the box.
pub inline fn Spots.may_touch(self, box: Region, first: Int, second: Int) -> Bool {
  var overlaps = true
  for i in 0..3 {
    (a, b) = (@columns[i][first] -% box.low[i], @columns[i][second] -% box.low[i])
    overlaps &= (max(a, b) >= 0) & (Int(min(a, b)) <= box.sizes[i])
  }

  overlaps
}

// Returns the numbers below `end` of all the balls in a box, in order. It may add a few others,
// including those of removed balls.
pub fn Spots.inside(self, box: Region, end: Size) -> List<u32> {
  var found = scan(@columns, box.low, box.sizes, min(end, @columns[0].size - lanes + 1))
  while found.last() is some(number) and number >= end { _ = found.pop() }
  found
}

simd fn scan(columns: [List<i16>; 3], low: [i16; 3], sizes: [u16; 3], end: Size) -> List<u32> {
  var found = List<u32>()
  size = end.round_up(lanes)
  (xs, ys, zs) = (columns[0][..size], columns[1][..size], columns[2][..size])
  for start in 0..size by lanes {
    (x, y, z) = (xs[start..start + lanes], ys[start..start + lanes], zs[start..start + lanes])
    var inside = masks.bitmask_x32(k => {
      (u16.wrap(x[k] -% low[0]) <= sizes[0])
        & (u16.wrap(y[k] -% low[1]) <= sizes[1])
        & (u16.wrap(z[k] -% low[2]) <= sizes[2])
    })

    while inside != 0 {
      found.push(u32(start + inside.trailing_zeros()))
      inside &= inside - 1
    }
  }

  found
}
