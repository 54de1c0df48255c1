// Counts the crossings in rows of copies of a small tile, by looking only at the tile.
//
// If one of the tile's struts crosses another that has been moved by some steps, then so does every
// pair of their copies that are those steps apart. So each such offset is found once, and its pairs
// are counted with a bit for each copy.
import parallel
import ./census { ClashCounts }
import ./frame { Frame }
import ./golden { Golden }
import ./kit { AxisIndex }
import ./space { Vector }

// The work grows with the square of the tile's balls and struts, and with the offsets.
const max_members = 4096
const max_offsets = 20_000

// Counting in the copies themselves takes about as long, for each ball, as this many steps here.
const max_steps_per_ball = 4096.0

// `range` is the most steps that can separate two copies that touch.
pub data RangedRow { step: Vector, copies: Size, range: Size }

// A bit for each copy of the tile. A row's bits are followed by its range of spare ones, so that an
// offset which leads out of the row leads to no copy.
type Copies = List<u64>

// A ball or a strut of the tile. Where copies overlap, it's in `copies` only for the first.
data Member { start: Vector, end: Vector, copies: Copies }

// The offsets are in order, and each has a choice of steps for each row, the first changing
// fastest.
type Tile {
  rows: List<RangedRow>,
  shifts: List<Int>,  // How many bits each offset moves a copy by.
  balls: List<Member>,
  struts: List<List<Member>>,  // By axis.
}

// The `Golden.rank`s of a vector's dot products with three directions.
data Measures { depth: i128, x: i128, y: i128 }

// A member's measures. Its depth is the same from end to end.
data Bounds { depth: i128, low_x: i128, high_x: i128, low_y: i128, high_y: i128 }

// It's in few of the planes that struts lie in. That matters only for speed.
const skew = Vector(Golden(1, 0), Golden(3, 0), Golden(2, 5))

// Returns none if it would be quicker to count in the copies themselves, which have `balls` in all.
pub fn count(frame: Frame, rows: [RangedRow], balls: Size) -> ClashCounts? {
  var offsets = 1, bits = 1.0
  for row in rows {
    offsets *= 2 * row.range + 1
    bits *= F64(row.copies + 1 + row.range)
    if offsets > max_offsets { return none }
  }

  members = frame.sites.count() + frame.links.size
  if members > min(max_members, 200 * offsets) { return none }

  // At each offset, a member may be tried against every other, and have all of its bits shifted.
  steps = F64(members * offsets) * (F64(members) + bits / 64.0)
  if steps > max_steps_per_ball * F64(balls) { return none }

  tile = Tile(frame, rows)
  jobs = if frame.links.size < 100 { 1 } else { kit.axis_count }
  census.sum(parallel.filled_by(jobs, job => {
    var counts = ClashCounts {}
    for first in job..kit.axis_count by jobs {
      counts.add_piercings(first, tile.count_piercings(first))
      for second in first + 1..kit.axis_count {
        counts.add_crossings(first, second, tile.count_crossings(first, second))
      }
    }

    counts
  }))
}

// Lists `zero` plus each choice of steps, in the order of the offsets.
inline fn each_offset<T: Plain>(rows: [RangedRow], zero: T, add: fn(T, Int, Int) -> T) -> List<T> {
  var sums: List<T> = [zero]
  for index, row in rows {
    earlier = replace(edit sums, [])
    sums.reserve(earlier.size * (2 * row.range + 1))
    for steps in -row.range..=row.range {
      for sum in earlier { sums.push(add(sum, index, steps)) }
    }
  }

  sums
}

fn Tile.new(frame: Frame, rows: [RangedRow]) -> Tile {
  var strides: List<Int> = [1], places: List<Int> = [0]
  for index, row in rows {
    strides.push(strides[index] * (row.copies + 1 + row.range))
    places = List
      .filled_by(row.copies + 1, steps => places.map(place => place + steps * strides[index]))
      .flatten()
  }

  var all: Copies = List.filled(strides[rows.size].ceil_div(64), 0)
  for place in places { all[place >> 6] |= u64(1) << (place & 63) }
  shifts = each_offset(rows, 0, (shift, index, steps) => shift + steps * strides[index])
  moves = each_offset(rows, Vector { ..space.origin }, (move, index, steps) => {
    move.plus(rows[index].step.scaled(Golden(steps, 0)))
  })

  // A ball that an offset takes to another ball was placed already, by the copy that's that offset
  // before. These are those offsets' shifts, with the other balls.
  var placed = copy frame.sites, twins = List.filled(frame.sites.end(), List<(Int, Int)>())
  frame.sites.each(ball => {
    for index in shifts.size / 2 + 1..shifts.size {
      twin = placed.find(frame.sites.point(ball).plus(moves[index])) else continue
      twins[ball].push((shifts[index], twin))
    }
  })

  var balls = List<Member>(), struts = List.filled(kit.axis_count, List<Member>())
  frame.sites.each(ball => {
    point = frame.sites.point(ball)
    balls.push(Member {
      start: point,
      end: point,
      copies: without(all, twins[ball].map(twin => twin.0)),
    })
  })

  frame.each_link((from, to) => {
    repeats = twins[from].filter_map(((shift, first)) => {
      (_, second) = try twins[to].first_where(twin => twin.0 == shift)
      if frame.has_link(first, second) { shift } else { none }
    })

    (start, end) = (frame.sites.point(from), frame.sites.point(to))
    struts[frame.strut(from, to).piece.axis].push(Member {
      start,
      end,
      copies: without(all, repeats),
    })
  })

  Tile { rows: copy rows, shifts, balls, struts }
}

// Returns the 64 bits that begin at any place.
inline fn bits_at(copies: [u64], place: Int) -> u64 {
  (low, high) = (copies.get(place >> 6) else 0, copies.get((place >> 6) + 1) else 0)
  (low >> (place & 63)) | ((high <<% 1) <<% (63 - (place & 63)))
}

// Leaves out each copy that's one of the shifts after another.
fn without(all: [u64], shifts: [Int]) -> Copies {
  var copies = copy all
  for shift in shifts {
    for index, edit word in copies { word &= ~bits_at(all, 64 * index - shift) }
  }

  copies
}

simd fn count_pairs(first: [u64], second: [u64], shift: Int) -> Int {
  var count = 0
  for index, word in first {
    count += (word & bits_at(second, 64 * index + shift)).count_ones()
  }

  count
}

fn Tile.count_crossings(self, first: AxisIndex, second: AxisIndex) -> Int {
  (row, column) = (kit.axes[first].unit, kit.axes[second].unit)
  normal = row.cross(column)
  @count(
    @struts[first],
    @struts[second],
    [normal, column.cross(normal), normal.cross(row)],
    (a, b, move) => {
      (a.low_x < b.low_x + move.x)
        & (b.low_x + move.x < a.high_x)
        & (b.low_y + move.y < a.low_y)
        & (a.low_y < b.high_y + move.y)
    },
  )
}

fn Tile.count_piercings(self, axis: AxisIndex) -> Int {
  unit = kit.axes[axis].unit
  normal = unit.cross(skew)
  @count(@struts[axis], @balls, [normal, unit, normal.cross(unit)], (a, b, move) => {
    (a.low_y == b.low_y + move.y) & (a.low_x < b.low_x + move.x) & (b.low_x + move.x < a.high_x)
  })
}

// Counts the pairs of copies that are at the same depth, and that meet. The move is the second's.
inline fn Tile.count(
  self,
  firsts: [Member],
  seconds: [Member],
  directions: [Vector; 3],
  meet: fn(Bounds, Bounds, Measures) -> Bool,
) -> Int {
  if firsts.is_empty() or seconds.is_empty() { return 0 }
  steps = @rows.map(row => measure(row.step, directions))
  moves = each_offset(@rows, Measures { depth: 0, x: 0, y: 0 }, (sum, index, count) => Measures {
    depth: sum.depth + steps[index].depth * count,
    x: sum.x + steps[index].x * count,
    y: sum.y + steps[index].y * count,
  })

  // The moves are chained by a hash of their depths. Each link is one more than an index.
  bits = u64(moves.size).bit_width() + 3
  var heads = List.filled(1 << bits, u16(0)), links = List.filled(moves.size, u16(0))
  for index, move in moves {
    links[index] = replace(edit heads[bucket_of(move.depth, bits)], u16(index + 1))
  }

  var count = 0
  second_bounds = seconds.map(member => bounds_of(member, directions))
  for first in firsts {
    a = bounds_of(first, directions)
    for second, b in second_bounds {
      var link = Int(heads[bucket_of(a.depth - b.depth, bits)])
      while link != 0 {
        move = moves[link - 1]
        if move.depth == a.depth - b.depth and meet(a, b, move) {
          count += count_pairs(first.copies, seconds[second].copies, @shifts[link - 1])
        }

        link = links[link - 1]
      }
    }
  }

  count
}

inline fn bucket_of(depth: i128, bits: Int) -> Int {
  Int((u64.wrap(depth) *% 0x9e37_79b9_7f4a_7c15) >> (64 - bits))
}

fn measure(vector: Vector, directions: [Vector; 3]) -> Measures {
  [depth, x, y] = directions
  Measures { depth: vector.dot(depth).rank(), x: vector.dot(x).rank(), y: vector.dot(y).rank() }
}

fn bounds_of(member: Member, directions: [Vector; 3]) -> Bounds {
  (start, end) = (measure(member.start, directions), measure(member.end, directions))
  Bounds {
    depth: start.depth,
    low_x: min(start.x, end.x),
    high_x: max(start.x, end.x),
    low_y: min(start.y, end.y),
    high_y: max(start.y, end.y),
  }
}
