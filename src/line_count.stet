// Counts the balls that are inside the struts along one axis.
//
// The balls on each line that has a strut are numbered in the layout's order. A strut then runs
// through those whose numbers are between its ends'.
import ./kit { AxisIndex }
import ./layout { Layout }
import ./planes { Hashes }
import ./points { Low }

const batch_size = 256

// A line is where two planes meet.
data Line { first_plane: Int, second_plane: Int, balls: u32, is_used: Bool }

// It holds only lists that are used again for each axis.
pub type LineCounter {
  indexes: List<u32> = [],
  lines: List<Line> = [],  // A hash table with linear probing.
  numbers: List<u32> = [],
}

pub fn LineCounter.new() -> LineCounter { LineCounter {} }

pub fn LineCounter.count(edit self, sorted: Layout, axis: AxisIndex) -> Int {
  sorted.select(u32(1) << axis, edit @indexes)
  if @indexes.is_empty() { return 0 }

  through = planes.families_by_axis[axis]
  (first, second) = (planes.families[through[0]], planes.families[through[1]])
  weights = planes.line_hashes[axis]
  bits = u64(@indexes.size).bit_width() + 1
  @lines.clear()
  @lines.grow_to(1 << bits, Line { first_plane: 0, second_plane: 0, balls: 0, is_used: false })
  var wanted = Hashes()
  for at, index in @indexes {
    sorted.prefetch_after(@indexes, at)
    point = sorted.points[sorted.segments[index].low]
    var low = [i16(0); 6]
    for i in 0..6 { low[i] = i16.wrap(point[i]) }
    wanted.add(planes.hash_of(low, weights))
    (first_plane, second_plane) = (first.plane_of(point), second.plane_of(point))
    @lines[probe(@lines, bits, first_plane, second_plane)] = Line {
      first_plane,
      second_plane,
      balls: 0,
      is_used: true,
    }
  }

  @numbers.grow_to(sorted.points.size, 0)
  var hashes = [u16(0); batch_size], hits = [u32(0); batch_size], keys = [(0, 0); batch_size]
  for start in 0..sorted.points.size by batch_size {
    size = min(batch_size, sorted.points.size - start)
    hash_columns(sorted.columns, start, weights, edit hashes[..size])
    var hit_count = 0
    for at, hash in hashes[..size] {
      hits[hit_count] = u32(start + at)
      hit_count += Int(wanted.has(hash))
    }

    // A probe's branch is hard to predict, so what it needs is fetched beforehand.
    for at, place in hits[..hit_count] {
      point = sorted.points[place]
      keys[at] = (first.plane_of(point), second.plane_of(point))
      @lines.prefetch(home_of(bits, keys[at].0, keys[at].1))
    }

    for at, place in hits[..hit_count] {
      edit line = @lines[probe(@lines, bits, keys[at].0, keys[at].1)]
      @numbers[place] = line.balls
      line.balls += 1
    }
  }

  @indexes.sum(index => {
    segment = sorted.segments[index]
    Int(@numbers[segment.high]) - @numbers[segment.low] - 1
  })
}

inline fn home_of(bits: Int, first_plane: Int, second_plane: Int) -> Int {
  sum = u64.wrap(first_plane) *% 0x9e37_79b9_7f4a_7c15
    +% u64.wrap(second_plane) *% 0xc2b2_ae3d_27d4_eb4f
  Int(((sum ^ (sum >> 32)) *% 0xbf58_476d_1ce4_e5b9) >> (64 - bits))
}

// Returns the slot that a line is in, or else the unused one where it would go.
inline fn probe(lines: [Line], bits: Int, first_plane: Int, second_plane: Int) -> Int {
  var at = home_of(bits, first_plane, second_plane)
  while lines[at].is_used
      & ((lines[at].first_plane != first_plane) | (lines[at].second_plane != second_plane)) {
    at = (at + 1) & (lines.size - 1)
  }

  at
}

simd fn hash_columns(columns: [List<i16>; 6], start: Size, weights: Low, edit hashes: [u16]) {
  end = start + hashes.size
  (a, b, c) = (columns[0][start..end], columns[1][start..end], columns[2][start..end])
  (d, e, f) = (columns[3][start..end], columns[4][start..end], columns[5][start..end])
  for at in 0..hashes.size {
    hashes[at] = planes.hash_of([a[at], b[at], c[at], d[at], e[at], f[at]], weights)
  }
}
