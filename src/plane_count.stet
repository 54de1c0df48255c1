// Counts the crossings in one family of planes.
//
// The struts are dealt into buckets by a hash of their planes, which keeps them in the layout's
// order. Each is then tried against those after it in its bucket that begin before it ends.
import ./census { ClashCounts }
import ./float_crossing { Stick }
import ./kit
import ./layout { Layout }
import ./planes { Axes, Family }

// If a family takes more rounds than this for each strut, sorting its planes would be quicker.
const max_rounds_per_strut = 100

const lanes = 8

// The buckets are tried in batches of about this many struts, which stay in the cache.
const batch_size = 256

// A strut in its plane. `x` and `y` are where it begins, and `tag` is 256 times its plane's sum
// plus its piece.
data Flat { x: F64, y: F64, tag: Int, low: u32, high: u32 }

// Some whole buckets, with a list for each field. After them come items that are in no bucket.
type Batch {
  size: Size = 0,
  xs: List<F64> = [],  // This and the next are twice the strut's middle.
  ys: List<F64> = [],
  dxs: List<F64> = [],
  dys: List<F64> = [],
  planes: List<Int> = [],
  begins: List<Int> = [],  // This and the next are its bucket, and then its place in the layout.
  ends: List<Int> = [],
  axes: List<u64> = [],  // Its axis, as a set.
}

// It holds only lists that are used again for each family.
pub type PlaneCounter {
  indexes: List<u32> = [],
  flats: List<Flat> = [],
  buckets: List<u32> = [],
  bucket_axes: List<Axes> = [],
  bucket_places: List<u32> = [],
  order: List<u32> = [],
  batch: Batch = Batch {},
}

pub fn PlaneCounter.new() -> PlaneCounter { PlaneCounter {} }

// Returns none if the planes are too crowded for this method.
pub fn PlaneCounter.count(edit self, sorted: Layout, family: Family) -> ClashCounts? {
  sorted.select(family.axes, edit @indexes)
  @flatten(sorted, family)
  @deal()

  var counts = ClashCounts {}, rounds_left = max_rounds_per_strut * @order.size, first = 0
  while first < @order.size {
    var end = min(first + batch_size, @order.size)
    while end < @order.size and @buckets[@order[end]] == @buckets[@order[end - 1]] { end += 1 }
    @batch.fill(@order[first..end], @flats, @buckets, family)
    rounds_left = @batch.count(edit counts, rounds_left)
    if rounds_left < 0 { return none }
    first = end
  }

  counts
}

fn PlaneCounter.flatten(edit self, sorted: Layout, family: Family) {
  @flats.clear()
  @flats.reserve(@indexes.size)
  for at, index in @indexes {
    sorted.prefetch_after(@indexes, at)
    segment = sorted.segments[index]
    point = sorted.points[segment.low]
    @flats.push(Flat {
      x: float_crossing.position_of(point, family.across),
      y: float_crossing.position_of(point, family.along),
      tag: 256 * family.plane_of(point) + segment.piece,
      low: segment.low,
      high: segment.high,
    })
  }
}

// Puts the flats in order of their buckets, leaving out each bucket that has only one axis.
fn PlaneCounter.deal(edit self) {
  bits = u64(@flats.size).bit_width() + 1
  @bucket_axes.clear()
  @bucket_axes.grow_to(1 << bits, 0)
  @buckets.grow_to(@flats.size, 0)
  for index, flat in @flats {
    plane = u64.wrap(flat.tag >> 8) *% 0x9e37_79b9_7f4a_7c15
    bucket = Int(((plane ^ (plane >> 32)) *% 0xbf58_476d_1ce4_e5b9) >> (64 - bits))
    @buckets[index] = u32(bucket)
    @bucket_axes[bucket] |= u32(1) << kit.axis_of(u8.wrap(flat.tag))
  }

  var kept = 0
  for index in 0..@flats.size {
    axes = @bucket_axes[@buckets[index]]
    @indexes[kept] = u32(index)
    kept += Int(axes & (axes -% 1) != 0)
  }

  // Fewer buckets will do for the rest, since sharing one only costs time.
  shift = bits - u64(kept).bit_width()
  @bucket_places.clear()
  @bucket_places.grow_to((1 << (bits - shift)) + 1, 0)
  for index in @indexes[..kept] {
    @buckets[index] >>= shift
    @bucket_places[Int(@buckets[index]) + 1] += 1
  }

  var total: u32 = 0
  for edit place in @bucket_places {
    total += place
    place = total
  }

  @order.grow_to(kept, 0)
  @order.truncate(kept)
  for index in @indexes[..kept] {
    edit place = @bucket_places[@buckets[index]]
    @order[place] = index
    place += 1
  }
}

fn Batch.fill(edit self, order: [u32], flats: [Flat], buckets: [u32], family: Family) {
  @size = order.size
  room = @size + 2 * lanes
  if room > @xs.size {
    @xs.grow_to(room, 0.0)
    @ys.grow_to(room, 0.0)
    @dxs.grow_to(room, 0.0)
    @dys.grow_to(room, 0.0)
    @planes.grow_to(room, 0)
    @begins.grow_to(room, 0)
    @ends.grow_to(room, 0)
    @axes.grow_to(room, 0)
  }

  for at, index in order {
    flat = flats[index]
    piece = u8.wrap(flat.tag)
    dx = float_crossing.step_of(piece, family.across)
    dy = float_crossing.step_of(piece, family.along)
    @xs[at] = float_crossing.middle_of(flat.x, dx)
    @ys[at] = float_crossing.middle_of(flat.y, dy)
    @dxs[at] = dx
    @dys[at] = dy
    @planes[at] = flat.tag >> 8
    @begins[at] = (Int(buckets[index]) << 32) + flat.low
    @ends[at] = (Int(buckets[index]) << 32) + flat.high
    @axes[at] = u64(1) << kit.axis_of(piece)
  }

  @begins[@size..room].fill(Int.max_value())
  @ends[@size..room].fill(0)
}

inline fn row_at<T: Plain>(list: [T], at: Size) -> [T; lanes] {
  require at + lanes <= list.size

  var row = [list[at]; lanes]
  for k in 0..lanes { row[k] = list[at + k] }
  row
}

// Tries a row of struts against the row that's one further on, then two, and so on. Returns how
// many of those rounds are left, and gives up if there are too few.
simd fn Batch.count(self, edit counts: ClashCounts, max_rounds: Int) -> Int {
  room = @size + 2 * lanes
  (xs, ys, dxs, dys) = (@xs[..room], @ys[..room], @dxs[..room], @dys[..room])
  (sums, begins, ends, axes) = (@planes[..room], @begins[..room], @ends[..room], @axes[..room])
  var rounds_left = max_rounds
  for first in 0..@size by lanes {
    (x, y, dx, dy) = (row_at(xs, first), row_at(ys, first), row_at(dxs, first), row_at(dys, first))
    (plane, end) = (row_at(sums, first), row_at(ends, first))
    var crossings = [u64(0); lanes], crossed_by = [u64(0); lanes], other = first + 1
    while other < room - lanes {
      var is_any_near = false
      for k in 0..lanes { is_any_near |= begins[other + k] < end[k] }
      if not is_any_near { break }

      for k in 0..lanes {
        at = other + k
        own = Stick { x: x[k], y: y[k], dx: dx[k], dy: dy[k] }
        later = Stick { x: xs[at], y: ys[at], dx: dxs[at], dy: dys[at] }
        is_crossed =
          (begins[at] < end[k]) & (sums[at] == plane[k]) & float_crossing.do_cross(own, later)
        crossings[k] = if is_crossed { crossings[k] +% 1 } else { crossings[k] }
        crossed_by[k] |= if is_crossed { axes[at] } else { 0 }
      }

      other += 1
    }

    for k in 0..min(lanes, @size - first) {
      counts.crossings += Int(crossings[k])
      counts.crossed_by[axes[first + k].trailing_zeros()] |= u32(crossed_by[k])
    }

    rounds_left -= other - first
    if rounds_left < 0 { break }
  }

  rounds_left
}
