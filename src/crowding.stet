// Which balls are near an earlier one. These are the balls that `near_misses.find` lists, but this
// is quicker, and can be kept up to date.
import masks
import parallel
import ./near_misses { NearMiss }
import ./sculpture { Ball }
import ./sites { Sites }
import ./space { Vector }
import ./spots { Region, Spots, lanes }

// Two balls that are near each other are at most this far apart by their rough positions.
const reach = spots.scale / 2 + spots.error

// A cell of the grid is 2^7 rough units across.
const cell_bits = 7

pub type Crowding { is_crowded: List<Bool>, pub readonly count: Int }

// The balls in order of a hash of their cells, and by number within that. Each column has a spare
// row after them.
type Grid { starts: List<u32>, balls: List<u32>, columns: [List<i16>; 3] }

pub fn Crowding.new(balls: Sites) -> Crowding {
  grid = Grid(balls)
  found = parallel.map(grid.balls.chunks(4096).list(), batch => {
    batch.filter(ball => grid.has_earlier_near(balls, Int(ball)))
  })

  var is_crowded = List.filled(balls.end(), false)
  for batch in found {
    for ball in batch { is_crowded[ball] = true }
  }

  Crowding { is_crowded, count: found.sum(batch => batch.size) }
}

// Adds copies of the last `period` balls' findings.
pub fn Crowding.continue_row(edit self, period: Size, copies: Size) {
  block = copy @is_crowded.last_items(period)
  @is_crowded.reserve((copies + 1) * period)
  for _ in 0..copies { @is_crowded.extend(block) }
  @count += copies * block.count(is_crowded => is_crowded)
}

inline fn bucket_of(x: Int, y: Int, z: Int, size: Int) -> Int {
  mixed = u64.wrap(y) *% 0x9e37_79b9_7f4a_7c15 +% u64.wrap(z) *% 0xc2b2_ae3d_27d4_eb4f
  (Int(mixed >> 32) + x) & (size - 1)
}

fn Grid.new(balls: Sites) -> Grid {
  size = 1 << u64(balls.count()).bit_width()
  var starts = List.filled(size + 1, u32(0)), buckets = List.filled(balls.end(), u32(0))
  balls.each(ball => {
    [x, y, z] = spots.rough_position(balls.point(ball))
    buckets[ball] = u32(bucket_of(x >> cell_bits, y >> cell_bits, z >> cell_bits, size))
    starts[buckets[ball]] += 1
  })

  for bucket in 1..=size { starts[bucket] += starts[bucket - 1] }

  var order = List.filled(balls.count(), u32(0))
  var columns = [List.filled(balls.count() + lanes, i16(0)); 3]
  for ball in reverse 1..balls.end() {
    if not balls.has(ball) { continue }
    edit start = starts[buckets[ball]]
    start -= 1
    order[start] = u32(ball)
    for i, coordinate in spots.rough_position(balls.point(ball)) {
      columns[i][start] = i16.wrap(coordinate)
    }
  }

  Grid { starts, balls: order, columns }
}

simd fn Grid.has_earlier_near(self, balls: Sites, ball: Ball) -> Bool {
  position = spots.rough_position(balls.point(ball))
  own = [position[0] >> cell_bits, position[1] >> cell_bits, position[2] >> cell_bits]

  // A cell is more than twice the reach, so along each axis there's at most one other to try.
  var other = [0; 3], crossed = 0
  for i in 0..3 {
    other[i] = ((position[i] - reach) >> cell_bits) + ((position[i] + reach) >> cell_bits) - own[i]
    crossed |= Int(other[i] != own[i]) << i
  }

  var corner = 0
  loop {
    bucket = bucket_of(
      if corner & 1 == 0 { own[0] } else { other[0] },
      if corner & 2 == 0 { own[1] } else { other[1] },
      if corner & 4 == 0 { own[2] } else { other[2] },
      @starts.size - 1,
    )

    if @bucket_has_near(bucket, balls, ball, position) { return true }
    corner = (corner - crossed) & crossed  // The next subset of its bits.
    if corner == 0 { return false }
  }
}

inline fn Grid.bucket_has_near(
  self,
  bucket: Int,
  balls: Sites,
  ball: Ball,
  position: [Int; 3],
) -> Bool {
  first = Int(@starts[bucket])
  var end = Int(@starts[bucket + 1])
  if end - first > lanes {
    end = first + @balls[first..end].partition_point(other => other < ball)
  }

  // In a tight cluster, the latest balls are likely to do.
  while end > first {
    start = max(first, end - lanes)
    var close = @close_lanes(start, position) & u32((1 << (end - start)) - 1)
    while close != 0 {
      other = Int(@balls[start + close.trailing_zeros()])
      if other >= ball { break }
      if near_misses.is_near(balls, ball, other) { return true }
      close &= close - 1
    }

    end = start
  }

  false
}

inline fn Grid.close_lanes(self, start: Size, position: [Int; 3]) -> u32 {
  end = start + lanes
  (xs, ys, zs) = (@columns[0][start..end], @columns[1][start..end], @columns[2][start..end])
  (x, y, z) = (i16.wrap(position[0]), i16.wrap(position[1]), i16.wrap(position[2]))
  masks.bitmask_x32(
    k => square(xs[k] -% x) + square(ys[k] -% y) + square(zs[k] -% z) <= reach * reach
  )
}

// Any distance beyond the reach counts as just beyond it, so that its square fits.
inline fn square(distance: i16) -> i16 {
  capped = max(min(distance, reach + 1), -reach - 1)
  capped * capped
}

// Takes account of a ball that has been added at a point, or removed from it.
pub fn Crowding.update(edit self, balls: Sites, places: Spots, changed: Ball, point: Vector) {
  @is_crowded.grow_to(max(balls.end(), changed + 1), false)
  if not balls.has(changed) { @set(changed, false) }

  // Only the balls near it can be affected, and only by those near them.
  local = present(
    balls,
    places.inside(Region(point, point, 2.0 * near_misses.near_distance), balls.end()),
  )
  for index, ball in local {
    if ball < changed or not near_misses.is_short(balls.point(ball).minus(point)) { continue }
    @set(
      ball,
      local[..index].last_where(other => near_misses.is_near(balls, ball, other)) is not none,
    )
  }
}

fn Crowding.set(edit self, ball: Ball, is_crowded: Bool) {
  @count += Int(is_crowded) - Int(@is_crowded[ball])
  @is_crowded[ball] = is_crowded
}

fn present(balls: Sites, numbers: [u32]) -> List<Ball> {
  numbers.filter_map(number => if balls.has(number) { Ball.of(number) } else { none })
}

// Returns the first few of what `near_misses.find` would.
pub fn Crowding.examples(self, balls: Sites, places: Spots, max_examples: Int) -> List<NearMiss> {
  var examples = List<NearMiss>(), ball = 0
  while examples.size < min(max_examples, @count) {
    ball += 1 + (@is_crowded[ball + 1..].find(true) else panic("they were counted"))
    point = balls.point(ball)
    earlier = present(balls, places.inside(Region(point, point, near_misses.near_distance), ball))
    examples.push(near_misses.choose(balls, ball, earlier))
  }

  examples
}
