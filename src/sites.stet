// Where each ball is, and which ball is at a point.
import masks
import parallel
import ./golden { Golden }
import ./sculpture { Ball }
import ./space { Vector }

// A point's six integers, modulo 2^16.
pub type Low = [i16; 6]

// Fewer balls than this aren't worth sharing between cores.
pub const job_size = 16_384

const min_index_bits = 4

// Each list has an item for each number, starting with an unused 0. A removed ball keeps its point.
pub type Sites {
  pub readonly lows: List<Low> = [[0; 6]],
  highs: List<[i32; 6]> = [],  // The rest of each integer. It's empty until some ball needs it.
  pub readonly is_present: List<Bool> = [false],
  pub readonly count: Size = 0,

  // A hash table with linear probing, which is built when it's first needed. A slot has a ball's
  // number in its low `index_bits`, and above them the bits of its hash that didn't pick the slot.
  slots: List<u32> = [],
  index_bits: Int where min_index_bits <= it <= 32 = min_index_bits,
}

pub fn Sites.new() -> Sites { Sites {} }

// The number that the next new ball will get.
pub fn Sites.end(self) -> Size { @lows.size }

// Whether every point's integers fit in 16 bits.
pub fn Sites.are_lows_exact(self) -> Bool { @highs.is_empty() }

pub fn Sites.has(self, number: Int) -> Bool { @is_present.get(number) == true }

pub inline fn Sites.point(self, ball: Int) -> Vector {
  low = @lows[ball]
  var parts = [0; 6]
  for i in 0..6 { parts[i] = low[i] }
  if not @highs.is_empty() {
    for i in 0..6 { parts[i] += Int(@highs[ball][i]) * 65_536 }
  }

  Vector.of_parts(parts)
}

// Calls `visit` on each ball, in order.
pub inline fn Sites.each<E>(self, visit: fn(Ball) fails E) {
  for ball in 1..@end() {
    if @is_present[ball] { visit(ball) }
  }
}

// Calls `job` on ranges of the numbers, on all cores, and returns the results in order.
pub inline fn Sites.map_ranges<T>(self, job: pure fn(Ball, Int) -> T) -> List<T> {
  parallel.filled_by((@end() - 1).ceil_div(job_size), index => {
    job(1 + index * job_size, min(1 + (index + 1) * job_size, @end()))
  })
}

// Returns the ball at this point, which is a new one unless one is exactly there already.
pub fn Sites.place(edit self, point: Vector) -> Ball {
  @prepare_index()
  hash = hash_of(point)
  at = @probe(hash, point)
  if @slots[at] != 0 { return ball_in(@slots[at], @index_bits) }

  ball = @end()
  @slots[at] = slot_for(hash, ball, @index_bits)
  @push(point, true)
  ball
}

pub fn Sites.find(edit self, point: Vector) -> Ball? {
  @prepare_index()
  Ball.of(ball_in(@slots[@probe(hash_of(point), point)], @index_bits))
}

// The least and the most that each of a point's integers is, among the balls.
pub fn Sites.bounds(self) -> ([Int; 6], [Int; 6]) {
  var least = [space.max_part; 6], most = [-space.max_part; 6]
  @each(ball => {
    for i, part in @point(ball).parts() {
      (least[i], most[i]) = (min(least[i], part), max(most[i], part))
    }
  })

  (least, most)
}

// Adds copies of the last `period` balls, each one step on from the copy before. None of those can
// have been removed, and no new ball can be at another's point.
pub fn Sites.continue_row(edit self, period: Size, step: Vector, copies: Size) {
  @drop_index()
  (first, added) = (@end(), period * copies)
  shift = step.scaled(Golden(copies, 0))
  var fits_low = @highs.is_empty()
  for ball in first - period..first {
    if not is_low(@point(ball).plus(shift)) { fits_low = false }
  }

  if not fits_low {
    for ball in first..first + added { @push(@point(ball - period).plus(step), true) }
    return
  }

  // Each core fills its own part of a new list, which has room for the next few edits too.
  low_step = low_of(step)
  var lows = List.filled(first + added + added / 64, [i16(0); 6])
  lows.truncate(first + added)
  lows[..first].copy_from(@lows)
  lows[first..].parallel_chunks(job_size, (start, edit part) => {
    var source = start % period, steps = start / period + 1
    for edit low in part {
      original = @lows[first - period + source]
      for i in 0..6 { low[i] = i16(original[i] + steps * low_step[i]) }
      source += 1
      if source == period { (source, steps) = (0, steps + 1) }
    }
  })

  @lows = lows
  @is_present.reserve(added + added / 64)
  @is_present.grow_by(added, true)
  @count += added
}

// Adds a ball without asking whether one is there, so `are_distinct` has to be called afterward.
pub inline fn Sites.push_unindexed(edit self, point: Vector) {
  require @slots.is_empty()

  @push(point, true)
}

// The same, for all of the other's numbers.
pub fn Sites.append(edit self, other: Sites) {
  require @slots.is_empty()

  if not @highs.is_empty() or not other.highs.is_empty() {
    @highs.grow_to(@end(), [0; 6])
    if not other.highs.is_empty() { @highs.extend(other.highs[1..]) }
    @highs.grow_to(@end() + other.end() - 1, [0; 6])
  }

  @lows.extend(other.lows[1..])
  @is_present.extend(other.is_present[1..])
  @count += other.count
}

pub fn Sites.are_distinct(edit self) -> Bool {
  are_distinct = @build_index()
  @drop_index()
  are_distinct
}

pub fn Sites.reserve(edit self, more: Size) {
  @lows.reserve(more)
  @is_present.reserve(more)
}

// Uses up the next number, as a ball that was placed and then removed would.
pub fn Sites.skip_number(edit self) { @push(space.origin, false) }

inline fn Sites.push(edit self, point: Vector, is_present: Bool) {
  parts = point.parts()
  low = low_of(point)
  if not @highs.is_empty() or not is_low(point) {
    var high = [i32(0); 6]
    for i in 0..6 { high[i] = i32((parts[i] - low[i]) / 65_536) }
    @highs.grow_to(@end(), [0; 6])
    @highs.push(high)
  }

  @lows.push(low)
  @is_present.push(is_present)
  @count += Int(is_present)
}

pub fn Sites.remove(edit self, ball: Ball) {
  require @has(ball)

  if not @slots.is_empty() { @unindex(ball) }
  @is_present[ball] = false
  @count -= 1
}

// Puts a removed ball back. No other can be at its point.
pub fn Sites.restore(edit self, ball: Ball) {
  require ball < @end(), not @has(ball)

  if not @slots.is_empty() { @index(ball) }
  @is_present[ball] = true
  @count += 1
}

// Forgets the numbers from `end` on, which can then be used again.
pub fn Sites.truncate(edit self, end: Ball) {
  if @end() - end > end { @drop_index() }
  for ball in end..@end() {
    if @has(ball) { @remove(ball) }
  }

  @lows.truncate(end)
  @highs.truncate(end)
  @is_present.truncate(end)
}

// Frees the index's memory until it's needed again.
pub fn Sites.drop_index(edit self) { @slots = [] }

pub fn Sites.without_index(self) -> Sites {
  Sites { lows: @lows, highs: @highs, is_present: @is_present, count: @count }
}

inline fn Sites.prepare_index(edit self) {
  if 4 * @end() > 3 * @slots.size { _ = @build_index() }
}

pub inline fn low_of(point: Vector) -> Low {
  var low = [i16(0); 6]
  for i, part in point.parts() { low[i] = i16.wrap(part) }
  low
}

inline fn is_low(point: Vector) -> Bool {
  var spread = 0
  for part in point.parts() { spread |= part + 32_768 }
  0 <= spread < 65_536
}

inline fn hash_of(point: Vector) -> u32 {
  sum = u64.wrap(point.x.ones) *% 0x9e37_79b9_7f4a_7c15
    +% u64.wrap(point.x.phis) *% 0xc2b2_ae3d_27d4_eb4f
    +% u64.wrap(point.y.ones) *% 0x1656_67b1_9e37_79f9
    +% u64.wrap(point.y.phis) *% 0xd6e8_feb8_6659_fd93
    +% u64.wrap(point.z.ones) *% 0xa076_1d64_78bd_642f
    +% u64.wrap(point.z.phis) *% 0xe703_7ed1_a0b4_28db
  u32(((sum ^ (sum >> 29)) *% 0xbf58_476d_1ce4_e5b9) >> 32)
}

inline fn home_of(hash: u32, bits: Int) -> Int { Int(hash) >> (32 - bits) }

inline fn slot_for(hash: u32, ball: Int, bits: Int) -> u32 {
  u32.wrap(u64(hash) <<% bits) | u32(ball)
}

inline fn ball_in(slot: u32, bits: Int) -> Int { Int(slot) & ((1 << bits) - 1) }

inline fn is_tagged(slot: u32, hash: u32, bits: Int) -> Bool {
  Int(slot ^ slot_for(hash, 0, bits)) >> bits == 0
}

// Returns the slot of the ball at a point, or else the empty slot where it would go.
inline fn Sites.probe(self, hash: u32, point: Vector) -> Int {
  var at = home_of(hash, @index_bits)
  loop {
    slot = @slots[at]
    if slot == 0 { return at }
    if is_tagged(slot, hash, @index_bits) and @point(ball_in(slot, @index_bits)) == point {
      return at
    }

    at = (at + 1) & (@slots.size - 1)
  }
}

// Returns false if another ball is at its point.
fn Sites.index(edit self, ball: Ball) -> ignorable Bool {
  point = @point(ball)
  hash = hash_of(point)
  at = @probe(hash, point)
  if @slots[at] != 0 { return false }
  @slots[at] = slot_for(hash, ball, @index_bits)
  true
}

// Later slots move back into the hole, unless that would put them before their homes.
fn Sites.unindex(edit self, ball: Ball) {
  mask = @slots.size - 1
  var hole = @probe(hash_of(@point(ball)), @point(ball)), at = (hole + 1) & mask
  while @slots[at] != 0 {
    home = home_of(hash_of(@point(ball_in(@slots[at], @index_bits))), @index_bits)
    if (at - home) & mask >= (at - hole) & mask {
      @slots[hole] = @slots[at]
      hole = at
    }

    at = (at + 1) & mask
  }

  @slots[hole] = 0
}

// Returns false if two balls share a point.
fn Sites.build_index(edit self) -> Bool {
  @drop_index()
  bits = max(min_index_bits, u64(@end() + 3 * @end() / 4 + 1).bit_width())
  var hashes = List.filled(@end().round_up(64), u32(0)), slots = List.filled(1 << bits, u32(0))
  hashes[..@end()].parallel_chunks(job_size, (first, edit part) => {
    for i, edit hash in part { hash = hash_of(@point(first + i)) }
  })

  shares = if @end() > job_size { 4 } else { 1 }
  bounds = List.filled_by(shares + 1, share => share * slots.size / shares)
  left_over = parallel.map_parts(edit slots, bounds, (share, edit part) => {
    fill_share(edit part, bounds[share], bits, hashes, @is_present)
  })

  (@slots, @index_bits) = (slots, bits)
  var is_distinct = true
  for ball in left_over.flatten() {
    if not @index(ball) { is_distinct = false }
  }

  is_distinct
}

// Indexes the balls whose homes are in one part of the table, which begins at `start`. Returns any
// that would run off its end, or that may be at another's point.
simd fn fill_share(
  edit slots: [u32],
  start: Size,
  bits: Int,
  hashes: [u32],
  is_present: [Bool],
) -> List<Ball> {
  var left_over = List<Ball>(), batch = [u32(0); 256]
  for first in 0..hashes.size by batch.size {
    var size = 0
    for block in first..min(first + batch.size, hashes.size) by 64 {
      var own = homes_within(hashes[block..block + 64], bits, start, slots.size)
      while own != 0 {
        ball = block + own.trailing_zeros()
        slots.prefetch(home_of(hashes[ball], bits) - start)
        batch[size] = u32(ball)
        size += Int(is_present.get(ball) == true)
        own &= own - 1
      }
    }

    for ball in batch[..size] {
      hash = hashes[ball]
      var at = home_of(hash, bits) - start
      while at < slots.size and slots[at] != 0 and not is_tagged(slots[at], hash, bits) { at += 1 }
      if slots.get(at) == 0 { slots[at] = slot_for(hash, ball, bits) } else { left_over.push(ball) }
    }
  }

  left_over
}

inline fn homes_within(hashes: [u32], bits: Int, start: Size, size: Size) -> u64 {
  require hashes.size == 64

  (lowest, highest) = (u32(start << (32 - bits)), u32(((start + size) << (32 - bits)) - 1))
  masks.bitmask_x64(k => (lowest <= hashes[k]) & (hashes[k] <= highest))
}
