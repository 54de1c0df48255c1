// A hash table with linear probing, which finds the ball at a point.
//
// A ball that it finds is compared with the point, so the one thing that has to be kept true is
// that every ball is *filed*: it's in some slot, with no empty one between there and its home.
import masks
import parallel
import ./points { Points, job_size }
import ./space { Vector }

const min_bits = 4

type Bits = Int where min_bits <= it <= 32

// A slot has a ball's number in its low `bits`, and above them the bits of its hash that didn't
// pick the slot. There are no slots until it's built.
pub type Index { slots: List<u32> = [], bits: Bits = min_bits }
  claim @slots.size == 0 or @slots.size == 1 << @bits

pub fn Index.new() -> Index { Index {} }

// It has room for the numbers below this.
pub fn Index.size(self) -> Size { @slots.size }

// The proofs need to know little about the bits of a hash or a slot, so these hide them.
spec fn hashed(point: Vector) -> u32 {
  opaque
  sum = u64.wrap(point.x.ones) *% 0x9e37_79b9_7f4a_7c15
    +% u64.wrap(point.x.phis) *% 0xc2b2_ae3d_27d4_eb4f
    +% u64.wrap(point.y.ones) *% 0x1656_67b1_9e37_79f9
    +% u64.wrap(point.y.phis) *% 0xd6e8_feb8_6659_fd93
    +% u64.wrap(point.z.ones) *% 0xa076_1d64_78bd_642f
    +% u64.wrap(point.z.phis) *% 0xe703_7ed1_a0b4_28db
  u32.wrap(((sum ^ (sum >> 29)) *% 0xbf58_476d_1ce4_e5b9) >> 32)
}

spec fn home(hash: u32, bits: Bits) -> Int {
  opaque

  claim 0 <= result < 1 << bits

  Int(hash) >> (32 - bits)
}

spec fn owner(slot: u32, bits: Bits) -> Int {
  opaque
  Int(slot) & ((1 << bits) - 1)
}

spec fn has_tag(slot: u32, hash: u32, bits: Bits) -> Bool {
  opaque
  Int(slot ^ u32.wrap(u64(hash) <<% bits)) >> bits == 0
}

inline fn hash_of(point: Vector) -> u32 {
  claim result == hashed(point)

  sum = u64.wrap(point.x.ones) *% 0x9e37_79b9_7f4a_7c15
    +% u64.wrap(point.x.phis) *% 0xc2b2_ae3d_27d4_eb4f
    +% u64.wrap(point.y.ones) *% 0x1656_67b1_9e37_79f9
    +% u64.wrap(point.y.phis) *% 0xd6e8_feb8_6659_fd93
    +% u64.wrap(point.z.ones) *% 0xa076_1d64_78bd_642f
    +% u64.wrap(point.z.phis) *% 0xe703_7ed1_a0b4_28db
  u32.wrap(((sum ^ (sum >> 29)) *% 0xbf58_476d_1ce4_e5b9) >> 32)
}

inline fn home_of(hash: u32, bits: Bits) -> Int {
  claim result == home(hash, bits)

  Int(hash) >> (32 - bits)
}

inline fn slot_for(hash: u32, ball: Int, bits: Bits) -> u32 {
  claim if 0 < ball < 1 << bits { is_slot_of(result, hash, ball, bits) }

  u32.wrap(u64(hash) <<% bits) | u32(ball)
}

inline fn ball_in(slot: u32, bits: Bits) -> Int {
  claim result == owner(slot, bits)

  Int(slot) & ((1 << bits) - 1)
}

inline fn is_tagged(slot: u32, hash: u32, bits: Bits) -> Bool {
  claim result == has_tag(slot, hash, bits)

  Int(slot ^ u32.wrap(u64(hash) <<% bits)) >> bits == 0
}

spec fn is_slot_of(slot: u32, hash: u32, ball: Int, bits: Bits) -> Bool {
  slot != 0 and owner(slot, bits) == ball and has_tag(slot, hash, bits)
}

// Whether going around the table from `start` to `end` passes over `at`.
spec fn is_passed(start: Int, at: Int, end: Int) -> Bool {
  if start <= end { start <= at < end } else { at >= start or at < end }
}

spec fn is_full(slots: [u32], start: Int, end: Int) -> Bool {
  every at in 0..slots.size {
    if is_passed(start, at, end) { slots[at] != 0 }
  }
}

spec fn is_filed_at(slots: [u32], bits: Bits, hash: u32, ball: Int, at: Int) -> Bool {
  0 <= at < slots.size
    and is_slot_of(slots[at], hash, ball, bits)
    and is_full(slots, home(hash, bits), at)
}

spec fn is_filed(slots: [u32], bits: Bits, hash: u32, ball: Int) -> Bool {
  any at in 0..slots.size { is_filed_at(slots, bits, hash, ball, at) }
}

// Whether a ball is filed under this point.
pub spec fn Index.has(self, ball: Int, point: Vector) -> Bool {
  opaque
  is_filed(@slots, @bits, hashed(point), ball)
}

pub spec fn Index.has_all(self, balls: Points) -> Bool {
  every ball in 0..balls.lows.size {
    if balls.is_ball(ball) { @has(ball, balls.at(ball)) }
  }
}

inline fn next_of(at: Int, size: Int, bits: ProofOnly<Bits>) -> Int {
  proved require size == 1 << bits, 0 <= at < size
  claim result == if at + 1 == size { 0 } else { at + 1 }

  (at + 1) & (size - 1)
}

inline fn distance(start: Int, end: Int, size: Int, bits: ProofOnly<Bits>) -> Int {
  proved require size == 1 << bits, 0 <= start < size, 0 <= end < size
  claim result == if start <= end { end - start } else { end - start + size }

  (end - start) & (size - 1)
}

spec fn is_match(slot: u32, bits: Bits, balls: Points, point: Vector) -> Bool {
  has_tag(slot, hashed(point), bits)
    and balls.is_ball(owner(slot, bits))
    and balls.at(owner(slot, bits)) == point
}

// Returns the slot of the ball at a point, or else the empty slot where it would go.
inline fn Index.probe(self, balls: Points, hash: u32, point: Vector) -> Int {
  proved require hash == hashed(point)
  claim 0 <= result < @slots.size and is_full(@slots, home(hash, @bits), result)
  claim @slots[result] == 0 or is_match(@slots[result], @bits, balls, point)
  claim if @slots[result] == 0 {
    every ball in 0..balls.lows.size {
      if balls.is_ball(ball) and balls.at(ball) == point { not @has(ball, point) }
    }
  }

  start = home_of(hash, @bits)
  var at = start
  loop {
    invariant every passed in 0..@slots.size {
      if is_passed(start, passed, at) {
        @slots[passed] != 0 and not is_match(@slots[passed], @bits, balls, point)
      }
    }

    slot = @slots[at]
    if slot == 0 { return at }
    ball = ball_in(slot, @bits)
    if is_tagged(slot, hash, @bits) and balls.has(ball) and balls.point(ball) == point { return at }
    at = next_of(at, @slots.size, proof_only(@bits))
  }
}

pub inline fn Index.find(self, balls: Points, point: Vector) -> Int? {
  claim if result is some(ball) { balls.is_ball(ball) and balls.at(ball) == point }
  claim if result is none and @has_all(balls) { balls.is_free(point) }

  slot = @slots[@probe(balls, hash_of(point), point)]
  if slot == 0 { none } else { ball_in(slot, @bits) }
}

// Returns the ball that's filed at a point. If there's none, it files `new` there.
pub inline fn Index.find_or_file(edit self, balls: Points, point: Vector, new: Int) -> Int? {
  proved require 0 < new < @slots.size
  claim @size() == old @size()
  claim every ball in 0..balls.lows.size {
    if (old self).has(ball, balls.at(ball)) { @has(ball, balls.at(ball)) }
  }

  claim if result is some(ball) {
    balls.is_ball(ball) and balls.at(ball) == point and @has(ball, point)
  }

  claim if result is none { @has(new, point) }
  claim if result is none {
    every ball in 0..balls.lows.size {
      if balls.is_ball(ball) and balls.at(ball) == point { not (old self).has(ball, point) }
    }
  }

  hash = hash_of(point)
  at = @probe(balls, hash, point)
  if @slots[at] != 0 { return ball_in(@slots[at], @bits) }

  @slots[at] = slot_for(hash, new, @bits)
  none
}

spec fn keeps(before: [u32], after: [u32]) -> Bool {
  before.size == after.size
    and every at in 0..before.size { before[at] == 0 or after[at] == before[at] }
}

// While a hole is being closed, a ball is filed somewhere else. If the hole is on its way there, it
// hasn't been looked at yet, so it isn't between the hole and `next`.
spec fn is_safe_at(
  slots: [u32],
  bits: Bits,
  hash: u32,
  ball: Int,
  at: Int,
  hole: Int,
  next: Int,
) -> Bool {
  is_filed_at(slots, bits, hash, ball, at)
    and at != hole
    and not (is_passed(home(hash, bits), hole, at) and is_passed(hole, at, next))
}

spec fn is_safe(slots: [u32], bits: Bits, hash: u32, ball: Int, hole: Int, next: Int) -> Bool {
  opaque
  any at in 0..slots.size { is_safe_at(slots, bits, hash, ball, at, hole, next) }
}

// Later slots move back into the hole, unless that would put them before their homes.
pub fn Index.unfile(edit self, balls: Points, gone: Int) {
  proved require @has_all(balls), balls.are_distinct(), balls.is_ball(gone)
  claim @size() == old @size()
  claim every ball in 0..balls.lows.size {
    if balls.is_ball(ball) and ball != gone { @has(ball, balls.at(ball)) }
  }

  (size, bits) = (@slots.size, @bits)
  point = balls.point(gone)
  var hole = @probe(balls, hash_of(point), point), at = next_of(hole, size, proof_only(bits))
  prove every ball in 0..balls.lows.size {
    if balls.is_ball(ball) and ball != gone {
      is_safe(@slots, bits, hashed(balls.at(ball)), ball, hole, at)
    }
  } by {
    starts_safe(@slots, bits, hashed(balls.at(ball)), ball, hole, at)
  }

  while @slots[at] != 0 {
    // As the hole moves along, every other ball can still be found.
    invariant every ball in 0..balls.lows.size {
      if balls.is_ball(ball) and ball != gone {
        is_safe(@slots, bits, hashed(balls.at(ball)), ball, hole, at)
      }
    }

    spec before = @slots
    spec last_hole = hole
    start = home_of(hash_of(balls.point(ball_in(@slots[at], bits))), bits)
    if distance(start, at, size, proof_only(bits)) >= distance(hole, at, size, proof_only(bits)) {
      @slots[hole] = @slots[at]
      hole = at
    }

    next = next_of(at, size, proof_only(bits))
    prove every ball in 0..balls.lows.size {
      if balls.is_ball(ball) and ball != gone {
        is_safe(@slots, bits, hashed(balls.at(ball)), ball, hole, next)
      }
    } by {
      if hole == at {
        safe_after_moving(before, bits, hashed(balls.at(ball)), ball, last_hole, at, next)
      } else {
        safe_after_passing(before, bits, hashed(balls.at(ball)), ball, hole, at, next)
      }
    }

    at = next
  }

  spec before = @slots
  @slots[hole] = 0
  prove every ball in 0..balls.lows.size {
    if balls.is_ball(ball) and ball != gone { is_filed(@slots, bits, hashed(balls.at(ball)), ball) }
  } by {
    ends_filed(before, bits, hashed(balls.at(ball)), ball, hole, at)
  }
}

spec fn is_next(slots: [u32], at: Int, next: Int) -> Bool {
  0 <= at < slots.size and next == if at + 1 == slots.size { 0 } else { at + 1 }
}

proof fn starts_safe(slots: [u32], bits: Bits, hash: u32, ball: Int, hole: Int, next: Int) {
  require is_next(slots, hole, next), owner(slots[hole], bits) != ball
  require is_filed(slots, bits, hash, ball)
  claim is_safe(slots, bits, hash, ball, hole, next)
}

proof fn safe_after_moving(
  slots: [u32],
  bits: Bits,
  hash: u32,
  ball: Int,
  hole: Int,
  from: Int,
  next: Int,
) {
  require is_next(slots, from, next), 0 <= hole < slots.size == 1 << bits, slots[from] != 0
  require is_safe(slots, bits, hash, ball, hole, from)
  require owner(slots[from], bits) != ball
    or hole == from
    or is_passed(home(hash, bits), hole, from)
  claim is_safe(slots.with_item_at(hole, slots[from]), bits, hash, ball, from, next)
}

proof fn safe_after_passing(
  slots: [u32],
  bits: Bits,
  hash: u32,
  ball: Int,
  hole: Int,
  from: Int,
  next: Int,
) {
  require is_next(slots, from, next), 0 <= hole < slots.size, hole != from
  require is_safe(slots, bits, hash, ball, hole, from)
  require owner(slots[from], bits) != ball or not is_passed(home(hash, bits), hole, from)
  claim is_safe(slots, bits, hash, ball, hole, next)
}

proof fn ends_filed(slots: [u32], bits: Bits, hash: u32, ball: Int, hole: Int, empty: Int) {
  require 0 <= hole < slots.size == 1 << bits,
    0 <= empty < slots.size,
    slots[empty] == 0,
    slots[hole] != 0
  require is_safe(slots, bits, hash, ball, hole, empty)
  claim is_filed(slots.with_item_at(hole, 0), bits, hash, ball)
}

// Returns an index of all the balls, and false if two of them may share a point.
pub fn build(balls: Points) -> (Index, Bool) {
  claim balls.end() < result.0.size()
  claim if result.1 { balls.are_distinct() }
  claim if balls.are_distinct() { result.0.has_all(balls) }

  end = balls.end()
  bits = bits_for(end)
  hashes = hashes_of(balls)
  var slots = List.filled(1 << bits, u32(0))
  left_over = if end > job_size {
    fill_quarters(edit slots, bits, hashes, balls.is_present)
  } else {
    fill_share(edit slots, 0, bits, hashes, balls.is_present)
  }

  var index = Index { slots, bits }, is_distinct = true

  prove every ball in 0..end {
    if balls.is_ball(ball) and not left_over.has(ball) { index.has(ball, balls.at(ball)) }
  } by {
    first_is_filed(index.slots, bits, hashed(balls.at(ball)), ball)
  }

  prove every first in 0..end {
    every second in 0..end {
      if balls.is_ball(first) and balls.is_ball(second) and balls.at(first) == balls.at(second) {
        first == second or left_over.has(first) or left_over.has(second)
      }
    }
  } by {
    one_is_first(index.slots, bits, hashed(balls.at(first)), first, second)
  }

  for done, ball in left_over {
    invariant if is_distinct or balls.are_distinct() {
      every other in 0..end {
        if balls.is_ball(other) and not left_over[done..].has(other) {
          index.has(other, balls.at(other))
        }
      }
    }

    invariant if is_distinct {
      every first in 0..end {
        every second in 0..end {
          if balls.is_ball(first)
              and balls.is_ball(second)
              and balls.at(first) == balls.at(second) {
            first == second or left_over[done..].has(first) or left_over[done..].has(second)
          }
        }
      }
    }

    if index.find_or_file(balls, balls.point(ball), ball) is not none { is_distinct = false }
  }

  (index, is_distinct)
}

// The table is at most 4/7 full to begin with.
fn bits_for(end: Size) -> Bits {
  claim end < 1 << result

  max(min_bits, u64(end + 3 * end / 4 + 1).bit_width())
}

// After the balls' hashes come some zeros, to make a multiple of 64.
fn hashes_of(balls: Points) -> List<u32> {
  claim result.size >= balls.end() and result.size % 64 == 0
  claim every ball in 0..balls.end() { result[ball] == hashed(balls.at(ball)) }

  var hashes = List.filled(balls.end().round_up(64), u32(0))
  hashes[..balls.end()].parallel_chunks(job_size, (first, edit part) => {
    hash_part(edit part, first, balls)
  })

  hashes
}

fn hash_part(edit hashes: [u32], first: Size, balls: Points) {
  claim every at in 0..hashes.size { hashes[at] == hashed(balls.at(first + at)) }

  for at in 0..hashes.size { hashes[at] = hash_of(balls.point(first + at)) }
}

// A ball is filed within a part of the table that begins at `start`, and no slot on the way there
// has its tag.
spec fn is_first_at(slots: [u32], start: Int, bits: Bits, hash: u32, ball: Int, at: Int) -> Bool {
  0 <= home(hash, bits) - start <= at < slots.size
    and is_slot_of(slots[at], hash, ball, bits)
    and every passed in home(hash, bits) - start..at {
      slots[passed] != 0 and not has_tag(slots[passed], hash, bits)
    }
}

spec fn is_first(slots: [u32], start: Int, bits: Bits, hash: u32, ball: Int) -> Bool {
  opaque
  any at in 0..slots.size { is_first_at(slots, start, bits, hash, ball, at) }
}

proof fn first_is_filed(slots: [u32], bits: Bits, hash: u32, ball: Int) {
  claim if is_first(slots, 0, bits, hash, ball) { is_filed(slots, bits, hash, ball) }
}

proof fn one_is_first(slots: [u32], bits: Bits, hash: u32, first: Int, second: Int) {
  claim if is_first(slots, 0, bits, hash, first) and is_first(slots, 0, bits, hash, second) {
    first == second
  }
}

spec fn is_own(
  hashes: [u32],
  is_present: [Bool],
  bits: Bits,
  start: Int,
  size: Int,
  ball: Int,
) -> Bool {
  0 <= ball < min(hashes.size, is_present.size)
    and is_present[ball]
    and start <= home(hashes[ball], bits) < start + size
}

spec fn are_balls(numbers: [Int], is_present: [Bool]) -> Bool {
  every ball in numbers { 0 <= ball < is_present.size and is_present[ball] }
}

// Each ball whose home is in this part of the table is either filed or left over.
spec fn is_filled(
  slots: [u32],
  start: Int,
  bits: Bits,
  hashes: [u32],
  is_present: [Bool],
  left_over: [Int],
) -> Bool {
  are_balls(left_over, is_present) and every ball in 0..hashes.size {
    if is_own(hashes, is_present, bits, start, slots.size, ball) {
      left_over.has(ball) or is_first(slots, start, bits, hashes[ball], ball)
    }
  }
}

proof fn halves_fill_it(
  slots: [u32],
  start: Int,
  bits: Bits,
  hashes: [u32],
  is_present: [Bool],
  first: [Int],
  second: [Int],
) {
  spec half = slots.size / 2

  require is_filled(slots[..half], start, bits, hashes, is_present, first)
  require is_filled(slots[half..], start + half, bits, hashes, is_present, second)

  claim is_filled(slots, start, bits, hashes, is_present, first + second)
}

// This and the next do what `fill_share` does, on four cores and on two.
fn fill_quarters(edit slots: [u32], bits: Bits, hashes: [u32], is_present: [Bool]) -> List<Int> {
  proved require is_present.size <= 1 << bits, is_present.get(0) == false
  claim is_filled(slots, 0, bits, hashes, is_present, result)

  half = slots.size / 2
  (first, second) = both_halves(edit slots[..half], edit slots[half..], (edit part, offset) => {
    fill_halves(edit part, offset, bits, hashes, is_present)
  })

  proof halves_fill_it(slots, 0, bits, hashes, is_present, first, second)
  first + second
}

fn fill_halves(
  edit slots: [u32],
  start: Size,
  bits: Bits,
  hashes: [u32],
  is_present: [Bool],
) -> List<Int> {
  proved require is_present.size <= 1 << bits, is_present.get(0) == false
  claim is_filled(slots, start, bits, hashes, is_present, result)

  half = slots.size / 2
  (first, second) = both_halves(edit slots[..half], edit slots[half..], (edit part, offset) => {
    fill_share(edit part, start + offset, bits, hashes, is_present)
  })

  proof halves_fill_it(slots, start, bits, hashes, is_present, first, second)
  first + second
}

inline fn both_halves<T: Owned>(
  edit low: [u32],
  edit high: [u32],
  job: pure fn(edit [u32], Size) -> T,
) -> (T, T) {
  offset = low.size
  parallel.both_complete(() => job(edit low, 0), () => job(edit high, offset))
}

// Files the balls whose homes are in one part of the table, which begins at `start`. Returns any
// that would run off its end, or that may be at another's point.
simd fn fill_share(
  edit slots: [u32],
  start: Size,
  bits: Bits,
  hashes: [u32],
  is_present: [Bool],
) -> List<Int> {
  proved require is_present.size <= 1 << bits, is_present.get(0) == false
  claim is_filled(slots, start, bits, hashes, is_present, result)

  var left_over = List<Int>(), batch = [0; 256]
  for first in 0..hashes.size by batch.size {
    end = min(first + batch.size, hashes.size)
    var size: Size = 0, block = first
    while block < end {
      invariant every ball in first..block {
        if is_own(hashes, is_present, bits, start, slots.size, ball) { batch[..size].has(ball) }
      }

      size = gather(edit batch, size, block, slots, start, bits, hashes, is_present)
      block += 64
    }

    file_batch(edit slots, start, bits, hashes, batch[..size], edit left_over)
  }

  left_over
}

// Adds to a batch those of 64 balls whose homes are in the part, and returns its new size.
inline fn gather(
  edit batch: [Int],
  old_size: Size,
  block: Size,
  slots: [u32],
  start: Size,
  bits: Bits,
  hashes: [u32],
  is_present: [Bool],
) -> Size {
  proved require old_size <= batch.size, are_balls(batch[..old_size], is_present)
  claim block + 64 <= hashes.size
    and result <= batch.size
    and are_balls(batch[..result], is_present)
  claim every ball in (old batch)[..old_size] { batch[..result].has(ball) }
  claim every ball in block..block + 64 {
    if is_own(hashes, is_present, bits, start, slots.size, ball) { batch[..result].has(ball) }
  }

  var size = old_size, own = homes_within(hashes[block..block + 64], bits, start, slots.size)
  while own != 0 {
    invariant every k in 0..64 {
      if is_own(hashes, is_present, bits, start, slots.size, block + k) {
        has_bit(own, k) or batch[..size].has(block + k)
      }
    }

    ball = block + own.trailing_zeros()
    slots.prefetch(home_of(hashes[ball], bits) - start)
    batch[size] = ball
    size += Int(is_present.get(ball) == true)
    own &= own - 1
  }

  size
}

inline fn homes_within(hashes: [u32], bits: Bits, start: Size, size: Size) -> u64 {
  require hashes.size == 64
  claim every k in 0..64 {
    if start <= home(hashes[k], bits) < start + size { has_bit(result, k) }
  }

  (lowest, highest) = (u32(start << (32 - bits)), u32(((start + size) << (32 - bits)) - 1))

  masks.bitmask_x64(k => (lowest <= hashes[k]) & (hashes[k] <= highest))
}

inline fn file_batch(
  edit slots: [u32],
  start: Size,
  bits: Bits,
  hashes: [u32],
  batch: [Int],
  edit left_over: List<Int>,
) {
  proved require every ball in batch { 0 < ball < 1 << bits }
  claim every ball in left_over { (old left_over).has(ball) or batch.has(ball) }
  claim every ball in 0..hashes.size {
    if (old left_over).has(ball)
        or is_first(old slots, start, bits, hashes[ball], ball)
        or batch.has(ball) {
      left_over.has(ball) or is_first(slots, start, bits, hashes[ball], ball)
    }
  }

  for done, next in batch {
    invariant every ball in 0..hashes.size {
      if (old left_over).has(ball)
          or is_first(old slots, start, bits, hashes[ball], ball)
          or batch[..done].has(ball) {
        left_over.has(ball) or is_first(slots, start, bits, hashes[ball], ball)
      }
    }

    if not file_first(edit slots, start, bits, hashes[next], next) { left_over.push(next) }
  }
}

// Returns false if the part ends, or a slot has the ball's tag, before there's an empty one.
inline fn file_first(edit slots: [u32], start: Size, bits: Bits, hash: u32, ball: Int) -> Bool {
  proved require 0 < ball < 1 << bits
  claim keeps(old slots, slots)
  claim if result { is_first(slots, start, bits, hash, ball) }

  first = home_of(hash, bits) - start
  var at = first
  while at < slots.size and slots[at] != 0 and not is_tagged(slots[at], hash, bits) {
    invariant at == first or 0 <= first < at <= slots.size

    at += 1
  }

  if slots.get(at) != 0 { return false }
  slots[at] = slot_for(hash, ball, bits)
  true
}
