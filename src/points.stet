// The point of each ball's number, and whether that ball is still there. Two may share a point
// here, which is how a file's balls are held until sites.stet has ruled that out.
import ./golden { Golden }
import ./space { Point, Vector, is_shifted }

// A point's six integers, modulo 2^16.
pub type Low = [i16; 6]

// Fewer balls than this aren't worth sharing between cores.
pub const job_size = 16_384

// Each list has an item for each number, starting with an unused 0. A removed ball keeps its point.
pub type Points {
  pub readonly lows: List<Low> = [[0; 6]],
  highs: List<[i32; 6]> = [],  // The rest of each integer. It's empty until some ball needs it.
  pub readonly is_present: List<Bool> = [false],
  pub readonly count: Size = 0,
}
  claim @is_present.size == @lows.size >= 1 and not @is_present[0]
  claim @highs.size == 0 or @highs.size == @lows.size

spec fn joined(low: Low, high: [i32; 6]) -> Vector {
  Vector {
    x: Golden { ones: low[0] + 65_536 * Int(high[0]), phis: low[1] + 65_536 * Int(high[1]) },
    y: Golden { ones: low[2] + 65_536 * Int(high[2]), phis: low[3] + 65_536 * Int(high[3]) },
    z: Golden { ones: low[4] + 65_536 * Int(high[4]), phis: low[5] + 65_536 * Int(high[5]) },
  }
}

spec fn stored(lows: [Low], highs: [[i32; 6]], number: Int) -> Vector {
  joined(lows.get(number) else [0; 6], highs.get(number) else [0; 6])
}

// A number's point, for claims.
pub spec fn Points.at(self, number: Int) -> Vector {
  opaque
  stored(@lows, @highs, number)
}

// Whether a number is a ball's, for claims.
pub spec fn Points.is_ball(self, number: Int) -> Bool {
  0 <= number < @is_present.size and @is_present[number]
}

// Whether no two balls share a point.
pub spec fn Points.are_distinct(self) -> Bool {
  every first in 0..@lows.size {
    every second in 0..@lows.size {
      if @is_ball(first) and @is_ball(second) and @at(first) == @at(second) { first == second }
    }
  }
}

pub spec fn Points.is_free(self, point: Vector) -> Bool {
  every ball in 0..@lows.size { not (@is_ball(ball) and @at(ball) == point) }
}

// Whether these are the points from before, with this ball at the point. It's a new one, with the
// next number, just if none was there.
pub spec fn Points.has_placed(self, before: Points, point: Vector, ball: Int) -> Bool {
  @is_ball(ball)
    and @at(ball) == point
    and if before.is_free(point) {
      ball == before.lows.size and @lows.size == ball + 1 and @agrees(before, ball)
    } else {
      self == before
    }
}

// Whether these are the points from before, with just one ball removed or put back.
pub spec fn Points.is_changed_to(self, before: Points, ball: Int, is_present: Bool) -> Bool {
  @lows.size == before.lows.size
    and (every number in 0..@lows.size { @at(number) == before.at(number) })
    and every number in 0..@lows.size {
      @is_ball(number) == if number == ball { is_present } else { before.is_ball(number) }
    }
}

// Whether these are the points from before, with just one number's point changed.
pub spec fn Points.has_moved(self, before: Points, ball: Int, point: Vector) -> Bool {
  @lows.size == before.lows.size
    and (every number in 0..@lows.size { @is_ball(number) == before.is_ball(number) })
    and every number in 0..@lows.size {
      @at(number) == if number == ball { point } else { before.at(number) }
    }
}

// Whether the two agree about every number below `end`.
pub spec fn Points.agrees(self, other: Points, end: Int) -> Bool {
  (every number in 0..end { @at(number) == other.at(number) })
    and (every number in 0..end { @is_ball(number) == other.is_ball(number) })
}

pub fn Points.new() -> Points { Points {} }

// The number that the next new ball will get.
pub fn Points.end(self) -> Size { @lows.size }

// Whether every point's integers fit in 16 bits.
pub fn Points.are_lows_exact(self) -> Bool { @highs.is_empty() }

pub fn Points.has(self, number: Int) -> Bool { @is_present.get(number) == true }

pub inline fn Points.point(self, ball: Int) -> Vector {
  claim 0 <= ball < @end() and result == @at(ball)

  low = @lows[ball]
  var parts = [0; 6]
  for i in 0..6 { parts[i] = low[i] }
  if not @highs.is_empty() {
    for i in 0..6 { parts[i] += Int(@highs[ball][i]) * 65_536 }
  }

  Vector.of_parts(parts)
}

pub inline fn Points.push(edit self, point: Vector, is_present: Bool) {
  spec next = old @end()
  claim @end() == next + 1 and @agrees(old self, next)
  claim @at(next) == point and @is_ball(next) == is_present
  claim @count == old @count + Int(is_present)

  low = low_of(point)
  if not @highs.is_empty() or not is_low(point) {
    @highs.grow_to(@lows.size, [0; 6])
    @highs.push(high_of(point, low))
  }

  @lows.push(low)
  @is_present.push(is_present)
  @count += Int(is_present)
}

pub fn Points.set_point(edit self, number: Int, point: Vector) {
  require 1 <= number < @end()
  claim @has_moved(old self, number, point)

  low = low_of(point)
  if not @highs.is_empty() or not is_low(point) {
    @highs.grow_to(@lows.size, [0; 6])
    @highs[number] = high_of(point, low)
  }

  @lows[number] = low
}

// Removes a ball, or puts it back.
pub fn Points.set_present(edit self, ball: Int, is_present: Bool) {
  require 1 <= ball < @end(), @has(ball) != is_present
  claim @is_changed_to(old self, ball, is_present)

  @is_present[ball] = is_present
  @count += if is_present { 1 } else { -1 }
}

// Forgets the numbers from `end` on.
pub fn Points.truncate(edit self, end: Size) {
  require 1 <= end <= @end()
  claim @end() == end and @agrees(old self, end)

  @count -= @is_present[end..].count(is_present => is_present)
  @lows.truncate(end)
  @highs.truncate(end)
  @is_present.truncate(end)
}

pub fn Points.reserve(edit self, more: Size) {
  claim self == old self

  @lows.reserve(more)
  @is_present.reserve(more)
}

// Adds all of the other's numbers.
pub fn Points.append(edit self, other: Points) {
  spec before = old @end() - 1
  claim @end() == before + other.end() and @agrees(old self, old @end())
  claim every number in before + 1..@end() {
    @at(number) == other.at(number - before) and @is_ball(number) == other.is_ball(number - before)
  }

  if not @highs.is_empty() or not other.highs.is_empty() {
    @highs.grow_to(@lows.size, [0; 6])
    if not other.highs.is_empty() { @highs.extend(other.highs[1..]) }
    @highs.grow_to(@lows.size + other.end() - 1, [0; 6])
  }

  @lows.extend(other.lows[1..])
  @is_present.extend(other.is_present[1..])
  @count += other.count
}

// Whether each number from `first` on is a ball's, and is one step on from that `period` before it.
pub spec fn Points.repeats(self, first: Int, period: Int, step: Vector) -> Bool {
  every ball in first..@lows.size {
    @is_ball(ball) and is_shifted(@at(ball - period), step, 1, @at(ball))
  }
}

pub proof fn Points.repeats_far(
  self,
  first: Int,
  period: Int,
  step: Vector,
  ball: Int,
  count: Int,
) {
  require @repeats(first, period, step), period > 0, count >= 0
  require first - period <= ball, ball + count * period < @lows.size
  claim is_shifted(@at(ball), step, count, @at(ball + count * period))
  claim count == 0 or @is_ball(ball + count * period)
  decreases count

  if count > 0 { @repeats_far(first, period, step, ball, count - 1) }
}

// Adds copies of the last `period` balls, each one step on from the copy before.
pub fn Points.continue_row(edit self, period: Size, step: Vector, copies: Size) {
  require 0 < period < @end()
  claim @end() == old @end() + period * copies and @agrees(old self, old @end())
  claim @repeats(old @end(), period, step)

  (first, added) = (@end(), period * copies)
  shift = step.scaled(Golden(copies, 0))
  var fits_low = @highs.is_empty() and is_low(step)
  for ball in first - period..first {
    if not is_low(@point(ball).plus(shift)) { fits_low = false }
  }

  if not fits_low {
    for ball in first..first + added { @push(@point(ball - period).plus(step), true) }

    return
  }

  low_step = low_of(step)
  prove joined(low_step, [0; 6]) == step
  @lows = continued(@lows, period, low_step, added)
  @is_present.reserve(added + added / 64)
  @is_present.grow_by(added, true)
  @count += added
}

// The item at `index` of an endless row, which goes on from the last `period` of these.
spec fn in_row(lows: [Low], period: Int, step: Low, index: Int, part: Int) -> Int {
  opaque

  require 0 < period <= lows.size, index >= 0, 0 <= part < 6

  lows[lows.size - period + index % period][part] + (index / period + 1) * step[part]
}

// Each core fills its own part of a new list, which has room for the next few edits too.
fn continued(lows: [Low], period: Size, step: Low, added: Size) -> List<Low> {
  require 0 < period <= lows.size
  claim result.size == lows.size + added and result[..lows.size] == lows
  claim every at in lows.size..result.size {
    every i in 0..6 { result[at][i] == Int(result[at - period][i]) + step[i] }
  }

  first = lows.size
  var row = List.filled(first + added + added / 64, [i16(0); 6])
  row.truncate(first + added)
  row[..first].copy_from(lows)
  row[first..].parallel_chunks(job_size, (start, edit part) => {
    invariant every at in first..min(first + start, row.size) {
      every i in 0..6 { row[at][i] == in_row(lows, period, step, at - first, i) }
    }

    fill_row(edit part, start, lows, period, step)
  })

  row
}

fn fill_row(edit part: [Low], start: Size, lows: [Low], period: Size, step: Low) {
  require 0 < period <= lows.size
  claim every at in 0..part.size {
    every i in 0..6 { part[at][i] == in_row(lows, period, step, start + at, i) }
  }

  var source = start % period, steps = start / period + 1
  for at in 0..part.size {
    invariant 0 <= source < period and start + at == (steps - 1) * period + source

    original = lows[lows.size - period + source]
    var low = original
    for i in 0..6 { low[i] = i16(original[i] + steps * step[i]) }
    part[at] = low
    source += 1
    if source == period { (source, steps) = (0, steps + 1) }
  }
}

pub inline fn low_of(point: Vector) -> Low {
  var low = [i16(0); 6]
  for i, part in point.parts() { low[i] = i16.wrap(part) }
  low
}

inline fn high_of(point: Vector, low: Low) -> [i32; 6] {
  var high = [i32(0); 6]
  for i, part in point.parts() { high[i] = i32((part - low[i]) / 65_536) }
  high
}

inline fn is_low(point: Vector) -> Bool {
  claim result == every part in point.parts() { -32_768 <= part < 32_768 }

  var spread = 0
  for part in point.parts() { spread |= part + 32_768 }
  0 <= spread < 65_536
}
