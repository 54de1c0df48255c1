// Where each ball is, and which ball is at a point.
import parallel
import ./ball_index { Index }
import ./points { Points, job_size }
import ./space { Vector, is_shifted }

pub type Sites {
  pub readonly points: Points = Points(),
  index: Index = Index(),  // It's built when it's first needed.
}
  // No two balls share a point.
  claim @points.are_distinct()
  // The index finds each ball at its own point.
  claim @index.size() == 0 or (@points.end() <= @index.size() and @index.has_all(@points))

pub fn Sites.new() -> Sites {
  claim result.points == Points()

  Sites {}
}

// Returns none if two balls share a point.
pub fn Sites.of(take placed: Points) -> Sites? {
  claim if result is some(made) { made.points == placed }
  claim (result is not none) == placed.are_distinct()

  if ball_index.build(placed).1 or are_distinct(placed) { Sites { points: placed } } else { none }
}

// The index only says that two balls may share a point, and this plain test then settles it.
fn are_distinct(placed: Points) -> Bool {
  claim result == placed.are_distinct()

  var owners = Map<Vector, Int>()
  for ball in 0..placed.end() {
    invariant every done in 0..ball {
      not placed.is_ball(done) or owners.get(placed.at(done)) == done
    }

    invariant every point, owner in owners {
      owner < ball and placed.is_ball(owner) and placed.at(owner) == point
    }

    if not placed.has(ball) { continue }
    if owners.has(placed.point(ball)) { return false }
    owners[placed.point(ball)] = ball
  }

  true
}

// The number that the next new ball will get.
pub fn Sites.end(self) -> Size { @points.end() }

pub fn Sites.count(self) -> Size { @points.count }

pub fn Sites.has(self, number: Int) -> Bool { @points.has(number) }

pub inline fn Sites.point(self, ball: Int) -> Vector { @points.point(ball) }

// Calls `visit` on each ball, in order.
pub inline fn Sites.each<E>(self, visit: fn(Int) fails E) {
  for ball in 1..@end() {
    if @points.is_present[ball] { visit(ball) }
  }
}

// Calls `job` on ranges of the numbers, on all cores, and returns the results in order.
pub inline fn Sites.map_ranges<T>(self, job: pure fn(Int, Int) -> T) -> List<T> {
  parallel.filled_by((@end() - 1).ceil_div(job_size), index => {
    job(1 + index * job_size, min(1 + (index + 1) * job_size, @end()))
  })
}

// Returns the ball at this point, which is a new one unless one is exactly there already.
pub fn Sites.place(edit self, point: Vector) -> Int {
  claim @points.has_placed(old @points, point, result) and @count() <= old @count() + 1

  @prepare_index()
  ball = @end()
  if @index.find_or_file(@points, point, ball) is some(found) { return found }
  @points.push(point, true)
  ball
}

pub fn Sites.find(edit self, point: Vector) -> Int? {
  claim @points == old @points
  claim if result is some(ball) { @points.is_ball(ball) and @points.at(ball) == point }
  claim (result is none) == @points.is_free(point)

  @prepare_index()
  @index.find(@points, point)
}

// The least and the most that each of a point's integers is, among the balls.
pub fn Sites.bounds(self) -> ([Int; 6], [Int; 6]) {
  claim every ball in 0..@end() {
    if @points.is_ball(ball) { is_within(@points.at(ball), result.0, result.1) }
  }

  var least = [space.max_part; 6], most = [-space.max_part; 6]
  for ball in 1..@end() {
    if not @points.is_present[ball] { continue }
    for i, part in @point(ball).parts() {
      (least[i], most[i]) = (min(least[i], part), max(most[i], part))
    }
  }

  (least, most)
}

pub spec fn is_within(point: Vector, least: [Int; 6], most: [Int; 6]) -> Bool {
  every i in 0..6 { least[i] <= point.parts()[i] <= most[i] }
}

// Whether the last `period` numbers are balls', and no ball is up to `copies` steps on from one.
pub spec fn is_clear_ahead(balls: Points, period: Int, step: Vector, copies: Int) -> Bool {
  (every ball in balls.end() - period..balls.end() { balls.is_ball(ball) })
    and every ball in balls.end() - period..balls.end() {
      every other in 0..balls.end() {
        every count in 1..copies + 1 {
          not (balls.is_ball(other) and is_shifted(balls.at(ball), step, count, balls.at(other)))
        }
      }
    }
}

// Adds copies of the last `period` balls, each one step on from the copy before.
pub fn Sites.continue_row(edit self, period: Size, step: Vector, copies: Size) {
  proved require is_clear_ahead(@points, period, step, copies)
  claim @end() == old @end() + period * copies and @points.agrees(old @points, old @end())
  claim @points.repeats(old @end(), period, step)

  spec before = @points
  @drop_index()
  @points.continue_row(period, step, copies)
  prove every first in 0..@points.end() {
    every second in 0..@points.end() {
      if @points.is_ball(first)
          and @points.is_ball(second)
          and @points.at(first) == @points.at(second) {
        first == second
      }
    }
  } by {
    copies_are_apart(before, @points, period, step, copies, min(first, second), max(first, second))
  }
}

proof fn copies_are_apart(
  before: Points,
  after: Points,
  period: Int,
  step: Vector,
  copies: Int,
  low: Int,
  high: Int,
) {
  require 0 < period < before.end(), after.end() == before.end() + period * copies
  require before.are_distinct(), is_clear_ahead(before, period, step, copies)
  require after.agrees(before, before.end()), after.repeats(before.end(), period, step)
  require 0 <= low <= high < after.end()
  claim if low < high and after.is_ball(low) and after.is_ball(high) {
    after.at(low) != after.at(high)
  }

  first = before.end() - period
  if high < before.end() or low == high or not after.is_ball(low) { return }
  (source, count) = (first + (high - first) % period, (high - first) / period)
  after.repeats_far(before.end(), period, step, source, count)
  if low < first {
    // The way ahead was clear, so no copy can land on a ball from before the row.
    prove not is_shifted(before.at(source), step, count, before.at(low))
    return
  }

  (low_source, low_count) = (first + (low - first) % period, (low - first) / period)
  after.repeats_far(before.end(), period, step, low_source, low_count)
  if after.at(low) == after.at(high) {
    prove is_shifted(before.at(source), step, count - low_count, before.at(low_source))
    prove count == low_count
    prove before.at(source) == before.at(low_source)
  }
}

// Uses up the next number, as a ball that was placed and then removed would.
pub fn Sites.skip_number(edit self) {
  spec next = old @end()
  claim @end() == next + 1 and @points.agrees(old @points, next) and not @points.is_ball(next)

  if @is_index_full() { @drop_index() }
  @points.push(space.origin, false)
}

pub fn Sites.remove(edit self, ball: Int) {
  require @has(ball)
  claim @points.is_changed_to(old @points, ball, false)

  if @index.size() > 0 { @index.unfile(@points, ball) }
  @points.set_present(ball, false)
}

// Puts a removed ball back.
pub fn Sites.restore(edit self, ball: Int) {
  require 1 <= ball < @end()
  proved require @points.is_free(@points.at(ball))
  claim @points.is_changed_to(old @points, ball, true)

  if @index.size() > 0 { _ = @index.find_or_file(@points, @points.point(ball), ball) }
  @points.set_present(ball, true)
}

// Puts a ball at a point that has none.
pub fn Sites.move(edit self, ball: Int, point: Vector) {
  require @has(ball)
  proved require @points.is_free(point)
  claim @points.has_moved(old @points, ball, point)

  @remove(ball)
  @points.set_point(ball, point)
  @restore(ball)
}

// Forgets the numbers from `end` on, which can then be used again.
pub fn Sites.truncate(edit self, end: Size) {
  require 1 <= end <= @end()
  claim @end() == end and @points.agrees(old @points, end)

  if @end() - end > end { @drop_index() }
  for ball in end..@end() {
    if @has(ball) { @remove(ball) }
  }

  @points.truncate(end)
}

// Frees the index's memory until it's needed again.
pub fn Sites.drop_index(edit self) {
  claim @points == old @points and @index.size() == 0

  @index = Index()
}

pub fn Sites.without_index(self) -> Sites {
  claim result.points == @points

  Sites { points: @points }
}

inline fn Sites.is_index_full(self) -> Bool { 4 * @end() > 3 * @index.size() }

inline fn Sites.prepare_index(edit self) {
  claim @points == old @points and @end() < @index.size()

  if not @is_index_full() { return }
  @drop_index()
  @index = ball_index.build(@points).0
}
