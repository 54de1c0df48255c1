// A sculpture's balls, and the struts that land exactly.
//
// Such a strut is kept as just its two balls, in the row of the one with the lower number. Its
// piece follows from where they are.
part rows

import parallel
import ./golden { Golden }
import ./kit { PieceIndex, is_one_apart, span_of }
import ./links { Links }
import ./points { Points }
import ./sculpture { Ball, Strut }
import ./sites { Sites }
import ./space { Vector, is_shifted }

// A frame with fewer balls isn't worth sharing between cores.
const min_shared_balls = 1000

pub type Frame { pub readonly sites: Sites = Sites(), pub readonly links: Links = Links() }
  // Every strut here has both of its balls, and lands exactly.
  claim are_seated(@sites.points, @links)

pub spec fn are_seated(balls: Points, links: Links) -> Bool {
  links.is_valid() and every from: Int {
    every to: Int {
      if links.has(from, to) { can_link(balls, from, to) }
    }
  }
}

pub spec fn can_link(balls: Points, from: Int, to: Int) -> Bool {
  from < to
    and balls.is_ball(from)
    and balls.is_ball(to)
    and is_one_apart(balls.at(from), balls.at(to))
}

pub spec fn Frame.is_loose(self, ball: Int) -> Bool {
  every other: Int { not @links.has(ball, other) and not @links.has(other, ball) }
}

pub fn Frame.new() -> Frame {
  claim result.sites.points == Points()
  claim every from: Int {
    every to: Int { not result.links.has(from, to) }
  }

  Frame {}
}

pub fn Frame.of(take placed: Sites, take seated: Links) -> Frame {
  proved require are_seated(placed.points, seated)
  claim result.sites == placed and result.links == seated

  Frame { sites: placed, links: seated }
}

pub fn Frame.without_index(self) -> Frame {
  claim result.sites.points == @sites.points and result.links == @links

  Frame { sites: @sites.without_index(), links: @links }
}

pub fn Frame.without_struts(self) -> Frame { Frame { sites: @sites } }

pub fn Frame.drop_index(edit self) {
  claim @sites.points == old @sites.points and @links == old @links

  @sites.drop_index()
}

// Whether a seated strut joins two balls, which may come in either order.
pub inline fn Frame.has_link(self, first: Int, second: Int) -> Bool {
  claim result == @links.has(min(first, second), max(first, second))

  @links.row(min(first, second)).has(u32(max(first, second)))
}

// The piece that leads from one ball to another, which have to be linked.
pub inline fn Frame.piece_between(self, from: Int, to: Int) -> PieceIndex {
  claim if @links.has(from, to) {
    is_shifted(@sites.points.at(from), span_of(result), 1, @sites.points.at(to))
  }

  piece = kit.index_of_difference(@sites.points.lows[from], @sites.points.lows[to])
  prove every other in 0..kit.piece_count {
    if is_shifted(@sites.points.at(from), span_of(other), 1, @sites.points.at(to)) {
      other == piece
    }
  }

  piece
}

pub fn Frame.strut(self, from: Ball, to: Ball) -> Strut {
  claim result.from == from and result.to == to
  claim if @links.has(from, to) {
    is_shifted(@sites.points.at(from), span_of(result.piece.index()), 1, @sites.points.at(to))
  }

  Strut { from, to, piece: kit.piece_at(@piece_between(from, to)) }
}

// Calls `visit` on the balls of each strut, in order.
pub inline fn Frame.each_link<E>(self, visit: fn(Ball, Ball) fails E) {
  for from in 1..@sites.end() {
    for to in @links.row(from) { visit(from, Int(to)) }
  }
}

// Runs two jobs, at the same time if the frame is large.
pub inline fn Frame.both<A: Owned, B: Owned>(
  self,
  first: pure fn() -> A,
  second: pure fn() -> B,
) -> (A, B) {
  if @sites.count() < min_shared_balls { return (first(), second()) }
  parallel.both_complete(first, second)
}

pub inline fn Frame.find(edit self, point: Vector) -> Int? {
  claim @sites.points == old @sites.points and @links == old @links
  claim if result is some(ball) {
    @sites.points.is_ball(ball) and @sites.points.at(ball) == point
  }

  claim (result is none) == @sites.points.is_free(point)

  @sites.find(point)
}

// Returns the ball at this point, which is a new one unless one is exactly there already.
pub inline fn Frame.place(edit self, point: Vector) -> Int {
  claim @sites.points.has_placed(old @sites.points, point, result) and @links == old @links

  @sites.place(point)
}

pub fn Frame.skip_number(edit self) {
  spec next = old @sites.end()
  claim @sites.end() == next + 1 and @sites.points.agrees(old @sites.points, next)
  claim not @sites.points.is_ball(next) and @links == old @links

  @sites.skip_number()
}

// Forgets the last number, which can then be used again.
pub fn Frame.drop_number(edit self) {
  proved require @is_loose(@sites.end() - 1)
  claim @sites.end() == old @sites.end() - 1
    and @sites.points.agrees(old @sites.points, @sites.end())
  claim @links == old @links

  @sites.truncate(@sites.end() - 1)
}

// Forgets the numbers from `end` on, and their struts.
pub fn Frame.truncate(edit self, end: Size) {
  claim @sites.end() == end and @sites.points.agrees(old @sites.points, end)
  claim every from: Int {
    every to: Int {
      @links.has(from, to) == ((old @links).has(from, to) and to < end)
    }
  }

  @sites.truncate(end)
  @links.truncate(end)
}

pub fn Frame.remove(edit self, ball: Int) {
  proved require @is_loose(ball)
  claim (old @sites.points).is_ball(ball)
    and @sites.points.is_changed_to(old @sites.points, ball, false)
    and @links == old @links

  @sites.remove(ball)
}

// Puts a removed ball back.
pub fn Frame.restore(edit self, ball: Int) {
  proved require @sites.points.is_free(@sites.points.at(ball))
  claim @sites.points.is_changed_to(old @sites.points, ball, true) and @links == old @links

  @sites.restore(ball)
}

pub fn Frame.move(edit self, ball: Int, point: Vector) {
  proved require @is_loose(ball), @sites.points.is_free(point)
  claim (old @sites.points).is_ball(ball)
    and @sites.points.has_moved(old @sites.points, ball, point)
    and @links == old @links

  @sites.move(ball, point)
}

// Returns false if the strut is there already.
pub inline fn Frame.link(edit self, low: Int, high: Int) -> ignorable Bool {
  proved require can_link(@sites.points, low, high)
  claim @links.is_changed_to(old @links, low, high, true) and @sites.points == old @sites.points
  claim result != (old @links).has(low, high)

  @links.add(low, high)
}

// Returns false if the strut isn't there.
pub fn Frame.unlink(edit self, low: Int, high: Int) -> ignorable Bool {
  claim @links.is_changed_to(old @links, low, high, false) and @sites.points == old @sites.points
  claim result == (old @links).has(low, high)

  @links.remove(low, high)
}

// A strut can be turned around, so it doesn't matter which of its balls has the lower number.
pub proof fn can_link_either_way(balls: Points, from: Int, piece: Int, to: Int) {
  require balls.is_ball(from), balls.is_ball(to), 0 <= piece < kit.piece_count
  require is_shifted(balls.at(from), span_of(piece), 1, balls.at(to))
  claim can_link(balls, min(from, to), max(from, to))

  kit.struts_go_both_ways(piece)
}
