// A sculpture's balls, and the struts that land exactly.
//
// Such a strut is kept as just its two balls, in the row of the one with the lower number. Its
// piece follows from where they are.
import parallel
import ./golden { Golden }
import ./kit { Piece, PieceIndex }
import ./links { Links }
import ./sculpture { Ball, Strut }
import ./sites { Sites }
import ./space { Vector }

// A frame with fewer balls isn't worth sharing between cores.
const min_shared_balls = 1000

pub data Frame { sites: Sites = Sites(), links: Links = Links() }

// The piece that leads from one ball to another, which have to be linked.
pub inline fn Frame.piece_between(self, from: Int, to: Int) -> PieceIndex {
  kit.index_of_difference(@sites.points.lows[from], @sites.points.lows[to])
}

pub fn Frame.strut(self, from: Ball, to: Ball) -> Strut {
  Strut { from, to, piece: kit.pieces[@piece_between(from, to)] }
}

// Calls `visit` on the balls of each strut, in order.
pub inline fn Frame.each_link<E>(self, visit: fn(Ball, Ball) fails E) {
  for from in 1..@sites.end() {
    for to in @links.row(from) { visit(from, Int(to)) }
  }
}

// Runs two jobs, at the same time if the frame is large.
pub inline fn Frame.both<A: Owned, B: Owned>(
  self,
  first: pure fn() -> A,
  second: pure fn() -> B,
) -> (A, B) {
  if @sites.count() < min_shared_balls { return (first(), second()) }
  parallel.both_complete(first, second)
}

// Adds copies in a row, each one step on from the last. They all have to be within the limit.
// Returns the struts that it added between two balls that were already there.
//
// Once a copy is far enough from both ends of the row, it shares the same balls and struts with its
// neighbors as the last one did. So only a short row is built, and its middle is then stretched.
pub fn Frame.repeat_along(edit self, step: Vector, copies: Size) -> ignorable List<(u32, u32)> {
  overlap = @overlap(step, copies)
  steady = max(overlap, 1)
  built = min(copies, steady + overlap)
  original = Frame { sites: @sites.without_index(), links: @links }
  var first = 0, period = 0, among_old = List<(u32, u32)>()
  for count in 1..=built {
    end = @sites.end()
    @add_copy(original, step.scaled(Golden(count, 0)), edit among_old)
    if count == steady { (first, period) = (end, @sites.end() - end) }
  }

  if copies == built or period == 0 { return among_old }
  _ = parallel.both_complete(
    () => @sites.continue_row(period, step, copies - built),
    () => @links.stretch(first, period, copies - built),
  )

  among_old
}

// Returns the most steps that lead from one ball to another, up to a limit.
fn Frame.overlap(edit self, step: Vector, limit: Size) -> Size {
  var furthest: Int = limit
  (least, most) = @sites.bounds()
  for i, part in step.parts() {
    if part != 0 { furthest = min(furthest, (most[i] - least[i]) / part.abs()) }
  }

  for count in reverse 1..=furthest {
    shift = step.scaled(Golden(count, 0))
    for ball in 1..@sites.end() {
      if @sites.has(ball) and @sites.find(@sites.point(ball).plus(shift)) is not none {
        return count
      }
    }
  }

  0
}

fn Frame.add_copy(edit self, original: Frame, shift: Vector, edit among_old: List<(u32, u32)>) {
  var images = List.filled(original.sites.end(), 0)
  original.sites.each(ball => {
    images[ball] = @sites.place(original.sites.point(ball).plus(shift))
  })

  original.each_link((from, to) => {
    (low, high) = (min(images[from], images[to]), max(images[from], images[to]))
    if @links.add(low, high) and high < images.size { among_old.push((u32(low), u32(high))) }
  })
}
