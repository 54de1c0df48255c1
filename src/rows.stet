// Repeating a frame in a row.
part of frame

// Adds copies in a row, each one step on from the last. They all have to be within the limit.
// Returns the struts that it added between two balls that were already there.
//
// Once a copy is far enough from both ends of the row, it shares the same balls and struts with its
// neighbors as the last one did. So only a short row is built, and its middle is then stretched.
pub fn Frame.repeat_along(edit self, step: Vector, copies: Size) -> ignorable List<(u32, u32)> {
  claim @has_grown(old self, result)

  overlap = @overlap(step, copies)
  steady = max(overlap, 1)
  original = @without_index()
  var first = original.sites.end(), among_old = List<(u32, u32)>()
  for count in 1..copies + 1 {
    invariant @has_grown(original, among_old) and original.sites.end() <= first
    invariant is_row(@sites.points, original.sites.points, step, count)

    spec before = @sites.points
    end = @sites.end()
    if count == steady { first = end }
    @add_copy(original, step, count, edit among_old)

    // The test of the short row always passes, and is what the proof of the long one starts from.
    period = @sites.end() - end
    if count == steady + overlap and count < copies and @is_periodic(first, period, step) {
      proof last_copy_leads(before, @sites.points, original.sites.points, step, count, copies)
      @stretch(first, period, step, copies - count)
      break
    }
  }

  among_old
}

// Reverses `repeat_along`.
pub fn Frame.take_back_row(
  edit self,
  first_new: Size,
  among_old: [(u32, u32)],
  before: ProofOnly<Frame>,
) {
  proved require @has_grown(before, among_old), first_new == before.sites.end()
  claim @sites.end() == first_new and @sites.points.agrees(before.sites.points, first_new)
  claim every from: Int {
    every to: Int { @links.has(from, to) == before.links.has(from, to) }
  }

  @truncate(first_new)
  for done, (low, high) in among_old {
    invariant every from: Int {
      every to: Int {
        @links.has(from, to)
          == ((old @links).has(from, to)
            and to < first_new
            and not is_among(among_old[..done], from, to))
      }
    }

    @unlink(low, high)
  }
}

// Whether the balls from before are as they were, and so are the struts between them, but for these
// new ones.
pub spec fn Frame.has_grown(self, before: Frame, among_old: [(u32, u32)]) -> Bool {
  end = before.sites.points.lows.size
  end <= @sites.points.lows.size
    and @sites.points.agrees(before.sites.points, end)
    and every from: Int {
      every to: Int {
        before.links.has(from, to)
          == (to < end and @links.has(from, to) and not is_among(among_old, from, to))
      }
    }
}

pub spec fn is_among(pairs: [(u32, u32)], from: Int, to: Int) -> Bool {
  pairs.any(pair => pair.0 == from and pair.1 == to)
}

// Whether a point is some steps on from one of these balls.
spec fn is_image(original: Points, step: Vector, count: Int, point: Vector) -> Bool {
  opaque
  any ball in 0..original.lows.size {
    original.is_ball(ball) and is_shifted(original.at(ball), step, count, point)
  }
}

// Whether the balls are just those of the first few copies, of which the original is the first.
spec fn is_row(balls: Points, original: Points, step: Vector, copies: Int) -> Bool {
  opaque
  (every ball in 0..balls.lows.size {
    not balls.is_ball(ball)
      or any count in 0..copies { is_image(original, step, count, balls.at(ball)) }
  })
    and every count in 0..copies {
      every point: Vector {
        if is_image(original, step, count, point) { not balls.is_free(point) }
      }
    }
}

// Whether these are the balls from before, and then one at each point of a copy that had none.
spec fn has_copy(
  balls: Points,
  before: Points,
  original: Points,
  step: Vector,
  count: Int,
) -> Bool {
  has_part_of_copy(balls, before, original, step, count) and every point: Vector {
    if is_image(original, step, count, point) { not balls.is_free(point) }
  }
}

spec fn has_part_of_copy(
  balls: Points,
  before: Points,
  original: Points,
  step: Vector,
  count: Int,
) -> Bool {
  before.lows.size <= balls.lows.size
    and balls.agrees(before, before.lows.size)
    and every ball in before.lows.size..balls.lows.size {
      balls.is_ball(ball)
        and before.is_free(balls.at(ball))
        and is_image(original, step, count, balls.at(ball))
    }
}

// Whether no ball is more than `most` steps on from another, up to a limit.
spec fn overlaps_within(balls: Points, step: Vector, most: Int, limit: Int) -> Bool {
  every count in most + 1..limit + 1 { is_apart(balls, step, count) }
}

spec fn is_apart(balls: Points, step: Vector, count: Int) -> Bool {
  opaque
  every from in 0..balls.lows.size {
    every to in 0..balls.lows.size {
      not (balls.is_ball(from)
        and balls.is_ball(to)
        and is_shifted(balls.at(from), step, count, balls.at(to)))
    }
  }
}

// A ball that had another ahead of it would have been placed by an earlier copy.
proof fn last_copy_leads(
  before: Points,
  balls: Points,
  original: Points,
  step: Vector,
  count: Int,
  copies: Int,
) {
  require 0 <= count,
    is_row(before, original, step, count),
    has_copy(balls, before, original, step, count)
  require overlaps_within(original, step, count, copies)
  claim sites.is_clear_ahead(balls, balls.end() - before.end(), step, copies - count)

  prove every ball in before.end()..balls.end() {
    every other in 0..balls.end() {
      every ahead in 1..copies - count + 1 {
        every earlier in 0..count + 1 {
          not (is_image(original, step, earlier, balls.at(other))
            and is_shifted(balls.at(ball), step, ahead, balls.at(other)))
        }
      }
    }
  } by {
    image_behind(original, step, count, balls.at(ball), ahead, earlier, balls.at(other))
  }
}

proof fn image_behind(
  original: Points,
  step: Vector,
  count: Int,
  point: Vector,
  ahead: Int,
  earlier: Int,
  other: Vector,
) {
  require is_image(original, step, count, point), is_image(original, step, earlier, other)
  require is_shifted(point, step, ahead, other)
  claim is_image(original, step, earlier - ahead, point)
  claim not is_apart(original, step, count + ahead - earlier)
}

// Returns the most steps that lead from one ball to another, up to a limit.
fn Frame.overlap(edit self, step: Vector, limit: Size) -> Size {
  claim @sites.points == old @sites.points and @links == old @links
  claim overlaps_within(@sites.points, step, result, limit)

  var furthest: Int = limit
  (least, most) = @sites.bounds()
  for i in 0..6 {
    invariant furthest <= limit and overlaps_within(@sites.points, step, max(furthest, 0), limit)

    part = step.parts()[i]
    if part == 0 { continue }
    fitting = (most[i] - least[i]) / part.abs()
    prove every count in max(fitting, 0) + 1..limit + 1 {
      is_apart(@sites.points, step, count)
    } by {
      too_far(@sites.points, least, most, step, i, count)
    }

    furthest = min(furthest, fitting)
  }

  for count in reverse 1..max(furthest, 0) + 1 {
    if @has_overlap(step, count) { return count }
  }

  0
}

proof fn too_far(balls: Points, least: [Int; 6], most: [Int; 6], step: Vector, i: Int, count: Int) {
  require 0 <= i < 6,
    step.parts()[i] != 0,
    count > max((most[i] - least[i]) / step.parts()[i].abs(), 0)
  require every ball in 0..balls.end() {
    if balls.is_ball(ball) { sites.is_within(balls.at(ball), least, most) }
  }

  claim is_apart(balls, step, count)
}

fn Frame.has_overlap(edit self, step: Vector, count: Int) -> Bool {
  claim @sites.points == old @sites.points and @links == old @links
  claim result or is_apart(@sites.points, step, count)

  shift = step.scaled(Golden(count, 0))
  for ball in 1..@sites.end() {
    if @sites.has(ball) and @find(@sites.point(ball).plus(shift)) is not none { return true }
  }

  false
}

fn Frame.add_copy(
  edit self,
  original: Frame,
  step: Vector,
  count: Int,
  edit among_old: List<(u32, u32)>,
) {
  proved require @has_grown(original, among_old)
  claim @has_grown(original, among_old)
  claim has_copy(@sites.points, old @sites.points, original.sites.points, step, count)

  images = @place_copy(original.sites.points, step, count)
  spec placed = @sites.points
  for from in 1..original.sites.end() {
    row = original.links.row(from)
    for to in row {
      invariant @sites.points == placed and @has_grown(original, among_old)

      prove original.links.has(from, to)
      (low, high) = (min(images[from], images[to]), max(images[from], images[to]))
      proof images_can_link(
        original.sites.points,
        placed,
        step,
        count,
        from,
        to,
        images[from],
        images[to],
      )
      if @link(low, high) and high < images.size { among_old.push((u32(low), u32(high))) }
    }
  }
}

// Returns the ball that each of the original's is copied to.
fn Frame.place_copy(edit self, original: Points, step: Vector, count: Int) -> List<Int> {
  claim @links == old @links and has_copy(@sites.points, old @sites.points, original, step, count)
  claim result.size == original.end() and are_images(result, @sites.points, original, step, count)

  shift = step.scaled(Golden(count, 0))
  var images = List.filled(original.end(), 0)
  for ball in 1..original.end() {
    invariant images.size == original.end()
      and are_images(images[..ball], @sites.points, original, step, count)

    if not original.has(ball) { continue }
    point = original.point(ball).plus(shift)
    images[ball] = @place(point)
  }

  images
}

spec fn are_images(
  images: [Int],
  balls: Points,
  original: Points,
  step: Vector,
  count: Int,
) -> Bool {
  every ball in 0..images.size {
    if original.is_ball(ball) {
      balls.is_ball(images[ball])
        and is_shifted(original.at(ball), step, count, balls.at(images[ball]))
    }
  }
}

proof fn images_can_link(
  original: Points,
  balls: Points,
  step: Vector,
  count: Int,
  from: Int,
  to: Int,
  from_image: Int,
  to_image: Int,
) {
  require can_link(original, from, to), balls.is_ball(from_image), balls.is_ball(to_image)
  require is_shifted(original.at(from), step, count, balls.at(from_image))
  require is_shifted(original.at(to), step, count, balls.at(to_image))
  claim can_link(balls, min(from_image, to_image), max(from_image, to_image))

  prove every piece in 0..kit.piece_count {
    if is_shifted(original.at(from), span_of(piece), 1, original.at(to)) {
      can_link(balls, min(from_image, to_image), max(from_image, to_image))
    }
  } by {
    can_link_either_way(balls, from_image, piece, to_image)
  }
}

// Whether the balls from `first` on are copies of the first `period` of them.
fn Frame.is_periodic(self, first: Size, period: Int, step: Vector) -> Bool {
  claim if result {
    0 < period <= @sites.end() - first and @sites.points.repeats(first + period, period, step)
  }

  0 < period <= @sites.end() - first and every ball in first + period..@sites.end() {
    @sites.has(ball) and @sites.point(ball) == @sites.point(ball - period).plus(step)
  }
}

fn Frame.stretch(edit self, first: Size, period: Size, step: Vector, copies: Size) {
  proved require 0 < period <= @sites.end() - first,
    @sites.points.repeats(first + period, period, step)
  proved require sites.is_clear_ahead(@sites.points, period, step, copies)
  claim @sites.end() >= old @sites.end()
    and @sites.points.agrees(old @sites.points, old @sites.end())
  claim every from: Int {
    every to: Int {
      if from < first { @links.has(from, to) == (old @links).has(from, to) }
    }
  }

  spec (short, short_links) = (@sites.points, @links)
  _ = parallel.both_complete(
    () => @sites.continue_row(period, step, copies),
    () => @links.stretch(first, period, copies),
  )

  spec long = @sites.points
  prove every from: Int {
    every to: Int {
      every count in 0..copies + 1 {
        if from - count * period >= first
            and short_links.has(from - count * period, to - count * period) {
          can_link(long, from, to)
        }
      }
    }
  } by {
    (low, high) = (from - count * period, to - count * period)
    prove can_link(long, low, high) and count * period <= copies * period
    long.repeats_far(first + period, period, step, low, count)
    long.repeats_far(first + period, period, step, high, count)
  }
}
