// Repeating a frame in a row.
part of frame

// Trying an overlap takes a pass over the balls, which may be far more than a copy adds.
const max_overlaps_tried = 64

// Adds copies in a row, each one step on from the last. They all have to be within the limit.
// Returns the struts that it added between two balls that were already there.
//
// Only what one copy added can lead to anything new in the next, so each is made by moving that on.
// Once a copy is far enough from both ends of the row, it shares the same balls and struts with its
// neighbors as the last one did. So only a short row is built, and its middle is then stretched.
pub fn Frame.repeat_along(edit self, step: Vector, copies: Size) -> ignorable List<(u32, u32)> {
  claim @has_grown(old self, result)

  overlap = @overlap(step, copies)
  steady = max(overlap, 1)
  spec original = self
  first_new = @sites.end()
  var first = first_new, among_old = List<(u32, u32)>()
  var onward = List<Int>(), newest_struts = @linked_pairs()
  for count in 1..copies + 1 {
    invariant @has_grown(original, among_old) and first_new <= first
    invariant leads_on(onward, @sites.points, step) and are_linkable(@sites.points, newest_struts)

    // The balls are those of the copies so far.
    invariant is_row(@sites.points, original.sites.points, step, count)

    // Any that haven't been moved on yet are in the last copy.
    invariant are_images(@sites.points, onward.size, original.sites.points, step, count - 1)

    spec before = @sites.points
    end = @sites.end()
    if count == steady { first = end }
    @move_balls_on(edit onward, step, proof_only(original.sites.points), proof_only(count))
    newest_struts = @move_struts_on(newest_struts, onward, proof_only(step))
    among_old.extend(newest_struts.filter(pair => pair.1 < first_new))

    // The test of the short row always passes, and is what the proof of the long one starts from.
    period = @sites.end() - end
    if count == steady + overlap and count < copies and @is_periodic(first, period, step) {
      proof last_copy_leads(before, @sites.points, original.sites.points, step, count, copies)
      @stretch(first, period, step, copies - count)
      break
    }
  }

  among_old
}

// Reverses `repeat_along`.
pub fn Frame.take_back_row(
  edit self,
  first_new: Size,
  among_old: [(u32, u32)],
  before: ProofOnly<Frame>,
) {
  proved require @has_grown(before, among_old), first_new == before.sites.end()
  claim @sites.end() == first_new and @sites.points.agrees(before.sites.points, first_new)
  claim every from: Int {
    every to: Int { @links.has(from, to) == before.links.has(from, to) }
  }

  @truncate(first_new)
  for done, (low, high) in among_old {
    invariant every from: Int {
      every to: Int {
        @links.has(from, to)
          == ((old @links).has(from, to)
            and to < first_new
            and not is_among(among_old[..done], from, to))
      }
    }

    @unlink(low, high)
  }
}

// Whether the balls from before are as they were, and so are the struts between them, but for these
// new ones.
pub spec fn Frame.has_grown(self, before: Frame, among_old: [(u32, u32)]) -> Bool {
  end = before.sites.points.lows.size
  end <= @sites.points.lows.size
    and @sites.points.agrees(before.sites.points, end)
    and every from: Int {
      every to: Int {
        before.links.has(from, to)
          == (to < end and @links.has(from, to) and not is_among(among_old, from, to))
      }
    }
}

pub spec fn is_among(pairs: [(u32, u32)], from: Int, to: Int) -> Bool {
  pairs.any(pair => pair.0 == from and pair.1 == to)
}

// Whether a point is some steps on from one of these balls.
spec fn is_image(original: Points, step: Vector, count: Int, point: Vector) -> Bool {
  opaque
  any ball in 0..original.lows.size {
    original.is_ball(ball) and is_shifted(original.at(ball), step, count, point)
  }
}

// Whether the balls are just those of the first few copies, of which the original is the first.
spec fn is_row(balls: Points, original: Points, step: Vector, copies: Int) -> Bool {
  opaque
  (every ball in 0..balls.lows.size {
    not balls.is_ball(ball)
      or any count in 0..copies { is_image(original, step, count, balls.at(ball)) }
  })
    and every count in 0..copies {
      every point: Vector {
        if is_image(original, step, count, point) { not balls.is_free(point) }
      }
    }
}

// Whether these are the balls from before, and then one at each point of a copy that had none.
spec fn has_copy(
  balls: Points,
  before: Points,
  original: Points,
  step: Vector,
  count: Int,
) -> Bool {
  has_part_of_copy(balls, before, original, step, count) and every point: Vector {
    if is_image(original, step, count, point) { not balls.is_free(point) }
  }
}

spec fn has_part_of_copy(
  balls: Points,
  before: Points,
  original: Points,
  step: Vector,
  count: Int,
) -> Bool {
  before.lows.size <= balls.lows.size
    and balls.agrees(before, before.lows.size)
    and every ball in before.lows.size..balls.lows.size {
      balls.is_ball(ball)
        and before.is_free(balls.at(ball))
        and is_image(original, step, count, balls.at(ball))
    }
}

// Whether no ball is more than `most` steps on from another, up to a limit.
spec fn overlaps_within(balls: Points, step: Vector, most: Int, limit: Int) -> Bool {
  every count in most + 1..limit + 1 { is_apart(balls, step, count) }
}

spec fn is_apart(balls: Points, step: Vector, count: Int) -> Bool {
  opaque
  every from in 0..balls.lows.size {
    every to in 0..balls.lows.size {
      not (balls.is_ball(from)
        and balls.is_ball(to)
        and is_shifted(balls.at(from), step, count, balls.at(to)))
    }
  }
}

// A ball that had another ahead of it would have been placed by an earlier copy.
proof fn last_copy_leads(
  before: Points,
  balls: Points,
  original: Points,
  step: Vector,
  count: Int,
  copies: Int,
) {
  require 0 <= count,
    is_row(before, original, step, count),
    has_copy(balls, before, original, step, count)
  require overlaps_within(original, step, count, copies)
  claim sites.is_clear_ahead(balls, balls.end() - before.end(), step, copies - count)

  prove every ball in before.end()..balls.end() {
    every other in 0..balls.end() {
      every ahead in 1..copies - count + 1 {
        every earlier in 0..count + 1 {
          not (is_image(original, step, earlier, balls.at(other))
            and is_shifted(balls.at(ball), step, ahead, balls.at(other)))
        }
      }
    }
  } by {
    image_behind(original, step, count, balls.at(ball), ahead, earlier, balls.at(other))
  }
}

proof fn image_behind(
  original: Points,
  step: Vector,
  count: Int,
  point: Vector,
  ahead: Int,
  earlier: Int,
  other: Vector,
) {
  require is_image(original, step, count, point), is_image(original, step, earlier, other)
  require is_shifted(point, step, ahead, other)
  claim is_image(original, step, earlier - ahead, point)
  claim not is_apart(original, step, count + ahead - earlier)
}

// Returns the most steps that lead from one ball to another, up to a limit. If that's slow to find,
// it returns more, which only makes the short row longer.
fn Frame.overlap(edit self, step: Vector, limit: Size) -> Size {
  claim @sites.points == old @sites.points and @links == old @links
  claim overlaps_within(@sites.points, step, result, limit)

  var furthest: Int = limit
  (least, most) = @sites.bounds()
  for i in 0..6 {
    invariant furthest <= limit and overlaps_within(@sites.points, step, max(furthest, 0), limit)

    part = step.parts()[i]
    if part == 0 { continue }
    fitting = (most[i] - least[i]) / part.abs()
    prove every count in max(fitting, 0) + 1..limit + 1 {
      is_apart(@sites.points, step, count)
    } by {
      too_far(@sites.points, least, most, step, i, count)
    }

    furthest = min(furthest, fitting)
  }

  untried = max(furthest - max_overlaps_tried, 0)
  for count in reverse untried + 1..max(furthest, 0) + 1 {
    if @has_overlap(step, count) { return count }
  }

  untried
}

proof fn too_far(balls: Points, least: [Int; 6], most: [Int; 6], step: Vector, i: Int, count: Int) {
  require 0 <= i < 6,
    step.parts()[i] != 0,
    count > max((most[i] - least[i]) / step.parts()[i].abs(), 0)
  require every ball in 0..balls.end() {
    if balls.is_ball(ball) { sites.is_within(balls.at(ball), least, most) }
  }

  claim is_apart(balls, step, count)
}

fn Frame.has_overlap(edit self, step: Vector, count: Int) -> Bool {
  claim @sites.points == old @sites.points and @links == old @links
  claim result or is_apart(@sites.points, step, count)

  shift = step.scaled(Golden(count, 0))
  for ball in 1..@sites.end() {
    if @sites.has(ball) and @find(@sites.point(ball).plus(shift)) is not none { return true }
  }

  false
}

fn Frame.linked_pairs(self) -> List<(u32, u32)> {
  claim are_linkable(@sites.points, result)

  var pairs = List<(u32, u32)>()
  pairs.reserve(@links.size)
  for from in 1..@sites.end() {
    for to in @links.row(from) { pairs.push((u32(from), to)) }
  }

  pairs
}

spec fn are_linkable(balls: Points, pairs: [(u32, u32)]) -> Bool {
  every pair in pairs { can_link(balls, pair.0, pair.1) }
}

// Whether the list gives the ball that's one step on from each of the first few.
spec fn leads_on(onward: [Int], balls: Points, step: Vector) -> Bool {
  onward.size <= balls.lows.size and every ball in 0..onward.size {
    if balls.is_ball(ball) {
      balls.is_ball(onward[ball]) and is_shifted(balls.at(ball), step, 1, balls.at(onward[ball]))
    }
  }
}

// Whether the balls from `first` on are all in one copy.
spec fn are_images(balls: Points, first: Int, original: Points, step: Vector, count: Int) -> Bool {
  every ball in first..balls.lows.size {
    if balls.is_ball(ball) { is_image(original, step, count, balls.at(ball)) }
  }
}

// Places a ball one step on from each that the list doesn't have yet, and adds it to the list.
fn Frame.move_balls_on(
  edit self,
  edit onward: List<Int>,
  step: Vector,
  original: ProofOnly<Points>,
  count: ProofOnly<Int>,
) {
  proved require count >= 1, is_row(@sites.points, original, step, count)
  proved require leads_on(onward, @sites.points, step),
    are_images(@sites.points, onward.size, original, step, count - 1)
  claim @links == old @links and has_copy(@sites.points, old @sites.points, original, step, count)
  claim onward.size == old @sites.end() and leads_on(onward, @sites.points, step)

  spec before = @sites.points
  for ball in onward.size..@sites.end() {
    invariant onward.size == ball and leads_on(onward, @sites.points, step)
    invariant @links == old @links
      and has_part_of_copy(@sites.points, before, original, step, count)

    if not @sites.has(ball) {
      onward.push(0)
      continue
    }

    point = @sites.point(ball).plus(step)
    proof image_ahead(original, step, count, before.at(ball), point)
    onward.push(@place(point))
  }

  prove every point: Vector {
    if is_image(original, step, count, point) { not @sites.points.is_free(point) }
  } by {
    prove not before.is_free(point.minus(step))
  }
}

proof fn image_ahead(original: Points, step: Vector, count: Int, point: Vector, next: Vector) {
  require is_shifted(point, step, 1, next)
  claim is_image(original, step, count - 1, point) == is_image(original, step, count, next)
}

// Adds a strut one step on from each of these, and returns those that weren't there already.
fn Frame.move_struts_on(
  edit self,
  struts: [(u32, u32)],
  onward: [Int],
  step: ProofOnly<Vector>,
) -> List<(u32, u32)> {
  proved require leads_on(onward, @sites.points, step), are_linkable(@sites.points, struts)
  proved require every pair in struts { pair.1 < onward.size }
  claim @sites.points == old @sites.points and are_linkable(@sites.points, result)
  claim every from: Int {
    every to: Int {
      (old @links).has(from, to) == (@links.has(from, to) and not is_among(result, from, to))
    }
  }

  var added = List<(u32, u32)>()
  for (from, to) in struts {
    (low, high) = (min(onward[from], onward[to]), max(onward[from], onward[to]))
    proof images_can_link(@sites.points, step, from, to, onward[from], onward[to])
    if @link(low, high) { added.push((u32(low), u32(high))) }
  }

  added
}

proof fn images_can_link(
  balls: Points,
  step: Vector,
  from: Int,
  to: Int,
  from_image: Int,
  to_image: Int,
) {
  require can_link(balls, from, to), balls.is_ball(from_image), balls.is_ball(to_image)
  require is_shifted(balls.at(from), step, 1, balls.at(from_image))
  require is_shifted(balls.at(to), step, 1, balls.at(to_image))
  claim can_link(balls, min(from_image, to_image), max(from_image, to_image))

  prove every piece in 0..kit.piece_count {
    if is_shifted(balls.at(from), span_of(piece), 1, balls.at(to)) {
      can_link(balls, min(from_image, to_image), max(from_image, to_image))
    }
  } by {
    can_link_either_way(balls, from_image, piece, to_image)
  }
}

// Whether the balls from `first` on are copies of the first `period` of them.
fn Frame.is_periodic(self, first: Size, period: Int, step: Vector) -> Bool {
  claim if result {
    0 < period <= @sites.end() - first and @sites.points.repeats(first + period, period, step)
  }

  0 < period <= @sites.end() - first and every ball in first + period..@sites.end() {
    @sites.has(ball) and @sites.point(ball) == @sites.point(ball - period).plus(step)
  }
}

fn Frame.stretch(edit self, first: Size, period: Size, step: Vector, copies: Size) {
  proved require 0 < period <= @sites.end() - first,
    @sites.points.repeats(first + period, period, step)
  proved require sites.is_clear_ahead(@sites.points, period, step, copies)
  claim @sites.end() >= old @sites.end()
    and @sites.points.agrees(old @sites.points, old @sites.end())
  claim every from: Int {
    every to: Int {
      if from < first { @links.has(from, to) == (old @links).has(from, to) }
    }
  }

  spec (short, short_links) = (@sites.points, @links)
  _ = parallel.both_complete(
    () => @sites.continue_row(period, step, copies),
    () => @links.stretch(first, period, copies),
  )

  spec long = @sites.points
  prove every from: Int {
    every to: Int {
      every count in 0..copies + 1 {
        if from - count * period >= first
            and short_links.has(from - count * period, to - count * period) {
          can_link(long, from, to)
        }
      }
    }
  } by {
    (low, high) = (from - count * period, to - count * period)
    prove can_link(long, low, high) and count * period <= copies * period
    long.repeats_far(first + period, period, step, low, count)
    long.repeats_far(first + period, period, step, high, count)
  }
}
