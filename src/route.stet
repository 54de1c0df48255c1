// Finds the best chain of new struts between two balls that has nothing in its way.
//
// Each length is tried in turn, in three passes. The first lists the positions that the front half
// can reach. The second works back from the goal through those, and notes how each position could
// be finished from. Both heed the sculpture, but can't see a whole route, whose own struts may
// clash. So the third builds routes a strut at a time, through only the positions that were noted.
import ./bridge { Outcome }
import ./frame { Frame }
import ./hull { PieceSet }
import ./kit { Kind, PieceIndex }
import ./obstacles { Obstacles, Step }
import ./space { Point, Vector }

pub const max_limit = 6

// The most struts that a route may have.
pub type Limit = Int where 1 <= it <= max_limit

// The positions that more struts than this can reach are too many to try against the sculpture.
// The second pass tries the few that lead to the goal.
const max_tried_ahead = 2

// What's known of the ways to the goal from some position, with some number of struts.
data Finish {
  least: Int,       // No way has a smaller sum of sizes.
  lasts: PieceSet,  // Each way ends with one of these.
}

type Finishes = Map<Vector, Finish>

// The pieces are those that may be used, in the kit's order, which is also the order for ties.
data Task { around: Obstacles, from: Point, to: Point, pieces: List<PieceIndex> }

pub fn find(frame: Frame, from: Point, to: Point, limit: Limit, kinds: [Kind]) -> Outcome {
  if not bridge.has_strut_parity(to.minus(from)) { return :impossible }
  pieces = kit.pieces.filter(piece => kinds.has(piece.kind())).map(piece => piece.index())
  task = Task { around: Obstacles(frame, from, to, limit), from, to, pieces }
  for count in 1..=limit {
    steps = task.best_with(count) else continue
    return :found(steps.map(step => kit.piece_at(step.piece)))
  }

  :none_within_limit
}

// Returns the best route that has just this many struts.
fn Task.best_with(self, count: Limit) -> List<Step>? {
  // Each list has an item for each number of struts, from the start or to the goal.
  var reached = List<Set<Vector>>()
  reached.push(Set.of([Vector { ..@from }]))
  for done in 1..=count / 2 {
    reached.push(@reach_on(reached[done - 1], done, count - done))
  }

  var finishes = List<Finishes>()
  finishes.push(Map.of_pairs([(Vector { ..@to }, Finish { least: 0, lasts: [0; 8] })]))
  for left in 1..count {
    finishes.push(@finish_back(finishes[left - 1], reached, count - left, left))
  }

  @best_after([], finishes, kit.size_count * count)
}

// Returns the positions that are one strut on from some others. They're `done` struts from the
// start, and have `left` to go.
fn Task.reach_on(self, earlier: Set<Vector>, done: Int, left: Int) -> Set<Vector> {
  var reached = Set<Vector>(), refused = Set<Vector>()
  is_tried = done <= max_tried_ahead
  for start in earlier {
    for piece in @pieces {
      step = Step { start, piece }
      tip = step.tip()
      if reached.has(tip) or refused.has(tip) { continue }
      if not may_span(@to.minus(tip), left) or (is_tried and not @around.allows_joint(tip)) {
        refused.add(tip)
      } else if not is_tried or @around.allows_strut(step) {
        reached.add(tip)
      }
    }
  }

  reached
}

// Returns the positions that are one strut back from some others, in the same way.
fn Task.finish_back(
  self,
  later: Finishes,
  reached: [Set<Vector>],
  done: Int,
  left: Int,
) -> Finishes {
  var finishes = Finishes(), verdicts = Map<Vector, Bool>()
  for tip, onward in later {
    for piece in @pieces {
      start = tip.minus(kit.vector_of(piece))
      if done < reached.size and not reached[done].has(start) { continue }
      is_open = verdicts.get_or_insert_by(start, () => {
        may_span(start.minus(@from), done) and @around.allows_joint(start)
      })

      if not is_open { continue }

      own = Finish {
        least: size_of(piece) + onward.least,
        lasts: if left == 1 { only(piece) } else { onward.lasts },
      }

      known = finishes.get(start)
      both = if known is some(other) { own.merged(other) } else { own }
      if both == known { continue }
      step = Step { start, piece }
      if left > 1 and not @may_end([step], onward.lasts) { continue }
      if @around.allows_strut(step) { finishes[start] = both }
    }
  }

  finishes
}

fn Finish.merged(self, other: Finish) -> Finish {
  var lasts = @lasts
  for word in 0..lasts.size { lasts[word] |= other.lasts[word] }
  Finish { least: min(@least, other.least), lasts }
}

fn only(piece: PieceIndex) -> PieceSet {
  var pieces = [u32(0); 8]
  pieces[piece / 32] = u32(1) << (piece % 32)
  pieces
}

// Whether some struts leave room for any of the last ones. Without this, two ends whose only free
// holes clash would be found out only after trying each of millions of middles.
fn Task.may_end(self, steps: [Step], lasts: PieceSet) -> Bool {
  @pieces.any(piece => {
    (lasts[piece / 32] >> (piece % 32)) & 1 == 1
      and @allows_after(steps, Step { start: @to.minus(kit.vector_of(piece)), piece })
  })
}

fn Task.allows_after(self, steps: [Step], next: Step) -> Bool {
  steps.all(step => @around.allows_both(step, next))
}

// Returns the best route that begins with some struts, if one has no more than `budget` as the sum
// of its other sizes.
fn Task.best_after(self, steps: [Step], finishes: [Finishes], budget: Int) -> List<Step>? {
  if steps.size == finishes.size { return copy steps }
  start = steps.last()?.tip() else @from
  left = finishes.size - steps.size - 1
  var best: List<Step>? = none, allowed = budget
  for piece in @pieces {
    step = Step { start, piece }
    onward = finishes[left].get(step.tip()) else continue
    if size_of(piece) + onward.least > allowed or not @allows_after(steps, step) { continue }
    longer = steps + [step]
    if (left > 0 and not @may_end(longer, onward.lasts)) or not @around.allows_strut(step) {
      continue
    }

    found = @best_after(longer, finishes, allowed - size_of(piece)) else continue

    // A later piece loses a tie.
    allowed = found[steps.size..].sum(rest => size_of(rest.piece)) - 1
    best = found
  }

  best
}

fn size_of(piece: PieceIndex) -> Int { kit.piece_at(piece).size }

// It's false only if that many struts can't span the vector.
fn may_span(vector: Vector, count: hull.Count) -> Bool {
  hull.may_span_all(vector, count) and hull.obstacle(vector, count) is none
}
