// Finds the best chain of new struts between two balls that has nothing in its way.
//
// Each length is tried in turn. A search from both ends finds the positions that could be on a
// route of that length. It heeds the sculpture, but can't see a whole route, whose own struts may
// clash. So routes are then built a strut at a time, and each strut narrows the positions for the
// rest.
import ./bridge { Outcome }
import ./frame { Frame }
import ./hull
import ./kit { Kind, Piece }
import ./obstacles { Obstacles, Step }
import ./space { Point, Vector }

pub const max_limit = 6

// The most struts that a route may have.
pub type Limit = Int where 1 <= it <= max_limit

// The positions that more struts than this can reach are too many to try against the sculpture.
// The search from the goal tries the few that it meets.
const max_tried_ahead = 2

// The positions that a route could be at after some number of struts. Each has a weight, or sum of
// sizes, that the rest of the route can't be below. A list of layers goes by that number of struts.
type Layer = Map<Vector, Int>

// A search for routes of `count` struts. The pieces that they may use are in the kit's order, which
// is also the order for ties.
data Task { around: read Obstacles, from: Point, to: Point, pieces: [Piece], count: Limit }

pub fn find(frame: Frame, from: Point, to: Point, limit: Limit, kinds: [Kind]) -> Outcome {
  if not bridge.has_strut_parity(to.minus(from)) { return :impossible }
  pieces = kit.pieces.filter(piece => kinds.has(piece.kind()))
  around = Obstacles(frame, from, to, limit)
  for count in 1..=limit {
    steps = Task { around, from, to, pieces, count }.best() else continue
    return :found(steps.map(step => step.piece))
  }

  :none_within_limit
}

fn Task.best(self) -> List<Step>? {
  var front: List<Layer> = [only(@from)]
  for done in 1..=@count / 2 {
    front.push(@layer_after(front[done - 1], done))
    if front[done].is_empty() { return none }
  }

  @best_after([], @from, front, kit.size_count * @count)
}

fn only(position: Vector) -> Layer { Map.of_pairs([(position, 0)]) }

// Returns the layer for `done` struts, from the one before it.
fn Task.layer_after(self, earlier: Layer, done: Int) -> Layer {
  var layer = Layer(), refused = Set<Vector>()
  is_tried = done <= max_tried_ahead
  for start, _ in earlier {
    for piece in @pieces {
      step = Step { start, piece }
      tip = step.tip()
      if layer.has(tip) or refused.has(tip) { continue }
      if not may_span(@to.minus(tip), @count - done)
          or (is_tried and not @around.allows_joint(tip)) {
        refused.add(tip)
      } else if not is_tried or @around.allows_strut(step) {
        layer[tip] = 0
      }
    }
  }

  layer
}

// Returns the best route that begins with some struts, which lead to `start`, unless its weight is
// over the budget. It has to pass through as many layers as are known.
fn Task.best_after(self, steps: [Step], start: Vector, known: [Layer], budget: Int) -> List<Step>? {
  if steps.size == @count { return copy steps }
  layers = @layers_after(steps, known)
  var best: List<Step>? = none, allowed = budget
  for piece in @pieces {
    step = Step { start, piece }
    least = layers[steps.size + 1].get(step.tip()) else continue
    if weight(steps) + piece.size + least > allowed or not @allows_after(steps, step) { continue }
    found = @best_after(steps + [step], step.tip(), layers, allowed) else continue

    // A later piece loses a tie.
    allowed = weight(found) - 1
    best = found
  }

  best
}

// Works back from the goal, with a route's first struts in the way too. Otherwise two ends whose
// only free holes clash would be found out only after trying each of millions of middles.
fn Task.layers_after(self, steps: [Step], known: [Layer]) -> List<Layer> {
  var layers = List.filled(@count + 1, Layer())
  layers[@count] = only(@to)
  for done in reverse steps.size + 1..@count {
    layers[done] = @layer_before(layers[done + 1], done, steps, known)
  }

  layers
}

// Returns the layer for `done` struts, from the one after it.
fn Task.layer_before(self, later: Layer, done: Int, steps: [Step], known: [Layer]) -> Layer {
  var layer = Layer(), refused = Set<Vector>()
  for tip, least in later {
    for piece in @pieces {
      start = tip.minus(piece.vector())
      if (done < known.size and not known[done].has(start)) or refused.has(start) { continue }
      if layer.get(start) is some(other) {
        if other <= piece.size + least { continue }
      } else if not may_span(start.minus(@from), done) or not @around.allows_joint(start) {
        refused.add(start)
        continue
      }

      step = Step { start, piece }
      if done + 2 == @count and not @allows_before_last(step) { continue }
      if @allows_after(steps, step) { layer[start] = piece.size + least }
    }
  }

  layer
}

fn Task.allows_after(self, steps: [Step], next: Step) -> Bool {
  steps.all(step => @around.allows_both(step, next)) and @around.allows_strut(next)
}

// Only one strut can finish a route, so a clash with it is known before the route's start is.
fn Task.allows_before_last(self, step: Step) -> Bool {
  last = Piece.spanning(@to.minus(step.tip())) else return false
  @around.allows_both(step, Step { start: step.tip(), piece: last })
}

fn weight(steps: [Step]) -> Int { steps.sum(step => step.piece.size) }

// It's false only if that many struts can't span the vector.
fn may_span(vector: Vector, count: hull.Count) -> Bool {
  hull.may_span_all(vector, count) and hull.obstacle(vector, count) is none
}
