// What can be in the way of a route's balls and struts.
//
// Floats and hashes only choose what to look at. The tests that decide are those of the warnings.
import vectors { Vec3 }
import ./contacts
import ./frame { Frame }
import ./grid { Cell }
import ./kit { Piece }
import ./near_misses { near_distance }
import ./planes
import ./points
import ./space { Point, Vector }

// A strut that may be built.
pub data Step { start: Vector, piece: Piece }

pub fn Step.tip(self) -> Vector { @start.plus(@piece.vector()) }

// A frame's strut, by the ball that holds it.
data Held { ball: u32, piece: u8 }

// The balls that are in or near a cell, and the struts that pass through it.
data Contents { balls: List<u32> = [], struts: List<Held> = [] }

// It knows of only the part of a frame that some route could reach.
pub type Obstacles {
  frame: read Frame,
  origin: Vector,
  positions: List<Vec3<F64>>,  // Of each ball's number, from the origin.
  cells: Map<Cell, Contents>,
}

// Finds what could be in the way of up to `limit` struts that lead from one point to the other.
pub fn Obstacles.new(frame: Frame, from: Point, to: Point, limit: Int) -> Obstacles {
  positions =
    List.filled_by(frame.sites.end(), ball => { frame.sites.point(ball).minus(from).to_floats() })

  // Going by way of any point on a route is no longer than the route.
  (goal, longest) = (to.minus(from).to_floats(), F64(limit) * contacts.max_length)
  var cells = Map<Cell, Contents>()
  frame.sites.each(ball => {
    position = positions[ball]
    if detour(position, goal) > longest + 2.0 * near_distance { return }
    for cell in grid.cells_along(position, position, near_distance) {
      cells.get_or_insert(cell, Contents {}).balls.push(u32(ball))
    }
  })

  frame.each_link((ball, other) => {
    (start, end) = (positions[ball], positions[other])
    if detour((start + end).scale(0.5), goal) > longest + (end - start).length() { return }
    held = Held { ball: u32(ball), piece: u8(frame.piece_between(ball, other)) }
    for cell in grid.cells_along(start, end, 0.0) {
      cells.get_or_insert(cell, Contents {}).struts.push(held)
    }
  })

  Obstacles { frame, origin: from, positions, cells }
}

// The distance from the origin to the goal, by way of a position.
fn detour(position: Vec3<F64>, goal: Vec3<F64>) -> F64 {
  position.length() + (position - goal).length()
}

fn Obstacles.position(self, point: Vector) -> Vec3<F64> { point.minus(@origin).to_floats() }

fn Obstacles.step_of(self, held: Held) -> Step {
  Step { start: @frame.sites.point(held.ball), piece: kit.piece_at(held.piece) }
}

fn Obstacles.has_ball_at(self, point: Vector) -> Bool {
  position = @position(point)
  contents = @cells.get(grid.cell_at(position)) else return false
  contents.balls.any(ball => @positions[ball] == position and @frame.sites.point(ball) == point)
}

// Whether a strut may end at a point, which has either a ball or room for a new one.
pub fn Obstacles.allows_joint(self, point: Vector) -> Bool {
  if Point.of(point) is none { return false }
  position = @position(point)
  contents = @cells.get(grid.cell_at(position)) else return true
  is_crowded = contents.balls.any(ball => {
    (@positions[ball] - position).length_squared() < near_distance * near_distance + grid.slack
      and near_misses.is_short(@frame.sites.point(ball).minus(point))
  })

  // A ball that's at the point is near it too.
  if is_crowded { return @has_ball_at(point) }

  (lows, lines) = (@frame.sites.points.lows[..], hashes_of(point, planes.line_sieve))
  not contents.struts.any(held => {
    axis = kit.axis_of(held.piece)
    contacts.lane_hash(lows[held.ball], planes.line_sieve, axis) == lines[axis]
      and runs_through(@step_of(held), point)
  })
}

// Whether a strut is new, crosses none of the frame's and runs through none of its balls.
pub fn Obstacles.allows_strut(self, step: Step) -> Bool {
  own_axis = step.piece.axis
  (lows, sieve) = (@frame.sites.points.lows[..], planes.plane_sieves[own_axis])
  shared = hashes_of(step.start, sieve)
  for cell in grid.cells_along(@position(step.start), @position(step.tip()), 0.0) {
    contents = @cells.get(cell) else continue
    for ball in contents.balls {
      if contacts.lane_hash(lows[ball], sieve, own_axis) != shared[own_axis] { continue }
      if runs_through(step, @frame.sites.point(ball)) { return false }
    }

    for held in contents.struts {
      axis = kit.axis_of(held.piece)
      if contacts.lane_hash(lows[held.ball], sieve, axis) != shared[axis] { continue }
      other = @step_of(held)
      if are_one(step, other) or cross(step, other) { return false }
    }
  }

  true
}

// Whether two struts of a route can both be built, along with the balls at their tips. A route
// never comes back to a ball, since it would be shorter without the loop.
pub fn Obstacles.allows_both(self, earlier: Step, later: Step) -> Bool {
  (first, second) = (earlier.tip(), later.tip())
  if second == first or second == earlier.start { return false }
  if near_misses.is_short(second.minus(first))
      and not (@has_ball_at(first) and @has_ball_at(second)) {
    return false
  }

  not (cross(earlier, later) or runs_through(earlier, second) or runs_through(later, first))
}

// A point's hash for each axis.
inline fn hashes_of(point: Vector, sieve: planes.Sieve) -> [i16; 32] {
  low = points.low_of(point)
  var hashes = [i16(0); 32]
  for axis in 0..32 { hashes[axis] = contacts.lane_hash(low, sieve, axis) }
  hashes
}

fn are_one(first: Step, second: Step) -> Bool {
  first == second or (first.start == second.tip() and first.tip() == second.start)
}

fn cross(first: Step, second: Step) -> Bool {
  contacts.cross(first.piece.vector(), second.piece.vector(), second.start.minus(first.start))
}

fn runs_through(step: Step, point: Vector) -> Bool {
  contacts.pierces(step.piece.vector(), point.minus(step.start))
}
