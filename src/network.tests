import random
import ./helpers { Edit, add_seated, built, piece, point, ring }
import ./sculpture { Sculpture }

// The plain version. It has the balls that seated struts join to each ball, by its number.
type Joints { neighbors: List<List<Ball>> }

fn Joints.new(model: Sculpture) -> Joints {
  var neighbors = List.filled(model.frame.sites.end(), List<Ball>())
  for strut in model.struts() {
    if not model.is_seated(strut) { continue }
    neighbors[strut.from].push(strut.to)
    neighbors[strut.to].push(strut.from)
  }

  Joints { neighbors }
}

// Returns the balls along a shortest path, including both ends, or none if nothing joins them.
fn Joints.path(self, start: Ball, end: Ball) -> List<Ball>? {
  // Searching from the end leaves each ball pointing to the next one on its way there.
  var next: List<Ball?> = List.filled(@neighbors.size, none), queue = Deque<Ball>()
  next[end] = end
  queue.push_back(end)
  while next[start] is none {
    ball = try queue.pop_front()
    for neighbor in @neighbors[ball] {
      if next[neighbor] is not none { continue }
      next[neighbor] = ball
      queue.push_back(neighbor)
    }
  }

  var path: List<Ball> = [start], at = start
  while at != end {
    at = next[at] else panic("the search came this way")
    path.push(at)
  }

  path
}

fn plain_part_count(model: Sculpture) -> Int {
  var sets = UnionFind.new(), parts: Int = model.ball_count()
  for strut in model.struts() {
    if sets.union(strut.from, strut.to) { parts -= 1 }
  }

  parts
}

fn part_count(model: Sculpture) -> Int { Network(model.frame).part_count(model.misses) }

fn loop_count(model: Sculpture) -> Int {
  model.strut_count() - model.ball_count() + part_count(model)
}

fn path_in(model: Sculpture, start: Ball, end: Ball) -> List<Ball>? {
  var joints = Network(model.frame)
  joints.path(start, end)
}

test "parts and loops are counted" {
  var model = Sculpture.new()
  expect (part_count(model), loop_count(model)) == (0, 0)
  model = ring("b1+1 b1+2 b1-1 b1-2")
  expect (part_count(model), loop_count(model)) == (1, 1)
  _ = add_seated(edit model, point("9 9 9"), piece("r1+1"))
  _ = model.place_ball(point("5 5 5"))
  expect (part_count(model), loop_count(model)) == (3, 1)
  model.remove_ball(1)
  expect (part_count(model), loop_count(model)) == (3, 0)
}

test "a path is a shortest one, and follows only seated struts" {
  expect path_in(ring("b1+1 b1+1 b1+2 b1-1 b1-1 b1-2"), 1, 5) == [1, 6, 5]
  var open = ring("b2+1 b1+2 b1-1 b1-2")
  expect path_in(open, 1, 4) == [1, 2, 3, 4]
  _ = open.remove_struts(2, 3)
  expect path_in(open, 1, 4) is none
}

test "a network has as many parts as the plain version counts" (steps: List<Edit>) {
  model = built(steps)
  expect part_count(model) == plain_part_count(model)
}

// A grid has many paths that are equally short, and its balls are numbered at random.
test "a network's paths are the plain search's, as struts come and go" {
  var rng = random.new(each(0..4)), model = Sculpture.new(), cells = List.filled_by(64, n => n)
  rng.shuffle(edit cells)
  for cell in cells {
    _ = model.place_ball(point("{cell % 8 * 2} {cell / 8 * 2} 0"))
  }

  var joints = Network(model.frame)
  for round in 0..400 {
    (from, side) = (1 + rng.below(64), piece(["b1+1", "b1+2"][rng.below(2)]))
    index = cells.find(cells[from - 1] + (if side.axis == 0 { 1 } else { 8 })) else continue
    strut = Strut { from, to: index + 1, piece: side }
    if not model.is_seated(strut) { continue }
    if model.add_strut(strut) {
      joints.add_strut(strut.from, strut.to)
    } else if round % 2 == 0 {
      _ = model.remove_struts(strut.from, strut.to)
      joints.remove_strut(strut.from, strut.to)
    }

    (start, end) = (1 + rng.below(32), 33 + rng.below(32))
    expect joints.path(start, end) == Joints(model).path(start, end)
    expect path_in(model, end, start) == Joints(model).path(end, start)
    expect joints.part_count(model.misses) == plain_part_count(model)
  }
}
