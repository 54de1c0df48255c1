// How a sculpture's balls are linked, whatever their positions.
import graph { UnionFind }
import ./sculpture { Ball, Sculpture }

// Returns how many separate parts the sculpture is in, going by where struts are meant to end.
pub fn part_count(model: Sculpture) -> Int {
  var sets = UnionFind.new(), parts: Int = model.ball_count()
  for strut in model.struts() {
    if sets.union(strut.from, strut.to) { parts -= 1 }
  }

  parts
}

// Returns how many independent loops there are. Every other loop is a combination of those.
pub fn loop_count(model: Sculpture) -> Int {
  model.strut_count() - model.ball_count() + part_count(model)
}

// The balls that seated struts join to each ball, by its number.
pub type Joints { neighbors: List<List<Ball>> }

pub fn Joints.new(model: Sculpture) -> Joints {
  var neighbors = List.filled(model.frame.sites.end(), List<Ball>())
  for strut in model.struts() {
    if not model.is_seated(strut) { continue }
    neighbors[strut.from].push(strut.to)
    neighbors[strut.to].push(strut.from)
  }

  Joints { neighbors }
}

// Returns the balls along a shortest route, including both ends, or none if nothing joins them.
pub fn Joints.route(self, start: Ball, end: Ball) -> List<Ball>? {
  // Searching from the end leaves each ball pointing to the next one on its way there.
  var next: List<Ball?> = List.filled(@neighbors.size, none), queue = Deque<Ball>()
  next[end] = end
  queue.push_back(end)
  while next[start] is none {
    ball = try queue.pop_front()
    for neighbor in @neighbors[ball] {
      if next[neighbor] is not none { continue }
      next[neighbor] = ball
      queue.push_back(neighbor)
    }
  }

  var route: List<Ball> = [start], at = start
  while at != end {
    at = next[at] else panic("the search came this way")
    route.push(at)
  }

  route
}
