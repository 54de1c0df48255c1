// How a sculpture's balls are linked by seated struts. It can be kept up to date as they change.
import graph { UnionFind }
import parallel
import ./frame { Frame }
import ./links { Links }
import ./sculpture { Ball, Strut }

pub type Network {
  neighbors: Links,
  labels: List<u32>,  // Two balls have the same label just if they're in the same part.
  next_label: u32,
  seated_parts: Int,
  marks: List<u8>,  // What a search has reached. They're all 0 between searches.
}

// What a search has reached from one of its ends, a strut at a time.
type Flood {
  side: u8,
  balls: List<u32>,
  layers: List<Size> = [0],  // Where in `balls` each distance begins.
}

// The sides are bits of a mark, whose low two bits are its distance modulo 3.
const first_side: u8 = 4
const second_side: u8 = 8

pub fn Network.new(frame: Frame) -> Network {
  end = frame.sites.end()
  (neighbors, (labels, seated_parts)) =
    parallel.both_complete(() => frame.links.both_ways(end), () => label_parts(frame))
  Network { neighbors, labels, next_label: u32(end), seated_parts, marks: roomy(end, u8(0)) }
}

// The next few balls shouldn't have to move it.
fn roomy<T: Copy>(size: Size, item: T) -> List<T> {
  var list = List.filled(size + size / 64, item)
  list.truncate(size)
  list
}

// Labels each ball by the first in its part, and counts the parts.
fn label_parts(frame: Frame) -> (List<u32>, Int) {
  var parents = roomy(frame.sites.end(), u32(0)), parts: Int = frame.sites.count()
  for ball, edit parent in parents { parent = u32(ball) }
  for from in 1..parents.size {
    var root = root_of(edit parents, u32(from))
    for to in frame.links.row(from) {
      other = root_of(edit parents, to)
      parts -= Int(other != root)
      parents[max(root, other)] = min(root, other)
      root = min(root, other)
    }
  }

  for ball in 0..parents.size { parents[ball] = parents[parents[ball]] }
  (parents, parts)
}

inline fn root_of(edit parents: [u32], ball: u32) -> u32 {
  var at = parents[parents[ball]]
  while parents[at] != at {
    parents[at] = parents[parents[at]]
    at = parents[at]
  }

  parents[ball] = at
  at
}

// Returns how many separate parts there are, going by where the struts that miss are meant to end.
pub fn Network.part_count(self, misses: Set<Strut>) -> Int {
  var sets = UnionFind.new(), ids = Map<u32, Int>(), parts = @seated_parts
  for strut in misses {
    first: Int = ids.get_or_insert(@labels[strut.from], ids.size)
    second: Int = ids.get_or_insert(@labels[strut.to], ids.size)
    if sets.union(first, second) { parts -= 1 }
  }

  parts
}

pub fn Network.are_linked(self, first: Ball, second: Ball) -> Bool {
  @labels[first] == @labels[second]
}

pub fn Network.add_ball(edit self, ball: Ball) {
  @labels.grow_to(ball + 1, 0)
  @marks.grow_to(ball + 1, 0)
  @start_part([u32(ball)])
}

// Its struts have to be removed first.
pub fn Network.remove_ball(edit self) { @seated_parts -= 1 }

pub fn Network.add_strut(edit self, from: Ball, to: Ball) {
  if not @are_linked(from, to) {
    smaller = @smaller_part(from, to) else panic("they aren't linked")
    label = @labels[if smaller[0] == from { to } else { from }]
    for ball in smaller { @labels[ball] = label }
    @seated_parts -= 1
  }

  @neighbors.add(from, to)
  @neighbors.add(to, from)
}

pub fn Network.remove_strut(edit self, from: Ball, to: Ball) {
  @neighbors.remove(from, to)
  @neighbors.remove(to, from)
  @start_part(@smaller_part(from, to) else return)
}

fn Network.start_part(edit self, balls: [u32]) {
  for ball in balls { @labels[ball] = @next_label }
  @next_label += 1
  @seated_parts += 1
}

// Returns one of the two balls and the rest of its part, or none if they're in the same one.
fn Network.smaller_part(edit self, from: Ball, to: Ball) -> List<u32>? {
  var first = Flood(from, first_side, edit @marks), second = Flood(to, second_side, edit @marks)
  have_met = @spread_both(edit first, edit second)
  first.erase(edit @marks)
  second.erase(edit @marks)
  if have_met { none } else if first.is_dry() { first.balls } else { second.balls }
}

// Returns the balls along a shortest path, including both ends, or none if nothing joins them. Of
// the shortest, it's the one that takes the lowest ball that it can at each step back from the end.
pub fn Network.path(edit self, start: Ball, end: Ball) -> List<Ball>? {
  require start != end

  if not @are_linked(start, end) { return none }
  var first = Flood(end, first_side, edit @marks), second = Flood(start, second_side, edit @marks)
  if not @spread_both(edit first, edit second) { panic("they're linked") }

  // A flood reaches each layer's balls in the order of their paths, so the first that will do is
  // the best.
  goal = second.mark(second.depth())
  var ball = first.layer(first.depth())
      .first_where(near => @neighbor_marked(near, goal) is not none)
    else panic("the floods met")
  var path: List<Ball> = [Int(ball)]
  for depth in reverse 0..first.depth() {
    ball = @first_neighbor_in(first, depth, ball)
    path.push(Int(ball))
  }

  path.reverse()
  for depth in reverse 0..=second.depth() {
    next =
      @neighbor_marked(u32(path[path.size - 1]), second.mark(depth)) else panic("it came this way")
    path.push(Int(next))
  }

  first.erase(edit @marks)
  second.erase(edit @marks)
  path.reversed()
}

fn Network.neighbor_marked(self, ball: u32, mark: u8) -> u32? {
  @neighbors.row(ball).first_where(other => @marks[other] == mark)
}

// Returns the neighbor that the flood reached a ball from.
fn Network.first_neighbor_in(self, flood: Flood, depth: Int, ball: u32) -> u32 {
  layer = flood.layer(depth)
  var first = layer.size
  for other in @neighbors.row(ball) {
    if @marks[other] == flood.mark(depth) { first = layer[..first].find(other) else first }
  }

  layer[first]
}

// Spreads whichever has reached less, until they're one strut apart or one has nowhere to go.
// Returns true if they met.
fn Network.spread_both(edit self, edit first: Flood, edit second: Flood) -> Bool {
  while not first.is_dry() and not second.is_dry() {
    edit smaller = if first.balls.size <= second.balls.size { first } else { second }
    if smaller.spread(@neighbors, edit @marks) { return true }
  }

  false
}

fn Flood.new(ball: Ball, side: u8, edit marks: [u8]) -> Flood {
  marks[ball] = side
  Flood { side, balls: [u32(ball)] }
}

fn Flood.depth(self) -> Int { @layers.size - 1 }
fn Flood.mark(self, depth: Int) -> u8 { @side | u8(depth % 3) }

fn Flood.layer(self, depth: Int) -> [u32] {
  @balls[@layers[depth]..@layers.get(depth + 1) else @balls.size]
}

fn Flood.is_dry(self) -> Bool { @layers[@depth()] == @balls.size }

fn Flood.erase(self, edit marks: [u8]) {
  for ball in @balls { marks[ball] = 0 }
}

// Adds the next layer. If that would touch the other flood, it returns true and adds nothing.
fn Flood.spread(edit self, neighbors: Links, edit marks: [u8]) -> Bool {
  (first, end, mark) = (@layers[@depth()], @balls.size, @mark(@depth() + 1))
  var size = end, met: u8 = 0
  for at in first..end {
    if at + 8 < end { neighbors.prefetch_start(@balls[at + 8]) }
    if at + 4 < end { neighbors.prefetch_row(@balls[at + 4]) }
    row = neighbors.row(@balls[at])
    if size + row.size > @balls.size { @balls.grow_to(2 * size - end + row.size, 0) }

    // Whether a ball is new is hard to predict, so each is written, and only new ones are counted.
    for other in row {
      found = marks[other]
      met |= found
      @balls[size] = other
      size += Int(found == 0)
      marks[other] = found | (mark * u8(Int(found == 0)))
    }
  }

  @balls.truncate(size)
  if met & (first_side | second_side) & ~@side == 0 {
    @layers.push(end)
    return false
  }

  for ball in @balls[end..] { marks[ball] = 0 }
  @balls.truncate(end)
  true
}
