// The full lists of struts that cross each other, and of struts that run through a ball.
//
// Both tests are exact, and treat a strut as a line and a ball as a point. Only struts in one plane
// can cross, and the kit has few axes, so struts are grouped by their planes and not by how near
// they are. That keeps a crowded sculpture as quick as a sparse one. A strut that misses its ball
// is left out, since it has to be moved anyway.
import parallel
import ./findings { Findings, ListLimit }
import ./frame { Frame }
import ./golden { Golden }
import ./kit { AxisIndex }
import ./planes { Axes, Hashes }
import ./ranked_set { RankedSet }
import ./sculpture { Ball, Strut }
import ./space { Vector }

pub data Crossing { first: Strut, second: Strut }
pub data Piercing { strut: Strut, ball: Ball }

// A seated strut's two balls.
pub data Link { from: u32, to: u32 }

// A strut in a plane whose coordinates run along two axes. One coordinate is the same all along it,
// and the other goes from low to high. Each is a `Golden.rank`.
data Flat { link: Link, fixed: i128, low: i128, high: i128 }

// The struts in one plane.
data Plane { rows: List<Link> = [], columns: List<Link> = [] }

// The parallel planes that rows along one axis and columns along another lie in. A dot product with
// x grows along a row and stays the same along a column, and y is the reverse.
data Stack { by_depth: Map<Golden, Plane>, x: Vector, y: Vector }

// Returns the pairs of struts that meet at a point which isn't an end of either.
pub fn crossings(frame: Frame, max_examples: ListLimit) -> Findings<Crossing> {
  by_axis = struts_by_axis(frame, planes.all_axes)
  found = parallel.map(axis_pairs(by_axis), ((first, second)) => {
    cross_axes(frame, by_axis[first], by_axis[second], max_examples)
  })

  merged(found, max_examples)
}

// Returns each ball that's inside a strut. Where two struts overlap, one has the other's end inside
// it.
pub fn piercings(frame: Frame, max_examples: ListLimit) -> Findings<Piercing> {
  by_axis = struts_by_axis(frame, planes.all_axes)
  merged(
    parallel.map(by_axis, links => pierce_along_axis(frame, links, max_examples)),
    max_examples,
  )
}

// Lists the struts along each of some axes, in order.
pub fn struts_by_axis(frame: Frame, axes: Axes) -> List<List<Link>> {
  parts = frame.sites.map_ranges((first, end) => struts_held(frame, axes, first, end))
  List.filled_by(kit.axis_count, axis => parts.flat_map(part => part[axis]))
}

// The same, for only those that the balls in `first..end` hold.
pub fn struts_held(frame: Frame, axes: Axes, first: Int, end: Int) -> List<List<Link>> {
  var by_axis = List.filled(kit.axis_count, List<Link>())
  for from in first..end {
    for to in frame.links.row(from) {
      axis = kit.axis_of(u8(frame.piece_between(from, to)))
      if planes.has_axis(axes, axis) { by_axis[axis].push(Link { from: u32(from), to }) }
    }
  }

  by_axis
}

// The pairs of axes that both have struts, in order.
pub fn axis_pairs(by_axis: [List<Link>]) -> List<(AxisIndex, AxisIndex)> {
  var pairs = List<(AxisIndex, AxisIndex)>()
  for first in 0..kit.axis_count {
    for second in first + 1..kit.axis_count {
      if by_axis[first].size > 0 and by_axis[second].size > 0 { pairs.push((first, second)) }
    }
  }

  pairs
}

fn Link.strut(self, frame: Frame) -> Strut { frame.strut(Int(@from), Int(@to)) }

fn Link.unit(self, frame: Frame) -> Vector { kit.axes[@strut(frame).piece.axis].unit }

fn Link.flattened(self, frame: Frame, along: Vector, across: Vector) -> Flat {
  (from, to) = (frame.sites.point(@from), frame.sites.point(@to))
  (first, second) = (from.dot(along).rank(), to.dot(along).rank())
  Flat {
    link: self,
    fixed: from.dot(across).rank(),
    low: min(first, second),
    high: max(first, second),
  }
}

fn merged<T: Copy>(parts: [Findings<T>], max_examples: ListLimit) -> Findings<T> {
  var all = Findings<T> {}
  for part in parts {
    all.count += part.count
    all.examples.extend(part.examples.first_items(max_examples - all.examples.size))
  }

  all
}

// The rows all lie along one axis, and the columns along another.
pub fn cross_axes(
  frame: Frame,
  rows: [Link],
  columns: [Link],
  max_examples: ListLimit,
) -> Findings<Crossing> {
  var found = Findings<Crossing> {}
  stack = Stack.of(frame, rows, columns) else return found
  for _, plane in stack.by_depth { stack.cross(frame, plane, max_examples, edit found) }
  found
}

// Returns the examples that `cross_axes` would, without going on to count the rest.
pub fn first_across_axes(
  frame: Frame,
  rows: [Link],
  columns: [Link],
  wanted: ListLimit,
) -> List<Crossing> {
  var found = Findings<Crossing> {}
  stack = Stack.of(frame, rows, columns) else return []
  for _, plane in stack.by_depth {
    if found.examples.size == wanted { break }
    stack.cross(frame, plane, wanted, edit found)
  }

  found.examples
}

// Returns none if there are no rows or no columns. The planes are in order of their first rows.
fn Stack.of(frame: Frame, rows: [Link], columns: [Link]) -> Stack? {
  (row_unit, column_unit) = ((try rows.first()).unit(frame), (try columns.first()).unit(frame))
  normal = row_unit.cross(column_unit)
  var by_depth = Map<Golden, Plane>()
  for row in rows {
    by_depth.get_or_insert(frame.sites.point(row.from).dot(normal), Plane {}).rows.push(row)
  }

  for column in columns {
    edit plane = by_depth.get(frame.sites.point(column.from).dot(normal)) else continue
    plane.columns.push(column)
  }

  Stack { by_depth, x: column_unit.cross(normal), y: normal.cross(row_unit) }
}

// Adds the crossings in one of its planes.
inline fn Stack.cross(
  self,
  frame: Frame,
  plane: Plane,
  max_examples: ListLimit,
  edit found: Findings<Crossing>,
) {
  if plane.columns.is_empty() { return }
  rows = plane.rows.map(row => row.flattened(frame, @x, @y))
  columns = plane.columns.map(column => column.flattened(frame, @y, @x))
  sweep(frame, rows, columns, max_examples, edit found)
}

// Moves across the plane a column at a time, with a set of the rows that reach past it on both
// sides. The rows are in order of height, so a column crosses those of the set in one range.
fn sweep(
  frame: Frame,
  take rows: List<Flat>,
  take columns: List<Flat>,
  max_examples: ListLimit,
  edit found: Findings<Crossing>,
) {
  rows.sort_with((a, b) => a.fixed < b.fixed)
  columns.sort_with((a, b) => a.fixed < b.fixed)
  var by_low = List.filled_by(rows.size, index => index), by_high = copy by_low
  by_low.sort_with((a, b) => rows[a].low < rows[b].low)
  by_high.sort_with((a, b) => rows[a].high < rows[b].high)

  var spanning = RankedSet(rows.size), begun = 0, ended = 0
  for column in columns {
    while by_low.get(begun) is some(row) and rows[row].low < column.fixed {
      spanning.add(row)
      begun += 1
    }

    while by_high.get(ended) is some(row) and rows[row].high <= column.fixed {
      spanning.remove(row)
      ended += 1
    }

    from = spanning.count_below(rows.partition_point(row => row.fixed <= column.low))
    to = spanning.count_below(rows.partition_point(row => row.fixed < column.high))
    found.count += to - from
    for rank in from..min(to, from + max_examples - found.examples.size) {
      found.examples.push(Crossing {
        first: rows[spanning.at(rank)].link.strut(frame),
        second: column.link.strut(frame),
      })
    }
  }
}

// The struts all lie along one axis. Points on one line along it have the same cross product with
// it.
pub fn pierce_along_axis(
  frame: Frame,
  links: [Link],
  max_examples: ListLimit,
) -> Findings<Piercing> {
  var found = Findings<Piercing> {}
  if links.is_empty() { return found }

  unit = links[0].unit(frame)
  var lines = Map<Vector, List<(i128, Ball)>>()
  for link in links { lines[frame.sites.point(link.from).cross(unit)] = [] }
  for ball in balls_in_line(frame, links) {
    point = frame.sites.point(ball)
    if edit lines.get(point.cross(unit)) is some(stops) {
      stops.push((point.dot(unit).rank(), ball))
    }
  }

  for _, edit stops in lines { stops.sort_with((a, b) => a.0 < b.0) }

  for link in links {
    stops = lines.get(frame.sites.point(link.from).cross(unit)) else panic("its line was added")
    flat = link.flattened(frame, unit, unit)
    from = stops.partition_point(stop => stop.0 <= flat.low)
    inside = stops[from..stops.partition_point(stop => stop.0 < flat.high)]
    found.count += inside.size
    for (_, ball) in inside.first_items(max_examples - found.examples.size) {
      found.examples.push(Piercing { strut: link.strut(frame), ball })
    }
  }

  found
}

// Returns the balls that are in line with any of the struts, and a few others.
fn balls_in_line(frame: Frame, links: [Link]) -> List<Ball> {
  weights = planes.line_hashes[links[0].strut(frame).piece.axis]
  var wanted = Hashes()
  for link in links {
    wanted.add(planes.hash_of(frame.sites.points.lows[link.from], weights))
  }

  frame.sites
    .map_ranges((first, end) => {
      var balls = List<Ball>()
      for ball in first..end {
        if wanted.has(planes.hash_of(frame.sites.points.lows[ball], weights))
            and frame.sites.has(ball) {
          balls.push(ball)
        }
      }

      balls
    })
    .flatten()
}
