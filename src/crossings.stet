// Finds struts that cross each other, and struts that run through a ball.
//
// Both tests are exact, and treat a strut as a line and a ball as a point. Only struts in one plane
// can cross, and the kit has few axes, so struts are grouped by their planes and not by how near
// they are. That keeps a crowded sculpture as quick as a sparse one. A strut that misses its ball
// is left out, since it has to be moved anyway.
import parallel
import ./census { ClashCounts }
import ./frame { Frame }
import ./golden { Golden }
import ./kit { AxisIndex }
import ./planes { Axes, Hashes }
import ./ranked_set { RankedSet }
import ./sculpture { Ball, Strut }
import ./space { Vector }

pub data Crossing { first: Strut, second: Strut }
pub data Piercing { strut: Strut, ball: Ball }

// Findings can number far more than the struts do, so a longer list could use up the memory.
pub const max_listed = 1_000_000

pub type ListLimit = Int where 0 <= it <= max_listed

// All are counted, but there may be far too many to list.
pub data Findings<T> { count: Int = 0, examples: List<T> = [] }

pub fn Findings.can_be_listed(self) -> Bool { @count <= max_listed }

// A seated strut's two balls.
pub data Link { from: u32, to: u32 }

// A strut in a plane whose coordinates run along two axes. One coordinate is the same all along it,
// and the other goes from low to high. Each is a `Golden.rank`.
data Flat { link: Link, fixed: i128, low: i128, high: i128 }

// The struts in one plane.
data Plane { rows: List<Link> = [], columns: List<Link> = [] }

// Returns the pairs of struts that meet at a point which isn't an end of either.
pub fn crossings(frame: Frame, max_examples: ListLimit) -> Findings<Crossing> {
  by_axis = struts_by_axis(frame, planes.all_axes)
  found = parallel.map(axis_pairs(by_axis), ((first, second)) => {
    cross_axes(frame, by_axis[first], by_axis[second], max_examples)
  })

  merged(found, max_examples)
}

// Returns each ball that's inside a strut. Where two struts overlap, one has the other's end inside
// it.
pub fn piercings(frame: Frame, max_examples: ListLimit) -> Findings<Piercing> {
  by_axis = struts_by_axis(frame, planes.all_axes)
  merged(
    parallel.map(by_axis, links => pierce_along_axis(frame, links, max_examples)),
    max_examples,
  )
}

// Lists the struts along each of some axes, in order.
pub fn struts_by_axis(frame: Frame, axes: Axes) -> List<List<Link>> {
  parts = frame.sites.map_ranges((first, end) => struts_held(frame, axes, first, end))
  List.filled_by(kit.axis_count, axis => parts.flat_map(part => part[axis]))
}

// The same, for only those that the balls in `first..end` hold.
fn struts_held(frame: Frame, axes: Axes, first: Int, end: Int) -> List<List<Link>> {
  var by_axis = List.filled(kit.axis_count, List<Link>())
  for from in first..end {
    for to in frame.links.row(from) {
      axis = kit.axis_of(u8(frame.piece_between(from, to)))
      if planes.has_axis(axes, axis) { by_axis[axis].push(Link { from: u32(from), to }) }
    }
  }

  by_axis
}

// The pairs of axes that both have struts, in order.
pub fn axis_pairs(by_axis: [List<Link>]) -> List<(AxisIndex, AxisIndex)> {
  var pairs = List<(AxisIndex, AxisIndex)>()
  for first in 0..kit.axis_count {
    for second in first + 1..kit.axis_count {
      if by_axis[first].size > 0 and by_axis[second].size > 0 { pairs.push((first, second)) }
    }
  }

  pairs
}

fn Link.strut(self, frame: Frame) -> Strut { frame.strut(Int(@from), Int(@to)) }

fn Link.unit(self, frame: Frame) -> Vector { kit.axes[@strut(frame).piece.axis].unit }

fn Link.flattened(self, frame: Frame, along: Vector, across: Vector) -> Flat {
  (from, to) = (frame.sites.point(@from), frame.sites.point(@to))
  (first, second) = (from.dot(along).rank(), to.dot(along).rank())
  Flat {
    link: self,
    fixed: from.dot(across).rank(),
    low: min(first, second),
    high: max(first, second),
  }
}

fn merged<T: Copy>(parts: [Findings<T>], max_examples: ListLimit) -> Findings<T> {
  var all = Findings<T> {}
  for part in parts {
    all.count += part.count
    all.examples.extend(part.examples.first_items(max_examples - all.examples.size))
  }

  all
}

// The rows all lie along one axis, and the columns along another. With `is_counting` off, it stops
// once it has enough examples.
pub fn cross_axes(
  frame: Frame,
  rows: [Link],
  columns: [Link],
  max_examples: ListLimit,
  is_counting: Bool = true,
) -> Findings<Crossing> {
  var found = Findings<Crossing> {}
  if rows.is_empty() or columns.is_empty() { return found }

  (row_unit, column_unit) = (rows[0].unit(frame), columns[0].unit(frame))
  normal = row_unit.cross(column_unit)
  var by_plane = Map<Golden, Plane>()
  for row in rows {
    by_plane.get_or_insert(frame.sites.point(row.from).dot(normal), Plane {}).rows.push(row)
  }

  for column in columns {
    edit plane = by_plane.get(frame.sites.point(column.from).dot(normal)) else continue
    plane.columns.push(column)
  }

  // A dot product with x grows along a row and stays the same along a column, and y is the reverse.
  (x, y) = (column_unit.cross(normal), normal.cross(row_unit))
  for _, plane in by_plane {
    if plane.columns.is_empty() { continue }
    flat_rows = plane.rows.map(row => row.flattened(frame, x, y))
    flat_columns = plane.columns.map(column => column.flattened(frame, y, x))
    sweep(frame, flat_rows, flat_columns, max_examples, edit found)
    if not is_counting and found.examples.size == max_examples { break }
  }

  found
}

// Moves across the plane a column at a time, with a set of the rows that reach past it on both
// sides. The rows are in order of height, so a column crosses those of the set in one range.
fn sweep(
  frame: Frame,
  take rows: List<Flat>,
  take columns: List<Flat>,
  max_examples: ListLimit,
  edit found: Findings<Crossing>,
) {
  rows.sort_with((a, b) => a.fixed < b.fixed)
  columns.sort_with((a, b) => a.fixed < b.fixed)
  var by_low = List.filled_by(rows.size, index => index), by_high = copy by_low
  by_low.sort_with((a, b) => rows[a].low < rows[b].low)
  by_high.sort_with((a, b) => rows[a].high < rows[b].high)

  var spanning = RankedSet(rows.size), begun = 0, ended = 0
  for column in columns {
    while by_low.get(begun) is some(row) and rows[row].low < column.fixed {
      spanning.add(row)
      begun += 1
    }

    while by_high.get(ended) is some(row) and rows[row].high <= column.fixed {
      spanning.remove(row)
      ended += 1
    }

    from = spanning.count_below(rows.partition_point(row => row.fixed <= column.low))
    to = spanning.count_below(rows.partition_point(row => row.fixed < column.high))
    found.count += to - from
    for rank in from..min(to, from + max_examples - found.examples.size) {
      found.examples.push(Crossing {
        first: rows[spanning.at(rank)].link.strut(frame),
        second: column.link.strut(frame),
      })
    }
  }
}

// The struts all lie along one axis. Points on one line along it have the same cross product with
// it.
pub fn pierce_along_axis(
  frame: Frame,
  links: [Link],
  max_examples: ListLimit,
) -> Findings<Piercing> {
  var found = Findings<Piercing> {}
  if links.is_empty() { return found }

  unit = links[0].unit(frame)
  var lines = Map<Vector, List<(i128, Ball)>>()
  for link in links { lines[frame.sites.point(link.from).cross(unit)] = [] }
  for ball in balls_in_line(frame, links) {
    point = frame.sites.point(ball)
    if edit lines.get(point.cross(unit)) is some(stops) {
      stops.push((point.dot(unit).rank(), ball))
    }
  }

  for _, edit stops in lines { stops.sort_with((a, b) => a.0 < b.0) }

  for link in links {
    stops = lines.get(frame.sites.point(link.from).cross(unit)) else panic("its line was added")
    flat = link.flattened(frame, unit, unit)
    from = stops.partition_point(stop => stop.0 <= flat.low)
    inside = stops[from..stops.partition_point(stop => stop.0 < flat.high)]
    found.count += inside.size
    for (_, ball) in inside.first_items(max_examples - found.examples.size) {
      found.examples.push(Piercing { strut: link.strut(frame), ball })
    }
  }

  found
}

// Returns the balls that are in line with any of the struts, and a few others.
fn balls_in_line(frame: Frame, links: [Link]) -> List<Ball> {
  weights = planes.line_hashes[links[0].strut(frame).piece.axis]
  var wanted = Hashes()
  for link in links {
    wanted.add(planes.hash_of(frame.sites.points.lows[link.from], weights))
  }

  frame.sites
    .map_ranges((first, end) => {
      var balls = List<Ball>()
      for ball in first..end {
        if wanted.has(planes.hash_of(frame.sites.points.lows[ball], weights))
            and frame.sites.has(ball) {
          balls.push(ball)
        }
      }

      balls
    })
    .flatten()
}

// Returns the first few of what `crossings` would, given the frame's counts.
pub fn first_crossings(
  frame: Frame,
  counts: ClashCounts,
  max_examples: ListLimit,
) -> List<Crossing> {
  wanted = min(max_examples, counts.crossings)
  var pairs = List<(AxisIndex, AxisIndex)>(), examples = List<Crossing>()
  for first in 0..kit.axis_count {
    for second in first + 1..kit.axis_count {
      if counts.may_cross(first, second) { pairs.push((first, second)) }
    }
  }

  // The first pair usually has enough, so only its struts are listed to begin with.
  var by_axis = List<List<Link>>()
  for index, (first, second) in pairs {
    if examples.size == wanted { break }
    if index == 0 {
      by_axis = struts_by_axis(frame, (u32(1) << first) | (u32(1) << second))
    }

    if index == 1 { by_axis = struts_by_axis(frame, planes.all_axes) }
    found = cross_axes(frame, by_axis[first], by_axis[second], wanted - examples.size, false)
    examples.extend(found.examples)
  }

  examples
}

// Returns the first few of what `piercings` would find along some axes.
pub fn first_piercings(frame: Frame, axes: Axes, wanted: Int) -> List<Piercing> {
  var examples = List<Piercing>()
  for axis in planes.list_axes(axes) {
    // Each try takes a pass over the balls, so each has many more struts than the last.
    var first = 1
    while first < frame.sites.end() and examples.size < wanted {
      end = min(max(2048, 16 * first), frame.sites.end())
      links = struts_held(frame, u32(1) << axis, first, end)[axis]
      examples.extend(pierce_along_axis(frame, links, wanted - examples.size).examples)
      first = end
    }
  }

  examples
}
