// Finds struts that cross each other, and struts that run through a ball.
//
// Both tests are exact, and treat a strut as a line and a ball as a point. Only struts in one plane
// can cross, and the kit has few axes, so struts are grouped by their planes and not by how near
// they are. That keeps a crowded sculpture as quick as a sparse one. A strut that misses its ball
// is left out, since it has to be moved anyway.
import parallel
import ./golden { Golden }
import ./kit
import ./sculpture { Ball, Sculpture, Strut }
import ./space { Vector }

pub data Crossing { first: Strut, second: Strut }
pub data Piercing { strut: Strut, ball: Ball }

// All are counted, but there may be far too many to list.
pub data Findings<T> { count: Int = 0, examples: List<T> = [] }

// A seated strut, with its ends in the order that its axis points.
data Segment { strut: Strut, start: Vector, end: Vector }

// A segment in a plane whose coordinates run along two axes. One coordinate is the same all along
// it, and the other goes from low to high.
data Flat { strut: Strut, fixed: Golden, low: Golden, high: Golden }

// The segments in one plane, as indexes into the lists for the two axes.
data Plane { rows: List<Size> = [], columns: List<Size> = [] }

// Returns the pairs of struts that meet at a point which isn't an end of either.
pub fn crossings(model: Sculpture, max_examples: Int) -> Findings<Crossing> {
  segments = segments_by_axis(model)
  var pairs = List<(Int, Int)>()
  for first in 0..kit.axis_count {
    for second in first + 1..kit.axis_count {
      if segments[first].size > 0 and segments[second].size > 0 { pairs.push((first, second)) }
    }
  }

  found = parallel.map(pairs, ((first, second)) => {
    cross_axes(segments[first], segments[second], max_examples)
  })

  merged(found, max_examples)
}

// Returns each ball that's inside a strut. Where two struts overlap, one has the other's end inside
// it.
pub fn piercings(model: Sculpture, max_examples: Int) -> Findings<Piercing> {
  groups = segments_by_axis(model).filter(segments => segments.size > 0)
  balls = model.balls().map(ball => (ball, Vector { ..model.point(ball) }))
  merged(
    parallel.map(groups, segments => pierce_along_axis(segments, balls, max_examples)),
    max_examples,
  )
}

fn segments_by_axis(model: Sculpture) -> List<List<Segment>> {
  var segments = List.filled(kit.axis_count, List<Segment>())
  for strut in model.struts() {
    if not model.is_seated(strut) { continue }
    (from, to) = (model.point(strut.from), model.point(strut.to))
    (start, end) = if strut.piece.is_backward { (to, from) } else { (from, to) }
    segments[strut.piece.axis].push(Segment { strut, start, end })
  }

  segments
}

fn Segment.unit(self) -> Vector { kit.axes[@strut.piece.axis].unit }

fn Segment.flattened(self, along: Vector, across: Vector) -> Flat {
  Flat { strut: @strut, fixed: @start.dot(across), low: @start.dot(along), high: @end.dot(along) }
}

fn merged<T: Copy>(parts: [Findings<T>], max_examples: Int) -> Findings<T> {
  var all = Findings<T> {}
  for part in parts {
    all.count += part.count
    all.examples.extend(part.examples.first_items(max_examples - all.examples.size))
  }

  all
}

// The rows all lie along one axis, and the columns along another.
fn cross_axes(rows: [Segment], columns: [Segment], max_examples: Int) -> Findings<Crossing> {
  normal = rows[0].unit().cross(columns[0].unit())
  var planes = Map<Golden, Plane>()
  for index, row in rows {
    planes.get_or_insert(row.start.dot(normal), Plane {}).rows.push(index)
  }

  for index, column in columns {
    if edit planes.get(column.start.dot(normal)) is some(plane) { plane.columns.push(index) }
  }

  // A dot product with x grows along a row and stays the same along a column, and y is the reverse.
  (x, y) = (columns[0].unit().cross(normal), normal.cross(rows[0].unit()))
  var found = Findings<Crossing> {}
  for _, plane in planes {
    if plane.columns.is_empty() { continue }
    flat_rows = plane.rows.map(index => rows[index].flattened(x, y))
    flat_columns = plane.columns.map(index => columns[index].flattened(y, x))
    sweep(flat_rows, flat_columns, max_examples, edit found)
  }

  found
}

// Moves across the plane a column at a time, with a bit set for each row that reaches past it on
// both sides. The bits are in order of height, so a column crosses those in one run of them.
fn sweep(
  take rows: List<Flat>,
  take columns: List<Flat>,
  max_examples: Int,
  edit found: Findings<Crossing>,
) {
  rows.sort_with((a, b) => a.fixed.is_below(b.fixed))
  columns.sort_with((a, b) => a.fixed.is_below(b.fixed))
  var by_low = List.filled_by(rows.size, index => index), by_high = copy by_low
  by_low.sort_with((a, b) => rows[a].low.is_below(rows[b].low))
  by_high.sort_with((a, b) => rows[a].high.is_below(rows[b].high))

  var spanning = List.filled(rows.size.ceil_div(64), u64(0)), begun = 0, ended = 0
  for column in columns {
    while by_low.get(begun) is some(row) and rows[row].low.is_below(column.fixed) {
      spanning[row / 64] |= u64(1) << (row % 64)
      begun += 1
    }

    while by_high.get(ended) is some(row) and not column.fixed.is_below(rows[row].high) {
      spanning[row / 64] &= ~(u64(1) << (row % 64))
      ended += 1
    }

    from = rows.partition_point(row => not column.low.is_below(row.fixed))
    to = rows.partition_point(row => row.fixed.is_below(column.high))
    for word in from / 64..to.ceil_div(64) {
      var crossed = spanning[word] & bits_below(to - 64 * word) & ~bits_below(from - 64 * word)
      found.count += crossed.count_ones()
      while crossed != 0 and found.examples.size < max_examples {
        row = rows[64 * word + crossed.trailing_zeros()]
        found.examples.push(Crossing { first: row.strut, second: column.strut })
        crossed &= crossed - 1
      }
    }
  }
}

fn bits_below(position: Int) -> u64 {
  if position <= 0 {
    0
  } else if position >= 64 {
    u64.max_value()
  } else {
    (u64(1) << position) - 1
  }
}

// The segments all lie along one axis. Points on one line along it have the same cross product with
// it.
fn pierce_along_axis(
  segments: [Segment],
  balls: [(Ball, Vector)],
  max_examples: Int,
) -> Findings<Piercing> {
  unit = segments[0].unit()
  var lines = Map<Vector, List<(Golden, Ball)>>()
  for segment in segments { lines[segment.start.cross(unit)] = [] }
  for (ball, point) in balls {
    if edit lines.get(point.cross(unit)) is some(stops) { stops.push((point.dot(unit), ball)) }
  }

  for _, edit stops in lines { stops.sort_with((a, b) => a.0.is_below(b.0)) }

  var found = Findings<Piercing> {}
  for segment in segments {
    stops = lines.get(segment.start.cross(unit)) else panic("every segment's line was added")
    (low, high) = (segment.start.dot(unit), segment.end.dot(unit))
    from = stops.partition_point(stop => not low.is_below(stop.0))
    inside = stops[from..stops.partition_point(stop => stop.0.is_below(high))]
    found.count += inside.size
    for (_, ball) in inside.first_items(max_examples - found.examples.size) {
      found.examples.push(Piercing { strut: segment.strut, ball })
    }
  }

  found
}
