// A frame that was made by repeating a smaller one in rows. The top of survey.stet says when a
// check uses this.
//
// A copy can touch only the few before it. Past those, each adds just as many crossings as the last
// did, so the counts for a long row follow from those for two short ones.
import parallel
import vectors { Vec3 }
import ./census { ClashCounts }
import ./crowding { Crowding }
import ./frame { Frame }
import ./near_misses
import ./space { Vector }
import ./tile_count

// This allows for rounding, which is at most a thousandth.
const slack = 0.01

// Each row can double the work, so after this many a tiling begins again from all that they made.
const max_rows = 4

data Row { step: Vector, copies: Size }

pub type Tiling {
  tile: Frame,
  rows: List<Row> = [],  // Each repeats all that the ones before it made.
  end: Size = 0,         // The number after the last ball's.
}

pub fn Tiling.new(frame: Frame) -> Tiling { Tiling { tile: frame.without_index() } }

// A ball that was placed and removed since the last row has used a number, and the tile and the
// rows would then give the next row's balls the wrong ones.
pub fn Tiling.can_go_on_from(self, end: Size) -> Bool { end == @end and @rows.size < max_rows }

pub fn Tiling.add_row(edit self, step: Vector, copies: Size, end: Size) {
  @rows.push(Row { step, copies })
  @end = end
}

// Builds it from a tile with other numbers of copies.
fn Tiling.build(self, take tile: Frame, copies: [Size]) -> Frame {
  var built = tile
  for index, row in @rows { built.repeat_along(row.step, copies[index]) }
  built.drop_index()
  built
}

// Returns the most steps along a row that can separate two copies within `margin` of each other,
// or 1 if that's more. It's no more than the row's length.
fn Tiling.range_of(self, index: Int, margin: F64) -> Size {
  steps = @rows.map(row => row.step.to_floats())

  // Seen from a direction at right angles to the other rows, they add nothing to a copy's width.
  var basis = List<Vec3<F64>>()
  for other, step in steps {
    rest = without(basis, step)
    if other != index and rest.length() > slack { basis.push(rest / rest.length()) }
  }

  var range = @rows[index].copies
  for direction in [steps[index], without(basis, steps[index])] {
    if direction.length() < slack { continue }
    unit = direction / direction.length()
    var width = @tile_width(unit) + margin + slack
    for other, row in @rows {
      if other != index { width += F64(row.copies) * steps[other].dot(unit).abs() }
    }

    range = (width / steps[index].dot(unit)).to_int_clamped(1, range)
  }

  range
}

// Takes away a vector's parts along some unit vectors, which are at right angles.
fn without(basis: [Vec3<F64>], vector: Vec3<F64>) -> Vec3<F64> {
  var rest = copy vector
  for unit in basis { rest = rest - unit * rest.dot(unit) }
  rest
}

fn Tiling.tile_width(self, unit: Vec3<F64>) -> F64 {
  var low = F64.infinity(), high = -F64.infinity()
  @tile.sites.each(ball => {
    along = @tile.sites.point(ball).to_floats().dot(unit)
    (low, high) = (min(low, along), max(high, along))
  })

  high - low
}

pub fn Tiling.count_clashes(self) -> ClashCounts { @count_in_tile() else @count_in_short_rows() }

fn Tiling.count_in_tile(self) -> ClashCounts? {
  rows = List.filled_by(@rows.size, index => tile_count.RangedRow {
    step: @rows[index].step,
    copies: @rows[index].copies,
    range: @range_of(index, 0.0),
  })

  tile_count.count(@tile, rows, @end)
}

fn Tiling.count_in_short_rows(self) -> ClashCounts {
  // Each is a number of copies for each row, and how many times its counts are added.
  var terms: List<(List<Size>, Int)> = [([], 1)]
  for index, row in @rows {
    range = @range_of(index, 0.0)
    choices: List<(Size, Int)> = if 2 * range < row.copies {
      [(range, row.copies - range + 1), (range - 1, range - row.copies)]
    } else {
      [(row.copies, 1)]
    }

    terms = terms.flat_map(((copies, times)) => {
      choices.map(((count, factor)) => (copies + [count], times * factor))
    })
  }

  var total = ClashCounts {}
  for index, part in parallel.map(terms, ((copies, _)) => census.count(@build(@tile, copies))) {
    total.add(part, terms[index].1)
  }

  total
}

// Which ball is the earlier depends on the order of the rows, so only the last is cut short.
pub fn Tiling.crowding(self) -> Crowding {
  last = @rows.size - 1
  var copies = @rows.map(row => row.copies)
  copies[last] = @range_of(last, near_misses.near_distance)
  balls = @build(@tile.without_struts(), copies).sites
  var found = Crowding(balls)
  copies_left = @rows[last].copies - copies[last]
  if copies_left > 0 {
    found.continue_row((@end - balls.end()) / copies_left, copies_left)
  }

  found
}
