// A sculpture in order along one direction, so that a strut need only be compared with the next
// few.
import parallel
import ./frame { Frame }
import ./kit
import ./planes { Axes, CenteredPart }
import ./space { Vector }

// Balls are sorted along this direction, which no axis is at right angles to.
const sweep_direction = [4, 5, 7]

// Two Fibonacci numbers. Weighting a and b by them orders every a + b phi whose parts are below
// 2^25.
const fibonacci = 165_580_141
const next_fibonacci = 267_914_296

// Its ends are places in the sorted list of balls, and its piece leads from the lower.
pub data Segment { low: u32, high: u32, piece: u8 }

pub type Layout {
  pub readonly points: List<[CenteredPart; 6]>,
  pub readonly columns: [List<i16>; 6],  // The same integers, modulo 2^16.
  pub readonly segments: List<Segment>,  // In order of their low ends.
  members: List<List<u64>>,              // For each axis, a bit for each of the segments.
}

// Returns none if the sculpture is too spread out.
pub fn Layout.of(frame: Frame) -> Layout? {
  (least, most) = frame.sites.bounds()
  var center = [0; 6]
  for i in 0..6 {
    if most[i] - least[i] > planes.max_spread { return none }
    center[i] = (least[i] + most[i]).floor_div(2)
  }

  middle = Vector.of_parts(center)
  var order = List<(Int, u32)>()
  order.reserve(frame.sites.count())
  frame.sites.each(
    ball => order.push((sweep_key(frame.sites.point(ball).minus(middle)), u32(ball)))
  )
  parallel.sort_by_int(edit order, item => item.0)

  var places = List.filled(frame.sites.end(), u32(0))
  for place, (_, ball) in order { places[ball] = u32(place) }
  ((points, columns), (segments, members)) = parallel.both_complete(
    () => {
      points: List<[CenteredPart; 6]> = order.map(((_, ball)) => {
        var parts: [CenteredPart; 6] = [0; 6]
        for i, part in frame.sites.point(ball).minus(middle).parts() { parts[i] = i32(part) }
        parts
      })

      var columns = [List<i16>(); 6]
      for i, edit column in columns { column = points.map(point => i16.wrap(point[i])) }
      (points, columns)
    },
    () => {
      segments = sorted_segments(frame, places)
      members = members_of(segments)
      (segments, members)
    },
  )

  Layout { points, columns, segments, members }
}

inline fn sweep_key(point: Vector) -> Int {
  var key = 0
  for i, number in [point.x, point.y, point.z] {
    key += sweep_direction[i] * (number.ones * fibonacci + number.phis * next_fibonacci)
  }

  key
}

fn sorted_segments(frame: Frame, places: [u32]) -> List<Segment> {
  var next = List.filled(frame.sites.count() + 1, u32(0))
  frame.each_link((from, to) => { next[Int(min(places[from], places[to])) + 1] += 1 })
  for place in 1..next.size { next[place] += next[place - 1] }

  var segments = List.filled(frame.links.size, Segment { low: 0, high: 0, piece: 0 })
  frame.each_link((from, to) => {
    (low, high) = (min(places[from], places[to]), max(places[from], places[to]))
    piece = kit.turned_if(frame.piece_between(from, to), places[from] == high)
    segments[next[low]] = Segment { low, high, piece: u8(piece) }
    next[low] += 1
  })

  segments
}

fn members_of(segments: [Segment]) -> List<List<u64>> {
  var members = List.filled(kit.axis_count, List.filled(segments.size.ceil_div(64), u64(0)))
  for index, segment in segments {
    members[kit.axis_of(segment.piece)][index >> 6] |= u64(1) << (index & 63)
  }

  members
}

// Lists the segments that lie along some axes, in order.
pub fn Layout.select(self, axes: Axes, edit indexes: List<u32>) {
  var chosen = List.filled(@members[0].size, u64(0))
  for axis in planes.list_axes(axes) {
    for at, word in @members[axis] { chosen[at] |= word }
  }

  // Most words have few bits, so writing a fixed number of them saves a mispredicted branch.
  size = chosen.sum(word => word.count_ones())
  indexes.grow_to(size + 8, 0)
  var next = 0
  for at, word in chosen {
    var rest = word, place = next
    next += word.count_ones()
    while place < next {
      for edit index in indexes[place..place + 8] {
        index = u32(64 * at + rest.trailing_zeros())
        rest &= rest -% 1
      }

      place += 8
    }
  }

  indexes.truncate(size)
}

// Begins to fetch the segments and the points that a loop over some indexes will soon need.
pub inline fn Layout.prefetch_after(self, indexes: [u32], at: Int) {
  if at + 24 >= indexes.size { return }
  @segments.prefetch(indexes[at + 24])
  @points.prefetch(@segments[indexes[at + 12]].low)
}
