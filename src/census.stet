// Counts the struts that cross, and those that run through a ball, without listing them. The top
// of survey.stet says when a check uses this.
//
// The counts are exact, and are the ones that crossings.stet would give. This is far quicker, but
// needs the sculpture's integers to be within about half a million of each other, and its planes
// not to be too crowded. Where they aren't, it has crossings.stet do the work.
import parallel
import ./crossings
import ./frame { Frame }
import ./kit { AxisIndex }
import ./layout { Layout }
import ./line_count { LineCounter }
import ./plane_count { PlaneCounter }
import ./planes { Axes, Family }

// A clash is a crossing or a piercing, which is a strut that runs through a ball. The sets say
// where to look for examples. They may have axes that have none.
pub data ClashCounts {
  crossings: Int = 0,
  piercings: Int = 0,
  crossed_by: [Axes; kit.axis_count] = [0; kit.axis_count],  // For each axis, some that cross it.
  pierced: Axes = 0,
}

// Fewer struts than this aren't worth sharing between cores.
const min_shared_struts = 2000

pub fn ClashCounts.add(edit self, other: ClashCounts, times: Int = 1) {
  @crossings += times * other.crossings
  @piercings += times * other.piercings
  for axis in 0..kit.axis_count { @crossed_by[axis] |= other.crossed_by[axis] }
  @pierced |= other.pierced
}

pub fn ClashCounts.add_crossings(edit self, first: AxisIndex, second: AxisIndex, count: Int) {
  @crossings += count
  if count != 0 { @crossed_by[first] |= u32(1) << second }
}

pub fn ClashCounts.add_piercings(edit self, axis: AxisIndex, count: Int) {
  @piercings += count
  if count != 0 { @pierced |= u32(1) << axis }
}

pub fn ClashCounts.may_cross(self, first: AxisIndex, second: AxisIndex) -> Bool {
  planes.has_axis(@crossed_by[first], second) or planes.has_axis(@crossed_by[second], first)
}

pub fn count(frame: Frame) -> ClashCounts {
  if frame.links.size == 0 { return ClashCounts {} }
  sorted = Layout.of(frame) else return count_far(frame)

  // Each job takes every so many of the families and the axes, and reuses its lists.
  jobs = if frame.links.size < min_shared_struts { 1 } else { 16 }
  sum(parallel.filled_by(jobs, job => {
    var counts = ClashCounts {}, in_planes = PlaneCounter(), on_lines = LineCounter()
    for index in job..planes.families.size by jobs {
      family = planes.families[index]
      counts.add(in_planes.count(sorted, family) else count_exactly(frame, family))
    }

    for axis in jobs - 1 - job..kit.axis_count by jobs {
      counts.add_piercings(axis, on_lines.count(sorted, axis))
    }

    counts
  }))
}

pub fn sum(parts: [ClashCounts]) -> ClashCounts {
  var total = ClashCounts {}
  for part in parts { total.add(part) }
  total
}

fn count_far(frame: Frame) -> ClashCounts {
  by_axis = crossings.struts_by_axis(frame, planes.all_axes)
  var counts = count_pairs(frame, by_axis, crossings.axis_pairs(by_axis))
  for axis, count in parallel.map(
    by_axis,
    struts => crossings.pierce_along_axis(frame, struts, 0).count,
  ) {
    counts.add_piercings(axis, count)
  }

  counts
}

fn count_exactly(frame: Frame, family: Family) -> ClashCounts {
  by_axis = crossings.struts_by_axis(frame, family.axes)
  count_pairs(frame, by_axis, crossings.axis_pairs(by_axis))
}

fn count_pairs(
  frame: Frame,
  by_axis: [List<crossings.Link>],
  pairs: [(AxisIndex, AxisIndex)],
) -> ClashCounts {
  sum(parallel.map(pairs, ((first, second)) => {
    var counts = ClashCounts {}
    count = crossings.cross_axes(frame, by_axis[first], by_axis[second], 0).count
    counts.add_crossings(first, second, count)
    counts
  }))
}
