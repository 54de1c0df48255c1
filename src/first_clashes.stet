// Finds the first few items of the full lists in crossings.stet, without making those lists. A
// frame's counts say which axes are worth searching.
import ./census { ClashCounts }
import ./crossings { Crossing, Piercing }
import ./findings { ListLimit }
import ./frame { Frame }
import ./kit { AxisIndex }
import ./planes { Axes }

// Returns the first few of what `crossings.crossings` would, given the frame's counts.
pub fn first_crossings(
  frame: Frame,
  counts: ClashCounts,
  max_examples: ListLimit,
) -> List<Crossing> {
  wanted = min(max_examples, counts.crossings)
  var pairs = List<(AxisIndex, AxisIndex)>()
  for first in 0..kit.axis_count {
    for second in first + 1..kit.axis_count {
      if counts.may_cross(first, second) { pairs.push((first, second)) }
    }
  }

  // The first pair usually has enough, which saves listing the struts along the other axes.
  [likeliest, ..] = pairs else return []
  found = first_among(frame, [likeliest], wanted)
  found + first_among(frame, pairs[1..], wanted - found.size)
}

// Returns the first few crossings between some pairs of axes.
fn first_among(frame: Frame, pairs: [(AxisIndex, AxisIndex)], wanted: ListLimit) -> List<Crossing> {
  var examples = List<Crossing>(), axes: Axes = 0
  if wanted == 0 or pairs.is_empty() { return examples }
  for (first, second) in pairs { axes |= (u32(1) << first) | (u32(1) << second) }

  by_axis = crossings.struts_by_axis(frame, axes)
  for (first, second) in pairs {
    missing = wanted - examples.size
    if missing == 0 { break }
    examples.extend(crossings.first_across_axes(frame, by_axis[first], by_axis[second], missing))
  }

  examples
}

// Returns the first few of what `crossings.piercings` would find along some axes.
pub fn first_piercings(frame: Frame, axes: Axes, wanted: Int) -> List<Piercing> {
  var examples = List<Piercing>()
  for axis in planes.list_axes(axes) {
    // Each try takes a pass over the balls, so each has many more struts than the last.
    var first = 1
    while first < frame.sites.end() and examples.size < wanted {
      end = min(max(2048, 16 * first), frame.sites.end())
      links = crossings.struts_held(frame, u32(1) << axis, first, end)[axis]
      examples.extend(crossings.pierce_along_axis(frame, links, wanted - examples.size).examples)
      first = end
    }
  }

  examples
}
