// The report that `check` prints.
import ./census
import ./closure { Gap }
import ./crossings { Findings }
import ./crowding { Crowding }
import ./near_misses
import ./network { Network }
import ./report
import ./sculpture { Sculpture }
import ./spots { Spots }

// How many findings of each kind a brief report shows. Tracing a gap's loop can visit the whole
// sculpture, so even a full report traces only this many.
const brief_count = 5

// A longer loop is shown by its ends.
const max_balls_shown = 12

pub data Inspection { text: Text, closes: Bool }

pub fn inspect(model: Sculpture, is_full: Bool) -> Inspection {
  claim result.closes == closure.gaps(model).is_empty()

  shown = if is_full { Int.max_value() } else { brief_count }
  gaps = closure.gaps(model)
  var joints = Network(model.frame)
  part_count = joints.part_count(model.misses)
  parts = part_count.with_noun("part", "parts")

  // Every other loop is a combination of these.
  loop_count = model.strut_count() - model.ball_count() + part_count
  loops = loop_count.with_noun("independent loop", "independent loops")
  var text = "{report.totals(model)} in {parts}, with {loops}.\n"
  text.add(gaps_text(model, edit joints, gaps, shown))
  text.add(warnings_text(model, shown))
  Inspection { text, closes: gaps.is_empty() }
}

fn gaps_text(model: Sculpture, edit joints: Network, gaps: [Gap], shown: Int) -> Text {
  if gaps.is_empty() {
    return "CLOSED: every strut lands exactly, so every loop closes.\n"
  }

  var text = "OPEN: {gaps.size.with_noun("strut misses its ball", "struts miss their balls")}.\n"
  for index, gap in gaps[..min(shown, gaps.size)] {
    text.add("  {report.strut_text(model, gap.strut)} misses by {report.offset_text(gap.offset)}\n")
    if index < brief_count { text.add("    {loop_text(model, edit joints, gap)}\n") }
  }

  text + omitted_text(gaps.size, shown)
}

fn loop_text(model: Sculpture, edit joints: Network, gap: Gap) -> Text {
  route = joints.route(gap.strut.to, gap.strut.from) else return "no seated struts link those balls"
  labels = route.map(ball => model.label(ball))
  balls = if labels.size <= max_balls_shown {
    labels.join(" ")
  } else {
    half = max_balls_shown / 2
    "{labels.first_items(half).join(" ")} ... {labels.last_items(half).join(" ")}"
  }

  "in the loop of {route.size} struts through {balls}"
}

fn warnings_text(model: Sculpture, shown: Int) -> Text {
  (crossing, piercing) = if shown == brief_count {
    tally = census.count(model.frame)
    (
      Findings {
        count: tally.crossings,
        examples: crossings.first_crossings(model.frame, tally, shown),
      },
      Findings {
        count: tally.piercings,
        examples: crossings.first_piercings(model.frame, tally, shown),
      },
    )
  } else {
    (crossings.crossings(model.frame, shown), crossings.piercings(model.frame, shown))
  }

  crossed = warning("struts that cross", crossing, pair => {
    "{report.strut_text(model, pair.first)} crosses {report.strut_text(model, pair.second)}"
  })

  pierced = warning("struts that run through a ball", piercing, hit => {
    "{report.strut_text(model, hit.strut)} runs through {model.label(hit.ball)}"
  })

  balls = model.frame.sites
  nearby = if shown == brief_count {
    crowded = Crowding(balls)
    Findings { count: crowded.count, examples: crowded.examples(balls, Spots(balls), shown) }
  } else {
    near_misses.find(balls, shown)
  }

  near = warning("balls that nearly coincide", nearby, miss => {
    offset = report.offset_text(model.point(miss.earlier).minus(model.point(miss.ball)))
    "ball {model.label(miss.ball)} misses ball {model.label(miss.earlier)} by {offset}"
  })

  near + crossed + pierced
}

fn warning<T>(title: Str, found: Findings<T>, describe: fn(T) -> Text) -> Text {
  if found.count == 0 { return "" }
  var text = "Warning: {title}: {found.count}\n"
  for example in found.examples { text.add("  {describe(example)}\n") }
  text + omitted_text(found.count, found.examples.size)
}

fn omitted_text(count: Int, shown: Int) -> Text {
  if count > shown { "  and {count - shown} more, which `check all` lists\n" } else { "" }
}
