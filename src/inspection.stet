// The report that `check` prints. Its gaps come from closure.stet, and its counts from survey.stet,
// which says how the rest of the code behind `check` fits together.
import ./closure { Gap }
import ./crossings
import ./findings { Findings, example_count, max_listed }
import ./near_misses
import ./report
import ./sculpture { Ball, Sculpture }
import ./survey { Survey }

// A longer loop is shown by its ends.
const max_balls_shown = 12

pub data Inspection { text: Text, closes: Bool }

// The survey has to be up to date.
pub fn inspect(model: Sculpture, edit found: Survey, is_full: Bool) -> Inspection {
  claim result.closes == closure.is_closed(model)
  claim if result.closes { closure.all_loops_close(model) }

  shown = if is_full { Int.max_value() } else { example_count }
  gaps = closure.gaps(model)
  part_count = found.part_count(model.misses)
  parts = part_count.with_noun("part", "parts")

  // Every other loop is a combination of these.
  loop_count = model.strut_count() - model.ball_count() + part_count
  loops = loop_count.with_noun("independent loop", "independent loops")
  var text = "{report.totals(model)} in {parts}, with {loops}.\n"
  text.add(gaps_text(model, edit found, gaps, shown))
  text.add(warnings_text(model, found, is_full))
  proof closure.every_loop_closes(model)
  Inspection { text, closes: gaps.is_empty() }
}

fn gaps_text(model: Sculpture, edit found: Survey, gaps: [Gap], shown: Int) -> Text {
  claim result.starts_with(if gaps.is_empty() { "CLOSED" } else { "OPEN" })

  if gaps.is_empty() {
    return "CLOSED: every strut lands exactly, so every loop closes.\n"
  }

  // Tracing a loop can visit the whole sculpture, so even a full report traces only the first few.
  paths = found.paths_around(gaps.first_items(example_count).map(gap => gap.strut))
  var text = "OPEN: {gaps.size.with_noun("strut misses its ball", "struts miss their balls")}.\n"
  for index, gap in gaps[..min(shown, gaps.size)] {
    text.add("  {report.strut_text(model, gap.strut)} misses by {report.offset_text(gap.offset)}\n")
    if index < example_count { text.add("    {loop_text(model, paths[index])}\n") }
  }

  text + omitted_text(gaps.size, shown)
}

fn loop_text(model: Sculpture, linked: List<Ball>?) -> Text {
  path = linked else return "no seated struts link those balls"
  balls = if path.size <= max_balls_shown {
    labels(model, path)
  } else {
    half = max_balls_shown / 2
    "{labels(model, path.first_items(half))} ... {labels(model, path.last_items(half))}"
  }

  "in the loop of {path.size} struts through {balls}"
}

fn labels(model: Sculpture, balls: [Ball]) -> Text {
  balls.map(ball => model.label(ball)).join(" ")
}

fn warnings_text(model: Sculpture, found: Survey, is_full: Bool) -> Text {
  var crossing = found.crossings(), piercing = found.piercings()
  var nearby = found.near_misses(model.frame)
  if is_full {
    if crossing.can_be_listed() { crossing = crossings.crossings(model.frame, max_listed) }
    if piercing.can_be_listed() { piercing = crossings.piercings(model.frame, max_listed) }
    if nearby.can_be_listed() { nearby = near_misses.find(model.frame.sites, max_listed) }
  }

  crossed = warning("struts that cross", crossing, pair => {
    "{report.strut_text(model, pair.first)} crosses {report.strut_text(model, pair.second)}"
  })

  pierced = warning("struts that run through a ball", piercing, hit => {
    "{report.strut_text(model, hit.strut)} runs through {model.label(hit.ball)}"
  })

  near = warning("balls that nearly coincide", nearby, miss => {
    offset = report.offset_text(model.point(miss.earlier).minus(model.point(miss.ball)))
    "ball {model.label(miss.ball)} misses ball {model.label(miss.earlier)} by {offset}"
  })

  near + crossed + pierced
}

fn warning<T>(title: Str, found: Findings<T>, describe: fn(T) -> Text) -> Text {
  if found.count == 0 { return "" }
  var text = "Warning: {title}: {found.count}\n"
  for example in found.examples { text.add("  {describe(example)}\n") }
  if found.can_be_listed() { return text + omitted_text(found.count, found.examples.size) }
  text + "  and {found.count - found.examples.size} more, too many to list\n"
}

fn omitted_text(count: Int, shown: Int) -> Text {
  if count > shown { "  and {count - shown} more, which `check all` lists\n" } else { "" }
}
