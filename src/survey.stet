// What a check finds out about a frame: its parts, the paths around its gaps, and the count and the
// first few of each kind of warning. It's kept, so that the next check need only look at what has
// changed.
//
// The counts are the same whichever way they're reached. `refreshed` takes the first way that
// applies, going by the sculpture's `News`:
//
// 1. From the last survey, if there have been only a few edits since, and no `repeat along`.
//    clashes.stet and crowding.stet add and take away what those edits touch.
// 2. From tiling.stet, if there have been only a few edits since a `repeat along`. It has
//    tile_count.stet count the crossings and piercings in one copy if that's quicker, and otherwise
//    has census.stet count them in a few short rows. The edits are then allowed for as above.
// 3. From scratch, as after a `load`, many edits or undoing a `repeat along`. census.stet counts
//    the crossings and piercings, and crowding.stet the balls that nearly coincide.
//
// The full lists aren't part of a survey. `check all` gets them afresh from crossings.stet and
// near_misses.stet, and the tests compare all three ways with those.
import parallel
import ./census
import ./clashes { Clashes }
import ./contacts
import ./crossings { Crossing, Piercing }
import ./crowding { Crowding }
import ./findings { Findings, example_count }
import ./frame { Frame }
import ./near_misses { NearMiss }
import ./network { Network }
import ./news { News }
import ./sculpture { Ball, Strut }
import ./spots { Spots }
import ./tiling { Tiling }

pub type Survey {
  clashes: Clashes,
  crowding: Crowding,
  places: Spots,
  network: Network,
  paths: Map<(Ball, Ball), List<Ball>> = Map(),  // Those that were asked for lately.
}

// Takes a survey of the same sculpture from its last check, if there's one, and its news since
// then.
pub fn refreshed(take earlier: Survey?, frame: Frame, changes: News) -> Survey {
  if changes.origin is not :checked { earlier = none }  // Its memory is freed before more is taken.
  var survey = take earlier else return Survey(frame, changes)
  survey.update(frame, changes)
  survey
}

pub fn Survey.new(frame: Frame, changes: News = News(:unknown)) -> Survey {
  (network, (found, crowding, places)) = frame.both(
    () => Network(frame),
    () => {
      if changes.origin is :tiled(tiled) {
        from_tiling(frame, tiled, changes)
      } else {
        from_scratch(frame)
      }
    },
  )

  Survey { clashes: found, crowding, places, network }
}

fn from_scratch(frame: Frame) -> (Clashes, Crowding, Spots) {
  (found, (crowding, places)) = frame.both(
    () => Clashes(frame, census.count(frame)),
    () => (Crowding(frame.sites), Spots(frame.sites)),
  )

  (found, crowding, places)
}

fn from_tiling(frame: Frame, tiled: Tiling, changes: News) -> (Clashes, Crowding, Spots) {
  places = Spots(frame.sites)
  (found, crowding) = frame.both(
    () => Clashes.after(frame, tiled.count_clashes(), places, changes),
    () => {
      var crowded = tiled.crowding()
      update_crowding(edit crowded, frame, places, changes)
      crowded
    },
  )

  (found, crowding, places)
}

pub fn Survey.crossings(self) -> Findings<Crossing> { @clashes.crossings() }

pub fn Survey.piercings(self) -> Findings<Piercing> { @clashes.piercings() }

pub fn Survey.near_misses(self, frame: Frame) -> Findings<NearMiss> {
  Findings {
    count: @crowding.count,
    examples: @crowding.examples(frame.sites, @places, example_count),
  }
}

pub fn Survey.part_count(self, misses: Set<Strut>) -> Int { @network.part_count(misses) }

// Returns the path of seated struts between each strut's balls, as `Network.path` gives it.
pub fn Survey.paths_around(edit self, struts: [Strut]) -> List<List<Ball>?> {
  earlier = replace(edit @paths, Map())
  struts.map(strut => {
    ends = (strut.to, strut.from)
    path = earlier.get(ends) else try @network.path(strut.to, strut.from)
    @paths[ends] = path
    some(path)
  })
}

// Takes account of the changes that have led to this frame.
fn Survey.update(edit self, frame: Frame, changes: News) {
  for item in changes.added {
    if item is :ball(ball, point) { @places.set(ball, point) }
  }

  _ = parallel.both_complete(
    () => @clashes.update(frame, @places, changes),
    () => {
      update_network(edit @network, edit @paths, frame, changes)
      update_crowding(edit @crowding, frame, @places, changes)
    },
  )
}

fn update_crowding(edit crowding: Crowding, frame: Frame, places: Spots, changes: News) {
  for item in changes.removed + changes.added {
    if item is :ball(ball, point) { crowding.update(frame.sites, places, ball, point) }
  }
}

fn update_network(
  edit joints: Network,
  edit paths: Map<(Ball, Ball), List<Ball>>,
  frame: Frame,
  changes: News,
) {
  for item in changes.removed {
    :strut(strut, _) = item else continue
    joints.remove_strut(strut.from, strut.to)
    paths.retain((_, path) => not (path.has(strut.from) and path.has(strut.to)))
  }

  for item in changes.removed {
    if item is :ball(_, _) { joints.remove_ball() }
  }

  for item in changes.added {
    if item is :ball(ball, _) { joints.add_ball(ball) }
  }

  for item in changes.added {
    :strut(strut, _) = item else continue

    // A strut that joins two parts is on no path within either.
    if joints.are_linked(strut.from, strut.to) {
      paths.retain((_, path) => is_too_far(frame, strut, path))
    }

    joints.add_strut(strut.from, strut.to)
  }
}

// Whether any path through a strut would be longer than this one.
fn is_too_far(frame: Frame, strut: Strut, path: [Ball]) -> Bool {
  (start, end) = (path[0], path[path.size - 1])
  forward = fewest_struts(frame, start, strut.from) + fewest_struts(frame, strut.to, end)
  backward = fewest_struts(frame, start, strut.to) + fewest_struts(frame, strut.from, end)
  min(forward, backward) + 1.0 > F64(path.size - 1)
}

fn fewest_struts(frame: Frame, from: Ball, to: Ball) -> F64 {
  (
    frame.sites.point(from).minus(frame.sites.point(to)).to_floats().length() / contacts.max_length
  ).ceil()
}
