// What a check finds out about a frame. It's kept, so that the next check need only look at what
// has changed.
import parallel
import ./census { Tally }
import ./contacts { Contact }
import ./crossings { Crossing, Findings, Piercing }
import ./crowding { Crowding }
import ./frame { Frame }
import ./near_misses { NearMiss }
import ./network { Network }
import ./news { Item, News }
import ./sculpture { Ball, Sculpture, Strut }
import ./spots { Spots }
import ./tiling { Tiling }

// How many findings of each kind it keeps.
pub const example_count = 5

// A sculpture with fewer balls isn't worth sharing between cores.
const min_shared_balls = 1000

pub type Survey {
  clashes: Clashes,
  crowding: Crowding,
  places: Spots,
  network: Network,
  routes: Map<(Ball, Ball), List<Ball>> = Map(),  // Those that were asked for lately.
}

// The struts that cross, and those that run through a ball.
type Clashes { tally: Tally, crossings: List<Crossing> = [], piercings: List<Piercing> = [] }

// Runs two jobs on a frame, at the same time if it's large.
inline fn both<A: Owned, B: Owned>(
  frame: Frame,
  first: pure fn() -> A,
  second: pure fn() -> B,
) -> (A, B) {
  if frame.sites.count < min_shared_balls { return (first(), second()) }
  parallel.both_complete(first, second)
}

// Takes a survey of the same sculpture from its last check, if there's one.
pub fn refreshed(take earlier: Survey?, edit model: Sculpture) -> Survey {
  changes = model.take_news()
  if changes.origin is not :checked { earlier = none }  // Its memory is freed before more is taken.
  var survey = take earlier else return Survey(model.frame, changes)
  survey.update(model.frame, changes)
  survey
}

pub fn Survey.new(frame: Frame, changes: News = News(:unknown)) -> Survey {
  (network, (clashes, crowding, places)) = both(
    frame,
    () => Network(frame),
    () => {
      if changes.origin is :tiled(tiled) {
        from_tiling(frame, tiled, changes)
      } else {
        from_scratch(frame)
      }
    },
  )

  Survey { clashes, crowding, places, network }
}

fn from_scratch(frame: Frame) -> (Clashes, Crowding, Spots) {
  (clashes, (crowding, places)) = both(
    frame,
    () => Clashes { tally: census.count(frame) }.with_examples(frame),
    () => (Crowding(frame.sites), Spots(frame.sites)),
  )

  (clashes, crowding, places)
}

fn from_tiling(frame: Frame, tiled: Tiling, changes: News) -> (Clashes, Crowding, Spots) {
  places = Spots(frame.sites)
  (clashes, crowding) = both(
    frame,
    () => {
      var found = Clashes { tally: tiled.tally() }
      _ = found.count_changes(frame, places, changes)
      found.with_examples(frame)
    },
    () => {
      var found = tiled.crowding()
      update_crowding(edit found, frame, places, changes)
      found
    },
  )

  (clashes, crowding, places)
}

fn Clashes.with_examples(take self, frame: Frame) -> Clashes {
  (crossed, pierced) = both(
    frame,
    () => crossings.first_crossings(frame, @tally, example_count),
    () => crossings.first_piercings(frame, @tally, example_count),
  )

  Clashes { tally: @tally, crossings: crossed, piercings: pierced }
}

pub fn Survey.crossings(self) -> Findings<Crossing> {
  Findings { count: @clashes.tally.crossings, examples: @clashes.crossings }
}

pub fn Survey.piercings(self) -> Findings<Piercing> {
  Findings { count: @clashes.tally.piercings, examples: @clashes.piercings }
}

pub fn Survey.near_misses(self, frame: Frame) -> Findings<NearMiss> {
  Findings {
    count: @crowding.count,
    examples: @crowding.examples(frame.sites, @places, example_count),
  }
}

pub fn Survey.part_count(self, misses: Set<Strut>) -> Int { @network.part_count(misses) }

// Returns the route of seated struts between each strut's balls, as `Network.route` gives it.
pub fn Survey.routes_around(edit self, struts: [Strut]) -> List<List<Ball>?> {
  earlier = replace(edit @routes, Map())
  struts.map(strut => {
    ends = (strut.to, strut.from)
    route = earlier.get(ends) else try @network.route(strut.to, strut.from)
    @routes[ends] = route
    some(route)
  })
}

// Takes account of the changes that have led to this frame.
fn Survey.update(edit self, frame: Frame, changes: News) {
  for item in changes.added {
    if item is :ball(ball, point) { @places.set(ball, point) }
  }

  _ = parallel.both_complete(
    () => @clashes.update(frame, @places, changes),
    () => {
      update_network(edit @network, edit @routes, frame, changes)
      update_crowding(edit @crowding, frame, @places, changes)
    },
  )
}

fn update_crowding(edit crowding: Crowding, frame: Frame, places: Spots, changes: News) {
  for item in changes.removed + changes.added {
    if item is :ball(ball, point) { crowding.update(frame.sites, places, ball, point) }
  }
}

fn update_network(
  edit joints: Network,
  edit routes: Map<(Ball, Ball), List<Ball>>,
  frame: Frame,
  changes: News,
) {
  for item in changes.removed {
    :strut(strut, _) = item else continue
    joints.remove_strut(strut.from, strut.to)
    routes.retain((_, route) => not (route.has(strut.from) and route.has(strut.to)))
  }

  for item in changes.removed {
    if item is :ball(_, _) { joints.remove_ball() }
  }

  for item in changes.added {
    if item is :ball(ball, _) { joints.add_ball(ball) }
  }

  for item in changes.added {
    :strut(strut, _) = item else continue

    // A strut that joins two parts is on no route within either.
    if joints.are_linked(strut.from, strut.to) {
      routes.retain((_, route) => is_too_far(frame, strut, route))
    }

    joints.add_strut(strut.from, strut.to)
  }
}

// Whether any route through a strut would be longer than this one.
fn is_too_far(frame: Frame, strut: Strut, route: [Ball]) -> Bool {
  (start, end) = (route[0], route[route.size - 1])
  forward = fewest_struts(frame, start, strut.from) + fewest_struts(frame, strut.to, end)
  backward = fewest_struts(frame, start, strut.to) + fewest_struts(frame, strut.from, end)
  min(forward, backward) + 1.0 > F64(route.size - 1)
}

fn fewest_struts(frame: Frame, from: Ball, to: Ball) -> F64 {
  (
    frame.sites.point(from).minus(frame.sites.point(to)).to_floats().length() / contacts.max_length
  ).ceil()
}

fn Clashes.update(edit self, frame: Frame, places: Spots, changes: News) {
  (are_crossings_stale, are_piercings_stale) = @count_changes(frame, places, changes)
  if are_crossings_stale {
    @crossings = crossings.first_crossings(frame, @tally, example_count)
  }

  if are_piercings_stale {
    @piercings = crossings.first_piercings(frame, @tally, example_count)
  }
}

// Brings the tally up to date, and returns whether each list of examples may no longer be right.
fn Clashes.count_changes(edit self, frame: Frame, places: Spots, changes: News) -> (Bool, Bool) {
  items = changes.added + changes.removed
  found = parallel.filled_by(items.size, index => {
    // Two items that were both added, or both removed, count only for the later one.
    first = if index < changes.added.size { 0 } else { changes.added.size }
    var own = items[first..index].filter_map(other => contacts.between(items[index], other))
    contacts.each(frame, places, items[index], (other, contact) => {
      if not changes.added.has(other) { own.push(contact) }
    })

    own
  })

  var are_crossings_stale = items.any(item => @may_reorder_crossings(item))
  var are_piercings_stale = false
  for index, own in found {
    change = if index < changes.added.size { 1 } else { -1 }
    for contact in own {
      match contact {
        :crossing(first, second) => {
          @tally.add_crossings(first, second, change)
          are_crossings_stale |= @crossings.get(example_count - 1).map(last => {
            (first, second) <= (last.first.piece.axis, last.second.piece.axis)
          }) else true
        }
        :piercing(strut) => {
          @tally.add_piercings(strut.piece.axis, change)
          are_piercings_stale |= @piercings.get(example_count - 1)
              .map(last => { order_of(strut) <= order_of(last.strut) })
            else true
        }
      }
    }
  }

  (are_crossings_stale, are_piercings_stale)
}

// Planes are listed in order of their first rows, so a row can reorder them without crossing
// anything.
fn Clashes.may_reorder_crossings(self, item: Item) -> Bool {
  :strut(strut, _) = item else return false
  @crossings.any(
    example => strut.piece.axis == example.first.piece.axis
      and order_of(strut) <= order_of(example.first)
  )
}

fn order_of(strut: Strut) -> (Int, Int, Int) { (strut.piece.axis, strut.from, strut.to) }
