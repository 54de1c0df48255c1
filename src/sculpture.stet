// A sculpture's balls and struts, with a journal of its changes so that they can be taken back.
import ./frame { Frame }
import ./golden { Golden }
import ./journal { Change, Journal, RareChange }
import ./kit { Piece, PieceIndex, span_of }
import ./names { Names }
import ./news { News }
import ./points { Points }
import ./row_size
import ./snapshot { Snapshot, lands }
import ./space { Point, Vector, is_shifted }
import ./tiling { Tiling }

// The most balls and struts that a builder can put in a sculpture. An old file may have more.
pub const max_size = 10_000_000

// Balls are numbered in the order they were placed. A removed ball's number isn't used again.
pub type Ball = Int where it >= 1

// It begins with a letter, so it can't be mistaken for a ball's number.
pub type Name = Text where is_name(it)

// A strut is held by the ball `from`, and is meant to end in the ball `to`. It may miss.
pub data Strut { from: Ball, to: Ball, piece: Piece } where from != to

pub data NameTaken { name: Name, owner: Ball }

pub data PointTaken { point: Point, owner: Ball }

pub data TooLarge {}

pub type Sculpture {
  pub readonly frame: Frame,
  pub readonly misses: Set<Strut> = Set(),  // The struts that aren't in the frame.
  pub readonly names: Names = Names(),
  news: News = News(:unknown),
  pub readonly journal: Journal,
}
  // Every strut that misses has both of its balls, as the frame's do.
  claim @now().is_sound()
  // The journal has every change.
  claim @now().is_same(@journal.latest())
  // Nothing but `rewind` takes any out of it.
  claim every method except [rewind, take_back] { @goes_on_from(old self) }

pub spec fn Sculpture.now(self) -> Snapshot {
  Snapshot { frame: @frame, misses: @misses, names: @names }
}

pub spec fn Sculpture.points(self) -> Points { @frame.sites.points }

pub spec fn Sculpture.goes_on_from(self, before: Sculpture) -> Bool {
  before.journal.states.is_prefix_of(@journal.states)
}

// Whether it has a strut. One that lands is counted from its lower ball.
pub spec fn Sculpture.holds(self, strut: Strut) -> Bool {
  @misses.has(strut) or (@frame.links.has(strut.from, strut.to) and lands(@points(), strut))
}

// Struts are listed by their balls, and then by their pieces.
pub spec fn Strut.is_before(self, other: Strut) -> Bool {
  (@from, @to, @piece.index()) < (other.from, other.to, other.piece.index())
}

// Whether they're in order, with none there twice.
pub spec fn are_in_order(struts: [Strut]) -> Bool {
  opaque
  every later in 0..struts.size {
    every earlier in 0..later { struts[earlier].is_before(struts[later]) }
  }
}

// Every strut has both of its balls.
pub proof fn every_strut_has_its_balls(model: Sculpture, strut: Strut) {
  claim if model.holds(strut) { model.has_ball(strut.from) and model.has_ball(strut.to) }
}

// Two balls are one just when their coordinates are exactly equal.
pub proof fn no_two_balls_share_a_point(model: Sculpture, first: Ball, second: Ball) {
  require model.has_ball(first), model.has_ball(second)
  claim (model.points().at(first) == model.points().at(second)) == (first == second)
}

pub fn is_name(word: Str) -> Bool {
  word.bytes.first() is some(first)
    and first.is_letter()
    and word.bytes.all(byte => byte.is_letter() or byte.is_digit() or byte == '_')
}

pub fn Sculpture.new() -> Sculpture { Sculpture.of(Frame()) }

pub fn Sculpture.of(take frame: Frame) -> Sculpture {
  claim result.frame == frame and result.misses.is_empty()
  claim every ball: Int { result.names.given_to(ball) is none }

  (misses, unnamed) = (Set<Strut>(), Names())
  started = Journal(proof_only(Snapshot { frame, misses, names: unnamed }))
  Sculpture { frame, misses, names: unnamed, journal: started }
}

// Frees what it can work out again, for a sculpture that's being put aside.
pub fn Sculpture.shrink(edit self) {
  claim identical(@journal.states, old @journal.states)

  @frame.drop_index()
  @news = News(:unknown)
}

pub fn Sculpture.ball_count(self) -> Size { @frame.sites.count() }

pub fn Sculpture.strut_count(self) -> Size { @frame.links.size + @misses.size }

pub fn Sculpture.size(self) -> Size { @ball_count() + @strut_count() }

pub fn Sculpture.check_size(self, allowed: Size) {
  if @size() > allowed { fail TooLarge {} }
}

pub fn Sculpture.has_ball(self, number: Int) -> Bool { @frame.sites.has(number) }

pub inline fn Sculpture.point(self, ball: Ball) -> Point {
  require @has_ball(ball)
  claim result == @points().at(ball)

  @frame.sites.point(ball)
}

pub fn Sculpture.ball_named(self, name: Str) -> Ball? { @names.owner(name) }

pub inline fn Sculpture.name(self, ball: Ball) -> read Name? { @names.of(ball) }

// What to call a ball when speaking to the builder.
pub fn Sculpture.label(self, ball: Ball) -> Text { @name(ball) else "{ball}" }

// The balls, in order.
pub fn Sculpture.balls(self) -> List<Ball> {
  var balls = List<Ball>()
  @frame.sites.each(ball => balls.push(ball))
  balls
}

// The struts, in an order that doesn't depend on how the sculpture was built.
pub fn Sculpture.struts(self) -> List<Strut> {
  claim every strut: Strut { result.has(strut) == @holds(strut) }

  @struts_from(1, @frame.sites.end(), @sorted_misses())
}

pub fn Sculpture.sorted_misses(self) -> List<Strut> {
  claim @are_sorted_misses(result)

  in_order(@misses.keys())
}

fn in_order(take unsorted: List<Strut>) -> List<Strut> {
  claim every strut: Strut { result.has(strut) == (old unsorted).has(strut) }
  claim if (old unsorted).all_distinct(strut => strut) { are_in_order(result) }

  var struts = unsorted
  struts.sort_by(strut => (strut.from, strut.to, strut.piece.index()))
  struts
}

pub spec fn Sculpture.are_sorted_misses(self, struts: [Strut]) -> Bool {
  (every strut: Strut { struts.has(strut) == @misses.has(strut) }) and are_in_order(struts)
}

// The struts that the balls in `first..end` hold, in order.
pub fn Sculpture.struts_from(self, first: Ball, end: Int, sorted_misses: [Strut]) -> List<Strut> {
  claim if @are_sorted_misses(sorted_misses) {
    are_in_order(result) and every strut: Strut {
      result.has(strut) == (first <= strut.from < end and @holds(strut))
    }
  }

  misses = held_by(sorted_misses, first, end)
  seated = @seated_from(first, end)
  if misses.is_empty() { return seated }
  proof if @are_sorted_misses(sorted_misses) {
    // No strut is in both lists, since those in one land and those in the other don't.
    prove every strut in misses { @misses.has(strut) and not lands(@points(), strut) }
    prove (seated + misses).all_distinct(strut => strut)
  }

  in_order(seated + misses)
}

fn held_by(struts: [Strut], first: Int, end: Int) -> [Strut] {
  claim if are_in_order(struts) {
    are_in_order(result) and every strut: Strut {
      result.has(strut) == (first <= strut.from < end and struts.has(strut))
    }
  }

  low = struts.partition_point(strut => strut.from < first)
  high = struts.partition_point(strut => strut.from < end)
  struts[low..max(low, high)]
}

fn Sculpture.seated_from(self, first: Ball, end: Int) -> List<Strut> {
  claim are_in_order(result)
  claim every strut: Strut {
    result.has(strut) == (first <= strut.from < end and @is_linked_by(strut))
  }

  var struts = List<Strut>()
  struts.reserve(min(@frame.links.size, 2 * max(end - first, 0)))
  for from in first..max(first, end) {
    invariant every strut: Strut {
      struts.has(strut) == (first <= strut.from < from and @is_linked_by(strut))
    }

    row = @frame.links.row(from)
    for done, to in row {
      invariant are_in_order(struts)
      invariant every strut: Strut {
        struts.has(strut)
          == (@is_linked_by(strut)
            and (first <= strut.from < from
              or (strut.from == from and row[..done].any(item => item == strut.to))))
      }

      seated = @frame.strut(from, Int(to))
      prove every strut: Strut {
        if strut.from == from and strut.to == to and lands(@points(), strut) { strut == seated }
      } by {
        kit.struts_differ(strut.piece.index(), seated.piece.index())
      }

      prove every item in row[..done] { item < to }
      prove every strut in struts { strut.is_before(seated) }
      struts.push(seated)
    }
  }

  struts
}

spec fn Sculpture.is_linked_by(self, strut: Strut) -> Bool {
  @frame.links.has(strut.from, strut.to) and lands(@points(), strut)
}

// Where a strut really ends.
pub fn Sculpture.tip(self, strut: Strut) -> Vector { @point(strut.from).plus(strut.piece.vector()) }

pub fn Sculpture.is_seated(self, strut: Strut) -> Bool {
  claim result == lands(@points(), strut)

  @tip(strut) == @point(strut.to)
}

// Returns the ball at this point, which is a new one unless one is exactly there already.
pub inline fn Sculpture.place_ball(edit self, point: Point) -> Ball {
  claim @points().has_placed((old self).points(), point, result)
  claim @ball_count() <= old @ball_count() + 1
  claim @frame.links == old @frame.links
    and identical(@misses, old @misses)
    and identical(@names, old @names)

  next = @frame.sites.end()
  ball = @frame.place(point)
  if ball == next {
    @journal.record(:used_number, @frame, @misses, @names)
    @news.note_ball(@frame, ball, true)
  }

  ball
}

// Uses up the next number, as a ball that was placed and then removed would.
pub fn Sculpture.skip_number(edit self) {
  @frame.skip_number()
  @journal.record(:used_number, @frame, @misses, @names)
}

// Removes a ball, with the struts that it holds and those that are meant to end in it.
pub fn Sculpture.remove_ball(edit self, ball: Ball) {
  claim @points().is_changed_to((old self).points(), ball, false)

  @remove_misses_at(ball)
  @unlink_all(ball)
  @set_name(ball, none)

  @frame.remove(ball)
  @journal.record(:removed_ball(u32(ball)), @frame, @misses, @names)
  @news.note_ball(@frame, ball, false)
}

fn Sculpture.remove_misses_at(edit self, ball: Ball) {
  claim @frame == old @frame and identical(@names, old @names)
  claim every strut: Strut {
    @misses.has(strut) == ((old @misses).has(strut) and strut.from != ball and strut.to != ball)
  }

  touching = @misses_at(ball)
  for done, next in touching {
    invariant every strut: Strut {
      @misses.has(strut) == ((old @misses).has(strut) and not touching[..done].has(strut))
    }

    @remove_miss(next)
  }
}

// Whether the two have the same seated struts, apart from those of one ball.
spec fn Sculpture.has_other_links_of(self, other: Sculpture, ball: Int) -> Bool {
  every from: Int {
    every to: Int {
      from == ball or to == ball or @frame.links.has(from, to) == other.frame.links.has(from, to)
    }
  }
}

fn Sculpture.unlink_all(edit self, ball: Ball) {
  claim @frame.is_loose(ball)
    and @points() == (old self).points()
    and identical(@misses, old @misses)
    and identical(@names, old @names)
  claim @has_other_links_of(old self, ball)

  point = @point(ball)
  for piece in 0..kit.piece_count {
    invariant @points() == (old self).points()
      and identical(@misses, old @misses)
      and identical(@names, old @names)
      and @goes_on_from(old self)
    invariant @has_other_links_of(old self, ball)
    invariant every done in 0..piece {
      every other: Int {
        if @frame.links.has(ball, other) or @frame.links.has(other, ball) {
          not is_shifted(point, span_of(done), 1, @points().at(other))
        }
      }
    }

    if @frame.find(point.plus(kit.vector_of(piece))) is some(other) { @unlink(ball, other) }
  }

  prove every other: Int {
    every piece in 0..kit.piece_count {
      if @frame.links.has(other, ball) {
        not is_shifted(@points().at(other), span_of(piece), 1, point)
      }
    }
  } by {
    kit.struts_go_both_ways(piece)
    prove not is_shifted(point, span_of(kit.opposite(piece)), 1, @points().at(other))
  }
}

// Whether it has a strut that starts from a ball or is meant for it. One that lands is counted from
// its other ball.
pub spec fn Sculpture.holds_at(self, ball: Int, strut: Strut) -> Bool {
  if lands(@points(), strut) {
    strut.to == ball and @frame.links.has(min(strut.from, ball), max(strut.from, ball))
  } else {
    @misses.has(strut) and (strut.from == ball or strut.to == ball)
  }
}

// The struts that start from a ball or are meant for it. One that lands starts from its other ball.
pub fn Sculpture.struts_at(edit self, ball: Ball) -> List<Strut> {
  claim @is_untouched(old self)
  claim every strut: Strut { result.has(strut) == (old self).holds_at(ball, strut) }

  var struts = @misses_at(ball)
  point = @point(ball)
  for index in 0..kit.piece_count {
    invariant @is_untouched(old self)
    invariant every strut: Strut {
      struts.has(strut)
        == ((old self).holds_at(ball, strut)
          and (@misses.has(strut) or strut.piece.index() < index))
    }

    from = @frame.find(point.minus(kit.vector_of(index))) else continue
    if @frame.has_link(from, ball) {
      struts.push(Strut { from, to: ball, piece: kit.piece_at(index) })
    }
  }

  struts
}

// Whether nothing has changed, and there's no more to take back.
pub spec fn Sculpture.is_untouched(self, before: Sculpture) -> Bool {
  @points() == before.points()
    and @frame.links == before.frame.links
    and identical(@misses, before.misses)
    and identical(@names, before.names)
    and identical(@journal.states, before.journal.states)
}

fn Sculpture.misses_at(self, ball: Ball) -> List<Strut> {
  claim every strut: Strut {
    result.has(strut) == (@misses.has(strut) and (strut.from == ball or strut.to == ball))
  }

  @misses.filter(strut => strut.from == ball or strut.to == ball).keys()
}

// Puts a ball at a point, unless another is there. Its struts are rigid, so one that landed stays
// behind in its other ball, and one that missed may now land.
pub fn Sculpture.move_ball(edit self, ball: Ball, point: Point) {
  require @has_ball(ball)

  spec before = old self
  claim fails == (not before.points().is_free(point) and before.points().at(ball) != point)
  claim before.points().is_free(point) or @is_untouched(before)

  // Just that ball moves, and every ball keeps its number and its name.
  claim if succeeds {
    @points().has_moved(before.points(), ball, point) and identical(@names, before.names)
  }

  // No strut is lost, turned or made up. Each is seated or not by where its balls are now.
  claim if before.points().is_free(point) {
    @has_other_links_of(before, ball) and every strut: Strut {
      @misses.has(strut)
        == ((before.misses.has(strut) or before.holds_at(ball, strut))
          and not lands(@points(), strut))
    }
  }

  claim if before.points().is_free(point) {
    every other: Int {
      @frame.links.has(min(ball, other), max(ball, other)) == any strut: Strut {
        before.holds_at(ball, strut) and seats(@points(), strut, ball, other)
      }
    }
  }

  if @frame.find(point) is some(owner) {
    if owner == ball { return }
    fail PointTaken { point, owner }
  }

  struts = @struts_at(ball)
  @remove_misses_at(ball)
  @unlink_all(ball)
  @move_bare_ball(ball, point)
  @add_struts(struts)
}

// Whether a strut lands, and joins these two balls from either end.
pub spec fn seats(balls: Points, strut: Strut, first: Int, second: Int) -> Bool {
  lands(balls, strut)
    and ((strut.from == first and strut.to == second)
      or (strut.from == second and strut.to == first))
}

fn Sculpture.add_struts(edit self, struts: [Strut]) {
  claim @has_added(old self, struts)

  for done, strut in struts {
    invariant @has_added(old self, struts[..done]) and @goes_on_from(old self)

    @add_strut(strut)
  }
}

spec fn Sculpture.has_added(self, before: Sculpture, struts: [Strut]) -> Bool {
  @points() == before.points()
    and identical(@names, before.names)
    and (every strut: Strut {
      @misses.has(strut)
        == (before.misses.has(strut) or (struts.has(strut) and not lands(@points(), strut)))
    })
    and every low: Int {
      every high: Int {
        @frame.links.has(low, high)
          == (before.frame.links.has(low, high)
            or (low < high and any strut in struts { seats(@points(), strut, low, high) }))
      }
    }
}

fn Sculpture.move_bare_ball(edit self, ball: Ball, point: Point) {
  proved require @frame.is_loose(ball), @points().is_free(point)
  proved require every strut: Strut {
    if @misses.has(strut) { strut.from != ball and strut.to != ball }
  }

  claim @points().has_moved((old self).points(), ball, point)
  claim @frame.links == old @frame.links
    and identical(@misses, old @misses)
    and identical(@names, old @names)

  previous = @point(ball)
  move_and_note(edit @frame, edit @news, ball, point)
  @journal.record_rare(:moved(ball, Box.of(previous)), @frame, @misses, @names)
}

// To a check, it's as if the ball was removed, and another with its number was placed.
fn move_and_note(edit built: Frame, edit noted: News, ball: Ball, point: Vector) {
  proved require built.is_loose(ball), built.sites.points.is_free(point)
  claim (old built.sites.points).is_ball(ball)
    and built.sites.points.has_moved(old built.sites.points, ball, point)
    and built.links == old built.links

  noted.note_ball(built, ball, false)
  built.move(ball, point)
  noted.note_ball(built, ball, true)
}

// Gives a ball a name, in place of any that it had.
pub fn Sculpture.rename(edit self, ball: Ball, name: Name) {
  require @has_ball(ball)
  claim @frame == old @frame and identical(@misses, old @misses)
  claim if succeeds { @names.is_changed_to(old @names, ball, name) }
  claim if (old @names).is_free_for(ball, name) { succeeds }

  if @ball_named(name) is some(owner) {
    if owner == ball { return }

    // The name isn't free, since its owner is another ball.
    prove @names.given_to(owner) == name
    fail NameTaken { name, owner }
  }

  @set_name(ball, name)
}

fn Sculpture.set_name(edit self, ball: Ball, name: Name?) {
  proved require name is none or @has_ball(ball)
  proved require every other: Int {
    name is none or other == ball or @names.given_to(other) != name
  }

  claim @frame == old @frame
    and identical(@misses, old @misses)
    and @names.is_changed_to(old @names, ball, name)

  previous = @names.swap(ball, name)
  @journal.record_rare(:renamed(ball, previous), @frame, @misses, @names)
}

// Returns false if the strut is there already.
pub fn Sculpture.add_strut(edit self, strut: Strut) -> ignorable Bool {
  require @has_ball(strut.from), @has_ball(strut.to)
  claim @points() == (old self).points() and identical(@names, old @names)
  claim lands(@points(), strut) or result != (old @misses).has(strut)
  claim if lands(@points(), strut) {
    identical(@misses, old @misses)
      and @frame.links.is_changed_to(
        old @frame.links,
        min(strut.from, strut.to),
        max(strut.from, strut.to),
        true,
      )
  } else {
    @frame.links == old @frame.links and every other: Strut {
      @misses.has(other) == (other == strut or (old @misses).has(other))
    }
  }

  if not @is_seated(strut) {
    if not @misses.add(strut) { return false }
    @journal.record_rare(:added_miss(strut), @frame, @misses, @names)
    return true
  }

  proof frame.can_link_either_way(@points(), strut.from, strut.piece.index(), strut.to)
  @link(min(strut.from, strut.to), max(strut.from, strut.to))
}

// Adds a strut, and a ball at its tip unless one is there. Returns that ball, and false if the
// strut was there already.
pub inline fn Sculpture.grow(edit self, from: Ball, piece: PieceIndex) -> (Ball, Bool) {
  require @has_ball(from)
  claim if fails { identical(self, old self) }
  claim @size() <= old @size() + 2
  claim if succeeds {
    @frame.links.has(min(from, result.0), max(from, result.0))
      and is_shifted(@points().at(from), span_of(piece), 1, @points().at(result.0))
  }

  @frame.links.prefetch_start(from)
  tip = @frame.sites.point(from).plus(kit.vector_of(piece)).to_point()
  @frame.links.prefetch_row(from)
  to = @place_ball(tip)
  proof frame.can_link_either_way(@points(), from, piece, to)
  (to, @link(min(from, to), max(from, to)))
}

// A seated strut is the same from either end, so it's always stored from the lower number.
inline fn Sculpture.link(edit self, low: Ball, high: Ball) -> Bool {
  proved require frame.can_link(@points(), low, high)
  claim @points() == (old self).points()
    and identical(@misses, old @misses)
    and identical(@names, old @names)
  claim @frame.links.is_changed_to(old @frame.links, low, high, true)

  if not @frame.link(low, high) { return false }
  @journal.record(:linked(u32(low), u32(high)), @frame, @misses, @names)
  @news.note_link(@frame, low, high, true)
  true
}

// Fails as `check_size` would after `repeat_along`, but adds nothing.
pub fn Sculpture.check_row_size(edit self, step: Vector, copies: Size, allowed: Size) {
  @check_size(allowed)

  // Most rows would fit even if no copies coincided.
  if @size() <= allowed / (copies + 1) { return }
  row_size.check(edit @frame, @misses, step, copies, allowed - @size())
}

// Adds copies in a row, each one step on from the last. They all have to be within the limit.
pub fn Sculpture.repeat_along(edit self, step: Vector, copies: Size) {
  var newest_misses = @misses.keys()
  @repeat_frame(step, copies)

  // Only the misses that one copy added can lead to new ones in the next.
  for _ in 0..copies {
    if newest_misses.is_empty() { break }
    for miss in replace(edit newest_misses, []) {
      (from, to) = (@image_of(miss.from, step), @image_of(miss.to, step))
      moved = Strut { from, to, piece: miss.piece }
      if @add_strut(moved) { newest_misses.push(moved) }
    }
  }
}

fn Sculpture.repeat_frame(edit self, step: Vector, copies: Size) {
  first_new = @frame.sites.end()
  var tiled = replace(edit @news, News(:unknown)).into_tiling(first_new) else Tiling(@frame)
  among_old = @frame.repeat_along(step, copies)
  @journal.record_rare(:repeated(first_new, among_old), @frame, @misses, @names)
  tiled.add_row(step, copies, @frame.sites.end())
  @news = News(:tiled(tiled))
}

fn Sculpture.image_of(edit self, ball: Ball, shift: Vector) -> Ball {
  @frame.find(@point(ball).plus(shift)) else panic("every ball was copied")
}

// Removes the struts between two balls, whether or not they're seated, and returns how many.
pub fn Sculpture.remove_struts(edit self, first: Ball, second: Ball) -> Int {
  if first == second { return 0 }
  before = @strut_count()
  @unlink(first, second)
  for piece in kit.pieces {
    @remove_miss(Strut { from: first, to: second, piece })
    @remove_miss(Strut { from: second, to: first, piece })
  }

  before - @strut_count()
}

// Returns what has changed in the frame since this was last called.
pub fn Sculpture.take_news(edit self) -> News {
  claim identical(@journal.states, old @journal.states)

  replace(edit @news, News(:checked))
}

// A moment that `rewind` can go back to.
pub fn Sculpture.mark(self) -> Size {
  claim result == @journal.states.size - 1

  @journal.size()
}

pub fn Sculpture.rewind(edit self, mark: Size) {
  // It's left with the states up to the mark, so it's the same as it was then.
  claim identical(@journal.states, (old @journal.states)[..min(mark + 1, old @journal.states.size)])

  while @journal.size() > mark { @take_back() }
}

inline fn Sculpture.take_back(edit self) {
  claim identical(@journal.states, (old @journal.states)[..old @journal.states.size - 1])

  spec (after, recorded) = (@now(), @journal.latest())
  (change, rare) = @journal.pop()
  spec before = @journal.latest()
  proof journal.is_step_between_same(before, change, rare, recorded, before, after)
  if take rare is some(details) and change is :rare {
    reverse_rare(edit @frame, edit @misses, edit @names, edit @news, details, proof_only(before))
  } else {
    reverse(edit @frame, edit @news, change, proof_only(before), proof_only(after))
  }

  prove @now().is_same(before)
}

inline fn reverse(
  edit built: Frame,
  edit noted: News,
  change: Change,
  before: ProofOnly<Snapshot>,
  after: ProofOnly<Snapshot>,
) {
  proved require built == after.frame, journal.is_common_step(before, change, after)
  claim Snapshot { ..after, frame: built }.is_same(before)

  match change {
    :used_number => {
      ball = built.sites.end() - 1
      if built.sites.has(ball) { noted.note_ball(built, ball, false) }
      built.drop_number()
    }
    :removed_ball(ball) => {
      built.restore(ball)
      noted.note_ball(built, Int(ball), true)
    }
    :linked(low, high) => {
      built.unlink(low, high)
      noted.note_link(built, Int(low), Int(high), false)
    }
    :unlinked(low, high) => {
      built.link(low, high)
      noted.note_link(built, Int(low), Int(high), true)
    }
    :rare => panic("it has details")
  }
}

fn reverse_rare(
  edit built: Frame,
  edit misses: Set<Strut>,
  edit named: Names,
  edit noted: News,
  change: RareChange,
  before: ProofOnly<Snapshot>,
) {
  proved require journal.is_rare_step(before, change, Snapshot {
    frame: built,
    misses,
    names: named,
  })

  claim Snapshot { frame: built, misses, names: named }.is_same(before)

  match change {
    :renamed(ball, previous) => {
      prove every other: Int {
        previous is none or other == ball or named.given_to(other) != previous
      } by {
        before.names.are_unique(ball, other)
      }

      _ = named.swap(ball, previous)
    }
    :added_miss(strut) => misses.swap_remove(strut)
    :removed_miss(strut) => misses.add(strut)
    :moved(ball, previous) => move_and_note(edit built, edit noted, ball, previous.value)
    :repeated(first_new, among_old) => {
      built.take_back_row(first_new, among_old, proof_only(before.frame))
      noted = News(:unknown)
    }
  }
}

fn Sculpture.unlink(edit self, first: Ball, second: Ball) {
  claim @points() == (old self).points()
    and identical(@misses, old @misses)
    and identical(@names, old @names)
  claim @frame.links.is_changed_to(old @frame.links, min(first, second), max(first, second), false)

  (low, high) = (min(first, second), max(first, second))
  if not @frame.unlink(low, high) { return }
  @journal.record(:unlinked(u32(low), u32(high)), @frame, @misses, @names)
  @news.note_link(@frame, low, high, false)
}

fn Sculpture.remove_miss(edit self, strut: Strut) {
  claim @frame == old @frame and identical(@names, old @names)
  claim every other: Strut {
    @misses.has(other) == (other != strut and (old @misses).has(other))
  }

  if not @misses.swap_remove(strut) { return }
  @journal.record_rare(:removed_miss(strut), @frame, @misses, @names)
}
