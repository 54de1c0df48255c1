// A sculpture's balls and struts, with a journal of its changes so that they can be taken back.
//
// This file has the type, its rules and the simple questions about it. Each other job is a part.
part sculpture/listing
part sculpture/editing
part sculpture/moving
part sculpture/repeating
part sculpture/rewinding

import ./frame { Frame }
import ./golden { Golden }
import ./journal { Change, Journal, RareChange }
import ./kit { Piece, PieceIndex, span_of }
import ./names { Names }
import ./news { News }
import ./points { Points }
import ./row_size
import ./snapshot { Snapshot, lands }
import ./space { Point, Vector, is_shifted }
import ./tiling { Tiling }

// The most balls and struts that a builder can put in a sculpture. An old file may have more.
pub const max_size = 10_000_000

// Balls are numbered in the order they were placed. A removed ball's number isn't used again.
pub type Ball = Int where it >= 1

// It begins with a letter, so it can't be mistaken for a ball's number.
pub type Name = Text where is_name(it)

// A strut is held by the ball `from`, and is meant to end in the ball `to`. It may miss.
pub data Strut { from: Ball, to: Ball, piece: Piece } where from != to

pub data NameTaken { name: Name, owner: Ball }

pub data PointTaken { point: Point, owner: Ball }

pub data TooLarge {}

pub type Sculpture {
  pub readonly frame: Frame,
  pub readonly misses: Set<Strut> = Set(),  // The struts that aren't in the frame.
  pub readonly names: Names = Names(),
  news: News = News(:unknown),
  pub readonly journal: Journal,
}
  // Every strut that misses has both of its balls, as the frame's do.
  claim @now().is_sound()
  // The journal has every change.
  claim @now().is_same(@journal.latest())
  // Nothing but `rewind` takes any out of it.
  claim every method except [rewind, take_back] { @goes_on_from(old self) }

// A method can't call this between a change and its record (see `Journal.record`).
pub spec fn Sculpture.now(self) -> Snapshot {
  Snapshot { frame: @frame, misses: @misses, names: @names }
}

pub spec fn Sculpture.points(self) -> Points { @frame.sites.points }

pub spec fn Sculpture.goes_on_from(self, before: Sculpture) -> Bool {
  before.journal.states.is_prefix_of(@journal.states)
}

// Whether nothing has changed, and there's no more to take back.
pub spec fn Sculpture.is_untouched(self, before: Sculpture) -> Bool {
  @points() == before.points()
    and @frame.links == before.frame.links
    and identical(@misses, before.misses)
    and identical(@names, before.names)
    and identical(@journal.states, before.journal.states)
}

// Whether it has a strut. One that lands is counted from its lower ball.
pub spec fn Sculpture.holds(self, strut: Strut) -> Bool {
  @misses.has(strut) or (@frame.links.has(strut.from, strut.to) and lands(@points(), strut))
}

// Every strut has both of its balls.
pub proof fn every_strut_has_its_balls(model: Sculpture, strut: Strut) {
  claim if model.holds(strut) { model.has_ball(strut.from) and model.has_ball(strut.to) }
}

// Two balls are one just when their coordinates are exactly equal.
pub proof fn no_two_balls_share_a_point(model: Sculpture, first: Ball, second: Ball) {
  require model.has_ball(first), model.has_ball(second)
  claim (model.points().at(first) == model.points().at(second)) == (first == second)
}

pub fn is_name(word: Str) -> Bool {
  word.bytes.first() is some(first)
    and first.is_letter()
    and word.bytes.all(byte => byte.is_letter() or byte.is_digit() or byte == '_')
}

pub fn Sculpture.new() -> Sculpture { Sculpture.of(Frame()) }

pub fn Sculpture.of(take frame: Frame) -> Sculpture {
  claim result.frame == frame and result.misses.is_empty()
  claim every ball: Int { result.names.given_to(ball) is none }

  (misses, unnamed) = (Set<Strut>(), Names())
  started = Journal(proof_only(Snapshot { frame, misses, names: unnamed }))
  Sculpture { frame, misses, names: unnamed, journal: started }
}

// Frees what it can work out again, for a sculpture that's being put aside.
pub fn Sculpture.shrink(edit self) {
  claim identical(@journal.states, old @journal.states)

  @frame.drop_index()
  @news = News(:unknown)
}

// Returns what has changed in the frame since this was last called.
pub fn Sculpture.take_news(edit self) -> News {
  claim identical(@journal.states, old @journal.states)

  replace(edit @news, News(:checked))
}

pub fn Sculpture.ball_count(self) -> Size { @frame.sites.count() }

pub fn Sculpture.strut_count(self) -> Size { @frame.links.size + @misses.size }

pub fn Sculpture.size(self) -> Size { @ball_count() + @strut_count() }

pub fn Sculpture.check_size(self, allowed: Size) {
  if @size() > allowed { fail TooLarge {} }
}

pub fn Sculpture.has_ball(self, number: Int) -> Bool { @frame.sites.has(number) }

pub inline fn Sculpture.point(self, ball: Ball) -> Point {
  require @has_ball(ball)
  claim result == @points().at(ball)

  @frame.sites.point(ball)
}

pub fn Sculpture.ball_named(self, name: Str) -> Ball? { @names.owner(name) }

pub inline fn Sculpture.name(self, ball: Ball) -> read Name? { @names.of(ball) }

// What to call a ball when speaking to the builder.
pub fn Sculpture.label(self, ball: Ball) -> Text { @name(ball) else "{ball}" }

// Where a strut really ends.
pub fn Sculpture.tip(self, strut: Strut) -> Vector { @point(strut.from).plus(strut.piece.vector()) }

pub fn Sculpture.is_seated(self, strut: Strut) -> Bool {
  claim result == lands(@points(), strut)

  @tip(strut) == @point(strut.to)
}
