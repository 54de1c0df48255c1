// A sculpture's balls and struts, with a journal of its changes so that they can be taken back.
import ./kit { Piece }
import ./sites { Sites }
import ./space { Point, Vector }

// Balls are numbered in the order they were placed. A removed ball's number isn't used again.
pub type Ball = Int where it >= 1

// It begins with a letter, so it can't be mistaken for a ball's number.
pub type Name = Text where is_name(it)

// A strut is held by the ball `from`, and is meant to end in the ball `to`. It may miss.
pub data Strut { from: Ball, to: Ball, piece: Piece } where from != to

// Each holds what's needed to reverse it.
type Change =
  | used_number
  | removed_ball(Ball)
  | renamed(Ball, previous: Name?)
  | added_strut(Strut)
  | removed_strut(Strut)

pub data NameTaken { name: Name, owner: Ball }

pub type Sculpture {
  pub readonly sites: Sites = Sites(),
  names: Map<Ball, Name> = Map(),
  ball_by_name: Map<Text, Ball> = Map(),
  pub readonly strut_set: Set<Strut> = Set(),
  journal: List<Change> = [],
}

pub fn is_name(word: Str) -> Bool {
  word.bytes.first() is some(first)
    and first.is_letter()
    and word.bytes.all(byte => byte.is_letter() or byte.is_digit() or byte == '_')
}

pub fn Sculpture.new() -> Sculpture { Sculpture {} }

pub fn Sculpture.ball_count(self) -> Size { @sites.count }

pub fn Sculpture.strut_count(self) -> Size { @strut_set.size }

pub fn Sculpture.has_ball(self, number: Int) -> Bool { @sites.has(number) }

pub fn Sculpture.point(self, ball: Ball) -> Point {
  require @has_ball(ball)

  @sites.point(ball)
}

pub fn Sculpture.ball_named(self, name: Str) -> Ball? { @ball_by_name.get(name) }

pub fn Sculpture.name(self, ball: Ball) -> Name? { @names.get(ball) }

// What to call a ball when speaking to the builder.
pub fn Sculpture.label(self, ball: Ball) -> Text { @names.get(ball) else "{ball}" }

// The balls, in order.
pub fn Sculpture.balls(self) -> List<Ball> {
  var balls = List<Ball>()
  @sites.each(ball => balls.push(ball))
  balls
}

// The struts, in an order that doesn't depend on how the sculpture was built.
pub fn Sculpture.struts(self) -> List<Strut> {
  claim every strut in @strut_set { result.has(strut) }

  var struts = @strut_set.keys()
  struts.sort_by(strut => (strut.from, strut.to, strut.piece.index()))
  struts
}

// Where a strut really ends.
pub fn Sculpture.tip(self, strut: Strut) -> Vector { @point(strut.from).plus(strut.piece.vector()) }

pub fn Sculpture.is_seated(self, strut: Strut) -> Bool { @tip(strut) == @point(strut.to) }

// Returns the ball at this point, which is a new one unless one is exactly there already.
pub fn Sculpture.place_ball(edit self, point: Point) -> Ball {
  next = @sites.end()
  ball = @sites.place(point)
  if ball == next { @journal.push(:used_number) }
  ball
}

// Uses up the next number, as a ball that was placed and then removed would.
pub fn Sculpture.skip_number(edit self) {
  @sites.skip_number()
  @journal.push(:used_number)
}

// Removes a ball, with the struts that it holds and those that are meant to end in it.
pub fn Sculpture.remove_ball(edit self, ball: Ball) {
  for strut in @strut_set.filter(strut => strut.from == ball or strut.to == ball) {
    @remove_strut(strut)
  }

  @journal.push(:renamed(ball, @swap_name(ball, none)))
  @sites.remove(ball)
  @journal.push(:removed_ball(ball))
}

// Gives a ball a name, in place of any that it had.
pub fn Sculpture.rename(edit self, ball: Ball, name: Name) {
  require @has_ball(ball)

  if @ball_named(name) is some(owner) {
    if owner == ball { return }
    fail NameTaken { name, owner }
  }

  @journal.push(:renamed(ball, @swap_name(ball, name)))
}

// Returns false if the strut is there already.
pub fn Sculpture.add_strut(edit self, strut: Strut) -> ignorable Bool {
  require @has_ball(strut.from), @has_ball(strut.to)

  // A seated strut is the same from either end, so it's always stored from the lower number.
  stored = if strut.from > strut.to and @is_seated(strut) {
    Strut { from: strut.to, to: strut.from, piece: strut.piece.reversed() }
  } else {
    strut
  }

  is_new = @strut_set.add(stored)
  if is_new { @journal.push(:added_strut(stored)) }
  is_new
}

// Removes the struts between two balls, whether or not they're seated, and returns how many.
pub fn Sculpture.remove_struts(edit self, first: Ball, second: Ball) -> Int {
  if first == second { return 0 }
  before = @strut_count()
  for piece in kit.pieces {
    @remove_strut(Strut { from: first, to: second, piece })
    @remove_strut(Strut { from: second, to: first, piece })
  }

  before - @strut_count()
}

// A moment that `rewind` can go back to.
pub fn Sculpture.mark(self) -> Size { @journal.size }

pub fn Sculpture.rewind(edit self, mark: Size) {
  while @journal.size > mark and @journal.pop() is some(change) {
    match change {
      :used_number => @sites.truncate(@sites.end() - 1)
      :removed_ball(ball) => @sites.restore(ball)
      :renamed(ball, previous) => _ = @swap_name(ball, previous)
      :added_strut(strut) => @strut_set.swap_remove(strut)
      :removed_strut(strut) => @strut_set.add(strut)
    }
  }
}

fn Sculpture.remove_strut(edit self, strut: Strut) {
  if @strut_set.swap_remove(strut) { @journal.push(:removed_strut(strut)) }
}

// Returns the name that the ball had.
fn Sculpture.swap_name(edit self, ball: Ball, name: Name?) -> Name? {
  previous = @names.swap_remove(ball)
  if previous is some(text) { _ = @ball_by_name.swap_remove(text) }
  if name is some(text) {
    @names[ball] = text
    @ball_by_name[text] = ball
  }

  previous
}
