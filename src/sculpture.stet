// A sculpture's balls and struts, with a journal of its changes so that they can be taken back.
import ./frame { Frame }
import ./golden { Golden }
import ./kit { Piece, PieceIndex }
import ./news { News }
import ./space { Point, Vector }
import ./tiling { Tiling }

// Balls are numbered in the order they were placed. A removed ball's number isn't used again.
pub type Ball = Int where it >= 1

// It begins with a letter, so it can't be mistaken for a ball's number.
pub type Name = Text where is_name(it)

// A strut is held by the ball `from`, and is meant to end in the ball `to`. It may miss.
pub data Strut { from: Ball, to: Ball, piece: Piece } where from != to

// Each holds what's needed to reverse it. There's one for each ball and strut, so they're small.
type Change = used_number | removed_ball(u32) | linked(u32, u32) | unlinked(u32, u32) | rare

// What doesn't fit in a Change.
type RareChange =
  | renamed(Ball, previous: Name?)
  | added_miss(Strut)
  | removed_miss(Strut)
  | repeated(first_new: Ball)  // This stands for the new balls, and for their seated struts.

pub data NameTaken { name: Name, owner: Ball }

pub type Sculpture {
  pub readonly frame: Frame = Frame {},
  pub readonly misses: Set<Strut> = Set(),  // The struts that aren't in the frame.
  names: Map<Ball, Name> = Map(),
  last_named: Int = 0,  // No higher ball has a name.
  ball_by_name: Map<Text, Ball> = Map(),
  news: News = News(:unknown),
  journal: List<Change> = [],
  rare_changes: List<RareChange> = [],  // One for each `rare` in the journal.
}

pub fn is_name(word: Str) -> Bool {
  word.bytes.first() is some(first)
    and first.is_letter()
    and word.bytes.all(byte => byte.is_letter() or byte.is_digit() or byte == '_')
}

pub fn Sculpture.new() -> Sculpture { Sculpture {} }

pub fn Sculpture.of(take frame: Frame) -> Sculpture { Sculpture { frame } }

// Frees what it can work out again, for a sculpture that's being put aside.
pub fn Sculpture.shrink(edit self) {
  @frame.sites.drop_index()
  @news = News(:unknown)
}

pub fn Sculpture.ball_count(self) -> Size { @frame.sites.count() }

pub fn Sculpture.strut_count(self) -> Size { @frame.links.size + @misses.size }

pub fn Sculpture.has_ball(self, number: Int) -> Bool { @frame.sites.has(number) }

pub inline fn Sculpture.point(self, ball: Ball) -> Point {
  require @has_ball(ball)

  @frame.sites.point(ball)
}

pub fn Sculpture.ball_named(self, name: Str) -> Ball? { @ball_by_name.get(name) }

// Most balls have no name, and in a large sculpture they're the later ones.
pub inline fn Sculpture.name(self, ball: Ball) -> read Name? {
  if ball > @last_named { none } else { @names.get(ball) }
}

// What to call a ball when speaking to the builder.
pub fn Sculpture.label(self, ball: Ball) -> Text { @names.get(ball) else "{ball}" }

// The balls, in order.
pub fn Sculpture.balls(self) -> List<Ball> {
  var balls = List<Ball>()
  @frame.sites.each(ball => balls.push(ball))
  balls
}

// The struts, in an order that doesn't depend on how the sculpture was built.
pub fn Sculpture.struts(self) -> List<Strut> {
  var struts = List<Strut>()
  @each_strut(1, @frame.sites.end(), @sorted_misses(), (from, to, piece, _) => {
    struts.push(Strut { from, to, piece: kit.pieces[piece] })
  })

  struts
}

pub fn Sculpture.sorted_misses(self) -> List<Strut> {
  claim every strut in @misses { result.has(strut) }

  var struts = @misses.keys()
  struts.sort_by(strut => (strut.from, strut.to, strut.piece.index()))
  struts
}

// Visits the struts that the balls in `first..end` hold, in order, and says whether each is seated.
pub inline fn Sculpture.each_strut(
  self,
  first: Ball,
  end: Int,
  sorted_misses: [Strut],
  visit: fn(Ball, Ball, PieceIndex, Bool),
) {
  var next = sorted_misses.partition_point(miss => miss.from < first)
  for from in first..end {
    for item in @frame.links.row(from) {
      to = Int(item)
      piece = @frame.piece_between(from, to)
      while sorted_misses.get(next) is some(miss)
          and miss.from <= from
          and (miss.from, miss.to, miss.piece.index()) < (from, to, piece) {
        visit(miss.from, miss.to, miss.piece.index(), false)
        next += 1
      }

      visit(from, to, piece, true)
    }
  }

  for miss in sorted_misses[next..] {
    if miss.from >= end { break }
    visit(miss.from, miss.to, miss.piece.index(), false)
  }
}

// Where a strut really ends.
pub fn Sculpture.tip(self, strut: Strut) -> Vector { @point(strut.from).plus(strut.piece.vector()) }

pub fn Sculpture.is_seated(self, strut: Strut) -> Bool { @tip(strut) == @point(strut.to) }

// Returns the ball at this point, which is a new one unless one is exactly there already.
pub inline fn Sculpture.place_ball(edit self, point: Point) -> Ball {
  next = @frame.sites.end()
  ball = @frame.sites.place(point)
  if ball == next {
    @journal.push(:used_number)
    @note_ball(ball, true)
  }

  ball
}

// Uses up the next number, as a ball that was placed and then removed would.
pub fn Sculpture.skip_number(edit self) {
  @frame.sites.skip_number()
  @journal.push(:used_number)
}

// Removes a ball, with the struts that it holds and those that are meant to end in it.
pub fn Sculpture.remove_ball(edit self, ball: Ball) {
  for strut in @misses.filter(strut => strut.from == ball or strut.to == ball) {
    @remove_miss(strut)
  }

  point = @point(ball)
  for piece in kit.pieces {
    if @frame.sites.find(point.plus(piece.vector())) is some(other) { @unlink(ball, other) }
  }

  @record(:renamed(ball, @swap_name(ball, none)))
  @frame.sites.remove(ball)
  @note_ball(ball, false)
  @journal.push(:removed_ball(u32(ball)))
}

// Gives a ball a name, in place of any that it had.
pub fn Sculpture.rename(edit self, ball: Ball, name: Name) {
  require @has_ball(ball)

  if @ball_named(name) is some(owner) {
    if owner == ball { return }
    fail NameTaken { name, owner }
  }

  @record(:renamed(ball, @swap_name(ball, name)))
}

// Returns false if the strut is there already.
pub fn Sculpture.add_strut(edit self, strut: Strut) -> ignorable Bool {
  require @has_ball(strut.from), @has_ball(strut.to)

  if not @is_seated(strut) {
    is_new = @misses.add(strut)
    if is_new { @record(:added_miss(strut)) }
    return is_new
  }

  @link(strut.from, strut.to)
}

// Adds a strut, and a ball at its tip unless one is there. Returns that ball, and false if the
// strut was there already. If it fails, it has changed nothing.
pub inline fn Sculpture.grow(edit self, from: Ball, piece: PieceIndex) -> (Ball, Bool) {
  require @has_ball(from)

  @frame.links.prefetch_start(from)
  tip = @frame.sites.point(from).plus(kit.vector_of(piece)).to_point()
  @frame.links.prefetch_row(from)
  to = @place_ball(tip)
  (to, @link(from, to))
}

// A seated strut is the same from either end, so it's always stored from the lower number.
inline fn Sculpture.link(edit self, first: Ball, second: Ball) -> Bool {
  (low, high) = (min(first, second), max(first, second))
  if not @frame.links.add(low, high) { return false }
  @journal.push(:linked(u32(low), u32(high)))
  @note_link(low, high, true)
  true
}

// Adds copies in a row, each one step on from the last. They all have to be within the limit.
pub fn Sculpture.repeat_along(edit self, step: Vector, copies: Size) {
  misses = @misses.keys()
  var tiled = @take_news().into_tiling() else Tiling(@frame)
  @record(:repeated(@frame.sites.end()))
  for (low, high) in @frame.repeat_along(step, copies) { @journal.push(:linked(low, high)) }
  tiled.add_row(step, copies, @frame.sites.end())
  @news = News(:tiled(tiled))
  for miss in misses {
    for count in 1..=copies {
      shift = step.scaled(Golden(count, 0))
      (from, to) = (@image_of(miss.from, shift), @image_of(miss.to, shift))
      @add_strut(Strut { from, to, piece: miss.piece })
    }
  }
}

fn Sculpture.image_of(edit self, ball: Ball, shift: Vector) -> Ball {
  @frame.sites.find(@point(ball).plus(shift)) else panic("every ball was copied")
}

// Removes the struts between two balls, whether or not they're seated, and returns how many.
pub fn Sculpture.remove_struts(edit self, first: Ball, second: Ball) -> Int {
  if first == second { return 0 }
  before = @strut_count()
  @unlink(first, second)
  for piece in kit.pieces {
    @remove_miss(Strut { from: first, to: second, piece })
    @remove_miss(Strut { from: second, to: first, piece })
  }

  before - @strut_count()
}

// Returns what has changed in the frame since this was last called.
pub fn Sculpture.take_news(edit self) -> News { replace(edit @news, News(:checked)) }

// A moment that `rewind` can go back to.
pub fn Sculpture.mark(self) -> Size { @journal.size }

pub fn Sculpture.rewind(edit self, mark: Size) {
  while @journal.size > mark and @journal.pop() is some(change) {
    match change {
      :used_number => {
        ball = @frame.sites.end() - 1
        if @has_ball(ball) { @note_ball(ball, false) }
        @frame.sites.truncate(ball)
      }
      :removed_ball(ball) => {
        @frame.sites.restore(Int(ball))
        @note_ball(Int(ball), true)
      }
      :linked(low, high) => {
        @frame.links.remove(low, high)
        @note_link(Int(low), Int(high), false)
      }
      :unlinked(low, high) => {
        @frame.links.add(low, high)
        @note_link(Int(low), Int(high), true)
      }
      :rare => @reverse(@rare_changes.pop() else panic("it was recorded"))
    }
  }
}

fn Sculpture.reverse(edit self, take change: RareChange) {
  match take change {
    :renamed(ball, previous) => _ = @swap_name(ball, previous)
    :added_miss(strut) => @misses.swap_remove(strut)
    :removed_miss(strut) => @misses.add(strut)
    :repeated(first_new) => {
      @frame.sites.truncate(first_new)
      @frame.links.truncate(first_new)
      @news = News(:unknown)
    }
  }
}

fn Sculpture.record(edit self, take change: RareChange) {
  @journal.push(:rare)
  @rare_changes.push(change)
}

fn Sculpture.unlink(edit self, first: Ball, second: Ball) {
  (low, high) = (min(first, second), max(first, second))
  if not @frame.links.remove(low, high) { return }
  @journal.push(:unlinked(u32(low), u32(high)))
  @note_link(low, high, false)
}

inline fn Sculpture.note_ball(edit self, ball: Ball, is_added: Bool) {
  if @news.is_wanted() { @news.note(:ball(ball, @frame.sites.point(ball)), is_added) }
}

inline fn Sculpture.note_link(edit self, low: Ball, high: Ball, is_added: Bool) {
  if not @news.is_wanted() { return }
  @news.note(:strut(@frame.strut(low, high), @frame.sites.point(low)), is_added)
}

fn Sculpture.remove_miss(edit self, strut: Strut) {
  if @misses.swap_remove(strut) { @record(:removed_miss(strut)) }
}

// Returns the name that the ball had.
fn Sculpture.swap_name(edit self, ball: Ball, name: Name?) -> Name? {
  previous = @names.swap_remove(ball)
  if previous is some(text) { _ = @ball_by_name.swap_remove(text) }
  if name is some(text) {
    @names[ball] = text
    @last_named = max(@last_named, ball)
    @ball_by_name[text] = ball
  }

  previous
}
