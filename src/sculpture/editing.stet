// Adds, removes and names balls and struts.
//
// Whatever changes the frame, the misses or the names then records that in the journal, for `undo`.
// A change to the frame is also noted in the news, for the next check.
part of sculpture

// Returns the ball at this point, which is a new one unless one is exactly there already.
pub inline fn Sculpture.place_ball(edit self, point: Point) -> Ball {
  claim @points().has_placed((old self).points(), point, result)
  claim @ball_count() <= old @ball_count() + 1
  claim @frame.links == old @frame.links
    and identical(@misses, old @misses)
    and identical(@names, old @names)

  next = @frame.sites.end()
  ball = @frame.place(point)
  if ball == next {
    @journal.record(:used_number, @frame, @misses, @names)
    @news.note_ball(@frame, ball, true)
  }

  ball
}

// Uses up the next number, as a ball that was placed and then removed would.
pub fn Sculpture.skip_number(edit self) {
  @frame.skip_number()
  @journal.record(:used_number, @frame, @misses, @names)
}

// Removes a ball, with the struts that it holds and those that are meant to end in it.
pub fn Sculpture.remove_ball(edit self, ball: Ball) {
  claim @points().is_changed_to((old self).points(), ball, false)

  @remove_misses_at(ball)
  @unlink_all(ball)
  @set_name(ball, none)

  @frame.remove(ball)
  @journal.record(:removed_ball(u32(ball)), @frame, @misses, @names)
  @news.note_ball(@frame, ball, false)
}

// Gives a ball a name, in place of any that it had.
pub fn Sculpture.rename(edit self, ball: Ball, name: Name) {
  require @has_ball(ball)
  claim @frame == old @frame and identical(@misses, old @misses)
  claim if succeeds { @names.is_changed_to(old @names, ball, name) }
  claim if (old @names).is_free_for(ball, name) { succeeds }

  if @ball_named(name) is some(owner) {
    if owner == ball { return }

    // The name isn't free, since its owner is another ball.
    prove @names.given_to(owner) == name
    fail NameTaken { name, owner }
  }

  @set_name(ball, name)
}

fn Sculpture.set_name(edit self, ball: Ball, name: Name?) {
  proved require name is none or @has_ball(ball)
  proved require every other: Int {
    name is none or other == ball or @names.given_to(other) != name
  }

  claim @frame == old @frame
    and identical(@misses, old @misses)
    and @names.is_changed_to(old @names, ball, name)

  previous = @names.swap(ball, name)
  @journal.record_rare(:renamed(ball, previous), @frame, @misses, @names)
}

// Returns false if the strut is there already.
pub fn Sculpture.add_strut(edit self, strut: Strut) -> ignorable Bool {
  require @has_ball(strut.from), @has_ball(strut.to)
  claim @points() == (old self).points() and identical(@names, old @names)
  claim lands(@points(), strut) or result != (old @misses).has(strut)
  claim if lands(@points(), strut) {
    identical(@misses, old @misses)
      and @frame.links.is_changed_to(
        old @frame.links,
        min(strut.from, strut.to),
        max(strut.from, strut.to),
        true,
      )
  } else {
    @frame.links == old @frame.links and every other: Strut {
      @misses.has(other) == (other == strut or (old @misses).has(other))
    }
  }

  if not @is_seated(strut) {
    if not @misses.add(strut) { return false }
    @journal.record_rare(:added_miss(strut), @frame, @misses, @names)
    return true
  }

  proof frame.can_link_either_way(@points(), strut.from, strut.piece.index(), strut.to)
  @link(min(strut.from, strut.to), max(strut.from, strut.to))
}

// Adds a strut, and a ball at its tip unless one is there. Returns that ball, and false if the
// strut was there already.
pub inline fn Sculpture.grow(edit self, from: Ball, piece: PieceIndex) -> (Ball, Bool) {
  require @has_ball(from)
  claim if fails { identical(self, old self) }
  claim @size() <= old @size() + 2
  claim if succeeds {
    @frame.links.has(min(from, result.0), max(from, result.0))
      and is_shifted(@points().at(from), span_of(piece), 1, @points().at(result.0))
  }

  @frame.links.prefetch_start(from)
  tip = @frame.sites.point(from).plus(kit.vector_of(piece)).to_point()
  @frame.links.prefetch_row(from)
  to = @place_ball(tip)
  proof frame.can_link_either_way(@points(), from, piece, to)
  (to, @link(min(from, to), max(from, to)))
}

// Removes the struts between two balls, whether or not they're seated, and returns how many.
pub fn Sculpture.remove_struts(edit self, first: Ball, second: Ball) -> Int {
  if first == second { return 0 }
  before = @strut_count()
  @unlink(first, second)
  for piece in kit.pieces {
    @remove_miss(Strut { from: first, to: second, piece })
    @remove_miss(Strut { from: second, to: first, piece })
  }

  before - @strut_count()
}

// A seated strut is the same from either end, so it's always stored from the lower number.
inline fn Sculpture.link(edit self, low: Ball, high: Ball) -> Bool {
  proved require frame.can_link(@points(), low, high)
  claim @points() == (old self).points()
    and identical(@misses, old @misses)
    and identical(@names, old @names)
  claim @frame.links.is_changed_to(old @frame.links, low, high, true)

  if not @frame.link(low, high) { return false }
  @journal.record(:linked(u32(low), u32(high)), @frame, @misses, @names)
  @news.note_link(@frame, low, high, true)
  true
}

fn Sculpture.unlink(edit self, first: Ball, second: Ball) {
  claim @points() == (old self).points()
    and identical(@misses, old @misses)
    and identical(@names, old @names)
  claim @frame.links.is_changed_to(old @frame.links, min(first, second), max(first, second), false)

  (low, high) = (min(first, second), max(first, second))
  if not @frame.unlink(low, high) { return }
  @journal.record(:unlinked(u32(low), u32(high)), @frame, @misses, @names)
  @news.note_link(@frame, low, high, false)
}

fn Sculpture.unlink_all(edit self, ball: Ball) {
  claim @frame.is_loose(ball)
    and @points() == (old self).points()
    and identical(@misses, old @misses)
    and identical(@names, old @names)
  claim @has_other_links_of(old self, ball)

  point = @point(ball)
  for piece in 0..kit.piece_count {
    invariant @points() == (old self).points()
      and identical(@misses, old @misses)
      and identical(@names, old @names)
      and @goes_on_from(old self)
    invariant @has_other_links_of(old self, ball)
    invariant every done in 0..piece {
      every other: Int {
        if @frame.links.has(ball, other) or @frame.links.has(other, ball) {
          not is_shifted(point, span_of(done), 1, @points().at(other))
        }
      }
    }

    if @frame.find(point.plus(kit.vector_of(piece))) is some(other) { @unlink(ball, other) }
  }

  prove every other: Int {
    every piece in 0..kit.piece_count {
      if @frame.links.has(other, ball) {
        not is_shifted(@points().at(other), span_of(piece), 1, point)
      }
    }
  } by {
    kit.struts_go_both_ways(piece)
    prove not is_shifted(point, span_of(kit.opposite(piece)), 1, @points().at(other))
  }
}

// Whether the two have the same seated struts, apart from those of one ball.
spec fn Sculpture.has_other_links_of(self, other: Sculpture, ball: Int) -> Bool {
  every from: Int {
    every to: Int {
      from == ball or to == ball or @frame.links.has(from, to) == other.frame.links.has(from, to)
    }
  }
}

fn Sculpture.remove_miss(edit self, strut: Strut) {
  claim @frame == old @frame and identical(@names, old @names)
  claim every other: Strut {
    @misses.has(other) == (other != strut and (old @misses).has(other))
  }

  if not @misses.swap_remove(strut) { return }
  @journal.record_rare(:removed_miss(strut), @frame, @misses, @names)
}

fn Sculpture.remove_misses_at(edit self, ball: Ball) {
  claim @frame == old @frame and identical(@names, old @names)
  claim every strut: Strut {
    @misses.has(strut) == ((old @misses).has(strut) and strut.from != ball and strut.to != ball)
  }

  touching = @misses_at(ball)
  for done, next in touching {
    invariant every strut: Strut {
      @misses.has(strut) == ((old @misses).has(strut) and not touching[..done].has(strut))
    }

    @remove_miss(next)
  }
}
