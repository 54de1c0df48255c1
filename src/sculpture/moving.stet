// Moves a ball, by taking off its struts, moving it bare, and putting them back.
part of sculpture

// Puts a ball at a point, unless another is there. Its struts are rigid, so one that landed stays
// behind in its other ball, and one that missed may now land.
pub fn Sculpture.move_ball(edit self, ball: Ball, point: Point) {
  require @has_ball(ball)

  spec before = old self
  claim fails == (not before.points().is_free(point) and before.points().at(ball) != point)
  claim before.points().is_free(point) or @is_untouched(before)

  // Just that ball moves, and every ball keeps its number and its name.
  claim if succeeds {
    @points().has_moved(before.points(), ball, point) and identical(@names, before.names)
  }

  // No strut is lost, turned or made up. Each is seated or not by where its balls are now.
  claim if before.points().is_free(point) {
    @has_other_links_of(before, ball) and every strut: Strut {
      @misses.has(strut)
        == ((before.misses.has(strut) or before.holds_at(ball, strut))
          and not lands(@points(), strut))
    }
  }

  claim if before.points().is_free(point) {
    every other: Int {
      @frame.links.has(min(ball, other), max(ball, other)) == any strut: Strut {
        before.holds_at(ball, strut) and seats(@points(), strut, ball, other)
      }
    }
  }

  if @frame.find(point) is some(owner) {
    if owner == ball { return }
    fail PointTaken { point, owner }
  }

  struts = @struts_at(ball)
  @remove_misses_at(ball)
  @unlink_all(ball)
  @move_bare_ball(ball, point)
  @add_struts(struts)
}

// Whether a strut lands, and joins these two balls from either end.
pub spec fn seats(balls: Points, strut: Strut, first: Int, second: Int) -> Bool {
  lands(balls, strut)
    and ((strut.from == first and strut.to == second)
      or (strut.from == second and strut.to == first))
}

fn Sculpture.add_struts(edit self, struts: [Strut]) {
  claim @has_added(old self, struts)

  for done, strut in struts {
    invariant @has_added(old self, struts[..done]) and @goes_on_from(old self)

    @add_strut(strut)
  }
}

spec fn Sculpture.has_added(self, before: Sculpture, struts: [Strut]) -> Bool {
  @points() == before.points()
    and identical(@names, before.names)
    and (every strut: Strut {
      @misses.has(strut)
        == (before.misses.has(strut) or (struts.has(strut) and not lands(@points(), strut)))
    })
    and every low: Int {
      every high: Int {
        @frame.links.has(low, high)
          == (before.frame.links.has(low, high)
            or (low < high and any strut in struts { seats(@points(), strut, low, high) }))
      }
    }
}

fn Sculpture.move_bare_ball(edit self, ball: Ball, point: Point) {
  proved require @frame.is_loose(ball), @points().is_free(point)
  proved require every strut: Strut {
    if @misses.has(strut) { strut.from != ball and strut.to != ball }
  }

  claim @points().has_moved((old self).points(), ball, point)
  claim @frame.links == old @frame.links
    and identical(@misses, old @misses)
    and identical(@names, old @names)

  previous = @point(ball)
  move_and_note(edit @frame, edit @news, ball, point)
  @journal.record_rare(:moved(ball, Box.of(previous)), @frame, @misses, @names)
}

// To a check, it's as if the ball was removed, and another with its number was placed.
fn move_and_note(edit built: Frame, edit noted: News, ball: Ball, point: Vector) {
  proved require built.is_loose(ball), built.sites.points.is_free(point)
  claim (old built.sites.points).is_ball(ball)
    and built.sites.points.has_moved(old built.sites.points, ball, point)
    and built.links == old built.links

  noted.note_ball(built, ball, false)
  built.move(ball, point)
  noted.note_ball(built, ball, true)
}
