// What a sculpture holds at one moment, for claims that compare two. The program never makes one.
import ./frame { Frame }
import ./kit { span_of }
import ./names { Names }
import ./points { Points }
import ./sculpture { Strut }
import ./space { is_shifted }

pub spec data Snapshot { frame: Frame, misses: Set<Strut>, names: Names }

pub spec fn Snapshot.balls(self) -> Points { @frame.sites.points }

// Whether a strut's tip is exactly at the ball that it's meant to end in.
pub spec fn lands(balls: Points, strut: Strut) -> Bool {
  is_shifted(balls.at(strut.from), span_of(strut.piece.index()), 1, balls.at(strut.to))
}

pub spec fn is_miss(balls: Points, strut: Strut) -> Bool {
  balls.is_ball(strut.from) and balls.is_ball(strut.to) and not lands(balls, strut)
}

// The struts on record as missing do miss, and have both of their balls. Only balls have names.
pub spec fn Snapshot.is_sound(self) -> Bool {
  (every strut: Strut {
    if @misses.has(strut) { is_miss(@balls(), strut) }
  }) and every ball: Int { @names.given_to(ball) is none or @balls().is_ball(ball) }
}

// Whether the two have the same balls, with the same numbers, points and names, and the same
// struts. They may be laid out differently in memory.
pub spec fn Snapshot.is_same(self, other: Snapshot) -> Bool {
  @has_same_balls(other)
    and @has_same_links(other)
    and @has_same_misses(other)
    and @has_same_names(other)
}

pub spec fn Snapshot.has_same_balls(self, other: Snapshot) -> Bool {
  @balls().lows.size == other.balls().lows.size
    and @balls().agrees(other.balls(), @balls().lows.size)
}

pub spec fn Snapshot.has_same_links(self, other: Snapshot) -> Bool {
  every from: Int {
    every to: Int {
      @frame.links.has(from, to) == other.frame.links.has(from, to)
    }
  }
}

pub spec fn Snapshot.has_same_misses(self, other: Snapshot) -> Bool {
  every strut: Strut { @misses.has(strut) == other.misses.has(strut) }
}

pub spec fn Snapshot.has_same_names(self, other: Snapshot) -> Bool {
  every ball: Int { @names.given_to(ball) == other.names.given_to(ball) }
}
