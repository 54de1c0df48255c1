// The names that balls have been given.
import ./sculpture { Ball, Name }

pub type Names {
  by_ball: Map<Ball, Name> = Map(),
  last_named: Int = 0,
  by_name: Map<Text, Ball> = Map(),
}
  // A ball's name leads back to it, so no two have the same one.
  claim every ball, name in @by_ball { ball <= @last_named and @by_name.get(name) == ball }
  claim every name, ball in @by_name { @by_ball.get(ball) == name }

// A ball's name, for claims.
pub spec fn Names.given_to(self, ball: Int) -> Name? { @by_ball.get(ball) }

// Whether no other ball has this name.
pub spec fn Names.is_free_for(self, ball: Int, name: Name) -> Bool {
  every other: Int { other == ball or @given_to(other) != name }
}

// Whether these are the names from before, but for one ball's.
pub spec fn Names.is_changed_to(self, before: Names, ball: Int, name: Name?) -> Bool {
  every other: Int {
    @given_to(other) == if other == ball { name } else { before.given_to(other) }
  }
}

pub proof fn Names.are_unique(self, first: Int, second: Int) {
  claim if @given_to(first) is not none and @given_to(first) == @given_to(second) {
    first == second
  }
}

pub fn Names.new() -> Names {
  claim every ball: Int { result.given_to(ball) is none }

  Names {}
}

// Most balls have no name, and in a large sculpture they're the later ones.
pub inline fn Names.of(self, ball: Ball) -> read Name? {
  claim result == @given_to(ball)

  if ball > @last_named { none } else { @by_ball.get(ball) }
}

pub fn Names.owner(self, name: Str) -> Ball? {
  claim every ball: Int { (result == ball) == (@given_to(ball) == name) }

  @by_name.get(name)
}

// Returns the name that the ball had.
pub fn Names.swap(edit self, ball: Ball, name: Name?) -> Name? {
  proved require every other: Int { name is none or other == ball or @given_to(other) != name }
  claim result == (old self).given_to(ball) and @is_changed_to(old self, ball, name)

  previous = @by_ball.swap_remove(ball)
  if previous is some(text) { _ = @by_name.swap_remove(text) }
  if name is some(text) {
    @by_ball[ball] = text
    @last_named = max(@last_named, ball)
    @by_name[text] = ball
  }

  previous
}
