// Ways to make sculptures and run sessions, for the tests of several modules.
import random
import ./buffer { Buffer }
import ./command { Refusal }
import ./crossings
import ./golden { Golden }
import ./kit { Piece }
import ./near_misses
import ./sculpture { Ball, Name, Sculpture, Strut }
import ./session { Session }
import ./sketch { Screen }
import ./space { Point, Vector }

// Reads three coordinates, as in "0 1 phi".
pub fn point(text: Str) -> Point {
  parts = text.words().map(word => Golden.parse(word))
  Vector(parts[0], parts[1], parts[2]).to_point()
}

pub fn piece(name: Str) -> Piece { Piece.parse(name) else panic("the kit has no {name}") }

// Adds a strut with a ball at each end, and returns the ball at its tip.
pub fn add_seated(edit model: Sculpture, start: Point, strut: Piece) -> Ball {
  from = model.place_ball(start)
  to = model.place_ball(start.plus(strut.vector()).to_point())
  model.add_strut(Strut { from, to, piece: strut })
  to
}

// A ball is picked by counting around those that there are.
pub type Edit =
  | grow(ball: u8, Piece)
  | aim(from: u8, to: u8, Piece)
  | name(ball: u8, is_first: Bool)
  | move(ball: u8, beside: u8, Piece)
  | remove_ball(u8)
  | remove_struts(u8, u8)

pub fn apply(edit model: Sculpture, step: Edit) {
  if model.ball_count() == 0 { _ = model.place_ball(space.origin) }
  balls = model.balls()
  match step {
    :grow(ball, strut) => _ = add_seated(edit model, model.point(pick(balls, ball)), strut)
    :aim(from, to, strut) => if pick(balls, from) != pick(balls, to) {
      model.add_strut(Strut { from: pick(balls, from), to: pick(balls, to), piece: strut })
    }
    :name(ball, is_first) => {
      name: Name = if is_first { "first" } else { "second" }
      model.rename(pick(balls, ball), name) catch _ {}
    }
    :move(ball, beside, step_away) => {
      place = model.point(pick(balls, beside)).plus(step_away.vector()).to_point()
      model.move_ball(pick(balls, ball), place) catch _ {}
    }
    :remove_ball(ball) => model.remove_ball(pick(balls, ball))
    :remove_struts(a, b) => _ = model.remove_struts(pick(balls, a), pick(balls, b))
  }
}

fn pick(balls: [Ball], choice: u8) -> Ball { balls[Int(choice) % balls.size] }

pub fn built(steps: [Edit]) -> Sculpture {
  var model = Sculpture.new()
  for step in steps { apply(edit model, step) }
  model
}

// All that a builder could find out about a sculpture.
pub fn contents(model: Sculpture) -> Text {
  var sites = copy model.frame.sites
  balls = model.balls().map(ball => {
    found = sites.place(model.point(ball))
    "{ball} {model.label(ball)} {model.point(ball)} {found}"
  })

  owners = ["first", "second"].map(name => model.ball_named(name) else 0)
  "{model.frame.sites.end()} {model.ball_count()} {balls} {owners} {model.struts()}"
}

// A chain of struts from the origin, whose last strut is meant to end back there.
pub fn ring(names: Str) -> Sculpture {
  struts = names.words().map(name => piece(name))
  var model = Sculpture.new(), ball = model.place_ball(space.origin)
  for strut in struts[..struts.size - 1] { ball = add_seated(edit model, model.point(ball), strut) }
  model.add_strut(Strut { from: ball, to: 1, piece: struts[struts.size - 1] })
  model
}

// The plain search, which was written from the spec. It gives the fewest struts for each position.
pub fn plain_distances(radius: Int) -> Map<Vector, Int> {
  var distances = Map.of_pairs([(Vector { ..space.origin }, 0)])
  for depth in 0..radius {
    for position, distance in copy distances {
      if distance != depth { continue }
      for strut in kit.pieces {
        _ = distances.get_or_insert(position.plus(strut.vector()), depth + 1)
      }
    }
  }

  distances
}

// Struts that sprout from the first few balls. If it's flat, one plane has well over 64 of an axis.
pub fn thicket(seed: Int, is_flat: Bool) -> Sculpture {
  var rng = random.new(seed), model = Sculpture.new()
  _ = model.place_ball(space.origin)
  choices = kit.pieces.filter(strut => not is_flat or strut.axis < 2)
  for _ in 0..300 {
    start = model.point(1 + rng.below(min(model.ball_count(), if is_flat { 99 } else { 12 })))
    _ = add_seated(edit model, start, choices[rng.below(choices.size)])
  }

  model
}

// How many things `check all` would warn of. Each pair of balls that are near each other counts.
pub fn warning_count(model: Sculpture) -> Int {
  (sites, balls) = (model.frame.sites, model.balls())
  near = balls.sum(ball => {
    balls.count(other => other < ball and near_misses.is_near(sites, ball, other))
  })

  near + crossings.crossings(model.frame, 0).count + crossings.piercings(model.frame, 0).count
}

// A few struts from a small part of the kit, which often meet. Some of them miss.
pub fn tangle(edit rng: random.Rng, start: Point, choices: [Piece], count: Int) -> Sculpture {
  var model = Sculpture.new()
  _ = model.place_ball(start)
  for _ in 0..count {
    (from, to) = (1 + rng.below(model.ball_count()), 1 + rng.below(model.ball_count()))
    strut = choices[rng.below(choices.size)]
    tip = Point.of(model.point(from).plus(strut.vector())) else continue
    match rng.below(8) {
      0 if from != to => model.add_strut(Strut { from, to, piece: strut })
      1 | 2 => _ = model.place_ball(tip)
      else => _ = add_seated(edit model, model.point(from), strut)
    }
  }

  model
}

// Runs a script's commands as main does, and returns the last one's reply. It fails at a refusal.
pub fn run(edit toy: Session, script: Str) -> ignorable Text {
  var reply = Buffer()
  for line in commands_in(script) {
    reply.truncate(0)
    toy.run_line(line, edit reply, () => Screen {})
  }

  reply.contents().utf8_lossy()
}

// What `run` gives in a new session, or else the refusal that stops it.
pub fn reply_to(script: Str) -> Text {
  var toy = Session.new()
  run(edit toy, script) catch Refusal(refusal) { refused(refusal) }
}

// The reply to every command in a new session, which goes on after a refusal.
pub fn transcript(script: Str) -> Text {
  var toy = Session.new(), replies = ""
  for line in commands_in(script) {
    replies.add(run(edit toy, line) catch Refusal(refusal) { "{refused(refusal)}\n" })
  }

  replies
}

pub fn refused(refusal: Refusal) -> Text { "refused: {refusal.message}" }

// In a test's script, semicolons separate commands as line breaks do.
fn commands_in(script: Str) -> List<Text> {
  script.replace("\n", ";").split(';').map(line => copy line.trim())
}
