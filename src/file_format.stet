// The exact text of a saved file, for the claims of the writer and of the reader.
//
// The writer's text is a file of the sculpture that it's given, and the reader only returns a
// sculpture that its text is a file of. What's proved here is that those can't differ.
import ./golden { Golden }
import ./kit
import ./points { Points }
import ./sculpture { Name, Sculpture, Strut }
import ./space { Vector }

pub const opening = `{"balls":[`
pub const middle = `],"struts":[`
pub const closing = "]}\n"

pub spec data BallRecord { point: Vector, name: Name? }

// A removed ball leaves a null, so that the others keep their numbers.
pub spec data Records { balls: List<BallRecord?>, struts: List<Strut> }

pub spec fn pair_text(number: Golden) -> [u8] {
  signed_decimal(number.ones) + "," + signed_decimal(number.phis)
}

pub spec fn point_text(point: Vector) -> [u8] {
  opaque
  `{"x":[` + pair_text(point.x) + `],"y":[` + pair_text(point.y) + `],"z":[` + pair_text(point.z)
}

pub spec fn ending_text(name: Name?) -> [u8] {
  if name is some(given) { `],"name":"` + given.bytes + `"}` } else { "]}" }
}

pub spec fn ball_text(record: BallRecord?) -> [u8] {
  opaque
  if record is some(ball) { point_text(ball.point) + ending_text(ball.name) } else { "null" }
}

pub spec fn strut_text(strut: Strut) -> [u8] {
  opaque
  `{"from":`
    + signed_decimal(strut.from)
    + `,"to":`
    + signed_decimal(strut.to)
    + `,"strut":"`
    + kit.name_of(strut.piece.index())
    + `"}`
}

// In this and the next, each record has a comma before it.
pub spec fn balls_text(records: [BallRecord?]) -> [u8] {
  records.flat_map(record => "," + ball_text(record))
}

pub spec fn struts_text(struts: [Strut]) -> [u8] {
  struts.flat_map(strut => "," + strut_text(strut))
}

pub spec fn without_first(text: [u8]) -> [u8] { text[min(1, text.size)..] }

pub spec fn file_text(records: Records) -> [u8] {
  opening
    + without_first(balls_text(records.balls))
    + middle
    + without_first(struts_text(records.struts))
    + closing
}

pub spec fn record_of(model: Sculpture, ball: Int) -> BallRecord? {
  if not model.points().is_ball(ball) { return none }
  BallRecord { point: model.points().at(ball), name: model.names.given_to(ball) }
}

pub spec fn describes(records: Records, model: Sculpture) -> Bool {
  records.balls.size == model.points().lows.size - 1
    and (every at in 0..records.balls.size { records.balls[at] == record_of(model, at + 1) })
    and every strut: Strut { records.struts.has(strut) == model.holds(strut) }
}

pub spec fn is_file_of(text: [u8], model: Sculpture) -> Bool {
  opaque
  any records: Records { text == file_text(records) and describes(records, model) }
}

// The largest number that a ball can have, which is also the largest that the reader takes.
pub const max_ball = space.max_part

pub spec fn is_point(point: Vector) -> Bool {
  space.fits(point.x) and space.fits(point.y) and space.fits(point.z)
}

pub spec fn is_within_limit(record: BallRecord?) -> Bool {
  if record is some(ball) { is_point(ball.point) } else { true }
}

pub spec fn are_within_limit(records: [BallRecord?]) -> Bool {
  every record in records { is_within_limit(record) }
}

// What the writer makes sure of, and the reader may insist on.
pub spec fn are_usual(records: Records) -> Bool {
  records.balls.size <= max_ball
    and are_within_limit(records.balls)
    and sculpture.are_in_order(records.struts)
}

// Whether this is the text that the writer gives for a sculpture.
pub spec fn is_saved_file_of(text: [u8], model: Sculpture) -> Bool {
  opaque

  claim if result { is_file_of(text, model) }

  any records: Records {
    text == file_text(records) and describes(records, model) and are_usual(records)
  }
}

// Whether the two have the same balls, with the same numbers, points and names, the same struts,
// and the same number for their next ball.
pub spec fn looks_the_same(first: Sculpture, second: Sculpture) -> Bool {
  first.points().lows.size == second.points().lows.size
    and (every ball: Int { record_of(first, ball) == record_of(second, ball) })
    and every strut: Strut { first.holds(strut) == second.holds(strut) }
}

pub proof fn a_file_has_one_sculpture(text: [u8], first: Sculpture, second: Sculpture) {
  claim if is_file_of(text, first) and is_file_of(text, second) { looks_the_same(first, second) }

  prove every one: Records {
    every other: Records {
      if file_text(one) == file_text(other) and describes(one, first) and describes(other, second) {
        looks_the_same(first, second)
      }
    }
  } by {
    files_differ(one, other)
  }
}

proof fn files_differ(first: Records, second: Records) {
  require file_text(first) == file_text(second)
  claim first.balls == second.balls and first.struts == second.struts

  (first_rest, second_rest) = (
    `,"struts":[` + without_first(struts_text(first.struts)) + closing,
    `,"struts":[` + without_first(struts_text(second.struts)) + closing,
  )
  ball_lists_begin(first.balls)
  ball_lists_begin(second.balls)
  lists_differ(balls_text(first.balls), first_rest, balls_text(second.balls), second_rest)
  ball_lists_differ(first.balls, first_rest, second.balls, second_rest)
  strut_lists_begin(first.struts)
  strut_lists_begin(second.struts)
  strut_lists_differ(first.struts, "}\n", second.struts, "}\n")
}

spec fn begins_as_a_list(text: [u8]) -> Bool {
  text.size == 0 or (text.size > 1 and text[0] == ',' and text[1] != ']')
}

// Leaving out the first comma loses nothing.
proof fn lists_differ(first: [u8], first_rest: [u8], second: [u8], second_rest: [u8]) {
  require begins_as_a_list(first), begins_as_a_list(second)
  require without_first(first) + "]" + first_rest == without_first(second) + "]" + second_rest
  claim first + "]" + first_rest == second + "]" + second_rest
}

pub proof fn ball_lists_begin(records: [BallRecord?]) {
  claim begins_as_a_list(balls_text(records))
  claim records.size == 0
    or balls_text(records) == "," + ball_text(records[0]) + balls_text(records[1..])
}

pub proof fn strut_lists_begin(struts: [Strut]) {
  claim begins_as_a_list(struts_text(struts))
  claim struts.size == 0
    or struts_text(struts) == "," + strut_text(struts[0]) + struts_text(struts[1..])
}

// Each of these says that a text can be read in only one way, whatever comes after it.
proof fn ball_lists_differ(
  first: [BallRecord?],
  first_rest: [u8],
  second: [BallRecord?],
  second_rest: [u8],
) {
  require balls_text(first) + "]" + first_rest == balls_text(second) + "]" + second_rest
  claim first == second and first_rest == second_rest

  ball_lists_begin(first)
  ball_lists_begin(second)
  if first.size > 0 and second.size > 0 {
    balls_differ(
      first[0],
      balls_text(first[1..]) + "]" + first_rest,
      second[0],
      balls_text(second[1..]) + "]" + second_rest,
    )
    ball_lists_differ(first[1..], first_rest, second[1..], second_rest)
  }
}

proof fn strut_lists_differ(first: [Strut], first_rest: [u8], second: [Strut], second_rest: [u8]) {
  require struts_text(first) + "]" + first_rest == struts_text(second) + "]" + second_rest
  claim first == second

  strut_lists_begin(first)
  strut_lists_begin(second)
  if first.size > 0 and second.size > 0 {
    struts_differ(
      first[0],
      struts_text(first[1..]) + "]" + first_rest,
      second[0],
      struts_text(second[1..]) + "]" + second_rest,
    )
    strut_lists_differ(first[1..], first_rest, second[1..], second_rest)
  }
}

proof fn balls_differ(
  first: BallRecord?,
  first_rest: [u8],
  second: BallRecord?,
  second_rest: [u8],
) {
  require ball_text(first) + first_rest == ball_text(second) + second_rest
  claim first == second and first_rest == second_rest

  if first is some(one) and second is some(other) {
    (one_end, other_end) =
      (ending_text(one.name)[1..] + first_rest, ending_text(other.name)[1..] + second_rest)
    points_differ(one.point, one_end, other.point, other_end)
    prove one_end[0] == other_end[0]
    if one.name is some(one_name) and other.name is some(other_name) {
      prove one_end == `,"name":"` + (one_name.bytes + `"` + "}" + first_rest)
      prove other_end == `,"name":"` + (other_name.bytes + `"` + "}" + second_rest)
    }
  }
}

proof fn points_differ(first: Vector, first_rest: [u8], second: Vector, second_rest: [u8]) {
  require point_text(first) + "]" + first_rest == point_text(second) + "]" + second_rest
  claim first == second and first_rest == second_rest

  (first_z, second_z) =
    (pair_text(first.z) + "]" + first_rest, pair_text(second.z) + "]" + second_rest)
  (first_y, second_y) =
    (pair_text(first.y) + `],"z":[` + first_z, pair_text(second.y) + `],"z":[` + second_z)
  prove point_text(first) + "]" + first_rest
    == `{"x":[` + (pair_text(first.x) + "]" + `,"y":[` + first_y)

  prove point_text(second) + "]" + second_rest
      == `{"x":[` + (pair_text(second.x) + "]" + `,"y":[` + second_y) by {
    unfold point_text(second)
  }

  pairs_differ(first.x, `,"y":[` + first_y, second.x, `,"y":[` + second_y)
  pairs_differ(first.y, `,"z":[` + first_z, second.y, `,"z":[` + second_z)
  pairs_differ(first.z, first_rest, second.z, second_rest)
}

proof fn pairs_differ(first: Golden, first_rest: [u8], second: Golden, second_rest: [u8]) {
  require pair_text(first) + "]" + first_rest == pair_text(second) + "]" + second_rest
  claim first == second and first_rest == second_rest

  numbers_differ(
    ',',
    first.ones,
    signed_decimal(first.phis) + "]" + first_rest,
    second.ones,
    signed_decimal(second.phis) + "]" + second_rest,
  )
}

proof fn struts_differ(first: Strut, first_rest: [u8], second: Strut, second_rest: [u8]) {
  require strut_text(first) + first_rest == strut_text(second) + second_rest
  claim first == second and first_rest == second_rest

  (first_name, second_name) = (kit.name_of(first.piece.index()), kit.name_of(second.piece.index()))
  (first_end, second_end) =
    (`"strut":"` + first_name + `"}` + first_rest, `"strut":"` + second_name + `"}` + second_rest)
  numbers_differ(',', first.to, first_end, second.to, second_end)
  kit.names_differ(first.piece.index(), second.piece.index())
}

proof fn numbers_differ(end: u8, first: Int, first_rest: [u8], second: Int, second_rest: [u8]) {
  require end == ',' or end == ']'
  require signed_decimal(first) + [end] + first_rest == signed_decimal(second) + [end] + second_rest
  claim first == second and first_rest == second_rest

  // Neither number has `end` in it, so they have the same digits.
  distinct_ints_print_differently(first, second)
}
