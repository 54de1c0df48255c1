// The wording of what a session says that a command did, or of why it was refused.
//
// A long script is mostly balls and struts, so their replies are added straight to a buffer.
import ./bridge { Outcome }
import ./buffer { Buffer }
import ./command { Refusal, Request, Sought }
import ./kit { PieceIndex, Piece }
import ./report { offset_text, strut_text, totals }
import ./sculpture { Ball, Name, NameTaken, PointTaken, Sculpture, Strut }
import ./space { Vector }

pub inline fn add_placement(
  edit out: Buffer,
  model: Sculpture,
  ball: Ball,
  point: Vector,
  is_new: Bool,
) {
  out.add("Ball ")
  add_label(edit out, model, ball)
  out.add(if is_new { " is at " } else { " is already at " })
  out.add_vector(point)
  out.add(".\n")
}

// Says what came of adding a strut that's either seated or already there.
pub fn add_growth(
  edit out: Buffer,
  model: Sculpture,
  from: Ball,
  to: Ball,
  piece: PieceIndex,
  is_new: Bool,
  has_new_ball: Bool,
) {
  out.add_piece(piece)
  out.add(" from ")
  add_label(edit out, model, from)
  out.add(" to ")
  add_label(edit out, model, to)
  if not is_new { return out.add(" is already there.\n") }
  if not has_new_ball { return out.add(" lands exactly.\n") }
  out.add(" ends in a new ball at ")
  out.add_vector(model.frame.sites.point(to))
  out.add(".\n")
}

inline fn add_label(edit out: Buffer, model: Sculpture, ball: Ball) {
  if model.name(ball) is some(name) { out.add(name) } else { out.add_int(ball) }
}

pub fn missed(model: Sculpture, strut: Strut) -> Text {
  gap = model.point(strut.to).minus(model.tip(strut))
  "{strut_text(model, strut)} misses by {offset_text(gap)}.\n"
}

pub fn named(ball: Ball, name: Name) -> Text { "Ball {ball} is named {name}.\n" }

// The struts are those that start from the ball or are meant for it.
pub fn moved(model: Sculpture, ball: Ball, struts: [Strut]) -> Text {
  (label, point) = (model.label(ball), model.point(ball))
  landing = struts.count(strut => model.is_seated(strut))
  "Moved {label} to {point}. Struts that land: {landing} of {struts.size}.\n"
}

pub fn removed(model: Sculpture) -> Text { "Removed, leaving {totals(model)}.\n" }

pub fn repeated(model: Sculpture, size_before: Size) -> Text {
  if model.size() == size_before { return "Nothing changed: every copy is already there.\n" }
  "Repeated, making {totals(model)}.\n"
}

pub fn undone(model: Sculpture) -> Text { "Undone, leaving {totals(model)}.\n" }

pub fn started(model: Sculpture) -> Text { "Starting from {totals(model)}.\n" }

pub fn saved(model: Sculpture, file: Str) -> Text { "Saved {totals(model)} in {file}.\n" }

pub fn drawn(model: Sculpture, file: Str) -> Text { "Drew {totals(model)} in {file}.\n" }

// The offset leads from the request's first ball to its second.
pub fn suggestion(request: Request, offset: Vector, outcome: Outcome) -> Text {
  heading = "From {request.from} to {request.to} is {offset_text(offset)}.\n"
  :found(pieces) = outcome else return heading + "There's {none_found(request, outcome)}.\n"
  heading + """
    The shortest {noun(request.sought)} has {pieces.size.with_noun("strut", "struts")}:
      strut {request.from} {pieces.map(piece => "{piece}").join(" ")} to {request.to}

    """
}

pub fn nothing_to_build(request: Request, outcome: Outcome) -> Refusal {
  Refusal("there's {none_found(request, outcome)}")
}

fn none_found(request: Request, outcome: Outcome) -> Text {
  if outcome is :impossible {
    return "no bridge of any length: struts never add up to that"
  }

  "no {noun(request.sought)} within the limit of {request.limit.with_noun("strut", "struts")}"
}

table noun(sought: Sought) -> Str {
  :bridge   => "bridge"
  :route(_) => "route"
}

pub fn nothing_to_undo() -> Refusal { Refusal("there's nothing to undo") }

pub fn nothing_to_see() -> Refusal { Refusal("there's nothing to see yet") }

pub fn no_ball(label: Str) -> Refusal { Refusal("there's no ball {label}") }

pub fn no_strut(first: Str, second: Str) -> Refusal {
  Refusal("there's no strut between {first} and {second}")
}

pub fn no_sample(name: Str) -> Refusal { Refusal("there's no sample {name}: try `sample`") }

pub fn strut_to_itself(model: Sculpture, ball: Ball, piece: Piece) -> Refusal {
  Refusal("{piece} can't begin and end in ball {model.label(ball)}")
}

pub fn bridge_to_itself() -> Refusal { Refusal("a bridge needs two different balls") }

pub fn name_taken(taken: NameTaken) -> Refusal {
  Refusal("ball {taken.owner} is already named {taken.name}")
}

pub fn point_taken(model: Sculpture, taken: PointTaken) -> Refusal {
  Refusal("ball {model.label(taken.owner)} is already at {taken.point}")
}

pub fn off_lattice(model: Sculpture, ball: Ball) -> Refusal {
  label = model.label(ball)
  Refusal("no struts could join ball {label} to the center, so its copies would need halves")
}

pub fn too_large(max_size: Size) -> Refusal {
  Refusal("too large: a sculpture can have up to {max_size.with_commas()} balls and struts in all")
}

pub fn overflow() -> Refusal {
  Refusal("overflow: each part of a coordinate has to be within ±{space.max_part.with_commas()}")
}
