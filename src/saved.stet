// A sculpture as a JSON file. This says what any file means, and is the last of the three readers
// that storage.stet describes. writing.stet writes one.
import json { Json }
import ./golden { Golden }
import ./kit { Piece }
import ./sculpture { Ball, Name, Sculpture, Strut }
import ./space { Point, Vector }

// Each coordinate a + b phi is written as [a, b].
pub data SavedBall { x: [Int; 2], y: [Int; 2], z: [Int; 2], name: Name? }

pub data SavedStrut { from: Ball, to: Ball, strut: Text }

// A removed ball leaves a null, so that the others keep their numbers.
pub data Document { balls: List<SavedBall?>, struts: List<SavedStrut> }

Document is Json { is_saved = true }

claim every document: Document { json.try_decode<Document>(json.encode(document)) == document }

pub data Damaged { reason: Text }

// Nothing is merged or dropped to make a file fit: it's loaded as it is, or not at all.
pub fn decode(contents: [u8]) -> Sculpture {
  document = json.decode_strict<Document>(contents) catch error {
    fail Damaged { reason: "{error}" }
  }

  var model = Sculpture.new()
  for slot in document.balls {
    if slot is some(ball) { add_ball(edit model, ball) } else { model.skip_number() }
  }

  for strut in document.struts { add_strut(edit model, strut) }
  model
}

fn add_ball(edit model: Sculpture, saved: SavedBall) {
  number = model.frame.sites.end()
  position = Vector(
    Golden(saved.x[0], saved.x[1]),
    Golden(saved.y[0], saved.y[1]),
    Golden(saved.z[0], saved.z[1]),
  )
  point = Point.of(position) else fail Damaged { reason: "ball {number}'s coordinates overflow" }
  ball = model.place_ball(point)
  if ball != number {
    fail Damaged { reason: "balls {ball} and {number} are in the same place" }
  }

  model.rename(ball, saved.name else return) catch taken {
    fail Damaged { reason: "two balls are named {taken.name}" }
  }
}

fn add_strut(edit model: Sculpture, saved: SavedStrut) {
  (from, to) = (saved.from, saved.to)
  piece = Piece.parse(saved.strut) else fail bad_strut(saved, "isn't in the kit")
  if from == to or not model.has_ball(from) or not model.has_ball(to) {
    fail bad_strut(saved, "doesn't have two balls")
  }

  if not model.add_strut(Strut { from, to, piece }) { fail bad_strut(saved, "is there twice") }
}

fn bad_strut(saved: SavedStrut, fault: Str) -> Damaged {
  Damaged { reason: "the strut from {saved.from} to {saved.to} {fault}" }
}
