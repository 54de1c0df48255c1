// Writes the JSON of a `saved.Document` straight from a sculpture, in pieces that don't depend on
// each other.
import ./buffer { Buffer, put, put_int, put_piece }
import ./golden { Golden }
import ./kit { PieceIndex }
import ./sculpture { Ball, Sculpture, Strut }

pub const opening = `{"balls":[`
pub const middle = `],"struts":[`
pub const closing = "]}\n"

// Apart from names, no record is longer.
const max_ball_size = 32 + 6 * buffer.max_int_size
const max_strut_size = 32 + 2 * buffer.max_int_size

// Each is the records of a range of balls, or of the struts that they hold.
pub type Section = balls(first: Ball, end: Ball) | struts(first: Ball, end: Ball) | text(Text)

pub type Writer { model: read Sculpture, misses: List<Strut>, first_holder: Int }

pub fn Writer.new(model: Sculpture) -> Writer {
  misses = model.sorted_misses()
  var first_holder = 1
  limit = misses.first()?.from else model.frame.sites.end()
  while first_holder < limit and model.frame.links.row(first_holder).is_empty() {
    first_holder += 1
  }

  Writer { model, misses, first_holder }
}

// The file is the bytes of these, in order. Each covers up to `size` balls.
pub fn Writer.sections(self, size: Size = 1024) -> List<Section> {
  end = @model.frame.sites.end()
  var sections: List<Section> = [:text(opening)]
  for first in 1..end by size { sections.push(:balls(first, min(first + size, end))) }
  sections.push(:text(middle))
  for first in @first_holder..end by size { sections.push(:struts(first, min(first + size, end))) }
  sections.push(:text(closing))
  sections
}

// Returns a section's bytes, in a buffer that's being used again.
pub fn Writer.bytes_of(self, section: Section, take spare: Buffer) -> Buffer {
  var out = spare
  out.truncate(0)
  match section {
    :text(text) => out.add(text)
    :balls(first, end) => {
      for ball in first..end { add_ball(edit out, @model, ball) }
    }
    :struts(first, end) => {
      var is_first = first == @first_holder
      for strut in @model.struts_from(first, end, @misses) {
        add_strut(
          edit out,
          strut.from,
          strut.to,
          strut.piece.index(),
          replace(edit is_first, false),
        )
      }
    }
  }

  out
}

inline fn add_strut(edit out: Buffer, from: Ball, to: Ball, piece: PieceIndex, is_first: Bool) {
  out.add_with(max_strut_size, (edit bytes, edit at) => {
    if not is_first { put(edit bytes, edit at, ",") }
    put(edit bytes, edit at, `{"from":`)
    put_int(edit bytes, edit at, from)
    put(edit bytes, edit at, `,"to":`)
    put_int(edit bytes, edit at, to)
    put(edit bytes, edit at, `,"strut":"`)
    put_piece(edit bytes, edit at, piece)
    put(edit bytes, edit at, `"}`)
  })
}

inline fn add_ball(edit out: Buffer, model: Sculpture, ball: Ball) {
  if not model.has_ball(ball) {
    return out.add(if ball == 1 { "null" } else { ",null" })
  }

  point = model.frame.sites.point(ball)
  out.add_with(max_ball_size, (edit bytes, edit at) => {
    if ball > 1 { put(edit bytes, edit at, ",") }
    put(edit bytes, edit at, `{"x":[`)
    put_pair(edit bytes, edit at, point.x)
    put(edit bytes, edit at, `],"y":[`)
    put_pair(edit bytes, edit at, point.y)
    put(edit bytes, edit at, `],"z":[`)
    put_pair(edit bytes, edit at, point.z)
    put(edit bytes, edit at, "]}")
  })

  // A name goes before that last brace. It has nothing that JSON would escape.
  name = model.name(ball) else return
  out.truncate(out.size - 1)
  out.add(`,"name":"`)
  out.add(name)
  out.add(`"}`)
}

inline fn put_pair(edit bytes: [u8], edit at: Size, number: Golden) {
  put_int(edit bytes, edit at, number.ones)
  put(edit bytes, edit at, ",")
  put_int(edit bytes, edit at, number.phis)
}
