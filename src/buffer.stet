// Text that's written a few bytes at a time, for the replies and files that have millions of
// numbers.
import ./golden { Golden }
import ./kit { PieceIndex }
import ./space { Vector }

// What's beyond `size` is spare. A short word is written as all of its 8 bytes, and only some
// count.
pub type Buffer { bytes: List<u8> = [], pub readonly size: Size = 0 }

// Up to 7 bytes, with their count in the top one.
type Word = u64

pub const max_int_size = 20

const small_limit = 1000

// Each number from -999 to 999, and each group of three digits.
const small_numbers: List<Word> =
  List.filled_by(2 * small_limit, index => word_of("{index - small_limit}"))

const digit_groups: List<Word> = List.filled_by(1000, number => word_of(number.zero_pad(3)))
const piece_names: List<Word> = kit.pieces.map(piece => word_of("{piece}"))

fn word_of(text: Str) -> Word { text.bytes.load_le64_padded() | (u64(text.size) << 56) }

pub fn Buffer.new() -> Buffer { Buffer {} }

pub fn Buffer.contents(self) -> [u8] { @bytes[..@size] }

pub fn Buffer.truncate(edit self, size: Size) { @size = min(@size, size) }

pub inline fn Buffer.reserve(edit self, more: Size) {
  if @size + more > @bytes.size { @grow(more) }
}

fn Buffer.grow(edit self, more: Size) { @bytes.grow_to(max(2 * @bytes.size, @size + more), 0) }

pub inline fn Buffer.add(edit self, text: [u8]) {
  @reserve(text.size)
  put(edit @bytes, edit @size, text)
}

// Makes room once for several of the `put` functions below, which then have less to do. `write`
// gets the room, and how much of it has been used.
pub inline fn Buffer.add_with(edit self, max_size: Size, write: fn(edit [u8], edit Size)) {
  @reserve(max_size + 8)
  var used: Size = 0
  write(edit @bytes[@size..@size + max_size + 8], edit used)
  @size += used
}

pub inline fn Buffer.add_int(edit self, number: Int) {
  @add_with(max_int_size, (edit bytes, edit at) => put_int(edit bytes, edit at, number))
}

pub inline fn Buffer.add_piece(edit self, piece: PieceIndex) {
  @add_with(8, (edit bytes, edit at) => put_piece(edit bytes, edit at, piece))
}

// Writes it as "{vector}" does.
pub fn Buffer.add_vector(edit self, vector: Vector) {
  @add_with(6 * max_int_size + 18, (edit bytes, edit at) => {
    put(edit bytes, edit at, "(")
    put_golden(edit bytes, edit at, vector.x)
    put(edit bytes, edit at, ", ")
    put_golden(edit bytes, edit at, vector.y)
    put(edit bytes, edit at, ", ")
    put_golden(edit bytes, edit at, vector.z)
    put(edit bytes, edit at, ")")
  })
}

pub inline fn put(edit bytes: [u8], edit at: Size, text: [u8]) {
  bytes[at..at + text.size].copy_from(text)
  at += text.size
}

inline fn put_word(edit bytes: [u8], edit at: Size, word: Word) {
  bytes.store_le64(at, word)
  at += Int(word >> 56)
}

pub inline fn put_piece(edit bytes: [u8], edit at: Size, piece: PieceIndex) {
  put_word(edit bytes, edit at, piece_names[piece])
}

pub inline fn put_int(edit bytes: [u8], edit at: Size, number: Int) {
  if -small_limit < number < small_limit {
    put_word(edit bytes, edit at, small_numbers[number + small_limit])
  } else if 0 < number < 1000 * small_limit {
    put_word(edit bytes, edit at, small_numbers[number / 1000 + small_limit])
    put_word(edit bytes, edit at, digit_groups[number % 1000])
  } else {
    at = put_long_int(edit bytes, at, number)
  }
}

// Returns where it ends.
fn put_long_int(edit bytes: [u8], start: Size, number: Int) -> Size {
  var at = start
  put_int(edit bytes, edit at, number / 1000)
  put_word(edit bytes, edit at, digit_groups[(number % 1000).abs()])
  at
}

// The signs and sizes are hard to predict, so each part is always written, and only sometimes
// counted.
inline fn put_golden(edit bytes: [u8], edit at: Size, number: Golden) {
  start = at
  put_int(edit bytes, edit at, number.ones)
  at -= (at - start) * Int((number.ones == 0) & (number.phis != 0))
  end_of_ones = at
  put(edit bytes, edit at, "+")
  at -= Int((number.ones == 0) | (number.phis < 0))
  put_int(edit bytes, edit at, number.phis)
  at -= Int(number.phis.abs() == 1)
  put(edit bytes, edit at, "phi")
  at -= (at - end_of_ones) * Int(number.phis == 0)
}
