// Text that's written a few bytes at a time, for the replies and files that have millions of
// numbers.
import hint
import ./golden { Golden }
import ./kit { PieceIndex }
import ./space { Vector }

// What's beyond `size` is spare. A short word is written as all of its 8 bytes, and only some
// count.
pub type Buffer { bytes: List<u8> = [], pub readonly size: Size = 0 }

// Up to 7 bytes, with their count in the top one.
type Word = u64

const small_limit = 1000

// Each number from -999 to 999, and each group of three digits.
const small_numbers: List<Word> =
  List.filled_by(2 * small_limit, index => word_of("{index - small_limit}"))

const digit_groups: List<Word> = List.filled_by(1000, number => word_of(number.zero_pad(3)))
const piece_names: List<Word> = kit.pieces.map(piece => word_of("{piece}"))

fn word_of(text: Str) -> Word { text.bytes.load_le64_padded() | (u64(text.size) << 56) }

pub fn Buffer.new() -> Buffer { Buffer {} }

pub fn Buffer.contents(self) -> [u8] { @bytes[..@size] }

pub fn Buffer.truncate(edit self, size: Size) { @size = min(@size, size) }

pub inline fn Buffer.reserve(edit self, more: Size) {
  if @size + more > @bytes.size { @grow(more) }
}

fn Buffer.grow(edit self, more: Size) {
  hint.no_inline()
  @bytes.grow_to(max(2 * @bytes.size, @size + more), 0)
}

pub inline fn Buffer.add(edit self, text: [u8]) {
  @reserve(text.size)
  @bytes[@size..@size + text.size].copy_from(text)
  @size += text.size
}

inline fn Buffer.add_word(edit self, word: Word) {
  @reserve(8)
  @bytes.store_le64(@size, word)
  @size += Int(word >> 56)
}

pub inline fn Buffer.add_int(edit self, number: Int) {
  if -small_limit < number < small_limit {
    @add_word(small_numbers[number + small_limit])
  } else if 0 < number < 1000 * small_limit {
    @add_word(small_numbers[number / 1000 + small_limit])
    @add_word(digit_groups[number % 1000])
  } else {
    @add_long_int(number)
  }
}

fn Buffer.add_long_int(edit self, number: Int) {
  hint.no_inline()
  high = number / 1000
  if high.abs() < small_limit {
    @add_word(small_numbers[high + small_limit])
  } else {
    @add_long_int(high)
  }

  @add_word(digit_groups[(number % 1000).abs()])
}

pub inline fn Buffer.add_piece(edit self, piece: PieceIndex) { @add_word(piece_names[piece]) }

// Writes it as "{number}" does.
inline fn Buffer.add_golden(edit self, number: Golden) {
  if number.ones != 0 or number.phis == 0 { @add_int(number.ones) }
  if number.phis == 0 { return }

  // The signs are hard to predict, so the plus is always written, and only sometimes counted.
  @add("+")
  @size -= Int((number.ones == 0) | (number.phis < 0))
  @add_int(number.phis)
  @size -= Int(number.phis.abs() == 1)
  @add("phi")
}

pub fn Buffer.add_vector(edit self, vector: Vector) {
  @add("(")
  @add_golden(vector.x)
  @add(", ")
  @add_golden(vector.y)
  @add(", ")
  @add_golden(vector.z)
  @add(")")
}
