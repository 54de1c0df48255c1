// Text that's written a few bytes at a time, for the replies and files that have millions of
// numbers.
import ./golden { Golden }
import ./kit { PieceIndex }
import ./space { Vector }
import ./words { Word, text_of, word_of }

// What's beyond `size` is spare. A short word is written as all of its 8 bytes, and only some
// count.
pub type Buffer { bytes: List<u8> = [], pub readonly size: Size = 0 }
  claim @size <= @bytes.size

pub const max_int_size = 20

const small_limit = 1000

// Each number from -999 to 999, and each group of three digits.
const small_numbers: SmallNumbers =
  List.filled_by(2 * small_limit, index => word_of("{index - small_limit}"))

const digit_groups: DigitGroups = List.filled_by(1000, number => word_of(number.zero_pad(3)))

// The build tests those tables against these rules, and the proofs start from them.
type SmallNumbers = List<Word>
  where it.size == 2 * small_limit
    and every index in 0..2 * small_limit { is_number(it[index], index - small_limit) }

type DigitGroups = List<Word>
  where it.size == 1000 and every number in 0..1000 { is_group(it[number], number) }

fn is_number(word: Word, number: Int) -> Bool {
  claim if result { text_of(word) == signed_decimal(number) and word >> 56 <= 7 }

  words.spells(word, "{number}")
}

fn is_group(word: Word, number: Int) -> Bool {
  claim if result and 0 <= number < 1000 { text_of(word) == group_text(number) and word >> 56 <= 7 }

  words.spells(word, [
    u8.wrap(48 + number / 100),
    u8.wrap(48 + number / 10 % 10),
    u8.wrap(48 + number % 10),
  ])
}

spec fn group_text(number: Int) -> [u8] {
  [u8.wrap(48 + number % 1000 / 100), u8.wrap(48 + number / 10 % 10), u8.wrap(48 + number % 10)]
}

proof fn ends_with_group(number: Int) {
  require number.abs() >= 1000
  claim signed_decimal(number) == signed_decimal(number / 1000) + group_text((number % 1000).abs())
}

// What has been written, for claims.
pub spec fn Buffer.text(self) -> [u8] { @bytes[..@size] }

// Whether some text has been written at `start`, and `at` is now its end.
pub spec fn has_put(before: [u8], start: Int, text: [u8], bytes: [u8], at: Int) -> Bool {
  0 <= start <= at <= bytes.size
    and bytes.size == before.size
    and bytes[..at] == before[..start] + text
}

pub fn Buffer.new() -> Buffer { Buffer {} }

pub fn Buffer.contents(self) -> [u8] { @bytes[..@size] }

pub fn Buffer.truncate(edit self, size: Size) { @size = min(@size, size) }

pub inline fn Buffer.reserve(edit self, more: Size) {
  if @size + more > @bytes.size { @grow(more) }
}

fn Buffer.grow(edit self, more: Size) { @bytes.grow_to(max(2 * @bytes.size, @size + more), 0) }

pub inline fn Buffer.add(edit self, text: [u8]) {
  claim @text() == (old self).text() + text

  @reserve(text.size)
  put(edit @bytes, edit @size, text)
}

// Makes room once for several of the `put` functions below, which then have less to do. `write`
// gets the room, and how much of it has been used.
pub inline fn Buffer.add_with(edit self, max_size: Size, write: fn(edit [u8], edit Size)) {
  @reserve(max_size + 8)
  var used: Size = 0
  write(edit @bytes[@size..@size + max_size + 8], edit used)
  @size += used
}

pub inline fn Buffer.add_int(edit self, number: Int) {
  @add_with(max_int_size, (edit bytes, edit at) => put_int(edit bytes, edit at, number))
}

pub inline fn Buffer.add_piece(edit self, piece: PieceIndex) {
  @add_with(8, (edit bytes, edit at) => put_piece(edit bytes, edit at, piece))
}

// Writes it as "{vector}" does.
pub fn Buffer.add_vector(edit self, vector: Vector) {
  @add_with(6 * max_int_size + 18, (edit bytes, edit at) => {
    put(edit bytes, edit at, "(")
    put_golden(edit bytes, edit at, vector.x)
    put(edit bytes, edit at, ", ")
    put_golden(edit bytes, edit at, vector.y)
    put(edit bytes, edit at, ", ")
    put_golden(edit bytes, edit at, vector.z)
    put(edit bytes, edit at, ")")
  })
}

pub inline fn put(edit bytes: [u8], edit at: Size, text: [u8]) {
  claim has_put(old bytes, old at, text, bytes, at)

  bytes[at..at + text.size].copy_from(text)
  at += text.size
}

inline fn put_word(edit bytes: [u8], edit at: Size, word: Word) {
  claim if word >> 56 <= 7 { has_put(old bytes, old at, text_of(word), bytes, at) }

  bytes.store_le64(at, word)
  at += Int(word >> 56)
}

pub inline fn put_piece(edit bytes: [u8], edit at: Size, piece: PieceIndex) {
  claim has_put(old bytes, old at, kit.name_of(piece), bytes, at)

  put_word(edit bytes, edit at, kit.key_of(piece))
}

pub inline fn put_int(edit bytes: [u8], edit at: Size, number: Int) {
  claim has_put(old bytes, old at, signed_decimal(number), bytes, at)

  if -small_limit < number < small_limit {
    put_word(edit bytes, edit at, small_numbers[number + small_limit])
  } else if 0 < number < 1000 * small_limit {
    proof ends_with_group(number)
    put_word(edit bytes, edit at, small_numbers[number / 1000 + small_limit])
    put_word(edit bytes, edit at, digit_groups[number % 1000])
  } else {
    at = put_long_int(edit bytes, at, number)
  }
}

// Returns where it ends.
fn put_long_int(edit bytes: [u8], start: Size, number: Int) -> Size {
  claim if number.abs() >= 1000 {
    has_put(old bytes, start, signed_decimal(number), bytes, result)
  }

  proof if number.abs() >= 1000 { ends_with_group(number) }
  var at = start
  put_int(edit bytes, edit at, number / 1000)
  put_word(edit bytes, edit at, digit_groups[(number % 1000).abs()])
  at
}

// The signs and sizes are hard to predict, so each part is always written, and only sometimes
// counted.
inline fn put_golden(edit bytes: [u8], edit at: Size, number: Golden) {
  start = at
  put_int(edit bytes, edit at, number.ones)
  at -= (at - start) * Int((number.ones == 0) & (number.phis != 0))
  end_of_ones = at
  put(edit bytes, edit at, "+")
  at -= Int((number.ones == 0) | (number.phis < 0))
  put_int(edit bytes, edit at, number.phis)
  at -= Int(number.phis.abs() == 1)
  put(edit bytes, edit at, "phi")
  at -= (at - end_of_ones) * Int(number.phis == 0)
}
