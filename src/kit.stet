// The kit of struts. Each lies along one of an icosahedron's 31 axes of symmetry, points either way
// along it, and comes in four sizes, each phi times as long as the last.
import ./golden { Golden }
import ./space { Vector, is_shifted }
import ./words { Word, text_of, word_of }

// `fold` is how many turns about an axis of this color leave an icosahedron looking the same.
pub table Color | letter: Str | fold: Int {
  blue          | "b"         | 2
  yellow        | "y"         | 3
  red           | "r"         | 5
}

pub const axis_count = 31
pub const size_count = 4
pub const piece_count = 2 * axis_count * size_count

// `number` counts from 1 within each color, and `unit` is the strut of size 1 that points forward.
pub data Axis { color: Color, number: Int, unit: Vector }

pub type AxisIndex = Int where 0 <= it < axis_count
pub type PieceIndex = Int where 0 <= it < piece_count

// A strut of the kit, with the way that it points.
pub data Piece { size: Int where 1 <= it <= size_count, axis: AxisIndex, is_backward: Bool }

// What a builder takes from the box: a strut of some color and size, which can go along any axis
// of that color.
pub data Kind { color: Color, size: Int where 1 <= it <= size_count }

// The build tests the tables below against these rules, and the proofs start from them.
type Spans = List<Vector>
  where it.size == piece_count and every index in 0..piece_count {
    is_small(it[index])
      and is_short_and_even(it[index])
      and is_opposite(it[index], it[if index % 2 == 0 { index + 1 } else { index - 1 }])
  }

type Codes = List<u8>
  where every index in 0..piece_count {
    it.get(code_of(piece_vectors[index].parts())) == u8.wrap(index)
  }

type NameKeys = List<Word>
  where it.size == piece_count and every second in 0..piece_count {
    is_name_key(it[second]) and every first in 0..second { it[first] != it[second] }
  }

type NameHashes = List<u8>
  where every index in 0..piece_count { it.get(name_hash(name_keys[index])) == u8.wrap(index) }

pub const axes: List<Axis> = make_axes()

// The shorter ones come first.
pub const pieces: List<Piece> = List.filled_by(piece_count, index => Piece {
  size: index / (2 * axis_count) + 1,
  axis: index / 2 % axis_count,
  is_backward: index % 2 == 1,
})

// By color, and then by size.
pub const kinds: List<Kind> =
  Color.all.flat_map(color => List.filled_by(size_count, index => Kind { color, size: index + 1 }))

const axis_by_piece: [u8; 256] = make_axis_by_piece()
const piece_vectors: Spans = pieces.map(piece => make_vector(piece))

// Each piece's index is at its `code_of`, and the other items are beyond the kit.
const index_by_code: Codes = make_index_by_code()

const name_keys: NameKeys = pieces.map(piece => word_of("{piece}"))

const index_by_name_hash: NameHashes = make_index_by_name_hash()

// The icosahedron has its corners at (0, ±1, ±phi), with the coordinates shifted around in a cycle.
// The other axes are made from a few seeds in the same way. Saved sculptures name axes by their
// numbers, so this order can't change.
fn make_axes() -> List<Axis> {
  (zero, one, phi, inverse) = (golden.zero, golden.one, golden.phi, Golden(-1, 1))
  axes_of(:blue, [Vector(Golden(2, 0), zero, zero), Vector(phi, one, inverse)])
    + axes_of(:yellow, [Vector(one, one, one), Vector(zero, phi, inverse)])
    + axes_of(:red, [Vector(zero, one, phi)])
}

fn axes_of(color: Color, seeds: [Vector]) -> List<Axis> {
  var units = List<Vector>()
  for seed in seeds {
    var shifted = seed
    for _ in 0..3 {
      for y in [shifted.y, shifted.y.negated()] {
        for z in [shifted.z, shifted.z.negated()] {
          unit = Vector(shifted.x, y, z)
          if not units.has(unit.negated()) { units.push_unique(unit) }
        }
      }

      shifted = Vector(shifted.z, shifted.x, shifted.y)
    }
  }

  List.filled_by(units.size, index => Axis { color, number: index + 1, unit: units[index] })
}

fn make_vector(piece: Piece) -> Vector {
  var vector = axes[piece.axis].unit
  for _ in 1..piece.size { vector = vector.scaled(golden.phi) }
  if piece.is_backward { vector.negated() } else { vector }
}

// An axis is written as its color and its number, as in r3.
pub Axis is Shown {
  fn text(self) -> Text { "{@color.letter}{@number}" }
}

pub fn Axis.parse(word: Str) -> Axis? { axes.first_where(axis => "{axis}" == word) }

// A kind is written as its color and its size, as in red2.
pub Kind is Shown {
  fn text(self) -> Text { "{@color.name}{@size}" }
}

// A color alone names all of its sizes. Any other word names no kinds.
pub fn kinds_named(word: Str) -> List<Kind> {
  kinds.filter(kind => word == kind.color.name or word == "{kind}")
}

// A piece is written as its color, size, direction and axis, so r2-3 is a red strut of size 2 that
// points backward along r3.
pub Piece is Shown {
  fn text(self) -> Text {
    direction = if @is_backward { "-" } else { "+" }
    "{@color().letter}{@size}{direction}{axes[@axis].number}"
  }
}

pub fn Piece.parse(word: Str) -> Piece? { pieces[try index_named(word)] }

pub inline fn index_named(word: [u8]) -> PieceIndex? {
  if word.size > 5 { return none }
  index_of_key(word.load_le64_padded() | (u64(word.size) << 56))
}

// A name's key has its bytes, and its size in the top byte.
pub inline fn index_of_key(key: Word) -> PieceIndex? {
  claim if result is some(index) { name_of(index) == text_of(key) }
  claim every piece: PieceIndex {
    if key == key_of(piece) { result == piece }
  }

  index = Int(index_by_name_hash[name_hash(key)])
  if name_keys[index] == key { index } else { none }
}

pub inline fn key_of(piece: PieceIndex) -> Word {
  claim text_of(result) == name_of(piece) and is_name_key(result)

  name_keys[piece]
}

// A name has four or five bytes, and none is a quotation mark.
pub fn is_name_key(key: Word) -> Bool {
  (key >> 56 == 5 or (key >> 56 == 4 and u8.wrap(key >> 32) == 0))
    and u16.wrap(key >> 40) == 0
    and every at in 0..5 { u8.wrap(key >> (8 * at)) != '"' }
}

// A piece's name, for claims.
pub spec fn name_of(piece: Int) -> [u8] {
  opaque
  text_of(name_keys.get(piece) else 0)
}

pub proof fn names_differ(first: PieceIndex, second: PieceIndex) {
  claim not name_of(first).has('"') and not name_of(second).has('"')
  claim if name_of(first) == name_of(second) { first == second }

  keys_differ(name_keys[first], name_keys[second])
}

proof fn keys_differ(first: Word, second: Word) {
  require is_name_key(first), is_name_key(second)
  claim not text_of(first).has('"') and not text_of(second).has('"')
  claim if text_of(first) == text_of(second) { first == second }
}

// The multiplier is one that gives each piece its own hash.
inline fn name_hash(key: u64) -> Int { Int((key *% 0x5211_9f9b_d1a1_afb1) >> 53) }

fn make_index_by_name_hash() -> List<u8> {
  var indexes = List.filled(1 << 11, u8(0))
  for index, key in name_keys { indexes[name_hash(key)] = u8(index) }
  indexes
}

// Returns the piece that spans exactly this vector, if the kit has one.
pub fn Piece.spanning(vector: Vector) -> Piece? {
  claim if result is some(piece) { span_of(piece.index()) == vector }
  claim if result is none {
    every piece in 0..piece_count { span_of(piece) != vector }
  }

  prove every piece in 0..piece_count { is_in_tables(piece) }
  if not vector.parts().all(part => -4 <= part <= 4) { return none }
  index = try PieceIndex.of(try index_by_code.get(code_of(vector.parts())))
  if piece_vectors[index] == vector { pieces[index] } else { none }
}

// Takes two points modulo 2^16, which have to be one strut apart.
pub inline fn index_of_difference(from: [i16; 6], to: [i16; 6]) -> PieceIndex {
  claim every piece in 0..piece_count {
    if every i in 0..6 {
      (Int(to[i]) - from[i] - span_of(piece).parts()[i]) % 65_536 == 0
    } {
      result == piece
    }
  }

  var parts = [0; 6]
  for i in 0..6 { parts[i] = to[i] -% from[i] }
  prove every piece in 0..piece_count {
    if every i in 0..6 {
      (Int(to[i]) - from[i] - span_of(piece).parts()[i]) % 65_536 == 0
    } {
      parts == span_of(piece).parts() and is_in_tables(piece)
    }
  } by {
    tables_are_right(piece)
  }

  Int(index_by_code[code_of(parts)])
}

// In each a + b phi of a strut, both a and b - a are from -2 to 2, so they make digits in base 5.
inline fn code_of(parts: [Int; 6]) -> Int {
  (x, y, z) = (4 * parts[0] + parts[1], 4 * parts[2] + parts[3], 4 * parts[4] + parts[5])
  625 * (x + 12) + 25 * (y + 12) + z + 12
}

fn make_index_by_code() -> List<u8> {
  var indexes = List.filled(625 * 25, u8.max_value())
  for index, vector in piece_vectors { indexes[code_of(vector.parts())] = u8(index) }
  indexes
}

// Its position in `pieces`.
pub fn Piece.index(self) -> PieceIndex {
  ((@size - 1) * axis_count + @axis) * 2 + Int(@is_backward)
}

pub fn Piece.vector(self) -> Vector {
  claim result == span_of(@index())

  piece_vectors[@index()]
}

pub inline fn piece_at(index: PieceIndex) -> Piece {
  claim result.index() == index

  pieces[index]
}

pub fn Piece.color(self) -> Color { axes[@axis].color }

pub fn Piece.kind(self) -> Kind { Kind { color: @color(), size: @size } }

pub fn Piece.reversed(self) -> Piece { Piece { ..self, is_backward: not @is_backward } }

pub inline fn vector_of(piece: PieceIndex) -> Vector {
  claim result == span_of(piece)

  piece_vectors[piece]
}

fn make_axis_by_piece() -> [u8; 256] {
  var by_piece = [u8(0); 256]
  for index, piece in pieces { by_piece[index] = u8(piece.axis) }
  by_piece
}

pub inline fn axis_of(piece: u8) -> AxisIndex { Int(axis_by_piece[piece]) }

pub inline fn turned_if(piece: PieceIndex, is_reversed: Bool) -> PieceIndex {
  piece ^ Int(is_reversed)
}

// A piece's vector, for claims.
pub spec fn span_of(piece: Int) -> Vector {
  opaque
  piece_vectors.get(piece) else space.origin
}

// Whether one of the kit's struts leads exactly from one point to the other.
pub spec fn is_one_apart(from: Vector, to: Vector) -> Bool {
  any piece in 0..piece_count { is_shifted(from, span_of(piece), 1, to) }
}

// Returns the piece that points the other way.
pub spec fn opposite(piece: Int) -> Int {
  if piece % 2 == 0 { piece + 1 } else { piece - 1 }
}

pub proof fn struts_go_both_ways(piece: Int) {
  require 0 <= piece < piece_count
  claim is_shifted(span_of(piece), span_of(opposite(piece)), 1, space.origin)
  claim span_of(piece) != space.origin
}

pub proof fn struts_are_short_and_even(piece: PieceIndex) {
  claim is_short_and_even(span_of(piece))
}

pub proof fn struts_differ(first: Int, second: Int) {
  require 0 <= first < piece_count, 0 <= second < piece_count
  claim if span_of(first) == span_of(second) { first == second }

  tables_are_right(first)
}

fn is_small(span: Vector) -> Bool {
  span != space.origin and every i in 0..6 { -4 <= span.parts()[i] <= 4 }
}

// In each a + b phi, both a and b - a are from -2 to 2, and phi^2 x + phi y + z has even parts.
pub fn is_short_and_even(span: Vector) -> Bool {
  (x, y, z) = (span.x, span.y, span.z)
  is_short(x)
    and is_short(y)
    and is_short(z)
    and (x.ones + x.phis + y.phis + z.ones) % 2 == 0
    and (x.ones + y.ones + y.phis + z.phis) % 2 == 0
}

fn is_short(number: Golden) -> Bool {
  -2 <= number.ones <= 2 and number.ones - 2 <= number.phis <= number.ones + 2
}

fn is_opposite(first: Vector, second: Vector) -> Bool {
  every i in 0..6 { i128(first.parts()[i]) + second.parts()[i] == 0 }
}

spec fn is_in_tables(index: Int) -> Bool {
  0 <= index < min(pieces.size, piece_vectors.size)
    and pieces[index].index() == index
    and span_of(index) == piece_vectors[index]
    and (every i in 0..6 { -4 <= span_of(index).parts()[i] <= 4 })
    and index_by_code.get(code_of(span_of(index).parts())) == u8.wrap(index)
}

proof fn tables_are_right(index: Int) {
  require 0 <= index < piece_count
  claim is_in_tables(index) and span_of(index) != space.origin
  claim is_shifted(span_of(index), span_of(opposite(index)), 1, space.origin)

  prove span_of(index) == piece_vectors[index]
    and span_of(opposite(index)) == piece_vectors[opposite(index)]
  prove is_opposite(piece_vectors[index], piece_vectors[opposite(index)])
}
