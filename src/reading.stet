// Reads a file that's just as writing.stet would have written it, in pieces that don't depend on
// each other. Everything here gives none for any other file, valid or not, and `saved.decode` then
// has the last word.
import ./kit { PieceIndex }
import ./links { Links, Run }
import ./points { Points }
import ./sculpture { Name, Strut }
import ./sites { Sites }
import ./space { Vector }

// The bytes that are read need this many more after them, of any value.
pub const padding = 16

// Some balls in a row, numbered from 1.
pub data Balls { points: Points, names: List<(Int, Name)> }

pub data Struts { seated: Run, misses: List<Strut> }

// Returns the place of the first comma that's between two records.
pub fn find_separator(bytes: [u8]) -> Size? {
  for at in 1..bytes.size {
    if bytes[at - 1] == ',' and bytes[at] is '{' | 'n' { return at - 1 }
  }

  none
}

// Reads the records, with commas between them, that end at `end`.
pub fn balls(bytes: [u8], start: Size, end: Size) -> Balls? {
  var found = Balls { points: Points(), names: [] }, at = start
  found.points.reserve((end - start) / 32)
  loop {
    if skip(bytes, edit at, `{"x":[`) {
      var parts = [0; 6]
      (parts[0], parts[1]) = try pair(bytes, edit at)
      if not skip(bytes, edit at, `],"y":[`) { return none }
      (parts[2], parts[3]) = try pair(bytes, edit at)
      if not skip(bytes, edit at, `],"z":[`) { return none }
      (parts[4], parts[5]) = try pair(bytes, edit at)
      if not skip(bytes, edit at, "]}") {
        found.names.push((found.points.end(), try name(bytes, edit at)))
      }

      found.points.push(Vector.of_parts(parts), true)
    } else {
      if not skip(bytes, edit at, "null") { return none }
      found.points.push(space.origin, false)
    }

    if at >= end {
      return if at == end { found } else { none }
    }

    if not skip(bytes, edit at, ",") { return none }
  }
}

// The seated ones have to be in order, and to lead to higher balls.
pub fn struts(bytes: [u8], start: Size, end: Size, placed: Sites) -> Struts? {
  var found = Struts { seated: Run { first: 0, rows: Links() }, misses: [] }, at = start
  found.seated.rows.reserve((end - start) / 32, (end - start) / 32)
  loop {
    if not skip(bytes, edit at, `{"from":`) { return none }
    from = try natural(bytes, edit at)
    if not skip(bytes, edit at, `,"to":`) { return none }
    to = try natural(bytes, edit at)
    if not skip(bytes, edit at, `,"strut":"`) { return none }
    index = try piece(bytes, edit at)
    if not skip(bytes, edit at, `"}`) { return none }

    if not placed.has(from) or not placed.has(to) or from == to { return none }
    if placed.point(to).minus(placed.point(from)) == kit.vector_of(index) {
      if found.seated.rows.size == 0 { found.seated.first = from }
      if to < from or from < found.seated.first { return none }
      if not found.seated.rows.add(from - found.seated.first, to) { return none }
    } else {
      found.misses.push(Strut { from, to, piece: kit.pieces[index] })
    }

    if at >= end {
      return if at == end { found } else { none }
    }

    if not skip(bytes, edit at, ",") { return none }
  }
}

// Moves past some text, if it comes next.
pub inline fn skip(bytes: [u8], edit at: Size, text: [u8]) -> Bool {
  if bytes.slice(at, at + text.size) != text { return false }
  at += text.size
  true
}

inline fn pair(bytes: [u8], edit at: Size) -> (Int, Int)? {
  first = try integer(bytes, edit at)
  if not skip(bytes, edit at, ",") { return none }
  (first, try integer(bytes, edit at))
}

inline fn integer(bytes: [u8], edit at: Size) -> Int? {
  sign = Int(try bytes.get(at) == '-')
  at += sign
  size = try natural(bytes, edit at)
  if size < sign { return none }
  size * (1 - 2 * sign)
}

// Reads digits, which can't begin with a needless 0, or be beyond the limit on coordinates.
inline fn natural(bytes: [u8], edit at: Size) -> Int? {
  digits = (try bytes.le64(at)) ^ 0x3030_3030_3030_3030

  // Adding 0x76 carries into the top bit of each byte that's over 9.
  others = ((digits +% 0x7676_7676_7676_7676) | digits) & 0x8080_8080_8080_8080
  count = others.trailing_zeros() >> 3
  if count == 0 or (count > 1) & (digits & 0xff == 0) { return none }
  if count == 8 {
    (number, end) = try long_natural(bytes, at)
    at = end
    return number
  }

  // Neighboring digits are joined into pairs, and then into fours and eights.
  at += count
  pairs = (((digits <<% (64 - 8 * count)) *% 2561) >> 8) & 0x00ff_00ff_00ff_00ff
  fours = ((pairs *% 6_553_601) >> 16) & 0x0000_ffff_0000_ffff
  Int((fours *% 42_949_672_960_001) >> 32)
}

const digit_set = ascii_set("0123456789")

fn long_natural(bytes: [u8], start: Size) -> (Int, Size)? {
  end = bytes.skip(start, digit_set)
  (try bytes[start..end].parse_digits_max(10, space.max_part), end)
}

// A piece's name has four or five bytes.
inline fn piece(bytes: [u8], edit at: Size) -> PieceIndex? {
  word = try bytes.le64(at)
  size = 4 + Int((word >> 32) & 0xff != '"')
  at += size
  kit.index_of_key((word & ((u64(1) << (8 * size)) - 1)) | (u64(size) << 56))
}

fn name(bytes: [u8], edit at: Size) -> Name? {
  if not skip(bytes, edit at, `],"name":"`) { return none }
  word = bytes[at..].cut('"').0
  at += word.size
  if not skip(bytes, edit at, `"}`) { return none }
  Name.of(try word.utf8())
}
