// Reads the records of a file that's just as writing.stet would have written it, in pieces that
// don't depend on each other. Everything here gives none for any other file, valid or not. It
// serves the first two of the three readers that storage.stet describes.
//
// Each function claims that what it read is exactly the text of what it returns, and that it
// returns any value whose text comes next.
import ./file_format { BallRecord, balls_text, struts_text }
import ./frame
import ./golden { Golden }
import ./kit { PieceIndex }
import ./links { Links, Run }
import ./points { Points }
import ./sculpture { Name, Strut }
import ./snapshot { is_miss, lands }
import ./space { Vector }
import ./words { byte_of }

// The bytes that are read need this many more after them, of any value.
pub const padding = 16

// Some balls in a row, numbered from 1, and the records that they're from.
pub type Balls {
  pub readonly points: Points = Points(),
  pub readonly names: List<(Int, Name)> = [],
  pub readonly records: ProofOnly<List<BallRecord?>> = proof_only([]),
}
  claim are_balls_of(@records, @points, @names)

pub spec fn are_balls_of(records: [BallRecord?], placed: Points, names: [(Int, Name)]) -> Bool {
  placed.lows.size == records.size + 1
    and (every ball in 1..placed.lows.size {
      if records[ball - 1] is some(record) {
        placed.is_ball(ball) and placed.at(ball) == record.point
      } else {
        not placed.is_ball(ball)
      }
    })
    and (every named in names { name_in(records, named.0) == named.1 })
    and every ball in 1..placed.lows.size {
      name_in(records, ball) is none or names.any(named => named.0 == ball)
    }
}

pub spec fn name_in(records: [BallRecord?], ball: Int) -> Name? {
  if 1 <= ball <= records.size and records[ball - 1] is some(record) { record.name } else { none }
}

pub fn Balls.new(capacity: Size) -> Balls {
  claim result.records.size == 0

  var found = Balls {}
  found.points.reserve(capacity)
  found
}

pub fn Balls.append(edit self, more: Balls) {
  claim @records == old @records + more.records

  before = @points.end() - 1
  for done, (ball, name) in more.names {
    invariant @names.size == old @names.size + done and @names[..old @names.size] == old @names
    invariant every at in 0..done {
      @names[old @names.size + at].0 == before + more.names[at].0
        and @names[old @names.size + at].1 == more.names[at].1
    }

    @names.push((before + ball, name))
  }

  @points.append(more.points)
  @records = proof_only(@records + more.records)
}

pub fn Balls.into_parts(take self) -> (Points, List<(Int, Name)>) {
  claim are_balls_of(@records, result.0, result.1)

  Balls { points: placed, names, .. } = take self
  (placed, names)
}

inline fn Balls.push(edit self, point: Vector, take name: Name?) {
  claim @records == old @records + [some(BallRecord { point, name })]

  @records = proof_only(@records + [some(BallRecord { point, name })])
  if take name is some(given) { @names.push((@points.end(), given)) }
  @points.push(point, true)
}

inline fn Balls.push_null(edit self) {
  claim @records == old @records + [none]

  @records = proof_only(@records + [none])
  @points.push(space.origin, false)
}

// Some struts, sorted into those that land and those that miss, and the records that they're from.
pub data Struts { seated: Run, misses: List<Strut>, records: ProofOnly<List<Strut>> }

pub spec fn Struts.are_among(self, placed: Points) -> Bool {
  @seated.rows.is_valid()
    and (@seated.first == 0 or @records.any(strut => strut.from == @seated.first))
    and (every row: Int {
      every to: Int {
        if @seated.rows.has(row, to) {
          frame.can_link(placed, @seated.first + row, to)
            and @records.any(strut => strut.from == @seated.first + row and strut.to == to)
        }
      }
    })
    and (every strut in @misses { is_miss(placed, strut) })
    and every strut: Strut {
      @records.has(strut)
        == (@misses.has(strut)
          or (@seated.rows.has(strut.from - @seated.first, strut.to) and lands(placed, strut)))
    }
}

pub fn Struts.new(rows: Size, capacity: Size) -> Struts {
  claim result.records.size == 0 and result.seated.first == 0 and result.misses.is_empty()
  claim result.seated.rows.is_unused()
  claim result.seated.rows.is_valid() and every from: Int {
    every to: Int { not result.seated.rows.has(from, to) }
  }

  var seated = Run { first: 0, rows: Links() }
  seated.rows.reserve(rows, capacity)
  Struts { seated, misses: [], records: proof_only([]) }
}

// Returns false unless the seated ones come after those that are here.
pub fn Struts.append(edit self, more: Struts, placed: ProofOnly<Points>) -> Bool {
  proved require @are_among(placed), more.are_among(placed), @seated.first == 0
  claim if result {
    @are_among(placed) and @seated.first == 0 and @records == old @records + more.records
  }

  claim @misses == old @misses + more.misses and (result or not (old @seated.rows).is_unused())

  @misses.extend(more.misses)
  @records = proof_only(@records + more.records)
  @seated.rows.append(more.seated)
}

// Returns false unless it has two balls. A seated one has to lead to a higher ball, and to come in
// order.
inline fn Struts.push(edit self, strut: Strut, placed: Points) -> Bool {
  proved require @are_among(placed)
  claim if result { @are_among(placed) and @records == old @records + [strut] }
  claim if can_follow(old @records, strut, placed) and sculpture.are_in_order(old @misses) {
    result and sculpture.are_in_order(@misses)
  }

  (from, to) = (strut.from, strut.to)
  if not placed.has(from) or not placed.has(to) { return false }
  @records = proof_only(@records + [strut])
  if placed.point(to).minus(placed.point(from)) != strut.piece.vector() {
    @misses.push(strut)
    return true
  }

  prove every other: Strut {
    if other.from == from and other.to == to and lands(placed, other) { other == strut }
  } by {
    kit.struts_differ(other.piece.index(), strut.piece.index())
  }

  if @seated.rows.is_unused() { @seated.first = from }
  from < to and from >= @seated.first and @seated.rows.push(from - @seated.first, to)
}

// Returns the place of the first comma that's between two records.
pub fn find_separator(bytes: [u8]) -> Size? {
  claim if result is some(at) { at < bytes.size and bytes[at] == ',' }

  for at in 1..bytes.size {
    if bytes[at - 1] == ',' and bytes[at] is '{' | 'n' { return at - 1 }
  }

  none
}

// Whether this text is what's from `start` up to `end`.
pub spec fn has_read(bytes: [u8], start: Int, text: [u8], end: Int) -> Bool {
  0 <= start <= end <= bytes.size and bytes[..end] == bytes[..start] + text
}

// Whether this text comes next, and the padding is still to come after it.
pub spec fn is_next(bytes: [u8], at: Int, text: [u8]) -> Bool {
  0 <= at and at + text.size + padding <= bytes.size and bytes[at..at + text.size] == text
}

// The same, for a text that ends in a number, which mustn't go on.
spec fn is_whole_next(bytes: [u8], at: Int, text: [u8]) -> Bool {
  is_next(bytes, at, text) and not '0' <= bytes[at + text.size] <= '9'
}

// Whether a list with this text comes next, and then its closing bracket.
pub spec fn is_list_next(bytes: [u8], at: Int, text: [u8]) -> Bool {
  opaque
  is_next(bytes, at, file_format.without_first(text) + "]")
}

// Whether one of a list's records comes next, and then a comma or the closing bracket.
spec fn is_record_next(bytes: [u8], at: Int, text: [u8], is_last: Bool) -> Bool {
  is_next(bytes, at, text) and is_next(bytes, at + text.size, if is_last { "]" } else { "," })
}

// Reads records for as long as there are commas between them, or until it reaches `limit`. Also
// returns where they end.
pub fn balls(bytes: [u8], start: Size, limit: Size) -> (Balls, Size)? {
  require start <= bytes.size
  claim if result is some((found, end)) {
    start <= end <= bytes.size and "," + bytes[start..end] == balls_text(found.records)
  }

  claim every records: List<BallRecord?> {
    if limit == bytes.size and are_balls_next(bytes, start, records) {
      result is some((found, _)) and found.records == records
    }
  }

  var found = Balls(max(limit - start, 0) / 32), at = start
  loop {
    invariant start <= at <= bytes.size
      and "," + bytes[start..at] == balls_text(found.records) + ","
    invariant every records: List<BallRecord?> {
      if are_balls_next(bytes, start, records) {
        found.records.size < records.size and found.records == records[..found.records.size]
      }
    }

    spec done = found.records.size
    prove every records: List<BallRecord?> {
      if are_balls_next(bytes, start, records) {
        file_format.is_within_limit(records[done])
          and is_record_next(
            bytes,
            at,
            file_format.ball_text(records[done]),
            done + 1 == records.size,
          )
      }
    } by {
      ball_is_next(bytes, start, records, done, at)
    }

    if not read_ball(bytes, edit at, edit found) { return none }
    prove "," + bytes[start..at] == balls_text(found.records)
    if at >= limit or not skip(bytes, edit at, ",") { return (found, at) }
  }
}

spec fn are_balls_next(bytes: [u8], at: Int, records: [BallRecord?]) -> Bool {
  records.size > 0
    and file_format.are_within_limit(records)
    and is_list_next(bytes, at, balls_text(records))
}

proof fn ball_is_next(bytes: [u8], start: Int, records: [BallRecord?], done: Int, at: Int) {
  require is_list_next(bytes, start, balls_text(records)), 0 <= done < records.size
  require at == start + balls_text(records[..done]).size
  claim is_record_next(bytes, at, file_format.ball_text(records[done]), done + 1 == records.size)

  (before, text, after) = (
    balls_text(records[..done]),
    file_format.ball_text(records[done]),
    balls_text(records[done + 1..]),
  )

  // The list's text splits around this record's.
  record_is_next(bytes, start, before, text, after)
}

proof fn record_is_next(bytes: [u8], start: Int, before: [u8], text: [u8], after: [u8]) {
  require is_list_next(bytes, start, before + "," + text + after),
    after.size == 0 or after[0] == ','
  claim is_record_next(bytes, start + before.size, text, after.size == 0)
}

inline fn read_ball(bytes: [u8], edit at: Size, edit found: Balls) -> Bool {
  spec had = old found.records
  claim if result {
    found.records.size == had.size + 1
      and found.records == had + [found.records[had.size]]
      and has_read(bytes, old at, file_format.ball_text(found.records[had.size]), at)
  }

  claim every record: BallRecord? {
    if file_format.is_within_limit(record)
        and is_next(bytes, old at, file_format.ball_text(record)) {
      result and found.records == had + [record]
    }
  }

  if bytes.get(at) == 'n' {
    found.push_null()
    return skip(bytes, edit at, "null")
  }

  position = point(bytes, edit at) else return false
  if skip(bytes, edit at, "]}") {
    found.push(position, none)
  } else {
    found.push(position, name(bytes, edit at) else return false)
  }

  true
}

inline fn point(bytes: [u8], edit at: Size) -> Vector? {
  claim if result is some(found) { has_read(bytes, old at, file_format.point_text(found), at) }
  claim every next: Vector {
    if file_format.is_point(next) and is_whole_next(bytes, old at, file_format.point_text(next)) {
      result == next
    }
  }

  if not skip(bytes, edit at, `{"x":[`) { return none }
  x = try pair(bytes, edit at)
  if not skip(bytes, edit at, `],"y":[`) { return none }
  y = try pair(bytes, edit at)
  if not skip(bytes, edit at, `],"z":[`) { return none }
  Vector(x, y, try pair(bytes, edit at))
}

// Reads struts in the same way.
pub fn struts(bytes: [u8], start: Size, limit: Size, placed: Points) -> (Struts, Size)? {
  require start <= bytes.size
  claim if result is some((found, end)) {
    found.are_among(placed)
      and start <= end <= bytes.size
      and "," + bytes[start..end] == struts_text(found.records)
  }

  claim every records: List<Strut> {
    if limit == bytes.size and are_struts_next(bytes, start, records, placed) {
      result is some((found, _))
        and found.records == records
        and sculpture.are_in_order(found.misses)
    }
  }

  capacity = max(limit - start, 0) / 32
  var found = Struts(capacity, capacity), at = start
  loop {
    invariant found.are_among(placed)
    invariant start <= at <= bytes.size
      and "," + bytes[start..at] == struts_text(found.records) + ","
    invariant every records: List<Strut> {
      if are_struts_next(bytes, start, records, placed) {
        found.records.size < records.size
          and found.records == records[..found.records.size]
          and sculpture.are_in_order(found.misses)
      }
    }

    spec done = found.records.size
    prove every records: List<Strut> {
      if are_struts_next(bytes, start, records, placed) {
        can_follow(found.records, records[done], placed)
          and is_record_next(
            bytes,
            at,
            file_format.strut_text(records[done]),
            done + 1 == records.size,
          )
      }
    } by {
      strut_is_next(bytes, start, records, done, at)
    }

    next = try strut(bytes, edit at)
    if not found.push(next, placed) { return none }
    if at >= limit or not skip(bytes, edit at, ",") { return (found, at) }
  }
}

// Whether a strut has both of its balls, is held by the lower if it lands, and comes in order.
spec fn can_follow(earlier: [Strut], next: Strut, placed: Points) -> Bool {
  placed.is_ball(next.from)
    and placed.is_ball(next.to)
    and max(next.from, next.to) <= file_format.max_ball
    and (next.from < next.to or not lands(placed, next))
    and every other in earlier { other.is_before(next) }
}

pub spec fn can_list(records: [Strut], placed: Points) -> Bool {
  opaque
  every at in 0..records.size { can_follow(records[..at], records[at], placed) }
}

spec fn are_struts_next(bytes: [u8], at: Int, records: [Strut], placed: Points) -> Bool {
  records.size > 0 and can_list(records, placed) and is_list_next(bytes, at, struts_text(records))
}

proof fn strut_is_next(bytes: [u8], start: Int, records: [Strut], done: Int, at: Int) {
  require is_list_next(bytes, start, struts_text(records)), 0 <= done < records.size
  require at == start + struts_text(records[..done]).size
  claim is_record_next(bytes, at, file_format.strut_text(records[done]), done + 1 == records.size)

  (before, text, after) = (
    struts_text(records[..done]),
    file_format.strut_text(records[done]),
    struts_text(records[done + 1..]),
  )
  prove records == records[..done] + [records[done]] + records[done + 1..]
  prove struts_text(records) == before + "," + text + after
  record_is_next(bytes, start, before, text, after)
}

inline fn strut(bytes: [u8], edit at: Size) -> Strut? {
  claim if result is some(found) { has_read(bytes, old at, file_format.strut_text(found), at) }
  claim every next: Strut {
    if max(next.from, next.to) <= file_format.max_ball
        and is_next(bytes, old at, file_format.strut_text(next)) {
      result == next
    }
  }

  if not skip(bytes, edit at, `{"from":`) { return none }
  from = try natural(bytes, edit at)
  if not skip(bytes, edit at, `,"to":`) { return none }
  to = try natural(bytes, edit at)
  if not skip(bytes, edit at, `,"strut":"`) { return none }
  index = try piece(bytes, edit at)
  if not skip(bytes, edit at, `"}`) or from < 1 or to < 1 or from == to { return none }
  Strut { from, to, piece: kit.piece_at(index) }
}

// Moves past some text, if it comes next.
pub inline fn skip(bytes: [u8], edit at: Size, text: [u8]) -> Bool {
  claim if result { has_read(bytes, old at, text, at) } else { at == old at }

  if bytes.slice(at, at + text.size) != text { return false }
  at += text.size
  true
}

inline fn pair(bytes: [u8], edit at: Size) -> Golden? {
  claim if result is some(found) { has_read(bytes, old at, file_format.pair_text(found), at) }
  claim every next: Golden {
    if space.fits(next) and is_whole_next(bytes, old at, file_format.pair_text(next)) {
      result == next
    }
  }

  first = try integer(bytes, edit at)
  if not skip(bytes, edit at, ",") { return none }
  Golden(first, try integer(bytes, edit at))
}

inline fn integer(bytes: [u8], edit at: Size) -> Int? {
  claim if result is some(found) { has_read(bytes, old at, signed_decimal(found), at) }
  claim every next: Int {
    if next.abs() <= space.max_part and is_whole_next(bytes, old at, signed_decimal(next)) {
      result == next
    }
  }

  sign = Int(try bytes.get(at) == '-')
  at += sign
  size = try natural(bytes, edit at)
  if size < sign { return none }
  size * (1 - 2 * sign)
}

// Reads digits, which can't begin with a needless 0, or be beyond the limit on coordinates.
inline fn natural(bytes: [u8], edit at: Size) -> Int? {
  claim if result is some(found) {
    0 <= found <= space.max_part and has_read(bytes, old at, signed_decimal(found), at)
  }

  claim every next: Int {
    if 0 <= next <= space.max_part and is_whole_next(bytes, old at, signed_decimal(next)) {
      result == next
    }
  }

  word = try bytes.le64(at)
  prove every k in 0..8 { bytes[at + k] == byte_of(word, k) }
  count = digit_count(word)
  if count == 0 or (count > 1) & (word & 0xff == '0') { return none }
  if count == 8 {
    (number, end) = try long_natural(bytes, at)
    at = end
    return number
  }

  number = value_of(word, count)
  prove bytes[at..at + count] == first_bytes(word, count)
  proof one_decimal(bytes[at..at + count])
  at += count
  number
}

spec fn first_bytes(word: u64, count: Int) -> [u8] {
  [
    byte_of(word, 0),
    byte_of(word, 1),
    byte_of(word, 2),
    byte_of(word, 3),
    byte_of(word, 4),
    byte_of(word, 5),
    byte_of(word, 6),
    byte_of(word, 7),
  ][..count.clamp(0, 8)]
}

spec fn has_digits(word: u64, count: Int) -> Bool {
  every k in 0..8 { k >= count or '0' <= byte_of(word, k) <= '9' }
}

// How many digits a word begins with.
inline fn digit_count(word: u64) -> Int {
  claim 0 <= result <= 8 and has_digits(word, result)
  claim result == 8 or not '0' <= byte_of(word, result) <= '9'

  // Adding 0x76 carries into the top bit of each byte that's over 9.
  digits = word ^ 0x3030_3030_3030_3030
  (((digits +% 0x7676_7676_7676_7676) | digits) & 0x8080_8080_8080_8080).trailing_zeros() >> 3
}

inline fn value_of(word: u64, count: Int) -> Int {
  proved require 1 <= count <= 7, has_digits(word, count)
  claim result == value_of_digits(first_bytes(word, count), 10) and 0 <= result < 100_000_000

  digits = (word ^ 0x3030_3030_3030_3030) <<% (64 - 8 * count)
  prove every k in 0..8 {
    byte_of(digits, k) == if k < 8 - count { 0 } else { byte_of(word, k - 8 + count) - 48 }
  } by {
    cases count
  }

  prove value_of_digits(first_bytes(word, count), 10) == weighted(digits) by { cases count }
  joined(digits)
}

spec fn weighted(digits: u64) -> Int {
  10_000_000 * Int(byte_of(digits, 0))
    + 1_000_000 * Int(byte_of(digits, 1))
    + 100_000 * Int(byte_of(digits, 2))
    + 10_000 * Int(byte_of(digits, 3))
    + 1000 * Int(byte_of(digits, 4))
    + 100 * Int(byte_of(digits, 5))
    + 10 * Int(byte_of(digits, 6))
    + Int(byte_of(digits, 7))
}

// Neighboring digits are joined into pairs, and then into fours and eights.
inline fn joined(digits: u64) -> Int {
  proved require every k in 0..8 { byte_of(digits, k) <= 9 }
  claim result == weighted(digits)

  pairs = ((digits *% 2561) >> 8) & 0x00ff_00ff_00ff_00ff
  fours = ((pairs *% 6_553_601) >> 16) & 0x0000_ffff_0000_ffff
  Int((fours *% 42_949_672_960_001) >> 32)
}

const digit_set = ascii_set("0123456789")

fn long_natural(bytes: [u8], start: Size) -> (Int, Size)? {
  proved require bytes.get(start) != '0'
  claim if result is some((found, end)) {
    0 <= found <= space.max_part and has_read(bytes, start, signed_decimal(found), end)
  }

  claim every next: Int {
    if 0 <= next <= space.max_part and is_whole_next(bytes, start, signed_decimal(next)) {
      result is some((found, _)) and found == next
    }
  }

  end = bytes.skip(start, digit_set)
  proof one_decimal(bytes[start..end])
  (try bytes[start..end].parse_digits_max(10, space.max_part), end)
}

// A piece's name has four or five bytes.
inline fn piece(bytes: [u8], edit at: Size) -> PieceIndex? {
  claim if result is some(found) { has_read(bytes, old at, kit.name_of(found), at) }
  claim every next: PieceIndex {
    if is_next(bytes, old at, kit.name_of(next) + `"`) { result == next }
  }

  word = try bytes.le64(at)
  size = 4 + Int((word >> 32) & 0xff != '"')
  key = (word & ((u64(1) << (8 * size)) - 1)) | (u64(size) << 56)
  prove key >> 56 == size and every k in 0..5 { k >= size or byte_of(key, k) == byte_of(word, k) }

  at += size
  kit.index_of_key(key)
}

fn name(bytes: [u8], edit at: Size) -> Name? {
  claim if result is some(found) { has_read(bytes, old at, file_format.ending_text(found), at) }
  claim every next: Name {
    if is_next(bytes, old at, file_format.ending_text(next)) { result == next }
  }

  if not skip(bytes, edit at, `],"name":"`) { return none }
  word = bytes[at..].cut('"').0
  at += word.size
  if not skip(bytes, edit at, `"}`) { return none }
  Name.of(try word.utf8())
}
