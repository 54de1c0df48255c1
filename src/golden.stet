// Exact numbers of the form a + b phi, where a and b are integers and phi is the golden ratio.
//
// Phi is irrational, so each number has just one such form, and `==` is exact equality. These
// functions are for working values. What a sculpture stores is far smaller than an Int, so that
// they don't overflow (see `space.Point`).

pub const phi_as_float = 1.618033988749895

pub data Golden { ones: Int, phis: Int }

pub const zero = Golden { ones: 0, phis: 0 }
pub const one = Golden { ones: 1, phis: 0 }
pub const phi = Golden { ones: 0, phis: 1 }

pub fn Golden.new(ones: Int, phis: Int) -> Golden { Golden { ones, phis } }

pub fn Golden.plus(self, other: Golden) -> Golden { Golden(@ones + other.ones, @phis + other.phis) }

pub fn Golden.minus(self, other: Golden) -> Golden {
  Golden(@ones - other.ones, @phis - other.phis)
}

pub fn Golden.negated(self) -> Golden { Golden(-@ones, -@phis) }

// Phi squared is phi plus one, so the product of the two phi parts counts toward both parts.
pub fn Golden.times(self, other: Golden) -> Golden {
  squares = @phis * other.phis
  Golden(@ones * other.ones + squares, @ones * other.phis + @phis * other.ones + squares)
}

// Returns none if half of the number doesn't have the form a + b phi.
pub fn Golden.halved(self) -> Golden? {
  claim (result is none) == (@ones % 2 != 0 or @phis % 2 != 0)
  claim if result is some(half) { 2 * half.ones == @ones and 2 * half.phis == @phis }

  if @ones % 2 != 0 or @phis % 2 != 0 { return none }
  Golden(@ones / 2, @phis / 2)
}

// The number times its conjugate, a + b (1 - phi). It's an integer, and is 0 only for 0.
fn Golden.norm(self) -> i128 {
  i128(@ones) * @ones + i128(@ones) * @phis - i128(@phis) * @phis
}

// Returns -1, 0 or 1, exactly, however close the number is to zero.
pub fn Golden.sign(self) -> Int {
  if @ones >= 0 and @phis >= 0 { return Int(@ones > 0 or @phis > 0) }
  if @ones <= 0 and @phis <= 0 { return -1 }

  // The parts have opposite signs, so the conjugate has the sign of the integer part.
  if (@norm() > 0) == (@ones > 0) { 1 } else { -1 }
}

// Orders numbers exactly, if their parts are below 2^56. Its weights are Fibonacci numbers, whose
// ratio is closer to phi than any fraction with smaller terms.
pub fn Golden.rank(self) -> i128 {
  i128(@ones) * 2_880_067_194_370_816_120 + i128(@phis) * 4_660_046_610_375_530_309
}

// An approximation, for pictures and for showing distances.
pub inline fn Golden.to_float(self) -> F64 {
  (ones, phis) = (F64(@ones), F64(@phis))
  if (ones.abs() < max_small_part) & (phis.abs() < max_small_part) {
    return small_to_float(ones, phis)
  }

  approximate(ones, phis, F64(@norm()))
}

// Floats give the norm of parts that are below this exactly, and much sooner.
const max_small_part = 1e7

// It's `to_float` for a number with such parts, and can be done for several at once.
pub inline fn small_to_float(ones: F64, phis: F64) -> F64 {
  approximate(ones, phis, ones * ones + ones * phis - phis * phis)
}

// In a near miss, the two parts nearly cancel, and adding them would leave only rounding error. The
// conjugate's parts have the same sign, so dividing the norm by it keeps every digit.
inline fn approximate(ones: F64, phis: F64, norm: F64) -> F64 {
  (sum, quotient) = (ones + phis * phi_as_float, norm / (ones - phis / phi_as_float))
  if ones * phis < 0.0 { quotient } else { sum }
}

// Writes the number as in 3, -phi or 1+2phi.
pub Golden is Shown {
  fn text(self) -> Text {
    if @phis == 0 { return "{@ones}" }
    multiple = match @phis {
      1 => "phi"
      -1 => "-phi"
      else => "{@phis}phi"
    }

    if @ones == 0 {
      multiple
    } else if @phis > 0 {
      "{@ones}+{multiple}"
    } else {
      "{@ones}{multiple}"
    }
  }
}

pub type ParseError = malformed | too_large

// Reads a number as it's written above. The parts may come in either order, and φ stands for phi.
pub fn Golden.parse(word: Str) -> Golden { parse_usual(word.bytes) else parse_any(word) }

// Reads a short number that's in the order it would be written in. It gives none for any other.
fn parse_usual(word: [u8]) -> Golden? {
  if word.size > 18 { return none }
  var at = 0
  (first, has_digits) = signed_digits(word, edit at)
  if at == word.size {
    return if has_digits { Golden(first, 0) } else { none }
  }

  if word[at..] == "phi".bytes { return Golden(0, first) }
  if not has_digits or word[at] is not '+' | '-' { return none }
  (second, _) = signed_digits(word, edit at)
  if word[at..] == "phi".bytes { Golden(first, second) } else { none }
}

// Both the sign and the digits may be missing, which counts as 1. It says whether there were
// digits.
inline fn signed_digits(word: [u8], edit at: Int) -> (Int, Bool) {
  is_negative = word.get(at) == '-'
  at += Int(is_negative | (word.get(at) == '+'))
  start = at
  var size = 0
  while at < word.size and word[at].is_digit() {
    size = 10 * size + (word[at] - '0')
    at += 1
  }

  ((size + Int(at == start)) * (1 - 2 * Int(is_negative)), at > start)
}

fn parse_any(word: Str) -> Golden {
  text = word.replace("φ", "phi")
  second_sign = text.bytes.find_last_where(byte => byte is '+' | '-') else 0
  if second_sign == 0 { return parse_part(text) }

  (first, second) = (text[..second_sign], text[second_sign..])
  if first.ends_with("phi") == second.ends_with("phi") { fail ParseError.malformed }
  parse_part(first).plus(parse_part(second))
}

// Reads an integer or a multiple of phi, which may have a sign.
fn parse_part(text: Str) -> Golden {
  unsigned = text.strip_prefix("-") else text.trim_prefix("+")
  part = match unsigned.strip_suffix("phi") {
    some("") => phi
    some(digits) => Golden(0, parse_digits(digits))
    none => Golden(parse_digits(unsigned), 0)
  }

  if text.starts_with("-") { part.negated() } else { part }
}

fn parse_digits(digits: Str) -> Int {
  if digits.is_empty() or not digits.bytes.all(byte => byte.is_digit()) {
    fail ParseError.malformed
  }

  digits.to_int() else fail ParseError.too_large
}

// Together with the rule for phi squared, these laws leave only one way to multiply.
pub proof fn multiplication_is_exact(x: Golden, y: Golden, z: Golden) {
  claim phi.times(phi) == phi.plus(one)
  claim x.times(one) == x
  claim x.times(y) == y.times(x)
  claim x.times(y.plus(z)) == x.times(y).plus(x.times(z))
}
