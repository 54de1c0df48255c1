expect phi.times(phi) == Golden(1, 1)
expect Golden(-1, 1).times(phi) == one
expect Golden(4, -2).halved() == Golden(2, -1) and Golden(4, 1).halved() is none

test "arithmetic and order agree with floats on small numbers" (a: i8, b: i8, c: i8, d: i8) {
  root = (1.0 + F64(5).sqrt()) / 2.0
  (x, y) = (Golden(a, b), Golden(c, d))
  (plain_x, plain_y) = (F64(a) + F64(b) * root, F64(c) + F64(d) * root)
  expect (x.plus(y).to_float() - (plain_x + plain_y)).abs() < 1e-9
  expect (x.minus(y).to_float() - (plain_x - plain_y)).abs() < 1e-9
  expect (x.times(y).to_float() - plain_x * plain_y).abs() < 1e-9
  expect (x.minus(y).sign() < 0) == (plain_x < plain_y)
  expect (x.rank() < y.rank()) == (plain_x < plain_y)
}

// The parts of these are Fibonacci numbers, which cancel more closely than any others of their
// size.
test "powers of 1/phi keep their sign and their digits" {
  var power = one, expected = 1.0
  for _ in 0..85 {
    power = power.times(Golden(-1, 1))
    expected /= phi_as_float
    expect power.sign() == 1 and power.negated().sign() == -1
    expect power.rank() > 0
    expect (power.to_float() / expected - 1.0).abs() < 1e-12
  }
}

test "a number reads back as it's written" (ones: i32, phis: i32) {
  expect Golden.parse("{Golden(ones, phis)}") == Golden(ones, phis)
}

test "ways to write a number" {
  expect "{zero} {phi} {Golden(0, -1)} {Golden(1, 2)} {Golden(-3, -1)}"
    == "0 phi -phi 1+2phi -3-phi"
  expect Golden.parse(each("phi-1", "-1+phi", "φ-1", "+1phi-1")) == Golden(-1, 1)
}

test "what isn't a number is refused" {
  word = each("", "-", "1.5", "1+2", "phi+phi", "1+", "--1", "1+-phi", "phi2", "1+phi+1", "é-1")
  expect Golden.parse(word) fails :malformed
  expect Golden.parse("99999999999999999999phi") fails :too_large
}

test "the quick way to read a number agrees with the general one" {
  parts = ["", "+", "-", "0", "17", "phi", "p"]
  for choice in 0..parts.size.pow(5) {
    word = List.filled_by(5, place => parts[choice / parts.size.pow(place) % parts.size]).join("")
    if parse_usual(word.bytes) is some(number) { expect parse_any(word) == number }
  }
}
