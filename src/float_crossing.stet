// Whether two struts in one plane cross, worked out in floats, and the proof that it's exact.
//
// It compares golden numbers. Within `planes.max_spread`, two that aren't equal differ by at
// least 6e-7, and rounding moves them by less than half of that. So with a margin in between,
// floats give the exact answer.
import ./golden { Golden }
import ./kit { PieceIndex }
import ./planes { CenteredPart }

const tolerance = 3e-7

// One of x, y and z.
pub type Axis = Int where 0 <= it < 3

// The build tests this table against its type.
const steps: Steps = kit.pieces.map(piece => {
  floats = piece.vector().to_floats()
  [floats.x, floats.y, floats.z]
})

type Steps = List<[F64; 3]>
  where it.size == kit.piece_count and every piece in 0..kit.piece_count {
    every axis in 0..3 {
      is_step(
        it[piece][axis],
        kit.vector_of(piece).parts()[2 * axis],
        kit.vector_of(piece).parts()[2 * axis + 1],
      )
    }
  }

fn is_step(step: F64, ones: Int, phis: Int) -> Bool {
  -2 <= ones <= 2
    and ones - 2 <= phis <= ones + 2
    and step.abs() <= 8.5
    and (step - (F64(ones) + F64(phis) * golden.phi_as_float)).abs() <= 1e-15
}

pub inline fn step_of(piece: Int, axis: Axis) -> F64 { steps[piece][axis] }

pub inline fn position_of(point: [CenteredPart; 6], axis: Axis) -> F64 {
  F64(point[2 * axis]) + F64(point[2 * axis + 1]) * golden.phi_as_float
}

// Returns twice the strut's middle.
pub inline fn middle_of(start: F64, step: F64) -> F64 { 2.0 * start + step }

// A strut in its plane. `x` and `y` are twice its middle.
pub data Stick { x: F64, y: F64, dx: F64, dy: F64 }

pub inline fn do_cross(first: Stick, second: Stick) -> Bool {
  (apart_x, apart_y) = (second.x - first.x, second.y - first.y)
  reach = (first.dx * second.dy - first.dy * second.dx).abs() - tolerance
  ((apart_x * second.dy - apart_y * second.dx).abs() < reach)
    & ((apart_x * first.dy - apart_y * first.dx).abs() < reach)
}

// The same strut in exact numbers, with where it begins.
pub data Placed { start: [CenteredPart; 6], piece: PieceIndex }

fn Placed.stick(self, across: Axis, along: Axis) -> Stick {
  (dx, dy) = (step_of(@piece, across), step_of(@piece, along))
  Stick {
    x: middle_of(position_of(@start, across), dx),
    y: middle_of(position_of(@start, along), dy),
    dx,
    dy,
  }
}

// A golden number of any size.
spec data Exact { ones: Int, phis: Int }

spec fn Exact.minus(self, other: Exact) -> Exact {
  Exact { ones: @ones - other.ones, phis: @phis - other.phis }
}

spec fn Exact.times(self, other: Exact) -> Exact {
  Exact {
    ones: @ones * other.ones + @phis * other.phis,
    phis: @ones * other.phis + @phis * other.ones + @phis * other.phis,
  }
}

// It's `Golden.rank`, by which the full list of crossings orders its numbers.
spec fn Exact.rank(self) -> Int {
  @ones * 2_880_067_194_370_816_120 + @phis * 4_660_046_610_375_530_309
}

spec fn Placed.position(self, axis: Axis) -> Exact {
  Exact { ones: @start[2 * axis], phis: @start[2 * axis + 1] }
}

spec fn Placed.step(self, axis: Axis) -> Exact {
  parts = kit.span_of(@piece).parts()
  Exact { ones: parts[2 * axis], phis: parts[2 * axis + 1] }
}

spec fn area(x: Exact, y: Exact, other_x: Exact, other_y: Exact) -> Exact {
  x.times(other_y).minus(y.times(other_x))
}

spec fn is_inside(part: Exact, whole: Exact) -> Bool {
  0 < part.rank() < whole.rank() or whole.rank() < part.rank() < 0
}

// Whether the two lines meet at a point that's strictly inside both struts.
spec fn cross_exactly(first: Placed, second: Placed, across: Axis, along: Axis) -> Bool {
  (x, y) = (
    second.position(across).minus(first.position(across)),
    second.position(along).minus(first.position(along)),
  )
  whole = area(first.step(across), first.step(along), second.step(across), second.step(along))
  is_inside(area(x, y, second.step(across), second.step(along)), whole)
    and is_inside(area(x, y, first.step(across), first.step(along)), whole)
}

pub proof fn floats_are_exact(first: Placed, second: Placed, across: Axis, along: Axis) {
  claim do_cross(first.stick(across, along), second.stick(across, along))
    == cross_exactly(first, second, across, along)

  (one, other) = (first.stick(across, along), second.stick(across, along))
  (px, py, qx, qy) =
    (first.position(across), first.position(along), second.position(across), second.position(along))
  (dx, dy, ex, ey) =
    (first.step(across), first.step(along), second.step(across), second.step(along))
  prove is_rounded(one.dx, dx) and is_rounded(one.dy, dy)
  prove is_rounded(other.dx, ex) and is_rounded(other.dy, ey)
  (x, y) = (qx.minus(px), qy.minus(py))
  (apart_x, apart_y) = (other.x - one.x, other.y - one.y)
  apart_is_near(px, one.dx, dx, qx, other.dx, ex)
  apart_is_near(py, one.dy, dy, qy, other.dy, ey)
  whole = area(dx, dy, ex, ey)
  size = one.dx * other.dy - one.dy * other.dx
  whole_is_near(one.dx, dx, one.dy, dy, other.dx, ex, other.dy, ey)

  side_is_near(apart_x, doubled(x, dx, ex), apart_y, doubled(y, dy, ey), other.dx, ex, other.dy, ey)
  area_is_bounded(x, y, ex, ey)
  prove area(doubled(x, dx, ex), doubled(y, dy, ey), ex, ey)
    == off_middle(area(x, y, ex, ey), whole)
  margin_decides(apart_x * other.dy - apart_y * other.dx, area(x, y, ex, ey), size, whole)

  side_is_near(apart_x, doubled(x, dx, ex), apart_y, doubled(y, dy, ey), one.dx, dx, one.dy, dy)
  area_is_bounded(x, y, dx, dy)
  prove area(doubled(x, dx, ex), doubled(y, dy, ey), dx, dy)
    == off_middle(area(x, y, dx, dy), whole)
  margin_decides(apart_x * one.dy - apart_y * one.dx, area(x, y, dx, dy), size, whole)
}

spec fn Exact.is_within(self, limit: Int) -> Bool {
  -limit <= @ones <= limit and -limit <= @phis <= limit
}

spec fn Exact.value(self) -> F64 {
  require @is_within(1 << 30)

  F64(@ones) + F64(@phis) * golden.phi_as_float
}

spec fn Exact.is_short(self) -> Bool {
  -2 <= @ones <= 2 and -2 <= @phis - @ones <= 2 and -4 <= @phis <= 4
}

spec fn is_rounded(step: F64, exact: Exact) -> Bool {
  exact.is_short() and step.abs() <= 8.5 and (step - exact.value()).abs() <= 1e-15
}

// From twice one strut's middle to twice the other's.
spec fn doubled(offset: Exact, first: Exact, second: Exact) -> Exact {
  Exact {
    ones: 2 * offset.ones - first.ones + second.ones,
    phis: 2 * offset.phis - first.phis + second.phis,
  }
}

spec fn off_middle(part: Exact, whole: Exact) -> Exact {
  Exact { ones: 2 * part.ones - whole.ones, phis: 2 * part.phis - whole.phis }
}

spec fn is_near(rough: F64, exact: Exact, limit: Int, error: F64) -> Bool {
  limit <= 1 << 30 and exact.is_within(limit) and (rough - exact.value()).abs() <= error
}

proof fn apart_is_near(
  first: Exact,
  first_step: F64,
  first_exact: Exact,
  second: Exact,
  second_step: F64,
  second_exact: Exact,
) {
  require first.is_within(planes.max_spread / 2), second.is_within(planes.max_spread / 2)
  require is_rounded(first_step, first_exact), is_rounded(second_step, second_exact)

  spec apart = (2.0 * second.value() + second_step) - (2.0 * first.value() + first_step)
  claim is_near(apart, doubled(second.minus(first), first_exact, second_exact), 1_050_000, 4e-9)
}

proof fn whole_is_near(
  dx: F64,
  x: Exact,
  dy: F64,
  y: Exact,
  other_dx: F64,
  other_x: Exact,
  other_dy: F64,
  other_y: Exact,
) {
  require is_rounded(dx, x),
    is_rounded(dy, y),
    is_rounded(other_dx, other_x),
    is_rounded(other_dy, other_y)
  claim is_near(dx * other_dy - dy * other_dx, area(x, y, other_x, other_y), 100, 1e-10)

  small_area_is_near(
    dx, x.ones, x.phis, dy, y.ones, y.phis, other_dx, other_x.ones, other_x.phis, other_dy,
    other_y.ones, other_y.phis,
  )
}

type Small = Int where -4 <= it <= 4
type Large = Int where -10_500_000 <= it <= 10_500_000
type Wide = Int where -1_050_000 <= it <= 1_050_000

spec fn value_of(ones: Int, phis: Int) -> F64 {
  require ones.abs() <= 1 << 30, phis.abs() <= 1 << 30

  F64(ones) + F64(phis) * golden.phi_as_float
}

// The prover follows rounding only through integers whose types give their ranges, so these
// take each number as a float and its two parts.
proof fn small_area_is_near(
  x: F64,
  a: Small,
  b: Small,
  y: F64,
  c: Small,
  d: Small,
  dx: F64,
  e: Small,
  f: Small,
  dy: F64,
  g: Small,
  h: Small,
) {
  require (x - value_of(a, b)).abs() <= 1e-15,
    (y - value_of(c, d)).abs() <= 1e-15,
    x.abs() <= 8.5,
    y.abs() <= 8.5
  require (dx - value_of(e, f)).abs() <= 1e-15,
    (dy - value_of(g, h)).abs() <= 1e-15,
    dx.abs() <= 8.5,
    dy.abs() <= 8.5
  claim (
    (x * dy - y * dx)
      - value_of(a * g + b * h - (c * e + d * f), a * h + b * g + b * h - (c * f + d * e + d * f))
  ).abs() <= 1e-10
}

proof fn product_is_near(x: F64, a: Wide, b: Wide, step: F64, c: Small, d: Small) {
  require (x - value_of(a, b)).abs() <= 4e-9, x.abs() <= 2.75e6
  require (step - value_of(c, d)).abs() <= 1e-15, step.abs() <= 8.5
  claim (x * step - value_of(a * c + b * d, a * d + b * c + b * d)).abs() <= 8e-8
}

proof fn difference_is_near(x: F64, a: Large, b: Large, y: F64, c: Large, d: Large) {
  require (x - value_of(a, b)).abs() <= 8e-8, (y - value_of(c, d)).abs() <= 8e-8
  claim ((x - y) - value_of(a - c, b - d)).abs() <= 2.2e-7
}

proof fn side_is_near(
  apart_x: F64,
  x: Exact,
  apart_y: F64,
  y: Exact,
  dx: F64,
  other_x: Exact,
  dy: F64,
  other_y: Exact,
) {
  require is_near(apart_x, x, 1_050_000, 4e-9), is_near(apart_y, y, 1_050_000, 4e-9)
  require is_rounded(dx, other_x), is_rounded(dy, other_y)
  claim is_near(apart_x * dy - apart_y * dx, area(x, y, other_x, other_y), 21_100_000, 2.2e-7)

  prove x.times(other_y).is_within(10_500_000) and y.times(other_x).is_within(10_500_000)

  (first, second) = (x.times(other_y), y.times(other_x))
  product_is_near(apart_x, x.ones, x.phis, dy, other_y.ones, other_y.phis)
  product_is_near(apart_y, y.ones, y.phis, dx, other_x.ones, other_x.phis)
  difference_is_near(apart_x * dy, first.ones, first.phis, apart_y * dx, second.ones, second.phis)
}

// The difference between a number's parts is what keeps it away from zero.
spec fn Exact.is_bounded(self, limit: Int) -> Bool {
  @is_within(10_500_100) and (@phis - @ones).abs() <= limit
}

proof fn area_is_bounded(x: Exact, y: Exact, other_x: Exact, other_y: Exact) {
  require x.is_within(planes.max_spread),
    y.is_within(planes.max_spread),
    other_x.is_short(),
    other_y.is_short()
  claim area(x, y, other_x, other_y).is_within(10_500_000)
    and area(x, y, other_x, other_y).is_bounded(8 * planes.max_spread)

  product_is_bounded(x, other_y)
}

proof fn product_is_bounded(offset: Exact, step: Exact) {
  require offset.is_within(planes.max_spread), step.is_short()
  claim offset.times(step).is_within(5_250_000)
    and offset.times(step).is_bounded(4 * planes.max_spread)
}

// Every golden number is a sum of multiples of two powers of 1/phi, whose parts are Fibonacci
// numbers. If the multiples have one sign the parts are far apart, and otherwise it's not near 0.
proof fn is_not_near_zero(number: Exact) {
  require number.is_bounded(5_702_886)
  claim if number.rank() > 0 { number.value() >= 3e-7 }
  claim if number.rank() < 0 { number.value() <= -3e-7 }
  claim if number.rank() == 0 { number.ones == 0 and number.phis == 0 }

  first = 2_178_309 * number.ones + 3_524_578 * number.phis
  second = -(1_346_269 * number.ones + 2_178_309 * number.phis)
  scaled = 165_580_141 * number.ones + 267_914_296 * number.phis
  multiples_are_apart(first, second)

  // `scaled` is close to 165,580,141 times the number, and 55 of those parts are over 3.3e-7.
  prove scaled.abs() >= 55 or (number.ones == 0 and number.phis == 0)
  prove if scaled >= 55 { F64(scaled) >= 55.0 }
  prove if scaled <= -55 { F64(scaled) <= -55.0 }
}

proof fn multiples_are_apart(first: Int, second: Int) {
  require (3_524_578 * first + 5_702_887 * second).abs() < 5_702_887
  claim (55 * first - 34 * second).abs() >= 55 or (first == 0 and second == 0)
}

proof fn margin_decides(side: F64, part: Exact, size: F64, whole: Exact) {
  require part.is_within(10_500_000), part.is_bounded(8 * planes.max_spread)
  require is_near(size, whole, 100, 1e-10),
    is_near(side, off_middle(part, whole), 21_100_000, 2.2e-7)
  claim (side.abs() < size.abs() - tolerance) == is_inside(part, whole)

  is_not_near_zero(part)
  is_not_near_zero(whole.minus(part))
  if part.value().abs() > 1000.0 {
    prove side.abs() > 1000.0 and not is_inside(part, whole)
    return
  }

  prove (side + size - 2.0 * part.value()).abs() <= 2.9e-7
  prove (size - side - 2.0 * whole.minus(part).value()).abs() <= 2.9e-7
}
