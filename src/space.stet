// Exact vectors, and the points where balls can be.
import vectors { Vec3 }
import ./golden { Golden }

// The largest integer that a stored coordinate may have in either of its parts. It leaves 23 bits
// of an Int spare, so that differences, rotations and the tests for crossings always fit.
pub const max_part = 1_000_000_000_000

pub data Vector { x: Golden, y: Golden, z: Golden }

pub type Point = Vector where fits(it.x) and fits(it.y) and fits(it.z)

// A position that's too large to store.
pub data Overflow {}

pub const origin: Point = Vector { x: golden.zero, y: golden.zero, z: golden.zero }

pub fn fits(number: Golden) -> Bool {
  -max_part <= number.ones <= max_part and -max_part <= number.phis <= max_part
}

pub fn Vector.new(x: Golden, y: Golden, z: Golden) -> Vector { Vector { x, y, z } }

// Its six integers: the ones and the phis of x, and then those of y and of z.
pub fn Vector.parts(self) -> [Int; 6] { [@x.ones, @x.phis, @y.ones, @y.phis, @z.ones, @z.phis] }

pub fn Vector.of_parts(parts: [Int; 6]) -> Vector {
  Vector(Golden(parts[0], parts[1]), Golden(parts[2], parts[3]), Golden(parts[4], parts[5]))
}

// Only a Point can be stored, so this is where a position that's too large is caught.
pub fn Vector.to_point(self) -> Point {
  claim fails == [@x.ones, @x.phis, @y.ones, @y.phis, @z.ones, @z.phis].any(part => {
    part < -1_000_000_000_000 or part > 1_000_000_000_000
  })

  claim if succeeds { result == self }

  Point.of(self) else fail Overflow {}
}

// Whether `to` is exactly `count` steps on from `from`. It's written out an integer at a time, so
// that claims don't depend on the arithmetic below.
pub spec fn is_shifted(from: Vector, step: Vector, count: Int, to: Vector) -> Bool {
  to.x.ones == from.x.ones + count * step.x.ones
    and to.x.phis == from.x.phis + count * step.x.phis
    and to.y.ones == from.y.ones + count * step.y.ones
    and to.y.phis == from.y.phis + count * step.y.phis
    and to.z.ones == from.z.ones + count * step.z.ones
    and to.z.phis == from.z.phis + count * step.z.phis
}

pub fn Vector.plus(self, other: Vector) -> Vector {
  Vector(@x.plus(other.x), @y.plus(other.y), @z.plus(other.z))
}

pub fn Vector.minus(self, other: Vector) -> Vector {
  Vector(@x.minus(other.x), @y.minus(other.y), @z.minus(other.z))
}

pub fn Vector.negated(self) -> Vector { Vector(@x.negated(), @y.negated(), @z.negated()) }

pub fn Vector.scaled(self, factor: Golden) -> Vector {
  Vector(@x.times(factor), @y.times(factor), @z.times(factor))
}

pub fn Vector.halved(self) -> Vector? { Vector(try @x.halved(), try @y.halved(), try @z.halved()) }

pub fn Vector.dot(self, other: Vector) -> Golden {
  @x.times(other.x).plus(@y.times(other.y)).plus(@z.times(other.z))
}

pub fn Vector.cross(self, other: Vector) -> Vector {
  Vector(
    @y.times(other.z).minus(@z.times(other.y)),
    @z.times(other.x).minus(@x.times(other.z)),
    @x.times(other.y).minus(@y.times(other.x)),
  )
}

pub inline fn Vector.to_floats(self) -> Vec3<F64> {
  vectors.vec3(@x.to_float(), @y.to_float(), @z.to_float())
}

pub Vector is Shown {
  fn text(self) -> Text { "({@x}, {@y}, {@z})" }
}
