// What one ball or strut crosses, runs through or is inside.
import masks
import ./crossings { Piercing }
import ./frame { Frame }
import ./golden { Golden }
import ./kit { AxisIndex }
import ./news { Item }
import ./planes { Axes, Sieve }
import ./points { Low }
import ./space { Vector }
import ./spots { Region, Spots }

// The lower axis comes first.
pub type Contact = crossing(AxisIndex, AxisIndex) | piercing(Piercing)

// No strut is longer.
pub const max_length = 8.48

pub fn between(first: Item, second: Item) -> Contact? {
  match (first, second) {
    (:ball(_, _), :ball(_, _)) => none
    (:ball(_, _), :strut(_, _)) => between(second, first)
    (:strut(strut, start), :ball(ball, point)) => if pierces(
      strut.piece.vector(),
      point.minus(start),
    ) {
      :piercing(Piercing { strut, ball })
    } else {
      none
    }
    (:strut(a, a_start), :strut(b, b_start)) => {
      if not cross(a.piece.vector(), b.piece.vector(), b_start.minus(a_start)) { return none }
      :crossing(min(a.piece.axis, b.piece.axis), max(a.piece.axis, b.piece.axis))
    }
  }
}

pub fn pierces(strut: Vector, offset: Vector) -> Bool {
  offset.cross(strut) == space.origin and is_inside(offset.dot(strut), strut.dot(strut))
}

// The offset leads from the first strut's start to the second's.
pub fn cross(first: Vector, second: Vector, offset: Vector) -> Bool {
  normal = first.cross(second)
  offset.dot(normal) == golden.zero
    and is_inside(offset.cross(second).dot(normal), normal.dot(normal))
    and is_inside(offset.cross(first).dot(normal), normal.dot(normal))
}

fn is_inside(part: Golden, whole: Golden) -> Bool { 0 < part.rank() < whole.rank() }

// Calls `visit` on each of the frame's items that this one is in contact with.
pub fn each(frame: Frame, places: Spots, item: Item, visit: fn(Item, Contact)) {
  (start, tip, sieve) = match item {
    :ball(_, point) => (point, point, planes.line_sieve)
    :strut(strut, point) =>
      (point, point.plus(strut.piece.vector()), planes.plane_sieves[strut.piece.axis])
  }

  // A strut is held by a ball that's within its length of any point on it.
  nearby = places.inside(Region(start, tip, max_length), frame.sites.end())
  own = Region(start, tip, 0.0)
  for (ball, axes) in sift(frame.sites.points.lows, nearby, points.low_of(start), sieve) {
    if not frame.sites.has(ball) { continue }
    if item is :strut(strut, _)
        and planes.has_axis(axes, strut.piece.axis)
        and places.may_touch(own, ball, ball) {
      other = Item.ball(Int(ball), frame.sites.point(ball))
      if between(item, other) is some(contact) { visit(other, contact) }
    }

    for to in frame.links.row(ball) {
      if not planes.has_axis(axes, kit.axis_of(u8(frame.piece_between(ball, to)))) { continue }
      if not places.may_touch(own, ball, to) { continue }
      other = Item.strut(frame.strut(Int(ball), Int(to)), frame.sites.point(ball))
      if between(item, other) is some(contact) { visit(other, contact) }
    }
  }
}

// Returns each ball that passes the sieve for some axes, with those axes.
simd fn sift(lows: [Low], balls: [u32], origin: Low, sieve: Sieve) -> List<(u32, Axes)> {
  var wanted = [i16(0); 32], passed = List.filled(balls.size, (u32(0), u32(0))), count = 0
  for k in 0..32 { wanted[k] = lane_hash(origin, sieve, k) }
  for ball in balls {
    low = lows[ball]
    axes = masks.bitmask_x32(k => lane_hash(low, sieve, k) == wanted[k]) & planes.all_axes
    passed[count] = (ball, axes)
    count += Int(axes != 0)
  }

  passed.truncate(count)
  passed
}

pub inline fn lane_hash(low: Low, sieve: Sieve, k: masks.Lane32) -> i16 {
  low[0] *% sieve[0][k]
    +% low[1] *% sieve[1][k]
    +% low[2] *% sieve[2][k]
    +% low[3] *% sieve[3][k]
    +% low[4] *% sieve[4][k]
    +% low[5] *% sieve[5][k]
}
