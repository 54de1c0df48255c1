// A sculpture as it's seen from far away. Pictures are approximate, and decide nothing.
import vectors { Vec3, vec3 }
import ./golden { Golden }
import ./kit { Axis, Color }
import ./sculpture { Sculpture }
import ./points
import ./sites { Sites }
import ./space { Vector }

// In a scene, x is to the right, y is down and z is toward the viewer.
pub type Spot = Vec3<F64>

pub data Dot { at: Spot, label: Text }

// `meant_for` is the ball that a strut misses, if it does.
pub data Line { from: Spot, tip: Spot, color: Color, meant_for: Spot? }

// Everything is between (0, 0, 0) and `size`.
pub data Scene { dots: List<Dot>, lines: List<Line>, size: Spot }

// Room around the edge, which also gives a flat sculpture some size.
const margin = 0.5

// `sight` points the way that `toward` does, exactly.
data Camera { right: Spot, down: Spot, toward: Spot, sight: Vector }

// With no axis, the view is from a little above and to one side, where no mirror or pentagon is
// edge on, so that few balls hide others. It's in hundredths, which keeps it exact.
const usual_sight = Vector(Golden(32, 0), Golden(34, 0), Golden(100, 0))

fn Camera.new(axis: Axis?) -> Camera {
  (sight, toward, right) = match axis {
    some(line) => (line.unit, line.unit.to_floats(), level_with(line).unit.to_floats())
    none => {
      usual = usual_sight.to_floats() / 100.0
      (usual_sight, usual, vec3(usual.z, 0.0, -usual.x))
    }
  }

  Camera { right: unit(right), down: unit(right.cross(toward)), toward: unit(toward), sight }
}

// Putting a blue axis across the picture makes a symmetrical sculpture stand upright.
fn level_with(axis: Axis) -> Axis {
  kit.axes.first_where(other => other.color == :blue and other.unit.dot(axis.unit) == golden.zero)
    else panic("every axis is in some mirror")
}

fn unit(direction: Spot) -> Spot { direction / direction.length() }

fn Camera.project(self, vector: Vector) -> Spot {
  floats = vector.to_floats()
  vec3(floats.dot(@right), floats.dot(@down), floats.dot(@toward))
}

// The spots of some balls whose numbers follow each other, with an array for each coordinate.
pub type Batch = [[F64; batch_size]; 3]

pub const batch_size = 64

// Does what `project` does for each ball's offset from the anchor. A number that has no ball gets
// the anchor's own spot.
simd fn Camera.project_balls(self, balls: Sites, anchor: Vector, first: Size) -> Batch {
  var spots: Batch = [[0.0; batch_size]; 3], offsets = [[i32(0); batch_size]; 6]
  count = min(batch_size, balls.end() - first)
  if not balls.points.are_lows_exact() {
    for k in 0..count {
      if not balls.has(first + k) { continue }
      spot = @project(balls.point(first + k).minus(anchor))
      (spots[0][k], spots[1][k], spots[2][k]) = (spot.x, spot.y, spot.z)
    }

    return spots
  }

  origin = points.low_of(anchor)
  for k in 0..count {
    if not balls.points.is_present[first + k] { continue }
    for i in 0..6 {
      offsets[i][k] = i32(balls.points.lows[first + k][i]) - origin[i]
    }
  }

  var xs = [0.0; batch_size], ys = [0.0; batch_size], zs = [0.0; batch_size]
  approximate_all(offsets[0], offsets[1], edit xs)
  approximate_all(offsets[2], offsets[3], edit ys)
  approximate_all(offsets[4], offsets[5], edit zs)
  for i, direction in [@right, @down, @toward] {
    edit row = spots[i]
    for k in 0..batch_size { row[k] = vec3(xs[k], ys[k], zs[k]).dot(direction) }
  }

  spots
}

inline fn approximate_all(
  ones: [i32; batch_size],
  phis: [i32; batch_size],
  edit floats: [F64; batch_size],
) {
  for k in 0..batch_size {
    floats[k] = golden.small_to_float(F64(ones[k]), F64(phis[k]))
  }
}

// Returns the least and the most of each coordinate, for the balls in `first..end`. It may include
// a few later ones, and the anchor.
simd fn Camera.extent(self, balls: Sites, anchor: Vector, first: Size, end: Int) -> (Spot, Spot) {
  var least: Batch = [[0.0; batch_size]; 3], most: Batch = [[0.0; batch_size]; 3]
  for start in first..end by batch_size {
    spots = @project_balls(balls, anchor, start)
    for i in 0..3 {
      for k in 0..batch_size {
        least[i][k] = if spots[i][k] < least[i][k] { spots[i][k] } else { least[i][k] }
        most[i][k] = if spots[i][k] > most[i][k] { spots[i][k] } else { most[i][k] }
      }
    }
  }

  var low = vec3(0.0, 0.0, 0.0), high = vec3(0.0, 0.0, 0.0)
  for k in 0..batch_size {
    low = low.min(vec3(least[0][k], least[1][k], least[2][k]))
    high = high.max(vec3(most[0][k], most[1][k], most[2][k]))
  }

  (low, high)
}

// Where a sculpture is in a scene. Everything is between (0, 0, 0) and `size`.
pub type Viewport { camera: Camera, anchor: Vector, corner: Spot, pub readonly size: Spot }

// Returns none if there's nothing to see.
pub fn Viewport.of(model: Sculpture, axis: Axis?) -> Viewport? {
  camera = Camera(axis)
  balls = model.frame.sites

  // Measuring from a ball keeps the picture sharp far from the origin.
  anchor = balls.point(try balls.points.is_present.find(true))
  center = camera.project(space.origin)
  extents = balls.map_ranges((first, end) => camera.extent(balls, anchor, first, end))
  var low = center, high = center
  for (least, most) in extents { (low, high) = (low.min(least), high.max(most)) }
  for strut in model.misses {
    spot = camera.project(model.tip(strut).minus(anchor))
    (low, high) = (low.min(spot), high.max(spot))
  }

  corner = low - margin
  Viewport { camera, anchor, corner, size: high + margin - corner }
}

// What `spot` gives for each of a batch of balls, starting from the number `first`.
pub inline fn Viewport.spots(self, balls: Sites, first: Size) -> Batch {
  var spots = @camera.project_balls(balls, @anchor, first)
  for i, corner in [@corner.x, @corner.y, @corner.z] {
    for edit coordinate in spots[i] { coordinate -= corner }
  }

  spots
}

pub fn Viewport.spot(self, position: Vector) -> Spot {
  @camera.project(position.minus(@anchor)) - @corner
}

// It's greater for a position that's nearer the viewer. Unlike a spot's z, it isn't rounded.
pub fn Viewport.rank(self, position: Vector) -> i128 { position.dot(@camera.sight).rank() }

// Returns none if there's nothing to see.
pub fn Scene.of(model: Sculpture, axis: Axis?) -> Scene? {
  view = try Viewport.of(model, axis)
  Scene {
    dots: model.balls()
      .map(ball => Dot { at: view.spot(model.point(ball)), label: model.label(ball) }),
    lines: model.struts().map(strut => Line {
      from: view.spot(model.point(strut.from)),
      tip: view.spot(model.tip(strut)),
      color: strut.piece.color(),
      meant_for: if model.is_seated(strut) { none } else { view.spot(model.point(strut.to)) },
    }),
    size: view.size,
  }
}

// How near the viewer a spot is, from 0 at the back to 1 at the front.
pub fn Scene.nearness(self, spot: Spot) -> F64 { spot.z / @size.z }
