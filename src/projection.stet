// A sculpture as it's seen from far away. Pictures are approximate, and decide nothing.
import vectors { Vec3, vec3 }
import ./golden
import ./kit { Axis, Color }
import ./sculpture { Sculpture }
import ./space { Vector }

// In a scene, x is to the right, y is down and z is toward the viewer.
pub type Spot = Vec3<F64>

pub data Dot { at: Spot, label: Text }

// `meant_for` is the ball that a strut misses, if it does.
pub data Line { from: Spot, tip: Spot, color: Color, meant_for: Spot? }

// Everything is between (0, 0, 0) and `size`.
pub data Scene { dots: List<Dot>, lines: List<Line>, size: Spot }

// Room around the edge, which also gives a flat sculpture some size.
const margin = 0.5

data Camera { right: Spot, down: Spot, toward: Spot }

// With no axis, the view is from a little above and to one side, where no mirror or pentagon is
// edge on, so that few balls hide others.
fn Camera.new(axis: Axis?) -> Camera {
  (toward, right) = match axis {
    some(line) => (line.unit.to_floats(), level_with(line).unit.to_floats())
    none => (vec3(0.32, 0.34, 1.0), vec3(1.0, 0.0, -0.32))
  }

  Camera { right: unit(right), down: unit(right.cross(toward)), toward: unit(toward) }
}

// Putting a blue axis across the picture makes a symmetrical sculpture stand upright.
fn level_with(axis: Axis) -> Axis {
  kit.axes.first_where(other => other.color == :blue and other.unit.dot(axis.unit) == golden.zero)
    else panic("every axis is in some mirror")
}

fn unit(direction: Spot) -> Spot { direction / direction.length() }

inline fn Camera.project(self, vector: Vector) -> Spot {
  floats = vector.to_floats()
  vec3(floats.dot(@right), floats.dot(@down), floats.dot(@toward))
}

// Where a sculpture is in a scene. Everything is between (0, 0, 0) and `size`.
pub type Viewport { camera: Camera, anchor: Vector, corner: Spot, pub readonly size: Spot }

// Returns none if there's nothing to see.
pub fn Viewport.of(model: Sculpture, axis: Axis?) -> Viewport? {
  camera = Camera(axis)
  balls = model.frame.sites

  // Measuring from a ball keeps the picture sharp far from the origin.
  anchor = balls.point(try balls.is_present.find(true))
  center = camera.project(space.origin)
  extents = balls.map_ranges((first, end) => {
    var least = center, most = center
    for ball in first..end {
      if not balls.has(ball) { continue }
      spot = camera.project(balls.point(ball).minus(anchor))
      (least, most) = (least.min(spot), most.max(spot))
    }

    (least, most)
  })

  var low = center, high = center
  for (least, most) in extents { (low, high) = (low.min(least), high.max(most)) }
  for strut in model.misses {
    spot = camera.project(model.tip(strut).minus(anchor))
    (low, high) = (low.min(spot), high.max(spot))
  }

  corner = low - margin
  Viewport { camera, anchor, corner, size: high + margin - corner }
}

pub inline fn Viewport.spot(self, position: Vector) -> Spot {
  @camera.project(position.minus(@anchor)) - @corner
}

// Returns none if there's nothing to see.
pub fn Scene.of(model: Sculpture, axis: Axis?) -> Scene? {
  view = try Viewport.of(model, axis)
  Scene {
    dots: model.balls()
      .map(ball => Dot { at: view.spot(model.point(ball)), label: model.label(ball) }),
    lines: model.struts().map(strut => Line {
      from: view.spot(model.point(strut.from)),
      tip: view.spot(model.tip(strut)),
      color: strut.piece.color(),
      meant_for: if model.is_seated(strut) { none } else { view.spot(model.point(strut.to)) },
    }),
    size: view.size,
  }
}

// How near the viewer a spot is, from 0 at the back to 1 at the front.
pub fn Scene.nearness(self, spot: Spot) -> F64 { spot.z / @size.z }
