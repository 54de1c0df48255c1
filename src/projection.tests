import ./helpers { Edit, add_seated, built, piece, point }
import ./space { Point }

test "a strut is a dot from its own axis, and has its full length from the side" {
  for strut in kit.pieces {
    var model = Sculpture.new()
    _ = add_seated(edit model, point("999999999990 0 -999999999990phi"), strut)
    axis = kit.axes[strut.axis]
    (some(ahead), some(aside)) =
      (Scene.of(model, axis), Scene.of(model, level_with(axis))) else panic("it has balls")
    expect apparent_length(ahead.lines[0]) < 1e-9
    expect (apparent_length(aside.lines[0]) - strut.vector().to_floats().length()).abs() < 1e-9
  }
}

fn apparent_length(line: Line) -> F64 { (line.tip - line.from).xy().length() }

test "the picture isn't mirrored" {
  var model = Sculpture.new()
  _ = add_seated(edit model, point("0 0 0"), piece("y1+1"))
  scene = Scene.of(model, Axis.parse("b3")) else panic("it has balls")
  expect scene.lines[0].tip - scene.lines[0].from == vec3(1.0, -1.0, 1.0)
}

expect Scene.of(Sculpture.new(), none) is none

test "a scene just fits around the balls and the tips" (steps: List<Edit>, far: Point?) {
  var model = built(steps)
  if far is some(place) { _ = model.place_ball(place) }
  view = Viewport.of(model, none) else return
  positions = model.balls().map(ball => Vector { ..model.point(ball) })
    + model.struts().map(strut => model.tip(strut))
  spots = positions.map(position => view.camera.project(position.minus(view.anchor)))
  var low = spots[0], high = spots[0]
  for spot in spots { (low, high) = (low.min(spot), high.max(spot)) }
  expect view.corner == low - margin and view.size == high + margin - view.corner
}
