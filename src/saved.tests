import io
import system { FakeDisk }
import ./helpers { Edit, built, contents }
import ./writing

with Fs, Disk, FileInfo, FileControl = FakeDisk.new()

fn encode(model: Sculpture, section_size: Size = 2) -> Text {
  writing.save("a.struts", model, section_size)
  io.read_text("a.struts")
}

fn plain_encode(model: Sculpture) -> Text {
  balls = List.filled_by(
    model.frame.sites.end() - 1,
    index => point_of(model, index + 1).map(point => SavedBall {
      x: [point.x.ones, point.x.phis],
      y: [point.y.ones, point.y.phis],
      z: [point.z.ones, point.z.phis],
      name: model.name(index + 1),
    }),
  )

  struts = model.struts()
    .map(strut => SavedStrut { from: strut.from, to: strut.to, strut: "{strut.piece}" })
  json.encode(Document { balls, struts }) + "\n"
}

fn point_of(model: Sculpture, ball: Ball) -> Point? {
  if model.has_ball(ball) { model.point(ball) } else { none }
}

// It has a name, a removed ball, a coordinate at the limit, a seated strut and one that misses.
const sample = concat([
  `{"balls":[{"x":[0,0],"y":[0,0],"z":[0,0],"name":"hub"},null,{"x":[0,0],"y":[1,0],"z":[0,1]},`,
  `{"x":[-1000000000000,7],"y":[0,0],"z":[0,0]},null],`,
  `"struts":[{"from":1,"to":3,"strut":"r1+1"},{"from":4,"to":1,"strut":"b2-7"}]}`,
]).utf8_lossy()

expect encode(decode(sample)) == sample + "\n"

test "a saved sculpture reloads unchanged" (steps: List<Edit>) {
  model = built(steps)
  expect contents(decode(encode(model))) == contents(model)
}

test "a saved file is just what the JSON library would write" (
  steps: List<Edit>,
  point: Point,
  name: Name,
  size: u8,
) {
  var model = built(steps)
  expect encode(model, 1 + Int(size % 8)) == plain_encode(model)
  model.rename(model.place_ball(point), name) catch _ {}
  expect encode(model) == plain_encode(model)
}

test "a ball anywhere reloads unchanged" (point: Point, name: Name) {
  var model = Sculpture.new()
  model.rename(model.place_ball(point), name)
  expect contents(decode(encode(model))) == contents(model)
}

test "a file that's cut short is refused" {
  for size in 0..sample.size { expect decode(sample[..size]) fails Damaged { .. } }
}

test "a file that breaks a sculpture's rules is refused" {
  (good, bad, reason) = each(
    ("-1000000000000", "-1000000000001", "ball 4's coordinates overflow"),
    ("-1000000000000,7", "0,0", "balls 1 and 4 are in the same place"),
    ("[0,1]}", `[0,1],"name":"hub"}`, "two balls are named hub"),
    ("r1+1", "r9+1", "the strut from 1 to 3 isn't in the kit"),
    (`"to":3`, `"to":2`, "the strut from 1 to 2 doesn't have two balls"),
    (`"to":3`, `"to":1`, "the strut from 1 to 1 doesn't have two balls"),
    (`4,"to":1,"strut":"b2-7`, `3,"to":1,"strut":"r1-1`, "the strut from 3 to 1 is there twice"),
  )
  _ = decode(sample.replace(good, bad)) catch damage {
    expect damage.reason == reason
    return
  }

  panic("it was accepted")
}

test "a changed byte is refused or read, and never panics" (position: u16, byte: u8) {
  var damaged = copy sample.bytes
  damaged[Int(position) % damaged.size] = byte
  model = decode(damaged) catch _ { return }
  expect contents(decode(encode(model))) == contents(model)
}
