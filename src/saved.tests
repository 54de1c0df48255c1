import ./helpers { Edit, built, contents }

// It has a name, a removed ball, a coordinate at the limit, a seated strut and one that misses.
const sample = concat([
  `{"balls":[{"x":[0,0],"y":[0,0],"z":[0,0],"name":"hub"},null,{"x":[0,0],"y":[1,0],"z":[0,1]},`,
  `{"x":[-1000000000000,7],"y":[0,0],"z":[0,0]},null],`,
  `"struts":[{"from":1,"to":3,"strut":"r1+1"},{"from":4,"to":1,"strut":"b2-7"}]}`,
]).utf8_lossy()

expect encode(decode(sample)) == sample + "\n"

test "a saved sculpture reloads unchanged" (steps: List<Edit>) {
  model = built(steps)
  expect contents(decode(encode(model))) == contents(model)
}

test "a ball anywhere reloads unchanged" (point: Point, name: Name) {
  var model = Sculpture.new()
  model.rename(model.place_ball(point), name)
  expect contents(decode(encode(model))) == contents(model)
}

test "a file that's cut short is refused" {
  for size in 0..sample.size { expect decode(sample[..size]) fails Damaged { .. } }
}

test "a file that breaks a sculpture's rules is refused" {
  (good, bad, reason) = each(
    ("-1000000000000", "-1000000000001", "ball 4's coordinates overflow"),
    ("-1000000000000,7", "0,0", "balls 1 and 4 are in the same place"),
    ("[0,1]}", `[0,1],"name":"hub"}`, "two balls are named hub"),
    ("r1+1", "r9+1", "the strut from 1 to 3 isn't in the kit"),
    (`"to":3`, `"to":2`, "the strut from 1 to 2 doesn't have two balls"),
    (`"to":3`, `"to":1`, "the strut from 1 to 1 doesn't have two balls"),
    (`4,"to":1,"strut":"b2-7`, `3,"to":1,"strut":"r1-1`, "the strut from 3 to 1 is there twice"),
  )
  _ = decode(sample.replace(good, bad)) catch damage {
    expect damage.reason == reason
    return
  }

  panic("it was accepted")
}

test "a changed byte is refused or read, and never panics" (position: u16, byte: u8) {
  var damaged = copy sample.bytes
  damaged[Int(position) % damaged.size] = byte
  model = decode(damaged) catch _ { return }
  expect contents(decode(encode(model))) == contents(model)
}
