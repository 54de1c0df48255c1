import system { FakeDisk }
import ./command { Refusal }
import ./helpers { Edit, built, contents, thicket }
import ./saved
import ./space { Point }
import ./storage

with Fs, Disk, FileInfo, FileControl = FakeDisk.new()

fn file_of(model: Sculpture) -> List<u8> {
  storage.save("a.struts", model)
  io.read("a.struts")
}

fn loaded(bytes: [u8], chunk_size: Size) -> Text? {
  Fs.files["b.struts"] = copy bytes
  load("b.struts", chunk_size).map(model => contents(model))
}

fn decoded(bytes: [u8]) -> Text? { decode(bytes).map(model => contents(model)) }

test "whatever is saved is loaded, in chunks of any size" (
  steps: List<Edit>,
  point: Point,
  size: u8,
) {
  var model = built(steps)
  expect loaded(file_of(model), 7 + Int(size)) == contents(model)
  expect decoded(file_of(model)) == contents(model)
  _ = model.place_ball(point)
  expect loaded(file_of(model), 7 + Int(size)) == contents(model)
}

test "the lists are found in a long file" {
  var model = thicket(1, false)
  model.rename(each(1, 100, model.ball_count()), "strut")
  for _ in 0..each(0, 1, 900, 3000) { model.skip_number() }
  expect loaded(file_of(model), 1500) == contents(model)
}

test "a name that's longer than a chunk doesn't leave the file to the JSON library" {
  var model = thicket(1, false)
  model.rename(each(1, 100, model.ball_count()), "n".repeat(each(900, 1100, 9000)))
  expect decoded(file_of(model)) == contents(model)
  expect contents(storage.load("a.struts")) == contents(model)
}

const sample = concat([
  `{"balls":[{"x":[0,0],"y":[0,0],"z":[0,0],"name":"a"},null,{"x":[0,0],"y":[1,0],"z":[0,1]},`,
  `{"x":[-1000000000000,17],"y":[0,0],"z":[0,0],"name":"b"},{"x":[2,0],"y":[0,0],"z":[0,0]}],`,
  `"struts":[{"from":1,"to":3,"strut":"r1+1"},{"from":1,"to":5,"strut":"b1+1"},`,
  `{"from":4,"to":1,"strut":"b2-12"},{"from":4,"to":3,"strut":"b2-7"}]}`,
  "\n",
])

test "with any byte changed, added or dropped, a quick reader agrees with JSON's or gives up" {
  set_time_limit(120s)
  expect loaded(sample, 50) is not none
  for at in 0..sample.size {
    for byte in `0135-,"{}]abr `.bytes {
      for (added, dropped) in [(1, 1), (1, 0), (0, 1)] {
        bytes = concat([sample[..at], [byte][..added], sample[at + dropped..]])
        if loaded(bytes, 50) is some(found) { expect found == contents(saved.decode(bytes)) }
        if decoded(bytes) is some(found) { expect found == contents(saved.decode(bytes)) }
      }
    }
  }
}

test "a strut that's there twice, or a ball, is left to the JSON library" {
  record = each(
    `{"from":1,"to":3,"strut":"r1+1"},`,
    `{"from":4,"to":1,"strut":"b2-12"},`,
    `{"x":[0,0],"y":[1,0],"z":[0,1]},`,
  )
  expect loaded(sample.replace(record, "{record}{record}"), each(10, 1000)) is none
  expect decoded(sample.replace(record, "{record}{record}")) is none
}

test "struts in another order are still loaded, wherever the chunks end" {
  (first, second) = each(
    (`{"from":1,"to":3,"strut":"r1+1"}`, `{"from":1,"to":5,"strut":"b1+1"}`),
    (`{"from":1,"to":5,"strut":"b1+1"}`, `{"from":5,"to":6,"strut":"b1+1"}`),
  )
  row = concat([
    `{"balls":[{"x":[0,0],"y":[0,0],"z":[0,0]},null,{"x":[0,0],"y":[1,0],"z":[0,1]},null,`,
    `{"x":[2,0],"y":[0,0],"z":[0,0]},{"x":[4,0],"y":[0,0],"z":[0,0]}],"struts":[`,
  ])
  sorted = concat([row, first, ",", second, "]}\n"])
  swapped = concat([row, second, ",", first, "]}\n"])
  expected = loaded(sorted, 1000) else panic("it's just as it would be saved")
  for size in 7..80 { expect (loaded(swapped, size) else expected) == expected }
  Fs.files["swapped.struts"] = swapped
  expect contents(storage.load("swapped.struts")) == expected
}

test "a file with anything after its end is refused" {
  Fs.files["long.struts"] = concat([sample, each("x", "\0", "]}\n")])
  expect storage.load("long.struts") fails Refusal { .. }
}

test "a file in another layout is still loaded" {
  Fs.files["spaced.struts"] = sample.replace(",", ", ")
  expect load("spaced.struts") is none
  expect contents(storage.load("spaced.struts")) == contents(saved.decode(sample))
}
