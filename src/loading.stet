// Loads a file on all cores, without holding it in memory, if it's just as it was saved. It's the
// first of the three readers that storage.stet describes.
part whole_file

import cores
import io
import ./file_format { BallRecord, Records, balls_text, is_file_of, struts_text }
import ./frame { Frame }
import ./points { Points }
import ./reading { Balls, Struts }
import ./sculpture { Name, Sculpture, Strut }
import ./sites { Sites }

// A chunk's last record has to end within this many bytes after it, so a name can be nearly as
// long. A file that has a longer one is left to `decode`.
const overlap = 1024

const chunks_per_batch = 32

// No record but a null is shorter.
const min_record_size = 32

// The bytes of a file from `start` up to `end`.
data Span { start: Size, end: Size }

// The file may not be damaged, and is left to the next reader.
data Unusual {}

// Returns none for any other file, and for one that can't be read.
pub fn load(path: Path, chunk_size: Size = 256 * 1024) -> Sculpture? {
  claim never uses files except [files.read]

  // If the file is one that `writing.save` wrote, this is the sculpture that was saved.
  claim every contents: List<u8> {
    every saved: Sculpture {
      if io.holds(path.display(), contents)
          and is_file_of(contents, saved)
          and result is some(loaded) {
        file_format.looks_the_same(loaded, saved)
      }
    }
  }

  loaded = try load_file(path, chunk_size)
  prove every contents: List<u8> {
    every saved: Sculpture {
      if is_file_of(contents, loaded) and is_file_of(contents, saved) {
        file_format.looks_the_same(loaded, saved)
      }
    }
  } by {
    file_format.a_file_has_one_sculpture(contents, loaded, saved)
  }

  loaded
}

fn load_file(path: Path, chunk_size: Size) -> Sculpture? {
  claim every contents: List<u8> {
    if io.holds(path.display(), contents) and result is some(loaded) {
      is_file_of(contents, loaded)
    }
  }

  {
    // A pipe could be read only once.
    if io.stat(path)?.kind != :file { return none }
    file = io.open(path)
    file.fail_if_changed(() => read_sculpture(file, chunk_size))
  } catch _ {
    none
  }
}

fn read_sculpture(file: io.File, chunk_size: Size) -> Sculpture {
  claim every contents: List<u8> {
    if succeeds and io.holds(file.name, contents) { is_file_of(contents, result) }
  }

  (ball_list, strut_list) = find_lists(file)
  balls = read_list(file, ball_list, chunk_size, Points(), Balls(ball_list.most_records()))
  spec ball_records = balls.records
  (numbered, names) = balls.into_parts()
  placed = Sites.of(numbered) else fail Unusual {}
  no_struts = Struts(placed.points.end(), strut_list.most_records())
  struts = read_list(file, strut_list, chunk_size, placed.points, no_struts)
  spec records = Records { balls: ball_records, struts: struts.records }
  assemble(placed, names, struts, proof_only(records))
}

fn assemble(
  take placed: Sites,
  names: [(Int, Name)],
  take struts: Struts,
  records: ProofOnly<Records>,
) -> Sculpture {
  proved require reading.are_balls_of(records.balls, placed.points, names)
  proved require struts.are_among(placed.points),
    struts.seated.first == 0,
    struts.records == records.struts
  claim if succeeds { file_format.describes(records, result) }
  claim if have_own_names(records.balls) and sculpture.are_in_order(old struts.misses) { succeeds }

  spec (balls, seated) = (placed.points, struts.seated.rows)
  Struts { seated: run, misses, .. } = take struts
  var model = Sculpture.of(Frame.of(placed, take run.rows))
  for done, (ball, name) in names {
    invariant model.points() == balls and model.frame.links == seated and model.misses.is_empty()
    invariant every other: Int {
      model.names.given_to(other)
        == if names[..done].any(named => named.0 == other) {
          reading.name_in(records.balls, other)
        } else {
          none
        }
    }

    // The file gives this name to this ball.
    prove reading.name_in(records.balls, ball) == name

    // So it gives it to no other, unless two share a name.
    prove if have_own_names(records.balls) { model.names.is_free_for(ball, name) }
    model.rename(ball, name) catch _ { fail Unusual {} }
  }

  spec named = model.names
  for done, next in misses {
    invariant model.points() == balls
      and model.frame.links == seated
      and identical(model.names, named)
    invariant every strut: Strut { model.misses.has(strut) == misses[..done].has(strut) }

    // Struts that are in order are all different, so this one is new.
    prove if sculpture.are_in_order(misses) {
      every earlier in 0..done { misses[earlier].is_before(next) }
    }

    prove if sculpture.are_in_order(misses) { not model.misses.has(next) }
    if not model.add_strut(next) { fail Unusual {} }
  }

  model
}

fn Span.size(self) -> Size { @end - @start }

fn Span.most_records(self) -> Size { @size() / min_record_size }

fn Span.chunks(self, size: Size) -> List<Span> {
  List.filled_by(@size().ceil_div(size), index => {
    Span { start: @start + index * size, end: min(@start + (index + 1) * size, @end) }
  })
}

fn read(file: io.File, start: Int, end: Int) -> List<u8> {
  claim every contents: List<u8> {
    if succeeds and io.holds(file.name, contents) and start < end {
      0 <= start and end <= contents.size and result == contents[start..end]
    }
  }

  file.read_exact(start, end - start) else fail Unusual {}
}

// Returns what's between the brackets of each list.
fn find_lists(file: io.File) -> (Span, Span) {
  claim every contents: List<u8> {
    if succeeds and io.holds(file.name, contents) { has_lists(contents, result.0, result.1) }
  }

  (start, end) = (file_format.opening.size, file.size() - file_format.closing.size)
  if end < start
      or read(file, 0, start) != file_format.opening.bytes
      or read(file, end, end + file_format.closing.size) != file_format.closing.bytes {
    fail Unusual {}
  }

  middle = find_middle(file, start, end)
  after = middle + file_format.middle.size
  if middle < start or after > end or read(file, middle, after) != file_format.middle.bytes {
    fail Unusual {}
  }

  (Span { start, end: middle }, Span { start: after, end })
}

spec fn has_lists(contents: [u8], balls: Span, struts: Span) -> Bool {
  0 < balls.start <= balls.end <= struts.start <= struts.end <= contents.size
    and contents
      == file_format.opening
        + contents[balls.start..balls.end]
        + file_format.middle
        + contents[struts.start..struts.end]
        + file_format.closing
}

fn find_middle(file: io.File, start: Int, end: Int) -> Int {
  // Any stretch of struts has this word in it, and no stretch of balls does.
  var low = start, high = end
  while high - low > 4 * overlap {
    probe = (low + high) / 2
    if read(file, probe, probe + overlap).contains(`"strut":`) {
      high = probe + overlap
    } else {
      low = probe
    }
  }

  low
    + (read(file, low, min(high + overlap, end)).find_bytes(file_format.middle)
      else fail Unusual {})
}

// A list's records up to `end`, with a comma in place of the bracket that's before the first.
spec fn listed(contents: [u8], list: Span, end: Int) -> [u8] {
  if list.start <= end <= contents.size { "," + contents[list.start..end] } else { [] }
}

// Whether this text is a list's, from the comma or the bracket at `start` up to `end`.
spec fn is_listed(contents: [u8], list: Span, start: Int, end: Int, text: [u8]) -> Bool {
  opaque
  listed(contents, list, end) == listed(contents, list, start) + text
}

// What has been read of either of a file's lists. `placed` is the balls that came before that list,
// which its struts have to be among.
trait Listed: Copy + Owned {
  // Its records as they're written, each after a comma.
  spec text(self) -> [u8]

  // What `add` needs of a stretch, and of all that came before it.
  spec is_stretch(self, placed: Points) -> Bool
  spec is_beginning(self, placed: Points) -> Bool

  // Returns the records in `bytes[start..end]`, and where they stopped.
  parse(bytes: [u8], start: Size, end: Size, placed: Points) -> (Self, Size)?
    require start <= bytes.size

  // Returns false if the stretch can't come next.
  add(edit self, more: Self, placed: Points) -> Bool
    proved require @is_beginning(placed), more.is_stretch(placed)
}

Balls is Listed {
  spec fn text(self) -> [u8] { balls_text(@records) }
  spec fn is_stretch(self, _placed: Points) -> Bool { true }
  spec fn is_beginning(self, _placed: Points) -> Bool { true }

  fn parse(bytes: [u8], start: Size, end: Size, _placed: Points) -> (Balls, Size)? {
    reading.balls(bytes, start, end)
  }

  fn add(edit self, more: Balls, _placed: Points) -> Bool {
    @append(more)
    true
  }
}

Struts is Listed {
  spec fn text(self) -> [u8] { struts_text(@records) }
  spec fn is_stretch(self, placed: Points) -> Bool { @are_among(placed) }
  spec fn is_beginning(self, placed: Points) -> Bool { @are_among(placed) and @seated.first == 0 }

  fn parse(bytes: [u8], start: Size, end: Size, placed: Points) -> (Struts, Size)? {
    reading.struts(bytes, start, end, placed)
  }

  fn add(edit self, more: Struts, placed: Points) -> Bool { @append(more, proof_only(placed)) }
}

// The records that one chunk has, from the comma or the bracket before them.
data Stretch<T> { start: Int, end: Int, found: T }

// Reads a list into `empty`, which has room for it.
fn read_list<T: Listed>(
  file: io.File,
  list: Span,
  chunk_size: Size,
  placed: Points,
  take empty: T,
) -> T {
  proved require empty.is_beginning(placed), empty.text().is_empty()
  claim if succeeds { result.is_beginning(placed) }
  claim every contents: List<u8> {
    if succeeds and io.holds(file.name, contents) and list.start <= list.end <= contents.size {
      contents[list.start..list.end] == file_format.without_first(result.text())
    }
  }

  var all = empty, end = list.start - 1
  chunks = list.chunks(chunk_size)
  for first in 0..chunks.size by chunks_per_batch {
    invariant all.is_beginning(placed)
    invariant every contents: List<u8> {
      if io.holds(file.name, contents) { listed(contents, list, end) == all.text() }
    }

    batch = chunks[first..min(first + chunks_per_batch, chunks.size)]
    stretches = read_stretches<T>(file, list, batch, placed)
    for found in stretches {
      invariant all.is_beginning(placed)
      invariant every contents: List<u8> {
        if io.holds(file.name, contents) { listed(contents, list, end) == all.text() }
      }

      stretch = found else continue
      if stretch.start != end or not all.add(stretch.found, placed) { fail Unusual {} }
      end = stretch.end
    }
  }

  if max(end, list.start) != list.end { fail Unusual {} }
  all
}

// It's a function of its own for the sake of its claims. The proof of `read_list` can't find them
// in a `cores.map` that's inside its loop.
fn read_stretches<T: Listed>(
  file: io.File,
  list: Span,
  chunks: [Span],
  placed: Points,
) -> List<Stretch<T>?> {
  claim if succeeds {
    every found in result {
      if found is some(stretch) { stretch.found.is_stretch(placed) }
    }
  }

  claim every contents: List<u8> {
    if succeeds and io.holds(file.name, contents) {
      every found in result {
        if found is some(stretch) {
          is_listed(contents, list, stretch.start, stretch.end, stretch.found.text())
        }
      }
    }
  }

  cores.map(chunks, chunk => read_stretch<T>(file, list, chunk, placed))
}

fn read_stretch<T: Listed>(file: io.File, list: Span, chunk: Span, placed: Points) -> Stretch<T>? {
  claim if succeeds and result is some(stretch) { stretch.found.is_stretch(placed) }
  claim every contents: List<u8> {
    if succeeds and io.holds(file.name, contents) and result is some(stretch) {
      is_listed(contents, list, stretch.start, stretch.end, stretch.found.text())
    }
  }

  Window { bytes, start, end } = try read_window(file, list, chunk)
  (found, reached) = T.parse(bytes, start, end, placed) else fail Unusual {}
  if reached != end { fail Unusual {} }
  Stretch { start: chunk.start + start - 1, end: chunk.start + end, found }
}

// The bytes from a chunk's start on, and where its records are in them.
data Window { bytes: List<u8>, start: Size, end: Size }

// Finds the records that follow a comma in the chunk, and the list's first if it's the first chunk.
// Returns none if there are none.
fn read_window(file: io.File, list: Span, chunk: Span) -> Window? {
  require list.start <= chunk.start < chunk.end <= list.end
  claim every contents: List<u8> {
    if succeeds and io.holds(file.name, contents) and result is some(window) {
      window.start <= window.end <= window.bytes.size
        and is_listed(
          contents,
          list,
          chunk.start + window.start - 1,
          chunk.start + window.end,
          "," + window.bytes[window.start..window.end],
        )
    }
  }

  size = min(chunk.end + overlap, list.end) - chunk.start
  var bytes = List.filled(size + reading.padding, u8(0))
  if file.read_at(chunk.start, edit bytes[..size]) != size { fail Unusual {} }

  end = match reading.find_separator(bytes[chunk.size()..size]) {
    some(comma) => chunk.size() + comma
    none if chunk.start + size == list.end => size
    none => fail Unusual {}
  }

  start = if chunk.start == list.start { 0 } else { 1 + try reading.find_separator(bytes[..end]) }
  Window { bytes, start, end }
}
