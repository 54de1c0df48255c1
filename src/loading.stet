// Loads a file on all cores, without holding it in memory, if it's just as it was saved.
import cores
import io
import ./file_format
import ./frame { Frame }
import ./links { Links }
import ./points { Points }
import ./reading
import ./sculpture { Name, Sculpture, Strut }
import ./sites { Sites }

// A chunk's last record has to end within this many bytes after it, so a name can be nearly as
// long.
const overlap = 1024

// No record but a null is shorter.
const min_record_size = 32

// The bytes of a file from `start` up to `end`.
data Span { start: Size, end: Size }

// It may not be damaged, and is left to `saved.decode`.
data Unusual {}

// Returns none for any other file, and for one that can't be read.
pub fn load(path: Path, chunk_size: Size = 256 * 1024) -> Sculpture? {
  {
    // A pipe could be read only once.
    if io.stat(path)?.kind != :file { return none }
    file = io.open(path)
    file.fail_if_changed(() => read_sculpture(file, chunk_size))
  } catch _ {
    none
  }
}

fn read_sculpture(file: io.File, chunk_size: Size) -> Sculpture {
  (ball_list, strut_list) = find_lists(file)
  var empty = Points()
  empty.reserve(ball_list.size() / min_record_size)
  (numbered, names) = cores.fold(
    ball_list.chunks(chunk_size),
    :in_order,
    (empty, List<(Int, Name)>()),
    chunk => read_chunk(
      file,
      ball_list,
      chunk,
      (bytes, start, end) => reading.balls(bytes, start, end),
    ),
    (edit all, take found) => {
      some(balls) = found else return
      for (ball, name) in balls.names { all.1.push((all.0.end() - 1 + ball, name)) }
      all.0.append(balls.points)
    },
  )

  placed = Sites.of(numbered) else fail Unusual {}
  var unlinked = Links()
  unlinked.reserve(placed.end(), strut_list.size() / min_record_size)
  (seated, misses) = cores.fold(
    strut_list.chunks(chunk_size),
    :in_order,
    (unlinked, List<Strut>()),
    chunk => read_chunk(
      file,
      strut_list,
      chunk,
      (bytes, start, end) => reading.struts(bytes, start, end, placed),
    ),
    (edit all, take found) => {
      some(struts) = found else return
      if not all.0.append(struts.seated) { fail Unusual {} }
      all.1.extend(struts.misses)
    },
  )

  var model = Sculpture.of(Frame.of(placed, seated))
  for (ball, name) in names { model.rename(ball, name) }
  for strut in misses {
    if not model.add_strut(strut) { fail Unusual {} }
  }

  model
}

fn Span.size(self) -> Size { @end - @start }

fn Span.chunks(self, size: Size) -> List<Span> {
  List.filled_by(@size().ceil_div(size), index => {
    Span { start: @start + index * size, end: min(@start + (index + 1) * size, @end) }
  })
}

fn read(file: io.File, start: Int, end: Int) -> List<u8> {
  file.read_exact(start, end - start) else fail Unusual {}
}

// Returns what's between the brackets of each list.
fn find_lists(file: io.File) -> (Span, Span) {
  (start, end) = (file_format.opening.size, file.size() - file_format.closing.size)
  if end < start
      or read(file, 0, start) != file_format.opening.bytes
      or read(file, end, end + file_format.closing.size) != file_format.closing.bytes {
    fail Unusual {}
  }

  // Any stretch of struts has this word in it, and no stretch of balls does.
  var low = start, high = end
  while high - low > 4 * overlap {
    probe = (low + high) / 2
    if read(file, probe, probe + overlap).contains(`"strut":`) {
      high = probe + overlap
    } else {
      low = probe
    }
  }

  middle = low
    + (read(file, low, min(high + overlap, end)).find_bytes(file_format.middle)
      else fail Unusual {})
  (Span { start, end: middle }, Span { start: middle + file_format.middle.size, end })
}

// Parses the records that follow a comma in the chunk, and the list's first if it's the first
// chunk. Returns none if there are none.
fn read_chunk<T: Owned>(
  file: io.File,
  list: Span,
  chunk: Span,
  parse: fn([u8], Size, Size) -> T?,
) -> T? {
  size = min(chunk.end + overlap, list.end) - chunk.start
  var bytes = List.filled(size + reading.padding, u8(0))
  if file.read_at(chunk.start, edit bytes[..size]) != size { fail Unusual {} }

  end = match reading.find_separator(bytes[chunk.size()..size]) {
    some(comma) => chunk.size() + comma
    none if chunk.start + size == list.end => size
    none => fail Unusual {}
  }

  start = if chunk.start == list.start { 0 } else { 1 + try reading.find_separator(bytes[..end]) }
  some(parse(bytes, start, end) else fail Unusual {})
}
