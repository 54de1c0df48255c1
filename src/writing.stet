// Writes the JSON of a `saved.Document` straight from a sculpture, in sections that don't depend on
// each other.
import file_changes { Writer }
import parallel
import ./buffer { Buffer, has_put, put, put_int, put_piece }
import ./file_format { BallRecord, Records, balls_text, struts_text, without_first }
import ./golden { Golden }
import ./sculpture { Ball, Sculpture, Strut }
import ./space { Vector }

// Apart from names, no record is longer.
const max_ball_size = 32 + 6 * buffer.max_int_size
const max_strut_size = 32 + 2 * buffer.max_int_size

const sections_per_batch = 12

// All that has been written to a file, for claims.
type Written = ProofOnly<List<u8>>

type Kind = balls | struts

// The records of a range of balls, or of the struts that they hold. Each has a comma before it.
data Section { bytes: Buffer, records: ProofOnly<Records> }

// Returns the text that it wrote. Each section covers up to `section_size` balls.
pub fn save(path: Path, model: Sculpture, section_size: Size = 1024) -> ignorable Written {
  claim if succeeds { file_format.is_saved_file_of(result, model) }
  claim never uses Writer.add except [add]
  claim never uses Writer.rewrite

  var written: Written = proof_only([])
  file_changes.save_by_writer(path, (edit out) => {
    written = write(edit out, model, section_size)
  })

  written
}

fn write(edit out: Writer, model: Sculpture, section_size: Size) -> Written {
  require model.frame.sites.end() <= file_format.max_ball
  claim if succeeds { file_format.is_saved_file_of(result, model) }

  misses = model.sorted_misses()
  var written: Written = proof_only([])
  add(edit out, edit written, file_format.opening)
  balls = write_list(edit out, edit written, model, misses, :balls, section_size)
  add(edit out, edit written, file_format.middle)
  struts = write_list(edit out, edit written, model, misses, :struts, section_size)
  add(edit out, edit written, file_format.closing)

  spec records = Records { balls: balls.balls, struts: struts.struts }
  prove file_format.describes(records, model)
  prove file_format.are_usual(records)
  written
}

fn add(edit out: Writer, edit written: Written, bytes: [u8]) {
  claim if succeeds {
    written == old written + bytes and Writer.add(data: bytes) returned _
  }

  claim Writer.add.calls.size <= 1

  out.add(bytes)
  written = proof_only(written + bytes)
}

spec fn text_of(records: Records) -> [u8] {
  balls_text(records.balls) + struts_text(records.struts)
}

spec fn joined(first: Records, second: Records) -> Records {
  Records { balls: first.balls + second.balls, struts: first.struts + second.struts }
}

// Whether these are the records of one kind for the balls from `first` up to `end`.
spec fn covers(records: Records, model: Sculpture, kind: Kind, first: Int, end: Int) -> Bool {
  opaque
  first <= end and match kind {
    :balls => records.struts.size == 0
      and records.balls.size == end - first
      and file_format.are_within_limit(records.balls)
      and every at in 0..end - first {
        records.balls[at] == file_format.record_of(model, first + at)
      }
    :struts => records.balls.size == 0
      and sculpture.are_in_order(records.struts)
      and every strut: Strut {
        records.struts.has(strut) == (first <= strut.from < end and model.holds(strut))
      }
  }
}

proof fn sections_join(
  before: Records,
  after: Records,
  model: Sculpture,
  kind: Kind,
  middle: Int,
  end: Int,
) {
  require covers(before, model, kind, 1, middle), covers(after, model, kind, middle, end)
  claim covers(joined(before, after), model, kind, 1, end)
  claim text_of(joined(before, after)) == text_of(before) + text_of(after)
}

// Where a section begins. Those past the last ball are empty.
fn start_of(section: Size, size: Size, end: Size) -> Int { min(1 + section * size, end) }

spec fn is_section(section: Section, model: Sculpture, kind: Kind, number: Int, size: Int) -> Bool {
  end = model.points().lows.size
  section.bytes.text() == text_of(section.records)
    and covers(
      section.records,
      model,
      kind,
      min(1 + number * size, end),
      min(1 + (number + 1) * size, end),
    )
}

spec fn is_batch(batch: [Section], model: Sculpture, kind: Kind, first: Int, size: Int) -> Bool {
  every at in 0..batch.size { is_section(batch[at], model, kind, first + at, size) }
}

// How far a list has been written.
data Progress { has_begun: Bool, records: ProofOnly<Records>, before: Written }

spec fn Progress.is_at(
  self,
  written: [u8],
  model: Sculpture,
  kind: Kind,
  sections: Int,
  size: Int,
) -> Bool {
  @has_begun == (text_of(@records).size > 0)
    and written == @before + without_first(text_of(@records))
    and covers(@records, model, kind, 1, min(1 + sections * size, model.points().lows.size))
}

// Other cores work out the next batch of sections while one is being written.
fn write_list(
  edit out: Writer,
  edit written: Written,
  model: Sculpture,
  misses: [Strut],
  kind: Kind,
  size: Size,
) -> ProofOnly<Records> {
  proved require model.are_sorted_misses(misses)
  claim if succeeds {
    written == old written + without_first(text_of(result))
      and covers(result, model, kind, 1, model.points().lows.size)
  }

  var progress = Progress {
    has_begun: false,
    records: proof_only(Records { balls: [], struts: [] }),
    before: written,
  }

  var ready = List<Section>(), next = List<Section>(), done: Size = 0
  end = model.frame.sites.end()
  while 1 + done * size < end {
    invariant progress.before == old written and progress.is_at(written, model, kind, done, size)

    first = done + ready.size
    count = max(0, min(sections_per_batch, (end - 1).ceil_div(size) - first))
    next.grow_to(count, Section { bytes: Buffer(), records: progress.records })
    next.truncate(count)
    _ = parallel.both_complete(
      () => write_batch(edit out, edit written, edit progress, ready, model, kind, done, size),
      () => fill_batch(edit next, model, misses, kind, first, size),
    )

    swap(edit ready, edit next)
    done = first
  }

  progress.records
}

fn write_batch(
  edit out: Writer,
  edit written: Written,
  edit progress: Progress,
  batch: [Section],
  model: Sculpture,
  kind: Kind,
  first: Size,
  size: Size,
) {
  spec is_next = (old progress).is_at(old written, model, kind, first, size)
    and is_batch(batch, model, kind, first, size)
  claim progress.before == old progress.before
  claim if succeeds and is_next {
    progress.is_at(written, model, kind, first + batch.size, size)
  }

  for at, section in batch {
    invariant if is_next { progress.is_at(written, model, kind, first + at, size) }

    spec end = model.points().lows.size
    proof if is_next {
      sections_join(
        progress.records,
        section.records,
        model,
        kind,
        min(1 + (first + at) * size, end),
        min(1 + (first + at + 1) * size, end),
      )
    }

    // The list's first record has no comma before it.
    bytes = section.bytes.contents()
    add(
      edit out,
      edit written,
      if progress.has_begun { bytes } else { bytes[min(1, bytes.size)..] },
    )
    progress.has_begun = progress.has_begun or not bytes.is_empty()
    progress.records = proof_only(joined(progress.records, section.records))
  }
}

fn fill_batch(
  edit batch: [Section],
  model: Sculpture,
  misses: [Strut],
  kind: Kind,
  first: Size,
  size: Size,
) {
  claim if model.are_sorted_misses(misses) { is_batch(batch, model, kind, first, size) }

  batch.parallel_each((at, edit section) => {
    fill(edit section, model, misses, kind, first + at, size)
  })
}

// It uses the section's buffer again.
fn fill(
  edit section: Section,
  model: Sculpture,
  misses: [Strut],
  kind: Kind,
  number: Size,
  size: Size,
) {
  claim if model.are_sorted_misses(misses) { is_section(section, model, kind, number, size) }

  end = model.frame.sites.end()
  (first, last) = (start_of(number, size, end), start_of(number + 1, size, end))
  var out = replace(edit section.bytes, Buffer())
  out.truncate(0)
  section.records = match kind {
    :balls => add_balls(edit out, model, first, last)
    :struts => {
      struts = model.struts_from(first, last, misses)
      add_struts(edit out, struts)
      proof_only(Records { balls: [], struts })
    }
  }

  section.bytes = out
}

fn add_struts(edit out: Buffer, struts: [Strut]) {
  claim out.text() == (old out).text() + struts_text(struts)

  for done, strut in struts {
    invariant out.text() == (old out).text() + struts_text(struts[..done])

    add_strut(edit out, strut)
  }
}

inline fn add_strut(edit out: Buffer, strut: Strut) {
  claim out.text() == (old out).text() + "," + file_format.strut_text(strut)

  out.add_with(max_strut_size, (edit bytes, edit at) => put_strut(edit bytes, edit at, strut))
}

inline fn put_strut(edit bytes: [u8], edit at: Size, strut: Strut) {
  claim has_put(old bytes, old at, "," + file_format.strut_text(strut), bytes, at)

  put(edit bytes, edit at, `,{"from":`)
  put_int(edit bytes, edit at, strut.from)
  put(edit bytes, edit at, `,"to":`)
  put_int(edit bytes, edit at, strut.to)
  put(edit bytes, edit at, `,"strut":"`)
  put_piece(edit bytes, edit at, strut.piece.index())
  put(edit bytes, edit at, `"}`)
}

fn add_balls(edit out: Buffer, model: Sculpture, first: Ball, end: Int) -> ProofOnly<Records> {
  require first <= end
  claim out.text() == (old out).text() + text_of(result)
    and covers(result, model, :balls, first, end)

  spec var records: List<BallRecord?> = []
  for ball in first..end {
    invariant out.text() == (old out).text() + balls_text(records) and records.size == ball - first

    add_ball(edit out, model, ball)
    spec records = records + [file_format.record_of(model, ball)]
  }

  proof_only(Records { balls: records, struts: [] })
}

inline fn add_ball(edit out: Buffer, model: Sculpture, ball: Ball) {
  claim out.text()
    == (old out).text() + "," + file_format.ball_text(file_format.record_of(model, ball))
  claim if model.has_ball(ball) { file_format.is_point(model.points().at(ball)) }

  if not model.has_ball(ball) { return out.add(",null") }
  point = model.point(ball)
  out.add_with(max_ball_size, (edit bytes, edit at) => put_point(edit bytes, edit at, point))
  prove out.text() == (old out).text() + "," + file_format.point_text(point)

  // A name has nothing that JSON would escape.
  name = model.name(ball) else return out.add("]}")
  out.add(`],"name":"`)
  out.add(name)
  out.add(`"}`)
}

inline fn put_point(edit bytes: [u8], edit at: Size, point: Vector) {
  claim has_put(old bytes, old at, "," + file_format.point_text(point), bytes, at)

  put(edit bytes, edit at, `,{"x":[`)
  put_pair(edit bytes, edit at, point.x)
  put(edit bytes, edit at, `],"y":[`)
  put_pair(edit bytes, edit at, point.y)
  put(edit bytes, edit at, `],"z":[`)
  put_pair(edit bytes, edit at, point.z)
}

inline fn put_pair(edit bytes: [u8], edit at: Size, number: Golden) {
  claim has_put(old bytes, old at, file_format.pair_text(number), bytes, at)

  put_int(edit bytes, edit at, number.ones)
  put(edit bytes, edit at, ",")
  put_int(edit bytes, edit at, number.phis)
}
