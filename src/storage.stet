// The files that commands name. They're all in or below the working folder, and each kind has its
// own extension, so that a slip can't overwrite some other kind of file.
import file_changes
import io
import parallel
import ./buffer { Buffer }
import ./command { Refusal }
import ./loading
import ./saved
import ./sculpture { Sculpture }
import ./writing { Writer }

const sections_per_batch = 12

pub fn sculpture_file(name: Str) -> Text { "{name.trim_suffix(".struts")}.struts" }

pub fn picture_file(name: Str) -> Text { "{name.trim_suffix(".svg")}.svg" }

pub fn write(file: Str, contents: Str) {
  path = path_of(file)
  io.save(path, contents) catch error { fail Refusal("can't save {error}") }
}

// Other cores work out the next batch of sections while one is being written.
pub fn save(file: Str, model: Sculpture) {
  path = path_of(file)
  writer = Writer(model)
  sections = writer.sections()
  file_changes.save_by_writer(path, (edit out) => {
    var ready = List<Buffer>(), next = List<Buffer>()
    for batch in sections.chunks(sections_per_batch) {
      next.grow_to(batch.size, Buffer())
      next.truncate(batch.size)
      _ = parallel.both_complete(
        () => for bytes in ready { out.add(bytes.contents()) },
        () => next.parallel_each((index, edit bytes) => {
          bytes = writer.bytes_of(batch[index], replace(edit bytes, Buffer()))
        }),
      )

      swap(edit ready, edit next)
    }

    for bytes in ready { out.add(bytes.contents()) }
  }) catch error {
    fail Refusal("can't save {error}")
  }
}

pub fn load(file: Str) -> Sculpture {
  path = path_of(file)
  loading.load(path) else load_any(file, path)
}

fn load_any(file: Str, path: Path) -> Sculpture {
  contents = io.read(path) catch error { fail Refusal("can't load {error}") }
  saved.decode(contents) catch damage { fail Refusal("{file} is damaged: {damage.reason}") }
}

fn path_of(file: Str) -> Path {
  here: Path = "."
  here.inside(file) else fail Refusal("{file} isn't inside the working folder")
}
