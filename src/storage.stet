// The files that commands name. They're all in or below the working folder, and each kind has its
// own extension, so that a slip can't overwrite some other kind of file.
import io
import ./command { Refusal }
import ./file_format
import ./loading
import ./saved
import ./sculpture { Sculpture }
import ./writing

pub fn sculpture_file(name: Str) -> Text { "{name.trim_suffix(".struts")}.struts" }

pub fn picture_file(name: Str) -> Text { "{name.trim_suffix(".svg")}.svg" }

pub fn write(file: Str, contents: Str) {
  path = path_of(file)
  io.save(path, contents) catch error { fail Refusal("can't save {error}") }
}

// Returns the text that it wrote, for claims.
pub fn save(file: Str, model: Sculpture) -> ignorable ProofOnly<List<u8>> {
  claim if succeeds { file_format.is_saved_file_of(result, model) }

  writing.save(path_of(file), model) catch io.Error(error) { fail Refusal("can't save {error}") }
}

pub fn load(file: Str) -> Sculpture {
  path = path_of(file)
  loading.load(path) else load_any(file, path)
}

fn load_any(file: Str, path: Path) -> Sculpture {
  contents = io.read(path) catch error { fail Refusal("can't load {error}") }
  saved.decode(contents) catch damage { fail Refusal("{file} is damaged: {damage.reason}") }
}

fn path_of(file: Str) -> Path {
  here: Path = "."
  here.inside(file) else fail Refusal("{file} isn't inside the working folder")
}
