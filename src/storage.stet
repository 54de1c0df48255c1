// The files that commands name. They're all in or below the working folder, and each kind has its
// own extension, so that a slip can't overwrite some other kind of file.
//
// A saved file has three readers, which `load` tries in turn. The first two take only a file that's
// just as `save` could have written it, and give up on any other without saying why.
//
// 1. `loading.load` is for speed. It reads on all cores, and doesn't hold the file in memory. It
//    may give up even on a file that was saved, as it does on a pipe or a very long name.
// 2. `loading.decode`, in whole_file.stet, is for the proof that a saved sculpture reloads. It
//    holds the file in memory, and never gives up on one that was saved.
// 3. `saved.decode` is for files that were edited or damaged. It uses the JSON library, so it takes
//    any layout, and it's the only one that refuses a file, with the reason.
import io
import ./command { Refusal }
import ./file_format
import ./loading
import ./saved
import ./sculpture { Sculpture }
import ./writing

pub fn sculpture_file(name: Str) -> Text { "{name.trim_suffix(".struts")}.struts" }

pub fn picture_file(name: Str) -> Text { "{name.trim_suffix(".svg")}.svg" }

pub fn write(file: Str, contents: Str) {
  path = path_to_replace(file)
  io.save(path, contents) catch error { fail Refusal("can't save {error}") }
}

// Returns the text that it wrote, for claims.
pub fn save(file: Str, model: Sculpture) -> ignorable ProofOnly<List<u8>> {
  claim if succeeds { file_format.is_saved_file_of(result, model) }

  writing.save(path_to_replace(file), model) catch io.Error(error) {
    fail Refusal("can't save {error}")
  }
}

pub fn load(file: Str) -> Sculpture { load_from(path_of(file), file) }

fn load_from(path: Path, file: Str) -> Sculpture {
  claim never uses files except [files.read]

  // A saved sculpture reloads unchanged, unless its file can't be read.
  claim every contents: List<u8> {
    every model: Sculpture {
      if file_format.is_saved_file_of(contents, model)
          and io.holds(path.display(), contents)
          and every io.read(_, _) returned got { got == contents } {
        if succeeds { file_format.looks_the_same(result, model) } else { io.read failed _ }
      }
    }
  }

  if take loading.load(path) is some(model) { return model }
  decode(file, io.read(path) catch error { fail Refusal("can't load {error}") })
}

fn decode(file: Str, contents: [u8]) -> Sculpture {
  claim every model: Sculpture {
    if file_format.is_saved_file_of(contents, model) {
      succeeds and file_format.looks_the_same(result, model)
    }
  }

  if take loading.decode(contents) is some(model) { return model }
  saved.decode(contents) catch damage { fail Refusal("{file} is damaged: {damage.reason}") }
}

// Any bytes that aren't UTF-8 were read as U+FFFD, so a name with one may stand for many others.
fn path_to_replace(file: Str) -> Path {
  if file.contains("\u{fffd}") { fail Refusal("a file's name has to be UTF-8 text") }
  path_of(file)
}

fn path_of(file: Str) -> Path {
  here: Path = "."
  here.resolve_inside(file) catch _ { fail Refusal("{file} isn't inside the working folder") }
}
