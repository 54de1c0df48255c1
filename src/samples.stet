// The sample sculptures. Each is a script in samples/, whose first line is a comment that describes
// it.
import unicode

const files: [(Str, [u8])] = embed "../samples/"

pub fn script(name: Str) -> Text? {
  (_, contents) = try files.first_where(((file, _)) => file == "{name}.txt")
  contents.utf8_lossy()
}

pub fn catalog() -> Text {
  rows = files.map(((file, contents)) => {
    row: List<Text> = [
      file.trim_suffix(".txt"),
      contents.cut('\n').0.utf8_lossy().trim_prefix("# "),
    ]
    row
  })

  unicode.format_table(rows, [])
}
