// Draws a scene in a terminal, with Braille characters as blocks of 2 by 4 dots.
import ./kit { Color }
import ./projection { Line, Scene, Spot }

// Beyond these counts, labels and then the balls themselves would hide the struts.
const max_labeled_balls = 24
const max_marked_balls = 150

// A small sculpture isn't blown up past this many dots for each unit of length.
const max_scale = 16.0

// The bit for each dot of a Braille character, by row and then column.
const dot_bits: [[u32; 2]; 4] = [[0x01, 0x08], [0x02, 0x10], [0x04, 0x20], [0x40, 0x80]]
const blank_braille: u32 = 0x2800

pub type Extent = Int where it >= 1

pub data Screen { columns: Extent = 80, rows: Extent = 30, has_color: Bool = false }

// A symbol hides the dots, and the nearest strut gives them their color.
type Cell { dots: u32 = 0, symbol: Char? = none, style: Style = :plain, nearness: F64 = -1.0 }

type Style = plain | strut(Color, is_far: Bool) | alarm

type Canvas { rows: List<List<Cell>>, scale: F64 }

// Balls are shown by their labels or as o, and the tip of a strut that misses is an X.
pub fn draw(scene: Scene, screen: Screen) -> Text {
  fit = min(F64(2 * screen.columns - 1) / scene.size.x, F64(4 * screen.rows - 1) / scene.size.y)
  var canvas = Canvas {
    rows: List.filled(screen.rows, List.filled(screen.columns, Cell {})),
    scale: min(fit, max_scale),
  }

  for line in scene.lines { canvas.draw_line(scene, line) }
  if scene.dots.size <= max_marked_balls or scene.lines.is_empty() {
    for dot in scene.dots.sorted_by(dot => dot.at.z) {
      canvas.write(
        dot.at,
        if scene.dots.size <= max_labeled_balls { dot.label } else { "o" },
        :plain,
      )
    }
  }

  for line in scene.lines {
    if line.meant_for is not none { canvas.write(line.tip, "X", :alarm) }
  }

  var lines = canvas.rows.map(row => row_text(row, screen.has_color))
  while lines.last() == "" { _ = lines.pop() }
  lines[lines.find_where(line => line != "") else 0..].join("\n") + "\n"
}

// Returns the column and the row of the dot that a spot falls on.
fn Canvas.locate(self, spot: Spot) -> (Int, Int) {
  (
    (spot.x * @scale).round().to_int_clamped(0, 2 * @rows[0].size - 1),
    (spot.y * @scale).round().to_int_clamped(0, 4 * @rows.size - 1),
  )
}

fn Canvas.draw_line(edit self, scene: Scene, line: Line) {
  ((from_x, from_y), (tip_x, tip_y)) = (@locate(line.from), @locate(line.tip))
  steps = max(1, max((tip_x - from_x).abs(), (tip_y - from_y).abs()))
  nearness = scene.nearness(line.from.mix(line.tip, 0.5))
  for step in 0..=steps {
    x = from_x + (2 * (tip_x - from_x) * step + steps).floor_div(2 * steps)
    y = from_y + (2 * (tip_y - from_y) * step + steps).floor_div(2 * steps)
    edit cell = @rows[y / 4][x / 2]
    cell.dots |= dot_bits[y % 4][x % 2]
    if nearness > cell.nearness {
      cell.nearness = nearness
      cell.style = :strut(line.color, nearness < 0.45)
    }
  }
}

// Text that would run off the right edge is moved left.
fn Canvas.write(edit self, spot: Spot, text: Str, style: Style) {
  (x, y) = @locate(spot)
  edit row = @rows[y / 4]
  shown = text.bytes.first_items(row.size)
  start = min(x / 2, row.size - shown.size)
  for offset, byte in shown { row[start + offset] = Cell { symbol: Char(byte), style } }
}

fn row_text(row: [Cell], has_color: Bool) -> Text {
  last = row.find_last_where(cell => cell.dots != 0 or cell.symbol is not none) else return ""
  var text = "", style: Style = :plain
  for cell in row[..last + 1] {
    if has_color and cell.style != style {
      style = cell.style
      text.add(style.escape())
    }

    braille = Char.of(blank_braille | cell.dots) else panic("every pattern of dots is a character")
    text.push_char(cell.symbol else if cell.dots == 0 { ' ' } else { braille })
  }

  if style == :plain { text } else { text + Style.plain.escape() }
}

table Style.escape(self) -> Str {
  :plain                 => "\u{1b}[0m"
  :alarm                 => "\u{1b}[0;1;95m"
  :strut(:blue, false)   => "\u{1b}[0;94m"
  :strut(:blue, true)    => "\u{1b}[0;34m"
  :strut(:yellow, false) => "\u{1b}[0;93m"
  :strut(:yellow, true)  => "\u{1b}[0;33m"
  :strut(:red, false)    => "\u{1b}[0;91m"
  :strut(:red, true)     => "\u{1b}[0;31m"
}
