// The picture that `view` shows in a terminal, with Braille characters as blocks of 2 by 4 dots.
import parallel
import ./kit { Color }
import ./projection { Spot, Viewport }
import ./sculpture { Ball, Sculpture, Strut }
import ./points
import ./sites { Sites }
import ./space { Vector }

// Beyond these counts, labels and then the balls themselves would hide the struts.
const max_labeled_balls = 24
const max_marked_balls = 150

// A small sculpture isn't blown up past this many dots for each unit of length.
const max_scale = 16.0

// The struts are shared between this many jobs at most, each with a screen of its own.
const max_layers = 8

// The struts of this many balls are listed at a time.
const balls_per_batch = 1024

// The bit for each dot of a Braille character, by row and then column.
const dot_bits: [[u32; 2]; 4] = [[0x01, 0x08], [0x02, 0x10], [0x04, 0x20], [0x40, 0x80]]
const blank_braille: u32 = 0x2800

pub type CellCount = Int where it >= 1

pub data Screen { columns: CellCount = 80, rows: CellCount = 30, has_color: Bool = false }

// A symbol hides the dots, and the nearest strut gives them their color.
type Cell { dots: u32 = 0, symbol: Char? = none, style: Style = :plain, nearness: F64 = -1.0 }

type Style = plain | strut(Color, is_far: Bool) | alarm

type Canvas { view: Viewport, screen: Screen, scale: F64 }

data Dot { x: u32, y: u32 }

// The struts that some balls hold. `cells` has only their styles, and is empty without color.
type Layer { is_lit: List<Bool>, cells: List<Cell> }

// Balls are shown by their labels or as o, and the tip of a strut that misses is an X. A large
// sculpture shows only its loose balls, since the struts show where the others are. Any labels that
// there's no room for are listed in a line under the picture.
pub fn render(model: Sculpture, view: Viewport, screen: Screen) -> Text {
  fit = min(F64(2 * screen.columns - 1) / view.size.x, F64(4 * screen.rows - 1) / view.size.y)
  canvas = Canvas { view, screen, scale: min(fit, max_scale) }
  misses = model.sorted_misses()
  var cells = canvas.draw_struts(model, misses)
  is_labeled = model.ball_count() <= max_labeled_balls
  if not is_labeled {
    marked = if model.ball_count() <= max_marked_balls { model.balls() } else { loose_balls(model) }
    for ball in marked { canvas.mark(edit cells, model.point(ball), 'o', :plain) }
  }

  for strut in misses { canvas.mark(edit cells, model.tip(strut), 'X', :alarm) }

  left_out = if is_labeled { canvas.label_balls(edit cells, model) } else { List<Ball>() }
  picture = text_of(cells, screen)
  if left_out.is_empty() { return picture }
  picture + "Not labeled: {left_out.map(ball => model.label(ball)).join(" ")}\n"
}

// The balls that no strut starts from or lands in.
fn loose_balls(model: Sculpture) -> List<Ball> {
  var is_held = List.filled(model.frame.sites.end(), false), loose = List<Ball>()
  model.frame.each_link((from, to) => { (is_held[from], is_held[to]) = (true, true) })
  for strut in model.misses { is_held[strut.from] = true }
  model.frame.sites.each(ball => {
    if not is_held[ball] { loose.push(ball) }
  })

  loose
}

fn text_of(cells: [Cell], screen: Screen) -> Text {
  var lines = cells.chunks(screen.columns).map(row => row_text(row, screen.has_color))
  while lines.last() == "" { _ = lines.pop() }
  lines[lines.find_where(line => line != "") else 0..].join("\n") + "\n"
}

inline fn Canvas.locate(self, spot: Spot) -> Dot { @dot_at(spot.x, spot.y) }

inline fn Canvas.dot_at(self, x: F64, y: F64) -> Dot {
  Dot {
    x: u32((x * @scale).round().to_int_clamped(0, 2 * @screen.columns - 1)),
    y: u32((y * @scale).round().to_int_clamped(0, 4 * @screen.rows - 1)),
  }
}

simd fn Canvas.locate_balls(self, balls: Sites, first: Size, edit dots: [Dot]) {
  for start in 0..dots.size by projection.batch_size {
    spots = @view.spots(balls, first + start)
    for k, edit dot in dots[start..].first_items(projection.batch_size) {
      dot = @dot_at(spots[0][k], spots[1][k])
    }
  }
}

inline fn Canvas.cell_index(self, x: Int, y: Int) -> Int { (y >> 2) * @screen.columns + (x >> 1) }

// Returns the screen's cells, row by row.
fn Canvas.draw_struts(self, model: Sculpture, misses: [Strut]) -> List<Cell> {
  balls = model.frame.sites
  var dots = List.filled(balls.end(), Dot { x: 0, y: 0 })
  dots.parallel_chunks(
    points.job_size,
    (first, edit part) => @locate_balls(balls, first, edit part),
  )

  jobs = min(balls.end().ceil_div(points.job_size), max_layers)
  layers = parallel.filled_by(jobs, job => {
    (first, end) = (1 + (balls.end() - 1) * job / jobs, 1 + (balls.end() - 1) * (job + 1) / jobs)
    @draw_layer(model, misses, dots, first, end)
  })

  var cells = List.filled(@screen.columns * @screen.rows, Cell {})
  for layer in layers {
    for y in 0..4 * @screen.rows {
      for x, is_lit in layer.is_lit.chunk(y, 2 * @screen.columns) {
        cells[@cell_index(x, y)].dots |= if is_lit { dot_bits[y & 3][x & 1] } else { 0 }
      }
    }

    for index, cell in layer.cells { cells[index].tint(cell.style, cell.nearness) }
  }

  cells
}

fn Canvas.draw_layer(
  self,
  model: Sculpture,
  misses: [Strut],
  dots: [Dot],
  first: Int,
  end: Int,
) -> Layer {
  width = 2 * @screen.columns
  var is_lit = List.filled(width * 4 * @screen.rows, false), cells = List<Cell>()
  for from in first..end {
    for to in model.frame.links.row(from) {
      each_dot(dots[from], dots[to], (x, y) => { is_lit[y * width + x] = true })
    }
  }

  for strut in misses {
    if not (first <= strut.from < end) { continue }
    each_dot(dots[strut.from], @locate(@view.spot(model.tip(strut))), (x, y) => {
      is_lit[y * width + x] = true
    })
  }

  if @screen.has_color {
    cells.grow_to(@screen.columns * @screen.rows, Cell {})
    for holder in first..end by balls_per_batch {
      for strut in model.struts_from(holder, min(holder + balls_per_batch, end), misses) {
        start = model.frame.sites.point(strut.from)
        tip = @view.spot(start.plus(strut.piece.vector()))
        nearness = @view.spot(start).mix(tip, 0.5).z / @view.size.z
        style: Style = :strut(strut.piece.color(), nearness < 0.45)
        each_dot(
          dots[strut.from],
          @locate(tip),
          (x, y) => cells[@cell_index(x, y)].tint(style, nearness),
        )
      }
    }
  }

  Layer { is_lit, cells }
}

// Of struts that are equally near, the first keeps its color.
inline fn Cell.tint(edit self, style: Style, nearness: F64) {
  if nearness > @nearness { (@style, @nearness) = (style, nearness) }
}

// Visits the dots on a line, each of which is the nearest to the true one. Some are visited twice.
inline fn each_dot(from: Dot, tip: Dot, visit: fn(Int, Int)) {
  (run, rise) = (Int(tip.x) - from.x, Int(tip.y) - from.y)
  steps = max(run.abs(), rise.abs())
  visit(from.x, from.y)
  visit(tip.x, tip.y)

  // In a large sculpture, few lines have any others than the middle one.
  if steps <= 2 {
    lean = Int(steps == 2)
    return visit(from.x + ((run + 1) >> 1) * lean, from.y + ((rise + 1) >> 1) * lean)
  }

  // Each remainder is that of a division by twice the steps, which rounds to the nearest dot.
  var x = Int(from.x), y = Int(from.y), x_remainder = steps, y_remainder = steps
  for _ in 1..steps {
    advance(edit x, edit x_remainder, run, steps)
    advance(edit y, edit y_remainder, rise, steps)
    visit(x, y)
  }
}

inline fn advance(edit coordinate: Int, edit remainder: Int, distance: Int, steps: Int) {
  remainder += 2 * distance
  carry = Int(remainder >= 2 * steps) - Int(remainder < 0)
  coordinate += carry
  remainder -= carry * 2 * steps
}

fn Canvas.mark(self, edit cells: [Cell], position: Vector, symbol: Char, style: Style) {
  dot = @locate(@view.spot(position))
  cells[@cell_index(dot.x, dot.y)] = Cell { symbol, style }
}

// Labels the nearest balls first, and in a tie the higher number. Returns those that there's no
// room for, in order.
fn Canvas.label_balls(self, edit cells: [Cell], model: Sculpture) -> List<Ball> {
  var left_out = List<Ball>()
  for ball in reverse model.balls().sorted_by(ball => (@view.rank(model.point(ball)), ball)) {
    if not @write_label(edit cells, model.point(ball), model.label(ball)) { left_out.push(ball) }
  }

  left_out.sorted()
}

// A label that would run off the right edge is moved left. If it's wider than the screen, or would
// cover or touch a symbol in its row, this writes nothing and returns false.
fn Canvas.write_label(self, edit cells: [Cell], position: Vector, label: Str) -> Bool {
  dot = @locate(@view.spot(position))
  edit row = cells.chunk(dot.y / 4, @screen.columns)
  if label.size > row.size { return false }
  start = min(Int(dot.x) / 2, row.size - label.size)
  around = row[max(start - 1, 0)..min(start + label.size + 1, row.size)]
  if around.any(cell => cell.symbol is not none) { return false }
  for offset, byte in label.bytes { row[start + offset] = Cell { symbol: Char(byte) } }
  true
}

fn row_text(row: [Cell], has_color: Bool) -> Text {
  last = row.find_last_where(cell => cell.dots != 0 or cell.symbol is not none) else return ""
  var text = "", style: Style = :plain
  for cell in row[..last + 1] {
    if has_color and cell.style != style {
      style = cell.style
      text.add(style.escape())
    }

    braille = Char.of(blank_braille | cell.dots) else panic("every pattern of dots is a character")
    text.push_char(cell.symbol else if cell.dots == 0 { ' ' } else { braille })
  }

  if style == :plain { text } else { text + Style.plain.escape() }
}

table Style.escape(self) -> Str {
  :plain                 => "\u{1b}[0m"
  :alarm                 => "\u{1b}[0;1;95m"
  :strut(:blue, false)   => "\u{1b}[0;94m"
  :strut(:blue, true)    => "\u{1b}[0;34m"
  :strut(:yellow, false) => "\u{1b}[0;93m"
  :strut(:yellow, true)  => "\u{1b}[0;33m"
  :strut(:red, false)    => "\u{1b}[0;91m"
  :strut(:red, true)     => "\u{1b}[0;31m"
}
