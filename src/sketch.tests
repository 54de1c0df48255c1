import system { FakeDisk }
import ./helpers { Edit, apply, built, piece, reply_to, ring, run, thicket }
import ./kit { Axis }
import ./projection { Line, Scene }
import ./points
import ./session { Session }
import ./space

with Fs, Disk, FileInfo, FileControl = FakeDisk.new()

// The plain version draws each line of a scene in turn.
type PlainCanvas { rows: List<List<Cell>>, scale: F64 }

fn plain_render(model: Sculpture, axis: Axis?, screen: Screen) -> Text? {
  scene = try Scene.of(model, axis)
  fit = min(F64(2 * screen.columns - 1) / scene.size.x, F64(4 * screen.rows - 1) / scene.size.y)
  var canvas = PlainCanvas {
    rows: List.filled(screen.rows, List.filled(screen.columns, Cell {})),
    scale: min(fit, max_scale),
  }

  for line in scene.lines { canvas.draw_line(scene, line) }
  if scene.dots.size <= max_marked_balls or scene.lines.is_empty() {
    for dot in scene.dots {
      if scene.dots.size > max_labeled_balls { canvas.write(dot.at, "o", :plain) }
    }
  } else {
    struts = model.struts()
    starts = Set.of(struts.map(strut => model.point(strut.from)))
    tips = Set.of(struts.map(strut => model.tip(strut)))
    for index, ball in model.balls() {
      if not starts.has(model.point(ball)) and not tips.has(model.point(ball)) {
        canvas.write(scene.dots[index].at, "o", :plain)
      }
    }
  }

  for line in scene.lines {
    if line.meant_for is not none { canvas.write(line.tip, "X", :alarm) }
  }

  listed = if scene.dots.size <= max_labeled_balls { canvas.add_labels(scene) } else { "" }
  text_of(canvas.rows.flatten(), screen) + listed
}

// Returns the line that lists the rest. These sculptures are small, so depths that differ by less
// than a billionth are the same.
fn PlainCanvas.add_labels(edit self, scene: Scene) -> Text {
  var order = List.filled_by(scene.dots.size, index => index), shown = Set<Int>()
  order.sort_with((a, b) => {
    lead = scene.dots[a].at.z - scene.dots[b].at.z
    if lead.abs() < 1e-9 { a > b } else { lead > 0.0 }
  })

  for index in order {
    dot = scene.dots[index]
    ((x, y), width) = (@locate(dot.at), @rows[0].size)
    start = min(x / 2, width - dot.label.size)
    var has_room = dot.label.size <= width
    for column, cell in @rows[y / 4] {
      if cell.symbol is not none and start - 1 <= column <= start + dot.label.size {
        has_room = false
      }
    }

    if has_room {
      @write(dot.at, dot.label, :plain)
      shown.add(index)
    }
  }

  var listed = ""
  for index, dot in scene.dots {
    if not shown.has(index) { listed.add(" {dot.label}") }
  }

  if listed.is_empty() { "" } else { "Not labeled:{listed}\n" }
}

// Returns the column and the row of the dot that a spot falls on.
fn PlainCanvas.locate(self, spot: Spot) -> (Int, Int) {
  (
    (spot.x * @scale).round().to_int_clamped(0, 2 * @rows[0].size - 1),
    (spot.y * @scale).round().to_int_clamped(0, 4 * @rows.size - 1),
  )
}

fn PlainCanvas.draw_line(edit self, scene: Scene, line: Line) {
  ((from_x, from_y), (tip_x, tip_y)) = (@locate(line.from), @locate(line.tip))
  steps = max(1, max((tip_x - from_x).abs(), (tip_y - from_y).abs()))
  nearness = scene.nearness(line.from.mix(line.tip, 0.5))
  for step in 0..=steps {
    x = from_x + (2 * (tip_x - from_x) * step + steps).floor_div(2 * steps)
    y = from_y + (2 * (tip_y - from_y) * step + steps).floor_div(2 * steps)
    edit cell = @rows[y / 4][x / 2]
    cell.dots |= dot_bits[y % 4][x % 2]
    if nearness > cell.nearness {
      cell.nearness = nearness
      cell.style = :strut(line.color, nearness < 0.45)
    }
  }
}

// Text that would run off the right edge is moved left.
fn PlainCanvas.write(edit self, spot: Spot, text: Str, style: Style) {
  (x, y) = @locate(spot)
  edit row = @rows[y / 4]
  start = min(x / 2, row.size - text.size)
  for offset, byte in text.bytes { row[start + offset] = Cell { symbol: Char(byte), style } }
}

fn picture(model: Sculpture, axis: Axis?, screen: Screen) -> Text? {
  render(model, try Viewport.of(model, axis), screen)
}

fn front_view(struts: Str, screen: Screen) -> Text {
  picture(ring(struts), Axis.parse("b3"), screen) else panic("it has balls")
}

test "an open square is shown with its labels and an X at the gap" {
  expect front_view("b2+1 b1+2 b1-1 b1-2", Screen { columns: 20, rows: 7 }) == """
            4⠒⠒⠒⠒⠒⠒⠒⠒3
            ⡇        ⡇
            ⡇        ⡇
            ⡇        ⡇
      1⣀⣀⣀⣀⣀X⣀⣀⣀⣀⣀⣀⣀⣀2

    """
}

test "color is used only if the screen has it, and is turned off again" {
  colored = front_view("b1+1 y1-1 y1-1 b1-1", Screen { has_color: true })
  expect colored.contains("\u{1b}[0;94m") and colored.contains("\u{1b}[0;33m")
  expect colored.lines().all(
    line => line.cut_last('\u{1b}').1 is none
      or line.cut_last('\u{1b}').1?.starts_with("[0m") == true
  )
  expect not front_view("b1+1 y1-1 y1-4", Screen {}).contains("\u{1b}")
}

test "any sculpture fits any screen" (steps: List<Edit>, columns: u8, rows: u8) {
  screen = Screen { columns: Int(columns) + 1, rows: Int(rows) + 1 }
  text = picture(built(steps), none, screen) else return
  lines = split_view(text).0.map(line => line.char_count())
  expect 1 <= lines.size <= screen.rows and lines.all(width => width <= screen.columns)
}

// Returns the lines of the picture itself, and the labels that are listed under it.
fn split_view(text: Str) -> (List<Text>, List<Text>) {
  (drawn, listed) = text.cut_text("Not labeled: ")
  (drawn.lines().map(line => copy line), (listed else "").words().map(word => copy word))
}

// Reads the picture as a builder would. No ball here has an X in its name.
fn expect_whole_labels(model: Sculpture, axis: Axis?, screen: Screen) {
  (lines, listed) = split_view(picture(model, axis, screen) else return)
  spaced: List<u8> = lines.join(" ").bytes.map(byte => if byte < 128 { byte } else { ' ' })
  shown =
    spaced.utf8_lossy().words().map(word => copy word).filter(word => word.trim_chars("X") != "")
  labels = model.balls().map(ball => model.label(ball))
  expect (shown + listed).sorted() == labels.sorted()
  expect listed == labels.filter(label => not shown.has(label))
}

test "each ball's label is either shown whole or listed, and no other is" (
  steps: List<Edit>,
  axis: kit.AxisIndex?,
  columns: u8,
  rows: u8,
) {
  screen = Screen { columns: Int(columns) % 90 + 1, rows: Int(rows) % 30 + 1 }
  model = built(steps.first_items(max_labeled_balls - 1))
  expect_whole_labels(model, axis.map(index => kit.axes[index]), screen)
}

fn sample(name: Str) -> Sculpture {
  var toy = Session.new()
  run(edit toy, "sample {name}")
  toy.model()
}

test "each label is shown whole or listed, in every view of the samples" {
  model = sample(each("dodecahedron", "pentagram", "spire"))
  for index in 0..=kit.axis_count { expect_whole_labels(model, kit.axes.get(index), Screen {}) }
}

test "a view is the same as the plain version's" (
  steps: List<Edit>,
  axis: kit.AxisIndex?,
  columns: u8,
  rows: u8,
  has_color: Bool,
) {
  (model, along) = (built(steps), axis.map(index => kit.axes[index]))
  screen = Screen { columns: Int(columns) + 1, rows: Int(rows) + 1, has_color }
  expect picture(model, along, screen) == plain_render(model, along, screen)
}

// Many of their balls are equally near, though rounding gives them different depths.
test "a sample's view is the plain version's, even on a screen where labels compete" {
  model = sample(each("dodecahedron", "pentagram", "spire"))
  screen = each(Screen {}, Screen { columns: 9, rows: 3 })
  for index in 0..=kit.axis_count {
    axis = kit.axes.get(index)
    expect picture(model, axis, screen) == plain_render(model, axis, screen)
  }
}

test "a view that's too large to show every ball is the plain version's" (
  steps: List<Edit>,
  later_steps: List<Edit>,
  axis: kit.AxisIndex?,
  has_color: Bool,
) {
  var model = built(steps.first_items(6))
  _ = model.place_ball(space.origin)
  model.repeat_along(piece("b1+1").vector(), 12)
  model.repeat_along(piece("y2+3").vector(), 12)
  for step in later_steps.first_items(12) { apply(edit model, step) }
  expect model.ball_count() > max_marked_balls

  (along, screen) = (axis.map(index => kit.axes[index]), Screen { has_color })
  expect picture(model, along, screen) == plain_render(model, along, screen)
}

test "a view that's shared between jobs is the plain version's" {
  set_time_limit(120s)
  var model = thicket(1, false)
  model.add_strut(Strut { from: 9, to: 1, piece: piece("r4+1") })
  model.repeat_along(piece("b3+1").vector(), 8)
  model.repeat_along(piece("b4+2").vector(), 7)
  screen = Screen { has_color: true }
  expect model.ball_count() > points.job_size
  expect picture(model, none, screen) == plain_render(model, none, screen)
}

test "a picture needs something to show" {
  expect reply_to(each("view", "draw empty r1")) == "refused: there's nothing to see yet"
  expect reply_to("ball 0 0 0 as hub; view y1").trim() == "hub"
  expect reply_to("ball 0 0 0; draw dot") == "Drew 1 ball and 0 struts in dot.svg.\n"
  expect Fs.files.get("dot.svg")?.starts_with("<svg ") == true
}

test "a large sculpture's picture shows its loose balls, and one that's only aimed at" {
  row = "ball 0 0 0; strut 1 b1+1; repeat along b1+1 159"
  loose = "ball 100 40 0 as far; ball 250 20 0 as aim; strut 101 b4+2 to aim"
  expect reply_to("{row}; {loose}; view b3").lines()
    == ["o".pad_start(26), "", "o".pad_start(63), "", "X".pad_start(50), "⠉".repeat(80)]
  expect reply_to("sample hyperdodecahedron; ball 40 0 0; view b3").count("o") == 1
}

test "a label that another would cover is left out, and listed" {
  expect reply_to("sample spire; view r1") == """
                                                ⣀⡠⠤⠒⡺X
                                         ⢀⣀⡤⠴⠒⠊⠉  ⢀peak
                                   ⢀⣀⠤⠔⠒⠉⠁       ⡠⠋  ⡇
                             ⢀⣀⠤⢴15⠁           ⢀⠜⠁   ⡇
                       ⣀⡠⠤⠒⠚⠉⠁ ⡔⠁  ⠑⠢⡀        ⡠⠊     ⡇
                    knee     ⢠⠊      ⠈⠑⠤⡀   ⢀⡔⠁      ⡇
                  ⢠⠊ ⠈⢢     ⡔⠁          ⠈⠒⢄4⠊        ⡇
                 ⡰⠁    ⠱⡀ ⢀⠎             ⢀⡴⠉⠢⢄       ⡇
               ⢀⠎       ⠈⣶⠁             ⢠⠎    ⠑⠢⣀    ⡇
              ⡠⠃       ⢀⠎ ⠣⡀           ⡴⠃        ⠑⠤⡀ ⡇
            ⢀⠜        ⡰⠁   ⠘⢄        ⢀⠞            ⠈⢒13
           ⡠⠊       14      ⠈⠢⡀     3⠋             ⡠⠊⡇
          ⡔⠁  ⢀⣀⠤⠔⠊⠉⢸⠑⠢⡀      ⠑⡄  ⢀⡜⠁             ⡔⠁ ⡇
        ⢠⣊⡠⠔⠒⠉⠁     ⢸  ⠈⠑⢄⡀    ⠈⢢⣠⠋             ⢠⠊   ⡇
        foot        ⢸     ⠈⠢⢄  ⢀⡼9⠒⠢⠤⣀⡀        ⡰⠁    ⡇
         ⠈⢆         ⢸        ⠑⣢⡎      ⠈⠉⠒⠢⠤⣀⣀⢀⠎      ⡇
           ⠱⡀       ⢸       ⢀⡴⠁⠈⠑⢄⡀         ⡠⠋⠑⠒⠤⢄⣀  ⡇
            ⠈⢆      ⢸      ⢠2     ⠈⠢⢄     ⢀⠜       ⠉⢱11
              ⠱⡀    ⢸     ⡴⠃         ⠑⠢⡀ ⡠⠊        ⡔⠁
               ⠘⢄   ⢸   ⢀⠞           ⣀⡠⠬12       ⢠⠊
                 ⠣⡀ ⢸  ⡰⠃      ⣀⡠⠤⠒⠊⠉   ⢸       ⡔⠁
                  ⠘⢄⢸⢀⠜ ⢀⣀⠤⠔⠒⠉⠉         ⢸     ⢀⠎
                    8⢗⣒⠉⠁               ⢸    ⡰⠁
                       ⠉⠑⠒⠤⢄⣀           ⢸  ⢀⠎
                             ⠉⠑⠒⠢⠤⣀⡀    ⢸ ⡰⠁
                                   ⠈⠉⠒⠢⠤10
    Not labeled: hub

    """
}

test "of two labels that would touch, the nearer ball's is shown and the other is listed" {
  names = "ball 0 0 0 as background; ball 0 0 2 as front; ball -1+phi 0 -2 as touch"
  expect reply_to("{names}; ball 1 0 -4 as q; ball 4 0 0 as p; ball 4 0 -6; view b3")
    == "    front   q                       p\nNot labeled: background touch 6\n"
}

test "a label may be as wide as the screen, and no wider" {
  name = "w".repeat(80)
  expect reply_to("ball 0 0 0 as {name}; view") == "{name}\n"
  expect reply_to("ball 0 0 0 as {name}w; ball 0 0 -2; view b3") == "    2\nNot labeled: {name}w\n"
}

// Each pair is at the same depth, or all but, and falls on one cell.
test "the nearer ball is told exactly, and in a tie the higher number is shown" {
  (balls, axis, left_out) = each(
    ("ball 0 0 0; ball 13-8phi 0 0", "b3", 1),
    ("ball 0 0 0; ball -221+136phi 208-128phi 0; ball 0 -999 0", "", 1),
    ("ball 0 0 -9; ball 0 0 591286729879-365435296162phi; ball 0 0 0; remove 1", "b3", 2),
    ("ball 0 0 -9; ball 0 0 -591286729879+365435296162phi; ball 0 0 0; remove 1", "b3", 3),
  )
  expect reply_to("{balls}; view {axis}").ends_with("\nNot labeled: {left_out}\n")
}
