import ./helpers { Edit, built, ring }
import ./kit { Axis }

fn front_view(struts: Str, screen: Screen) -> Text {
  draw(Scene.of(ring(struts), Axis.parse("b3")) else panic("it has balls"), screen)
}

test "an open square" {
  expect front_view("b2+1 b1+2 b1-1 b1-2", Screen { columns: 20, rows: 7 }) == """
            4⠒⠒⠒⠒⠒⠒⠒⠒3
            ⡇        ⡇
            ⡇        ⡇
            ⡇        ⡇
      1⣀⣀⣀⣀⣀X⣀⣀⣀⣀⣀⣀⣀⣀2

    """
}

test "color is used only if the screen has it, and is turned off again" {
  colored = front_view("b1+1 y1-1 y1-1 b1-1", Screen { has_color: true })
  expect colored.contains("\u{1b}[0;94m") and colored.contains("\u{1b}[0;33m")
  expect colored.lines().all(
    line => line.cut_last('\u{1b}').1 is none
      or line.cut_last('\u{1b}').1?.starts_with("[0m") == true
  )
  expect not front_view("b1+1 y1-1 y1-4", Screen {}).contains("\u{1b}")
}

test "any sculpture fits any screen" (steps: List<Edit>, columns: u8, rows: u8) {
  scene = Scene.of(built(steps), none) else return
  screen = Screen { columns: Int(columns) + 1, rows: Int(rows) + 1 }
  lines = draw(scene, screen).lines().map(line => line.char_count())
  expect 1 <= lines.size <= screen.rows and lines.all(width => width <= screen.columns)
}
