// The SVG picture that `draw` saves.
import markup
import ./kit { Color }
import ./projection { Dot, Line, Scene, Spot }

// These are in the sculpture's own units, in which the shortest blue strut is 2 long.
const ball_radius = 0.2
const strut_width = 0.13

const picture_pixels = 900.0
const background = (16, 20, 30)
const ball_paint = (240, 238, 230)

// How much of its color is left to something at the very back.
const faintest = 0.3

table paint(color: Color) -> (Int, Int, Int) {
  :blue   => (66, 140, 255)
  :yellow => (255, 208, 64)
  :red    => (240, 72, 72)
}

// Shapes are painted from the back to the front, and each gap is a dashed line over them all.
pub fn svg(scene: Scene) -> Text {
  var shapes = scene.dots.map(dot => (dot.at.z, ball(scene, dot)))
  for line in scene.lines {
    shapes.push((line.from.mix(line.tip, 0.5).z, strut(scene, line)))
  }

  shapes.sort_by(shape => shape.0)
  solids = shapes.map(shape => shape.1)
  gaps = scene.lines.filter_map(line => line.meant_for.map(end => gap(line.tip, end)))

  scale = picture_pixels / max(scene.size.x, scene.size.y)
  (width, height) = (number(scene.size.x), number(scene.size.y))
  picture: Html = """
    <svg xmlns="http://www.w3.org/2000/svg" width="{number(scene.size.x * scale)}" height="{number(scene.size.y * scale)}" viewBox="0 0 {width} {height}">
    <rect width="{width}" height="{height}" fill="{faded(background, 1.0)}"/>
    <g stroke-width="{strut_width}" stroke-linecap="round">{solids}</g>
    <g stroke="#ff4dff" stroke-width="0.05" fill="none">{gaps}</g>
    </svg>
    """
  "{picture.text()}\n"
}

fn ball(scene: Scene, dot: Dot) -> Html {
  fill = faded(ball_paint, scene.nearness(dot.at))
  """
    <circle cx="{number(dot.at.x)}" cy="{number(dot.at.y)}" r="{ball_radius}" fill="{fill}"><title>{dot.label}</title></circle>
    """
}

// It stops at the surface of each ball, so that it looks plugged in.
fn strut(scene: Scene, line: Line) -> Html {
  inset = ball_radius / (line.tip - line.from).length()
  ends = path(line.from.mix(line.tip, inset), line.tip.mix(line.from, inset))
  stroke = faded(paint(line.color), scene.nearness(line.from.mix(line.tip, 0.5)))
  "<path d='{ends}' stroke='{stroke}'/>"
}

fn gap(tip: Spot, end: Spot) -> Html {
  """
    <path d="{path(tip, end)}" stroke-dasharray="0.1"/><circle cx="{number(tip.x)}" cy="{number(tip.y)}" r="{ball_radius}"/>
    """
}

fn path(from: Spot, to: Spot) -> Text {
  "M{number(from.x)} {number(from.y)}L{number(to.x)} {number(to.y)}"
}

fn number(value: F64) -> Text { value.to_fixed(3) }

// What's far away fades into the background.
fn faded(color: (Int, Int, Int), nearness: F64) -> Text {
  strength = faintest + (1.0 - faintest) * nearness
  channels = [(color.0, background.0), (color.1, background.1), (color.2, background.2)].map(
    ((own, behind)) => {
      (F64(behind) + F64(own - behind) * strength).round().to_int_clamped(0, 255).hex(2)
    }
  )

  "#{channels.join("")}"
}
