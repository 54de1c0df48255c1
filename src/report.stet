// Descriptions of a sculpture and of the kit.
import unicode
import ./kit { Color, Piece }
import ./sculpture { Sculpture, Strut }
import ./space { Vector }

pub fn totals(model: Sculpture) -> Text {
  balls = model.ball_count().with_noun("ball", "balls")
  "{balls} and {model.strut_count().with_noun("strut", "struts")}"
}

pub fn strut_text(model: Sculpture, strut: Strut) -> Text {
  "{strut.piece} from {model.label(strut.from)} to {model.label(strut.to)}"
}

// An exact vector, with its length to three figures, however small that is.
pub fn offset_text(offset: Vector) -> Text {
  distance = offset.to_floats().length()
  var places = 2, scaled = distance
  while 0.0 < scaled < 1.0 {
    places += 1
    scaled *= 10.0
  }

  "{offset}, about {distance.to_fixed(places)}"
}

pub fn listing(model: Sculpture) -> Text {
  var text = ""
  for ball in model.balls() {
    name = if model.name(ball) is some(given) { " ({given})" } else { "" }
    text.add("ball {ball}{name} at {model.point(ball)}\n")
  }

  for strut in model.struts() {
    note = if model.is_seated(strut) { "" } else { " (misses)" }
    text.add("strut {strut_text(model, strut)}{note}\n")
  }

  text + "{totals(model)}.\n"
}

// The totals, and how many struts there are of each kind that's used.
pub fn tally(model: Sculpture) -> Text {
  var by_piece = [0; kit.piece_count]
  model.frame.each_link((from, to) => by_piece[model.frame.piece_between(from, to)] += 1)
  for strut in model.misses { by_piece[strut.piece.index()] += 1 }

  var text = "{totals(model)}.\n"
  for kind in kit.kinds {
    count = kit.pieces.filter(piece => piece.kind() == kind).sum(piece => by_piece[piece.index()])
    if count > 0 { text.add("  {kind} {count.with_commas()}\n") }
  }

  text
}

pub fn kit_guide() -> Text {
  var text = """
    A strut is written as its color, size, direction and axis. So r2+3 is the red strut of size 2
    along the axis r3, and r2-3 points the other way. Each axis is shown with its strut of size 1,
    and each size up to {kit.size_count} is phi times the one before.

    """
  for color in Color.all {
    var lengths = kit.pieces.filter(piece => piece.color() == color).map(length)
    lengths.dedup()
    text.add("\n{color.name}, on the {color.fold}-fold axes, in lengths {lengths.join(", ")}\n")
    cells = kit.axes
      .filter(axis => axis.color == color)
      .map(axis => "  {"{axis}".pad_end(3)} {axis.unit}")
    text.add(unicode.format_table(cells.chunks(3).map(row => copy row), []))
  }

  text
}

fn length(piece: Piece) -> Text { piece.vector().to_floats().length().to_fixed(3) }
