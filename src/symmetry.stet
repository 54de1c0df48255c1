// The 120 symmetries of an icosahedron, and repeating a sculpture by them.
import ./golden { Golden }
import ./kit { Axis, Piece }
import ./sculpture { Ball, Sculpture, Strut, max_size }
import ./space { Overflow, Point, Vector }

// Where a symmetry takes (2, 0, 0), (0, 2, 0) and (0, 0, 2). It would take unit vectors to halves.
pub data Symmetry { x: Vector, y: Vector, z: Vector }

pub type Group =
  | icosahedral   // All 60 rotations.
  | full          // Those and their mirror images.
  | around(Axis)  // The 2, 3 or 5 turns about one axis.
  | mirror(BlueAxis)
  | inversion

// An icosahedron's mirrors are the planes at right angles to its blue axes.
pub type BlueAxis = Axis where it.color == :blue

// A ball whose image has a half in it, and so has no exact coordinates.
pub data OffLattice { ball: Ball }

const two = Golden(2, 0)

const identity = Symmetry {
  x: Vector(two, golden.zero, golden.zero),
  y: Vector(golden.zero, two, golden.zero),
  z: Vector(golden.zero, golden.zero, two),
}

const all_symmetries: List<Symmetry> = generate()

// Returns none if the image would have halves. That can't happen to a sum of kit struts.
pub fn Symmetry.apply(self, vector: Vector) -> Vector? {
  @x.scaled(vector.x).plus(@y.scaled(vector.y)).plus(@z.scaled(vector.z)).halved()
}

fn Symmetry.apply_to_piece(self, piece: Piece) -> Piece {
  image = @apply(piece.vector()) else panic("a strut's image is exact")
  Piece.spanning(image) else panic("a strut's image is in the kit")
}

fn Symmetry.is_rotation(self) -> Bool { @x.cross(@y).dot(@z).sign() > 0 }

// Returns this symmetry followed by a reflection.
fn Symmetry.reflected(self, axis: Axis) -> Symmetry {
  Symmetry { x: reflect(@x, axis), y: reflect(@y, axis), z: reflect(@z, axis) }
}

// A blue unit's length is 2, so the usual 2 (v . u) / (u . u) is half of v . u.
fn reflect(strut: Vector, axis: Axis) -> Vector {
  strut.minus(axis.unit.scaled(strut.dot(axis.unit)).halved() else panic("it's a strut's image"))
}

// Every symmetry is a series of reflections.
fn generate() -> List<Symmetry> {
  var found: List<Symmetry> = [identity], done = 0
  while done < found.size {
    for axis in kit.axes {
      if axis.color == :blue { found.push_unique(found[done].reflected(axis)) }
    }

    done += 1
  }

  found
}

pub fn Group.symmetries(self) -> List<Symmetry> {
  match self {
    :icosahedral => all_symmetries.filter(motion => motion.is_rotation())
    :full => all_symmetries
    :around(axis) =>
      all_symmetries.filter(motion => motion.is_rotation() and motion.apply(axis.unit) == axis.unit)
    :mirror(axis) => [identity, identity.reflected(axis)]
    :inversion => [
      identity,
      Symmetry { x: identity.x.negated(), y: identity.y.negated(), z: identity.z.negated() },
    ]
  }
}

// Adds the sculpture's image under each of the group's symmetries. It stops as soon as that's too
// large.
pub fn repeat(edit model: Sculpture, group: Group, center: Point, allowed: Size = max_size) {
  claim model.goes_on_from(old model)

  // A list of all the struts would take several times the memory that the sculpture does.
  (seated, misses) = (copy model.frame.links, model.misses.keys())
  end = model.frame.sites.end()
  var used = Set<Piece>()
  model.frame.each_link((from, to) => { used.add(model.frame.strut(from, to).piece) })
  for strut in misses { used.add(strut.piece) }

  var images = List.filled(end, 0), turned = copy kit.pieces
  for motion in group.symmetries() {
    for ball in 1..end {
      if not model.has_ball(ball) { continue }
      offset = motion.apply(model.point(ball).minus(center)) else fail OffLattice { ball }
      images[ball] = model.place_ball(center.plus(offset).to_point())
      model.check_size(allowed)
    }

    for piece in used { turned[piece.index()] = motion.apply_to_piece(piece) }
    for from in 1..end {
      for to in seated.row(from) {
        add_image(edit model, model.frame.strut(from, Int(to)), images, turned, allowed)
      }
    }

    for strut in misses { add_image(edit model, strut, images, turned, allowed) }
  }
}

inline fn add_image(
  edit model: Sculpture,
  strut: Strut,
  images: [Int],
  turned: [Piece],
  allowed: Size,
) {
  piece = turned[strut.piece.index()]
  model.add_strut(Strut { from: images[strut.from], to: images[strut.to], piece })
  model.check_size(allowed)
}

// Adds copies of the sculpture in a row, each one strut's length on from the last.
pub fn repeat_along(edit model: Sculpture, step: Piece, copies: Int, allowed: Size = max_size) {
  if model.ball_count() == 0 { return }

  // If the last copy fits, so do those before it.
  if copies > 2 * space.max_part { fail Overflow {} }
  shift = step.vector().scaled(Golden(copies, 0))
  model.frame.sites.each(ball => { _ = model.point(ball).plus(shift).to_point() })
  model.check_row_size(step.vector(), copies, allowed)
  model.repeat_along(step.vector(), copies)
}
