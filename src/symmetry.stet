// The 120 symmetries of an icosahedron, and repeating a sculpture by them.
import ./golden { Golden }
import ./kit { Axis, Piece }
import ./sculpture { Ball, Sculpture, Strut }
import ./sites { Sites }
import ./space { Overflow, Point, Vector }

// Where a symmetry takes (2, 0, 0), (0, 2, 0) and (0, 0, 2). It would take unit vectors to halves.
pub data Symmetry { x: Vector, y: Vector, z: Vector }

pub type Group =
  | icosahedral   // All 60 rotations.
  | full          // Those and their mirror images.
  | around(Axis)  // The 2, 3 or 5 turns about one axis.
  | mirror(BlueAxis)
  | inversion

// An icosahedron's mirrors are the planes at right angles to its blue axes.
pub type BlueAxis = Axis where it.color == :blue

// A ball whose image has a half in it, and so has no exact coordinates.
pub data OffLattice { ball: Ball }

const two = Golden(2, 0)

const identity = Symmetry {
  x: Vector(two, golden.zero, golden.zero),
  y: Vector(golden.zero, two, golden.zero),
  z: Vector(golden.zero, golden.zero, two),
}

const all_symmetries: List<Symmetry> = generate()

// Returns none if the image would have halves. That can't happen to a sum of kit struts.
pub fn Symmetry.apply(self, vector: Vector) -> Vector? {
  @x.scaled(vector.x).plus(@y.scaled(vector.y)).plus(@z.scaled(vector.z)).halved()
}

fn Symmetry.apply_to_piece(self, piece: Piece) -> Piece {
  image = @apply(piece.vector()) else panic("a strut's image is exact")
  Piece.spanning(image) else panic("a strut's image is in the kit")
}

fn Symmetry.is_rotation(self) -> Bool { @x.cross(@y).dot(@z).sign() > 0 }

// Returns this symmetry followed by a reflection.
fn Symmetry.reflected(self, axis: Axis) -> Symmetry {
  Symmetry { x: reflect(@x, axis), y: reflect(@y, axis), z: reflect(@z, axis) }
}

// A blue unit's length is 2, so the usual 2 (v . u) / (u . u) is half of v . u.
fn reflect(strut: Vector, axis: Axis) -> Vector {
  strut.minus(axis.unit.scaled(strut.dot(axis.unit)).halved() else panic("it's a strut's image"))
}

// Every symmetry is a series of reflections.
fn generate() -> List<Symmetry> {
  var found: List<Symmetry> = [identity], done = 0
  while done < found.size {
    for axis in kit.axes {
      if axis.color == :blue { found.push_unique(found[done].reflected(axis)) }
    }

    done += 1
  }

  found
}

pub fn Group.symmetries(self) -> List<Symmetry> {
  match self {
    :icosahedral => all_symmetries.filter(motion => motion.is_rotation())
    :full => all_symmetries
    :around(axis) =>
      all_symmetries.filter(motion => motion.is_rotation() and motion.apply(axis.unit) == axis.unit)
    :mirror(axis) => [identity, identity.reflected(axis)]
    :inversion => [
      identity,
      Symmetry { x: identity.x.negated(), y: identity.y.negated(), z: identity.z.negated() },
    ]
  }
}

// Adds the sculpture's image under each of the group's symmetries.
pub fn repeat(edit model: Sculpture, group: Group, center: Point) {
  original = Original(model)
  for motion in group.symmetries() {
    original.add_copy(
      edit model,
      ball => center.plus(motion.apply(original.point(ball).minus(center))
        else fail OffLattice { ball }),
      kit.pieces.map(piece => motion.apply_to_piece(piece)),
    )
  }
}

// Adds copies of the sculpture in a row, each one strut's length on from the last.
pub fn repeat_along(edit model: Sculpture, step: Piece, copies: Int) {
  original = Original(model)
  if original.balls.is_empty() { return }

  // An overflow is reported now, and not after the copies that fit have filled the memory.
  if copies > 2 * space.max_part { fail Overflow {} }
  for ball in original.balls {
    _ = original.point(ball).plus(step.vector().scaled(Golden(copies, 0))).to_point()
  }

  for count in 1..=copies {
    shift = step.vector().scaled(Golden(count, 0))
    original.add_copy(edit model, ball => original.point(ball).plus(shift), kit.pieces)
  }
}

// What was there before any copies were added.
type Original { sites: Sites, balls: List<Ball>, struts: List<Strut> }

fn Original.new(model: Sculpture) -> Original {
  Original { sites: model.sites, balls: model.balls(), struts: model.struts() }
}

fn Original.point(self, ball: Ball) -> Point { @sites.point(ball) }

// `turned` has the image of each of the kit's pieces.
fn Original.add_copy<E>(
  self,
  edit model: Sculpture,
  move: fn(Ball) -> Vector fails E,
  turned: [Piece],
) {
  var images: List<Ball?> = List.filled(@sites.end(), none)
  for ball in @balls { images[ball] = model.place_ball(move(ball).to_point()) }
  for strut in @struts {
    (some(from), some(to)) =
      (images[strut.from], images[strut.to]) else panic("a strut has its balls")
    model.add_strut(Strut { from, to, piece: turned[strut.piece.index()] })
  }
}
