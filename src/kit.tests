fn units_of(color: Color) -> List<Vector> {
  axes.filter(axis => axis.color == color).map(axis => axis.unit)
}

fn is_parallel(a: Vector, b: Vector) -> Bool { a.cross(b) == space.origin }

test "the axes go through an icosahedron's corners, edges and faces" {
  corners = units_of(:red) + units_of(:red).map(unit => unit.negated())
  var edges = List<Vector>(), faces = List<Vector>()
  for a in corners {
    neighbors = corners.filter(b => a.minus(b).dot(a.minus(b)) == Golden(4, 0))
    expect neighbors.size == 5
    for b in neighbors {
      edges.push_unique(a.plus(b))
      for c in neighbors.filter(c => b.minus(c).dot(b.minus(c)) == Golden(4, 0)) {
        faces.push_unique(a.plus(b).plus(c))
      }
    }
  }

  expect (corners.size, edges.size, faces.size) == (12, 30, 20)
  expect (units_of(:blue).size, units_of(:yellow).size, axes.size) == (15, 10, axis_count)
  expect edges.all(edge => units_of(:blue).count(unit => is_parallel(unit, edge)) == 1)
  expect faces.all(face => units_of(:yellow).count(unit => is_parallel(unit, face)) == 1)
}

test "struts of one color and size are equally long, and each size is phi times the last" {
  for piece in pieces {
    var squared = match piece.color() {
      :blue => Golden(4, 0)
      :yellow => Golden(3, 0)
      :red => Golden(2, 1)
    }

    for _ in 1..piece.size { squared = squared.times(Golden(1, 1)) }
    expect piece.vector().dot(piece.vector()) == squared
  }
}

test "each piece is found by its name, its vector and its index" {
  for index, piece in pieces {
    expect Piece.parse("{piece}") == piece and Piece.spanning(piece.vector()) == piece
    expect piece.index() == index and piece.reversed().vector() == piece.vector().negated()
  }

  expect Piece.parse(each("", "b1", "b0+1", "b5+1", "r1+7", "g1+1", "b1+0")) is none
}

test "the axes keep the numbers that saved sculptures use" {
  expect axes.map(axis => "{axis}{axis.unit}".replace(" ", "")).join(" ")
    == [
      "b1(2,0,0) b2(0,2,0) b3(0,0,2) b4(phi,1,-1+phi) b5(phi,1,1-phi) b6(phi,-1,-1+phi)",
      "b7(phi,-1,1-phi) b8(-1+phi,phi,1) b9(-1+phi,phi,-1) b10(-1+phi,-phi,1)",
      "b11(-1+phi,-phi,-1) b12(1,-1+phi,phi) b13(1,-1+phi,-phi) b14(1,1-phi,phi)",
      "b15(1,1-phi,-phi) y1(1,1,1) y2(1,1,-1) y3(1,-1,1) y4(1,-1,-1) y5(0,phi,-1+phi)",
      "y6(0,phi,1-phi) y7(-1+phi,0,phi) y8(-1+phi,0,-phi) y9(phi,-1+phi,0) y10(phi,1-phi,0)",
      "r1(0,1,phi) r2(0,1,-phi) r3(phi,0,1) r4(phi,0,-1) r5(1,phi,0) r6(1,-phi,0)",
    ].join(" ")
}
