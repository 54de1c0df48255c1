import ./kit { Piece }

// The starts are in eighths of a cell, so that many lines run along the cells' walls.
test "each point near a line is in one of its cells" (eighths: [i8; 3], strut: Piece) {
  start = vectors.vec3(F64(eighths[0]), F64(eighths[1]), F64(eighths[2])).scale(cell_size / 8.0)
  change = strut.vector().to_floats().scale(each(1.0, 0.0))
  margin = each(0.0, 0.5)
  cells = cells_along(start, start + change, margin)
  expect Set.of(cells).size == cells.size and cells.size < 80
  for step in 0..=64 {
    for corner in 0..8 {
      signs = [0, 1, 2].map(i => F64(2 * ((corner >> i) & 1) - 1))
      aside = vectors.vec3(signs[0], signs[1], signs[2]).scale(margin + 1e-9)
      expect cells.has(cell_at(start + change.scale(F64(step) / 64.0) + aside))
    }
  }
}
