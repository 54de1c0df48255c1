// Repeats a sculpture in a row. The frame copies its own balls and struts, and this adds the
// misses.
part of sculpture

// Fails as `check_size` would after `repeat_along`, but adds nothing.
pub fn Sculpture.check_row_size(edit self, step: Vector, copies: Size, allowed: Size) {
  @check_size(allowed)

  // Most rows would fit even if no copies coincided.
  if @size() <= allowed / (copies + 1) { return }
  row_size.check(edit @frame, @misses, step, copies, allowed - @size())
}

// Adds copies in a row, each one step on from the last. They all have to be within the limit.
pub fn Sculpture.repeat_along(edit self, step: Vector, copies: Size) {
  var newest_misses = @misses.keys()
  @repeat_frame(step, copies)

  // Only the misses that one copy added can lead to new ones in the next.
  for _ in 0..copies {
    if newest_misses.is_empty() { break }
    for miss in replace(edit newest_misses, []) {
      (from, to) = (@image_of(miss.from, step), @image_of(miss.to, step))
      moved = Strut { from, to, piece: miss.piece }
      if @add_strut(moved) { newest_misses.push(moved) }
    }
  }
}

fn Sculpture.repeat_frame(edit self, step: Vector, copies: Size) {
  first_new = @frame.sites.end()
  var tiled = replace(edit @news, News(:unknown)).into_tiling(first_new) else Tiling(@frame)
  among_old = @frame.repeat_along(step, copies)
  @journal.record_rare(:repeated(first_new, among_old), @frame, @misses, @names)
  tiled.add_row(step, copies, @frame.sites.end())
  @news = News(:tiled(tiled))
}

fn Sculpture.image_of(edit self, ball: Ball, shift: Vector) -> Ball {
  @frame.find(@point(ball).plus(shift)) else panic("every ball was copied")
}
