// What has changed in a frame since it was last checked.
import ./frame { Frame }
import ./sculpture { Ball, Strut }
import ./space { Vector }
import ./tiling { Tiling }

// Past this many changes, it's about as quick to check everything again.
const max_changes = 200

// Each has its own position, since an undone ball's number may be used again somewhere else.
pub type Item = ball(Ball, point: Vector) | strut(Strut, start: Vector)

// What the changes were made to.
pub type Origin = unknown | checked | tiled(Tiling)

// Something that was added and then removed, or the reverse, is in neither list.
pub type News {
  pub readonly origin: Origin = :unknown,
  pub readonly added: List<Item> = [],
  pub readonly removed: List<Item> = [],
}

pub fn News.new(take origin: Origin) -> News { News { origin } }

// Returns the tiling that made the frame, if nothing has happened to it since, and it has room for
// another row. `end` is the number that the frame's next ball will get.
pub fn News.into_tiling(take self, end: Size) -> Tiling? {
  if not @added.is_empty() or not @removed.is_empty() { return none }
  match take @origin {
    :tiled(tiled) => if tiled.can_go_on_from(end) { tiled } else { none }
    :unknown | :checked => none
  }
}

// It reads the ball's position, so note a removal before the ball is moved or its number dropped.
pub inline fn News.note_ball(edit self, frame: Frame, ball: Ball, is_added: Bool) {
  if @is_wanted() { @note(:ball(ball, frame.sites.point(ball)), is_added) }
}

pub inline fn News.note_link(edit self, frame: Frame, low: Ball, high: Ball, is_added: Bool) {
  if @is_wanted() {
    @note(:strut(frame.strut(low, high), frame.sites.point(low)), is_added)
  }
}

// If it's false, there's no need to note anything.
inline fn News.is_wanted(self) -> Bool { @origin is not :unknown }

fn News.note(edit self, item: Item, is_added: Bool) {
  if is_added {
    move(item, edit @removed, edit @added)
  } else {
    move(item, edit @added, edit @removed)
  }

  if @added.size + @removed.size > max_changes { self = News(:unknown) }
}

fn move(item: Item, edit opposite: List<Item>, edit same: List<Item>) {
  if opposite.find(item) is some(index) { opposite.swap_remove(index) } else { same.push(item) }
}
