// Finds whether a row of copies would be too large, without making it.
//
// Each ball and strut is followed along the row until it meets one that's there already, which then
// accounts for the copies beyond. So each new one is counted once, and the time that this takes
// follows the largest size, whatever the number of copies.
import ./frame { Frame }
import ./sculpture { Strut, TooLarge }
import ./space { Vector }

// `room` is how many more balls and struts the copies may add.
type Allowance { step: Vector, copies: Size, room: Size }

// Fails if the copies would add more than `room` balls and struts. It edits only the frame's index.
pub fn check(edit frame: Frame, misses: Set<Strut>, step: Vector, copies: Size, room: Size) {
  claim frame.sites.points == old frame.sites.points and frame.links == old frame.links

  var allowance = Allowance { step, copies, room }
  for from in 1..frame.sites.end() {
    if not frame.sites.has(from) { continue }
    allowance.count_copies(shift => image(edit frame, from, shift) is not none)
    for at in 0..frame.links.row(from).size {
      to = Int(frame.links.row(from)[at])
      allowance.count_copies(shift => {
        (first, second) = images(edit frame, from, to, shift) else return false
        frame.has_link(first, second)
      })
    }
  }

  for miss in misses {
    allowance.count_copies(shift => {
      (from, to) = images(edit frame, miss.from, miss.to, shift) else return false
      misses.has(Strut { from, to, piece: miss.piece })
    })
  }
}

// Uses up room for each copy of one ball or strut, up to the first that's there already.
inline fn Allowance.count_copies(edit self, is_there: fn(Vector) -> Bool) {
  var shift = @step
  for _ in 0..@copies {
    if is_there(shift) { return }
    if @room == 0 { fail TooLarge {} }
    @room -= 1
    shift = shift.plus(@step)
  }
}

inline fn image(edit frame: Frame, ball: Int, shift: Vector) -> Int? {
  frame.find(frame.sites.point(ball).plus(shift))
}

inline fn images(edit frame: Frame, from: Int, to: Int, shift: Vector) -> (Int, Int)? {
  (try image(edit frame, from, shift), try image(edit frame, to, shift))
}
