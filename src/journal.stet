// The changes that have been made to a sculpture, each with what's needed to reverse it.
//
// For the proofs, it also holds what the sculpture was like before and after each.
import ./frame { Frame }
import ./names { Names }
import ./sculpture { Ball, Name, Strut }
import ./snapshot { Snapshot }
import ./space { Vector }

// There's one for each ball and strut, so they're small.
pub type Change = used_number | removed_ball(u32) | linked(u32, u32) | unlinked(u32, u32) | rare

// What doesn't fit in a Change.
pub type RareChange =
  | renamed(Ball, previous: Name?)
  | added_miss(Strut)
  | removed_miss(Strut)
  // The ball has no struts at that moment, since they're taken off first and put back afterward.
  // Without the box, this would make all of the other cases larger.
  | moved(Ball, previous: Box<Vector>)
  // This stands for the new balls with their seated struts, and for the new ones between old balls.
  | repeated(first_new: Size, among_old: List<(u32, u32)>)

pub type Journal {
  changes: List<Change> = [],
  rare_changes: List<RareChange> = [],  // One for each `rare`.
  pub readonly states: ProofOnly<List<Snapshot>>,
}
  claim @states.size == @changes.size + 1 and is_history(@changes, @rare_changes, @states)

// Whether each change tells the truth about the states on either side of it.
spec fn is_history(changes: [Change], rare_changes: [RareChange], states: [Snapshot]) -> Bool {
  last = changes.size - 1
  if last < 0 or states.size != last + 2 { return last < 0 }
  rare_count = rare_changes.size - Int(changes[last] is :rare)
  rare_count >= 0
    and is_step(states[last], changes[last], rare_changes.get(rare_count), states[last + 1])
    and is_history(changes[..last], rare_changes[..rare_count], states[..last + 1])
}

// Whether reversing the change would lead from `after` back to `before`.
pub spec fn is_step(before: Snapshot, change: Change, rare: RareChange?, after: Snapshot) -> Bool {
  opaque
  before.is_sound() and match change {
    :rare => rare is some(details) and is_rare_step(before, details, after)
    else => is_common_step(before, change, after)
  }
}

pub spec fn is_common_step(before: Snapshot, change: Change, after: Snapshot) -> Bool {
  end = before.balls().lows.size
  before.has_same_misses(after) and before.has_same_names(after) and match change {
    :used_number => before.has_same_links(after)
      and after.balls().lows.size == end + 1
      and after.balls().agrees(before.balls(), end)
    :removed_ball(ball) => before.has_same_links(after)
      and before.balls().is_ball(ball)
      and after.balls().is_changed_to(before.balls(), ball, false)
    :linked(low, high) => before.has_same_balls(after)
      and before.frame.links.is_changed_to(after.frame.links, low, high, false)
    :unlinked(low, high) => before.has_same_balls(after)
      and before.frame.links.is_changed_to(after.frame.links, low, high, true)
    :rare => false
  }
}

pub spec fn is_rare_step(before: Snapshot, change: RareChange, after: Snapshot) -> Bool {
  has_same_frame = before.has_same_balls(after) and before.has_same_links(after)
  match change {
    :renamed(ball, previous) => has_same_frame
      and before.has_same_misses(after)
      and before.names.is_changed_to(after.names, ball, previous)
    :added_miss(added) => has_same_frame and before.has_same_names(after) and every strut: Strut {
      before.misses.has(strut) == (after.misses.has(strut) and strut != added)
    }
    :removed_miss(removed) => has_same_frame
      and before.has_same_names(after)
      and every strut: Strut {
        before.misses.has(strut) == (after.misses.has(strut) or strut == removed)
      }
    :moved(ball, previous) => before.has_same_links(after)
      and before.has_same_misses(after)
      and before.has_same_names(after)
      and before.frame.is_loose(ball)
      and after.balls().is_free(previous.value)
      and before.balls().has_moved(after.balls(), ball, previous.value)
    :repeated(first_new, among_old) => before.has_same_misses(after)
      and before.has_same_names(after)
      and first_new == before.balls().lows.size
      and after.frame.has_grown(before.frame, among_old)
  }
}

// A step doesn't depend on how either state is laid out.
pub proof fn is_step_between_same(
  before: Snapshot,
  change: Change,
  rare: RareChange?,
  after: Snapshot,
  same_before: Snapshot,
  same_after: Snapshot,
) {
  require is_step(before, change, rare, after),
    before.is_same(same_before),
    after.is_same(same_after)
  claim is_step(same_before, change, rare, same_after)

  prove same_before.is_sound()

  if change is not :rare {
    prove is_common_step(same_before, change, same_after) by { cases change }
  } else if rare is some(details) {
    prove is_rare_step(same_before, details, same_after) by { cases details }
  }
}

pub spec fn Journal.latest(self) -> Snapshot { @states[@states.size - 1] }

pub fn Journal.new(start: ProofOnly<Snapshot>) -> Journal {
  claim identical(result.states, [start])

  Journal { states: proof_only([start]) }
}

pub fn Journal.size(self) -> Size {
  claim result == @states.size - 1

  @changes.size
}

// Adds a change that has just been made, and has left the sculpture with these fields. Only the
// proofs read them. It can't take the sculpture, or `Sculpture.now`, since a value can't be passed
// on while a claim on its type is false, and one is that the journal has every change.
pub inline fn Journal.record(
  edit self,
  change: Change,
  frame: Frame,
  misses: Set<Strut>,
  names: Names,
) {
  spec after = Snapshot { frame, misses, names }
  proved require @latest().is_sound(), is_common_step(@latest(), change, after)
  claim identical(@states, old @states + [after])

  @changes.push(change)
  @states = proof_only(@states + [after])
}

pub fn Journal.record_rare(
  edit self,
  take change: RareChange,
  frame: Frame,
  misses: Set<Strut>,
  names: Names,
) {
  spec after = Snapshot { frame, misses, names }
  proved require @latest().is_sound(), is_rare_step(@latest(), change, after)
  claim identical(@states, old @states + [after])

  @changes.push(:rare)
  @rare_changes.push(change)
  @states = proof_only(@states + [after])
}

// Removes the last change, and returns it with its details if it's a rare one.
pub inline fn Journal.pop(edit self) -> (Change, RareChange?) {
  claim old @states.size > 1 and identical(@states, (old @states)[..old @states.size - 1])
  claim is_step(@latest(), result.0, result.1, (old self).latest())

  change = @changes.pop() else panic("there's a change")
  rare = if change is :rare { @rare_changes.pop() } else { none }
  @states = proof_only(@states[..@states.size - 1])
  (change, rare)
}
