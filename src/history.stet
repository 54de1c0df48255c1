// A sculpture, and the changes to it that `undo` can take back.
import ./kit { PieceIndex }
import ./news { News }
import ./sculpture { Ball, Sculpture, TooLarge }
import ./snapshot { Snapshot }

// How to take back one command.
pub type Undo = rewind(mark: Size) | restore

pub data NothingToUndo {}

pub type History {
  pub readonly model: Sculpture,
  pub readonly steps: List<Undo> = [],
  replaced: List<Sculpture> = [],  // One for each `restore` in the steps.
}

// The states that `undo` would go back through, with the next one last.
pub spec fn History.past(self) -> [Snapshot] { past_of(@steps, @replaced, @model.journal.states) }

spec fn past_of(steps: [Undo], replaced: [Sculpture], states: [Snapshot]) -> [Snapshot] {
  last = steps.last() else return []
  (others, earlier) = match last {
    :rewind(mark) => (replaced, states[..min(mark + 1, states.size)])
    :restore if replaced.size > 0 =>
      (replaced[..replaced.size - 1], replaced[replaced.size - 1].journal.states[..])
    :restore => (replaced, states)
  }

  past_of(steps[..steps.size - 1], others, earlier) + earlier[max(earlier.size - 1, 0)..]
}

pub spec fn History.is_unchanged(self, before: History) -> Bool {
  @model.now().is_same(before.model.now()) and identical(@past(), before.past())
}

// Whether there's one more thing to undo, which leads back to the sculpture as it was.
pub spec fn History.is_one_change_on(self, before: History) -> Bool {
  count = before.past().size
  @past().size == count + 1
    and identical(@past()[..count], before.past())
    and @past()[count].is_same(before.model.now())
}

pub spec fn History.is_one_change_back(self, before: History) -> Bool {
  before.is_one_change_on(self)
}

pub fn History.new(take model: Sculpture) -> History { History { model } }

// Makes a change as one step to undo. If it fails partway, or leaves more than `allowed` balls and
// struts, it's taken back. One that could add a great deal should also check the size itself,
// before memory runs out.
pub inline fn History.change<E>(edit self, allowed: Size, make: fn(edit Sculpture) fails E)
    fails E | TooLarge {
  spec before = self
  mark = @model.mark()
  {
    make(edit @model)
    @model.check_size(allowed)
  } catch error {
    @take_back_change(mark, proof_only(before))
    fail error
  }

  @keep_change(mark, proof_only(before))
}

// It's `Sculpture.grow` as one step to undo. This is quicker than `change`, since a failure leaves
// nothing to take back.
pub inline fn History.grow(edit self, from: Ball, piece: PieceIndex) -> (Ball, Bool) {
  claim @is_unchanged(old self) or (succeeds and @is_one_change_on(old self))
  claim @model.size() <= old @model.size() + 2

  mark = @model.mark()
  grown = @model.grow(from, piece)
  @keep_change(mark, proof_only(old self))
  grown
}

// Whether all that has happened since the mark is edits of the sculpture.
spec fn History.is_editing(self, before: History, mark: Int) -> Bool {
  @model.goes_on_from(before.model)
    and mark == before.model.journal.states.size - 1
    and identical(@steps, before.steps)
    and identical(@replaced, before.replaced)
}

fn History.take_back_change(edit self, mark: Size, before: ProofOnly<History>) {
  proved require @is_editing(before, mark)
  claim @is_unchanged(before)

  @model.rewind(mark)
}

inline fn History.keep_change(edit self, mark: Size, before: ProofOnly<History>) {
  proved require @is_editing(before, mark)
  claim @is_unchanged(before) or @is_one_change_on(before)
  claim identical(@model, old @model)

  if @model.mark() == mark { return }
  @steps.push(:rewind(mark))
}

// Puts another sculpture in this one's place, as one step to undo.
pub fn History.start_over(edit self, take model: Sculpture) {
  claim @is_one_change_on(old self) and identical(@model, model)

  @model.shrink()
  @steps.push(:restore)
  @replaced.push(replace(edit @model, model))
}

// Returns the step that it took back.
pub fn History.undo(edit self) -> Undo {
  claim if (old self).past().is_empty() {
    fails and @is_unchanged(old self)
  } else {
    succeeds and @is_one_change_back(old self)
  }

  step = @steps.pop() else fail NothingToUndo {}
  match step {
    :rewind(mark) => @model.rewind(mark)
    :restore => @model = @replaced.pop() else panic("it was kept")
  }

  // The sculpture is now in the state that was next to go back to.
  prove identical((old self).past(), @past() + [@model.journal.latest()])
  step
}

// These two change nothing that a builder could see, so they're no step to undo.
pub fn History.shrink(edit self) {
  claim @is_unchanged(old self)

  @model.shrink()
}

pub fn History.take_news(edit self) -> News {
  claim @is_unchanged(old self)

  @model.take_news()
}
