// Takes back the journal's changes, from the latest.
part of sculpture

// A moment that `rewind` can go back to.
pub fn Sculpture.mark(self) -> Size {
  claim result == @journal.states.size - 1

  @journal.size()
}

pub fn Sculpture.rewind(edit self, mark: Size) {
  // It's left with the states up to the mark, so it's the same as it was then.
  claim identical(@journal.states, (old @journal.states)[..min(mark + 1, old @journal.states.size)])

  while @journal.size() > mark { @take_back() }
}

inline fn Sculpture.take_back(edit self) {
  claim identical(@journal.states, (old @journal.states)[..old @journal.states.size - 1])

  spec (after, recorded) = (@now(), @journal.latest())
  (change, rare) = @journal.pop()
  spec before = @journal.latest()
  proof journal.is_step_between_same(before, change, rare, recorded, before, after)
  if take rare is some(details) and change is :rare {
    reverse_rare(edit @frame, edit @misses, edit @names, edit @news, details, proof_only(before))
  } else {
    reverse(edit @frame, edit @news, change, proof_only(before), proof_only(after))
  }

  prove @now().is_same(before)
}

inline fn reverse(
  edit built: Frame,
  edit noted: News,
  change: Change,
  before: ProofOnly<Snapshot>,
  after: ProofOnly<Snapshot>,
) {
  proved require built == after.frame, journal.is_common_step(before, change, after)
  claim Snapshot { ..after, frame: built }.is_same(before)

  match change {
    :used_number => {
      ball = built.sites.end() - 1
      if built.sites.has(ball) { noted.note_ball(built, ball, false) }
      built.drop_number()
    }
    :removed_ball(ball) => {
      built.restore(ball)
      noted.note_ball(built, Int(ball), true)
    }
    :linked(low, high) => {
      built.unlink(low, high)
      noted.note_link(built, Int(low), Int(high), false)
    }
    :unlinked(low, high) => {
      built.link(low, high)
      noted.note_link(built, Int(low), Int(high), true)
    }
    :rare => panic("it has details")
  }
}

fn reverse_rare(
  edit built: Frame,
  edit misses: Set<Strut>,
  edit named: Names,
  edit noted: News,
  change: RareChange,
  before: ProofOnly<Snapshot>,
) {
  proved require journal.is_rare_step(before, change, Snapshot {
    frame: built,
    misses,
    names: named,
  })

  claim Snapshot { frame: built, misses, names: named }.is_same(before)

  match change {
    :renamed(ball, previous) => {
      prove every other: Int {
        previous is none or other == ball or named.given_to(other) != previous
      } by {
        before.names.are_unique(ball, other)
      }

      _ = named.swap(ball, previous)
    }
    :added_miss(strut) => misses.swap_remove(strut)
    :removed_miss(strut) => misses.add(strut)
    :moved(ball, previous) => move_and_note(edit built, edit noted, ball, previous.value)
    :repeated(first_new, among_old) => {
      built.take_back_row(first_new, among_old, proof_only(before.frame))
      noted = News(:unknown)
    }
  }
}
