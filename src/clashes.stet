// The struts that cross, and those that run through a ball: how many there are, and the first few.
// It can be kept up to date as the frame changes.
import parallel
import ./census { ClashCounts }
import ./contacts { Contact }
import ./crossings { Crossing, Piercing }
import ./findings { Findings, example_count }
import ./first_clashes
import ./frame { Frame }
import ./kit
import ./news { Item, News }
import ./planes { Axes }
import ./sculpture { Strut }
import ./spots { Spots }

// A few more are kept, so that losing one seldom means looking for the next.
const kept_piercings = 8

pub type Clashes {
  counts: ClashCounts,
  first_crossings: List<Crossing>,
  first_piercings: List<Piercing>,
}

// The contacts that some changes have made, and those that they have broken.
data Effects { made: List<Contact>, broken: List<Contact> }

pub fn Clashes.new(frame: Frame, counts: ClashCounts) -> Clashes {
  with_examples(frame, counts, counts.pierced)
}

// Takes the counts from before the changes.
pub fn Clashes.after(frame: Frame, earlier: ClashCounts, places: Spots, changes: News) -> Clashes {
  effects = Effects(frame, places, changes)

  // Any piercings along other axes are among the effects, so there's no need to search those.
  var found = with_examples(frame, effects.applied_to(earlier), earlier.pierced)
  found.add_piercings(frame, effects.made, found.first_piercings.size < kept_piercings)
  found
}

// It looks for piercings only along the axes in `searched`.
fn with_examples(frame: Frame, counts: ClashCounts, searched: Axes) -> Clashes {
  (first_crossings, first_piercings) = frame.both(
    () => first_clashes.first_crossings(frame, counts, example_count),
    () => find_piercings(frame, searched, counts.piercings),
  )

  Clashes { counts, first_crossings, first_piercings }
}

fn find_piercings(frame: Frame, searched: Axes, count: Int) -> List<Piercing> {
  first_clashes.first_piercings(frame, searched, min(kept_piercings, count))
}

pub fn Clashes.crossings(self) -> Findings<Crossing> {
  Findings { count: @counts.crossings, examples: @first_crossings }
}

pub fn Clashes.piercings(self) -> Findings<Piercing> {
  Findings { count: @counts.piercings, examples: @first_piercings.first_items(example_count) }
}

// Takes account of the changes that have led to this frame.
pub fn Clashes.update(edit self, frame: Frame, places: Spots, changes: News) {
  effects = Effects(frame, places, changes)
  had_all_piercings = @first_piercings.size == @counts.piercings
  @counts = effects.applied_to(@counts)

  if (effects.made + effects.broken).any(contact => @is_among_first_crossings(contact))
      or (changes.added + changes.removed).any(item => @may_reorder_crossings(item)) {
    @first_crossings = first_clashes.first_crossings(frame, @counts, example_count)
  }

  @first_piercings.retain(kept => not effects.broken.has(:piercing(kept)))
  @add_piercings(frame, effects.made, had_all_piercings)
  if @first_piercings.size < min(example_count, @counts.piercings) {
    @first_piercings = find_piercings(frame, @counts.pierced, @counts.piercings)
  }
}

fn Clashes.is_among_first_crossings(self, contact: Contact) -> Bool {
  :crossing(first, second) = contact else return false
  last = @first_crossings.get(example_count - 1) else return true
  (first, second) <= (last.first.piece.axis, last.second.piece.axis)
}

// Planes are listed in order of their first rows, so a row can reorder them without crossing
// anything.
fn Clashes.may_reorder_crossings(self, item: Item) -> Bool {
  :strut(strut, _) = item else return false
  @first_crossings.any(example => {
    strut.piece.axis == example.first.piece.axis and order_of(strut) <= order_of(example.first)
  })
}

// Unless it has all the others, it can't tell where one belongs that's after the last that it has.
fn Clashes.add_piercings(edit self, frame: Frame, made: [Contact], has_all_others: Bool) {
  last = @first_piercings.last().map(kept => place_of(frame, kept))
  for contact in made {
    :piercing(hit) = contact else continue
    is_known = has_all_others or last is some(place) and place_of(frame, hit) < place
    if is_known { @first_piercings.push(hit) }
  }

  @first_piercings.sort_by(kept => place_of(frame, kept))
  @first_piercings.dedup()
  @first_piercings.truncate(kept_piercings)
}

fn order_of(strut: Strut) -> (Int, Int, Int) { (strut.piece.axis, strut.from, strut.to) }

fn place_of(frame: Frame, hit: Piercing) -> ((Int, Int, Int), i128) {
  (order_of(hit.strut), frame.sites.point(hit.ball).dot(kit.axes[hit.strut.piece.axis].unit).rank())
}

fn Effects.new(frame: Frame, places: Spots, changes: News) -> Effects {
  (items, added) = (changes.added + changes.removed, changes.added.size)
  found = parallel.filled_by(items.size, index => {
    // Two items that were both added, or both removed, count only for the later one.
    first = if index < added { 0 } else { added }
    var own = items[first..index].filter_map(other => contacts.between(items[index], other))
    contacts.each(frame, places, items[index], (other, contact) => {
      if not changes.added.has(other) { own.push(contact) }
    })

    own
  })

  Effects { made: found[..added].flatten(), broken: found[added..].flatten() }
}

fn Effects.applied_to(self, earlier: ClashCounts) -> ClashCounts {
  var counts = copy earlier
  for (list, change) in [(@made[..], 1), (@broken[..], -1)] {
    for contact in list {
      match contact {
        :crossing(first, second) => counts.add_crossings(first, second, change)
        :piercing(hit) => counts.add_piercings(hit.strut.piece.axis, change)
      }
    }
  }

  counts
}
