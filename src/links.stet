// For each ball, a sorted row of other balls.
//
// The rows are kept end to end in one list. A row that grows moves to the end of it, and the holes
// are closed when they outweigh the rest. A row fits its count in a byte, because a ball has room
// for only one seated strut of each of the kit's pieces.

pub type Links {
  starts: List<u32> = [],
  counts: List<u8> = [],
  items: List<u32> = [],
  pub readonly size: Size = 0,
}

// Some rows that follow each other, from the row of the ball `first`.
pub data Run { first: Size, rows: Links }

// The claims here are for links that are laid out as they should be. A frame's always are.
pub spec fn Links.is_valid(self) -> Bool {
  opaque
  are_laid_out(@starts, @counts, @items.size)
    and every ball in 0..@starts.size { is_rising(@row_of(ball)) }
}

// Each row is within the items, and no two overlap.
spec fn are_laid_out(starts: [u32], counts: [u8], size: Int) -> Bool {
  starts.size == counts.size
    and (every ball in 0..starts.size { starts[ball] + counts[ball] <= size })
    and every first in 0..starts.size {
      every second in 0..starts.size {
        first == second
          or counts[first] == 0
          or counts[second] == 0
          or starts[first] + counts[first] <= starts[second]
          or starts[second] + counts[second] <= starts[first]
      }
    }
}

spec fn is_rising(row: [u32]) -> Bool {
  every later in 0..row.size {
    every earlier in 0..later { row[earlier] < row[later] }
  }
}

pub spec fn Links.row_of(self, ball: Int) -> [u32] {
  if 0 <= ball < min(@starts.size, @counts.size) and @starts[ball] + @counts[ball] <= @items.size {
    @items[@starts[ball]..@starts[ball] + @counts[ball]]
  } else {
    []
  }
}

pub spec fn Links.has(self, ball: Int, other: Int) -> Bool {
  opaque

  claim if result { 0 <= ball < @starts.size and 0 <= other < 1 << 32 }

  @row_of(ball).any(item => item == other)
}

// Whether these are the links from before, with just one added or removed.
pub spec fn Links.is_changed_to(
  self,
  before: Links,
  ball: Int,
  other: Int,
  is_there: Bool,
) -> Bool {
  every from: Int {
    every to: Int {
      @has(from, to) == if from == ball and to == other { is_there } else { before.has(from, to) }
    }
  }
}

spec fn Links.has_rows_of(self, other: Links) -> Bool {
  every ball: Int { @row_of(ball) == other.row_of(ball) }
}

pub fn Links.new() -> Links {
  claim result.is_valid() and every from: Int {
    every to: Int { not result.has(from, to) }
  }

  Links {}
}

// Whether it has never had a link.
pub inline fn Links.is_unused(self) -> Bool {
  claim if result {
    every from: Int {
      every to: Int { not @has(from, to) }
    }
  }

  @starts.is_empty()
}

pub inline fn Links.row(self, ball: Int) -> [u32] {
  claim result == @row_of(ball)

  if ball >= @starts.size { return @items[..0] }
  start = Int(@starts[ball])
  @items[start..start + @counts[ball]]
}

// Reading a row takes two loads that each miss the cache, and these can begin them early.
pub inline fn Links.prefetch_start(self, ball: Int) {
  @starts.prefetch(ball)
  @counts.prefetch(ball)
}

pub inline fn Links.prefetch_row(self, ball: Int) { @items.prefetch(@starts.get(ball) else return) }

// Returns false if it's there already.
pub fn Links.add(edit self, ball: Int, other: Int) -> ignorable Bool {
  claim @starts.size == max(old @starts.size, ball + 1) and @size == old @size + Int(result)
  claim if (old self).is_valid() {
    @is_valid()
      and @is_changed_to(old self, ball, other, true)
      and result != (old self).has(ball, other)
  }

  @add_rows(ball + 1)
  row = @row(ball)
  var place = row.size
  while place > 0 and row[place - 1] >= other {
    invariant 0 <= place <= row.size and every at in place..row.size { row[at] > other }

    if row[place - 1] == other { return false }
    place -= 1
  }

  @move_to_end(ball)
  @insert(ball, place, u32(other))
  if @items.size > 2 * (@size + @starts.size) { @close_holes() }
  true
}

// It's `add` for links that come in order. It returns false for one that isn't last in its row.
pub inline fn Links.push(edit self, ball: Int, other: Int) -> Bool {
  proved require @is_valid()
  claim if result { @is_valid() and @is_changed_to(old self, ball, other, true) }
  claim result or any to: Int { to >= other and (old self).has(ball, to) }

  @add_rows(ball + 1)
  @move_to_end(ball)
  count = Int(@counts[ball])
  prove count == 0 or (old self).has(ball, @items[@items.size - 1])
  if count > 0 and @items[@items.size - 1] >= other { return false }
  @insert(ball, count, u32(other))
  true
}

inline fn Links.move_to_end(edit self, ball: Int) {
  claim if (old self).is_valid() { @is_valid() and @has_rows_of(old self) and @is_last(ball) }

  (start, count, end) = (Int(@starts[ball]), Int(@counts[ball]), @items.size)
  if start + count == end { return }
  for at in start..start + count {
    invariant if start + count <= end { @items == old @items + (old @items)[start..at] }

    @items.push(@items[at])
  }

  @starts[ball] = u32(end)
}

spec fn Links.is_last(self, ball: Int) -> Bool {
  0 <= ball < min(@starts.size, @counts.size) and @starts[ball] + @counts[ball] == @items.size
}

// Puts an item in the row that's at the end of the list.
inline fn Links.insert(edit self, ball: Int, place: Size, other: u32) {
  spec row = (old self).row_of(ball)
  spec is_in_order = place <= row.size
    and (place == 0 or row[place - 1] < other)
    and (place == row.size or other < row[place])
  claim if (old self).is_valid() and (old self).is_last(ball) and is_in_order {
    @is_valid() and @is_changed_to(old self, ball, other, true) and not (old self).has(ball, other)
  }

  at = Int(@starts[ball]) + place
  if at == @items.size { @items.push(other) } else { @items.insert(at, other) }
  @counts[ball] += 1
  @size += 1
}

pub fn Links.reserve(edit self, rows: Size, items: Size) {
  claim self == old self

  @starts.reserve(rows)
  @counts.reserve(rows)
  @items.reserve(items)
}

// Adds a run's links. Returns false if one is there already, or if the run doesn't begin in the
// last row or after it.
pub fn Links.append(edit self, run: Run) -> Bool {
  proved require @is_valid(), run.rows.is_valid()
  claim @is_valid() and (result or not (old self).is_unused())
  claim if result {
    every from: Int {
      every to: Int {
        @has(from, to) == ((old self).has(from, to) or run.rows.has(from - run.first, to))
      }
    }
  }

  if run.rows.starts.is_empty() { return true }
  if run.first < @starts.size - 1 { return false }
  shared = run.rows.row(0)
  for done, other in shared {
    invariant @is_valid() and @starts.size <= run.first + 1
    invariant every from: Int {
      every to: Int {
        @has(from, to)
          == ((old self).has(from, to)
            or (from == run.first and shared[..done].any(item => item == to)))
      }
    }

    if not @add(run.first, other) { return false }
  }

  @add_rows(run.first + 1)
  @copy_rows(run.rows, 1, run.rows.starts.size, 0, run.rows.items.size, 0)
  true
}

// Adds the other's rows from `first` up to `end`, whose items are from `low` up to `high`. Each
// ball in them goes up by `shift`.
fn Links.copy_rows(
  edit self,
  other: Links,
  first: Size,
  end: Size,
  low: Size,
  high: Size,
  shift: Size,
) {
  spec rows = old @starts.size
  proved require @is_valid(), other.is_valid(), first <= end <= other.starts.size
  proved require other.are_within(first, end, low, high)
  claim @is_valid() and @starts.size == rows + end - first
  claim every from: Int {
    every to: Int {
      @has(from, to)
        == if from < rows {
          (old self).has(from, to)
        } else {
          from < @starts.size and other.has(from - rows + first, to - shift)
        }
    }
  }

  extend_shifted(edit @starts, other.starts[first..end], @items.size - low)
  extend_shifted(edit @items, other.items[low..high], shift)
  @counts.extend(other.counts[first..end])
  @size += other.counts[first..end].sum(count => Int(count))
}

spec fn Links.are_within(self, first: Int, end: Int, low: Int, high: Int) -> Bool {
  0 <= first and end <= min(@starts.size, @counts.size) and every ball in first..end {
    low <= @starts[ball] and @starts[ball] + @counts[ball] <= high
  }
}

fn extend_shifted(edit list: List<u32>, source: [u32], shift: Int) {
  claim list.size == old list.size + source.size and list[..old list.size] == old list
  claim every at in old list.size..list.size { list[at] == source[at - old list.size] + shift }

  start = list.size
  list.grow_by(source.size, 0)
  edit added = list[start..]
  for at, number in source { added[at] = u32(number + shift) }
}

// Returns false if it isn't there.
pub fn Links.remove(edit self, ball: Int, other: Int) -> ignorable Bool {
  claim if (old self).is_valid() {
    @is_valid()
      and @is_changed_to(old self, ball, other, false)
      and result == (old self).has(ball, other)
  }

  spec row = @row_of(ball)
  place = @row(ball).find(u32(other)) else return false
  (gap, end) = (Int(@starts[ball]) + place, Int(@starts[ball]) + @counts[ball])
  for at in gap + 1..end {
    invariant @items.size == old @items.size
    invariant every i in 0..@items.size {
      @items[i] == if gap <= i < at - 1 { (old @items)[i + 1] } else { (old @items)[i] }
    }

    @items[at - 1] = @items[at]
  }

  @counts[ball] -= 1
  @size -= 1
  proof if (old self).is_valid() {
    prove @row_of(ball) == row[..place] + row[place + 1..]
    prove every from: Int { from == ball or @row_of(from) == (old self).row_of(from) }
    rises_without(row, place)
    prove are_laid_out(@starts, @counts, @items.size)
  }

  true
}

proof fn rises_without(row: [u32], place: Int) {
  require is_rising(row), 0 <= place < row.size

  spec shorter = row[..place] + row[place + 1..]
  claim is_rising(shorter)
  claim every to: Int {
    shorter.any(item => item == to) == (to != row[place] and row.any(item => item == to))
  }
}

// Removes every link that has a ball from `end` on.
pub fn Links.truncate(edit self, end: Size) {
  proved require @is_valid()
  claim @is_valid()
  claim every from: Int {
    every to: Int {
      @has(from, to) == ((old self).has(from, to) and from < end and to < end)
    }
  }

  @starts.truncate(end)
  @counts.truncate(end)
  for ball in 0..@counts.size {
    invariant every done in 0..ball { is_cut_at((old self).row_of(done), end, @counts[done]) }

    @counts[ball] = u8(count_below(@row(ball), end))
  }

  @size = @counts.sum(count => Int(count))

  @close_holes()
}

spec fn is_cut_at(row: [u32], end: Int, count: Int) -> Bool {
  0 <= count <= row.size and every at in 0..row.size { (row[at] < end) == (at < count) }
}

inline fn count_below(row: [u32], end: Size) -> Int {
  proved require is_rising(row)
  claim is_cut_at(row, end, result)

  row.partition_point(other => other < end)
}

inline fn Links.add_rows(edit self, count: Int) {
  claim @starts.size == max(old @starts.size, count)
  claim if (old self).is_valid() { @is_valid() and @has_rows_of(old self) }

  while @starts.size < count {
    @starts.push(0)
    @counts.push(0)
  }
}

// Afterward the rows are in order, with nothing between them.
fn Links.close_holes(edit self) {
  claim @starts.size == old @starts.size
  claim if (old self).is_valid() {
    @is_valid() and @has_rows_of(old self) and are_in_order(@starts, @counts, @starts.size)
  }

  var items = List<u32>()
  items.reserve(@size)
  for ball in 0..@starts.size {
    invariant if (old self).is_valid() {
      are_in_order(@starts, @counts, ball) and every done in 0..ball {
        @starts[done] + @counts[done] <= items.size
          and items[@starts[done]..@starts[done] + @counts[done]] == (old self).row_of(done)
      }
    }

    start = u32(items.size)
    items.extend(@row(ball))
    @starts[ball] = start
  }

  @items = items
}

spec fn are_in_order(starts: [u32], counts: [u8], end: Int) -> Bool {
  end <= starts.size == counts.size and every later in 0..end {
    every earlier in 0..later { starts[earlier] + counts[earlier] <= starts[later] }
  }
}

// Returns these links and their reverses. Each has to lead to a higher ball that's below `end`.
pub fn Links.both_ways(self, end: Size) -> Links {
  var both = Links { size: 2 * @size }
  spare = end / 64  // The next edits shouldn't have to move the lists.
  (both.starts, both.counts) = (List.filled(end + spare, 0), List.filled(end + spare, 0))
  both.items = List.filled(both.size + 8 * spare, 0)
  both.items.truncate(both.size)
  fill_both_ways(self, edit both.starts[..end], edit both.counts[..end], edit both.items)
  both
}

fn fill_both_ways(one_way: Links, edit starts: [u32], edit counts: [u8], edit items: [u32]) {
  // A ball's lower neighbors all come before it, so they've been counted by its turn.
  var size: u32 = 0
  for ball in 0..starts.size {
    row = one_way.row(ball)
    for other in row { counts[other] += 1 }
    starts[ball] = size
    size += u32(counts[ball]) + u32(row.size)
    counts[ball] = 0
  }

  for ball in 0..starts.size {
    row = one_way.row(ball)
    start = Int(starts[ball]) + counts[ball]
    for at, other in row {
      items[start + at] = other
      items[Int(starts[other]) + counts[other]] = u32(ball)
      counts[other] += 1
    }

    counts[ball] += u8(row.size)
  }
}

// Whether a link is one of these from the rows after `first`, moved up by a number of periods.
pub spec fn Links.has_original(
  self,
  first: Int,
  period: Int,
  copies: Int,
  from: Int,
  to: Int,
) -> Bool {
  any count in 0..copies + 1 {
    from - count * period >= first and @has(from - count * period, to - count * period)
  }
}

// Inserts copies of the `period` rows that begin at `first`. Each ball in those rows and in the
// later ones goes up by `period` for each copy that's now before it.
pub fn Links.stretch(edit self, first: Size, period: Size, copies: Size) {
  proved require @is_valid()
  claim @is_valid() and @is_stretched(old self, first, period, copies)

  @add_rows(first + period + 1)
  @close_holes()
  (first_item, end_item) = (Int(@starts[first]), Int(@starts[first + period]))

  // The new lists have room for the next few edits too.
  (rows, items) = (@starts.size + copies * period, @items.size + copies * (end_item - first_item))
  var stretched = Links {}
  stretched.reserve(rows + rows / 64, items + items / 64)
  stretched.copy_rows(self, 0, first, 0, first_item, 0)
  for count in 0..copies + 1 {
    invariant stretched.is_valid()
      and (count > copies or stretched.starts.size == first + count * period)

    (end, high) = if count < copies {
      (first + period, end_item)
    } else {
      (@starts.size, @items.size)
    }

    stretched.copy_rows(self, first, end, first_item, high, count * period)
  }

  prove every from: Int {
    every to: Int { @has(from, to) == (old self).has(from, to) }
  }

  self = stretched
}

pub spec fn Links.is_stretched(self, before: Links, first: Int, period: Int, copies: Int) -> Bool {
  every from: Int {
    every to: Int {
      if from < first {
        @has(from, to) == before.has(from, to)
      } else {
        not @has(from, to) or before.has_original(first, period, copies, from, to)
      }
    }
  }
}
