// For each ball, a sorted row of other balls.
//
// The rows are kept end to end in one list. A row that grows moves to the end of it, and the holes
// are closed when they outweigh the rest. A row fits its count in a byte, because a ball has room
// for only one seated strut of each of the kit's pieces.

pub type Links {
  starts: List<u32> = [],
  counts: List<u8> = [],
  items: List<u32> = [],
  pub readonly size: Size = 0,
}

// Some rows that follow each other, from the row of the ball `first`.
pub type Run { first: Size = 0, counts: List<u8> = [], items: List<u32> = [] }

pub fn Run.new(capacity: Size) -> Run {
  var run = Run {}
  run.items.reserve(capacity)
  run.counts.reserve(capacity)
  run
}

// Returns false unless this link comes after all the others.
pub inline fn Run.push(edit self, ball: Size, other: Int) -> Bool {
  if @items.is_empty() { @first = ball }
  row = ball - @first
  if row >= @counts.size {
    while row >= @counts.size { @counts.push(0) }
  } else if row < @counts.size - 1 or other <= @items[@items.size - 1] {
    return false
  }

  @counts[row] += 1
  @items.push(u32(other))
  true
}

pub fn Links.new() -> Links { Links {} }

pub inline fn Links.row(self, ball: Int) -> [u32] {
  if ball >= @starts.size { return @items[..0] }
  start = Int(@starts[ball])
  @items[start..start + @counts[ball]]
}

// Reading a row takes two loads that each miss the cache, and these can begin them early.
pub inline fn Links.prefetch_start(self, ball: Int) {
  @starts.prefetch(ball)
  @counts.prefetch(ball)
}

pub inline fn Links.prefetch_row(self, ball: Int) { @items.prefetch(@starts.get(ball) else return) }

// Returns false if it's there already.
pub fn Links.add(edit self, ball: Int, other: Int) -> ignorable Bool {
  @add_rows(ball + 1)
  (start, count) = (Int(@starts[ball]), Int(@counts[ball]))
  var place = count
  while place > 0 and @items[start + place - 1] >= other {
    if @items[start + place - 1] == other { return false }
    place -= 1
  }

  if start + count != @items.size {
    @starts[ball] = u32(@items.size)
    for at in start..start + count { @items.push(@items[at]) }
  }

  @items.push(u32(other))
  for at in reverse @items.size - (count - place)..@items.size { @items.swap(at - 1, at) }
  @counts[ball] += 1
  @size += 1
  if @items.size > 2 * (@size + @starts.size) { @close_holes() }
  true
}

pub fn Links.reserve(edit self, rows: Size, items: Size) {
  @starts.reserve(rows)
  @counts.reserve(rows)
  @items.reserve(items)
}

// Returns false unless the run comes after all the links so far, which have to be from runs too.
pub fn Links.append(edit self, run: Run) -> Bool {
  if run.items.is_empty() { return true }
  var start = u32(@items.size), new_rows = run.counts[..]
  if run.first < @starts.size {
    if run.first < @starts.size - 1 or run.items[0] <= @items[@items.size - 1] { return false }
    @counts[run.first] += run.counts[0]
    start += run.counts[0]
    new_rows = run.counts[1..]
  }

  @add_rows(run.first)
  @counts.extend(new_rows)
  for count in new_rows {
    @starts.push(start)
    start += count
  }

  @items.extend(run.items)
  @size += run.items.size
  true
}

// Returns false if it isn't there.
pub fn Links.remove(edit self, ball: Int, other: Int) -> ignorable Bool {
  place = @row(ball).find(u32(other)) else return false
  start = Int(@starts[ball])
  for at in start + place + 1..start + @counts[ball] { @items[at - 1] = @items[at] }
  @counts[ball] -= 1
  @size -= 1
  true
}

// Removes every link that has a ball from `end` on.
pub fn Links.truncate(edit self, end: Size) {
  @starts.truncate(end)
  @counts.truncate(end)
  for ball in 0..@counts.size {
    @counts[ball] = u8(@row(ball).partition_point(other => other < end))
  }

  @size = @counts.sum(count => Int(count))
  @close_holes()
}

inline fn Links.add_rows(edit self, count: Int) {
  while @starts.size < count {
    @starts.push(0)
    @counts.push(0)
  }
}

// Afterward the rows are in order, with nothing between them.
fn Links.close_holes(edit self) {
  var items = List<u32>()
  items.reserve(@size)
  for ball in 0..@starts.size {
    start = u32(items.size)
    for other in @row(ball) { items.push(other) }
    @starts[ball] = start
  }

  @items = items
}

// Returns these links and their reverses. Each has to lead to a higher ball that's below `end`.
pub fn Links.both_ways(self, end: Size) -> Links {
  var both = Links { size: 2 * @size }
  spare = end / 64  // The next edits shouldn't have to move the lists.
  (both.starts, both.counts) = (List.filled(end + spare, 0), List.filled(end + spare, 0))
  both.items = List.filled(both.size + 8 * spare, 0)
  both.items.truncate(both.size)
  fill_both_ways(self, edit both.starts[..end], edit both.counts[..end], edit both.items)
  both
}

fn fill_both_ways(one_way: Links, edit starts: [u32], edit counts: [u8], edit items: [u32]) {
  // A ball's lower neighbors all come before it, so they've been counted by its turn.
  var size: u32 = 0
  for ball in 0..starts.size {
    row = one_way.row(ball)
    for other in row { counts[other] += 1 }
    starts[ball] = size
    size += u32(counts[ball]) + u32(row.size)
    counts[ball] = 0
  }

  for ball in 0..starts.size {
    row = one_way.row(ball)
    start = Int(starts[ball]) + counts[ball]
    for at, other in row {
      items[start + at] = other
      items[Int(starts[other]) + counts[other]] = u32(ball)
      counts[other] += 1
    }

    counts[ball] += u8(row.size)
  }
}

// Inserts copies of the `period` rows that begin at `first`. Each ball in those rows and in the
// later ones goes up by `period` for each copy that's now before it.
pub fn Links.stretch(edit self, first: Size, period: Size, copies: Size) {
  @add_rows(first + period + 1)
  @close_holes()
  (first_item, end_item) = (Int(@starts[first]), Int(@starts[first + period]))
  stretch_list(edit @items, first_item, end_item - first_item, copies, u32(period))
  stretch_list(edit @starts, first, period, copies, u32(end_item - first_item))
  later_counts = @counts.split_off(first)
  for _ in 0..copies { @counts.extend(later_counts[..period]) }
  @counts.append(later_counts)
  @size = @items.size
}

fn stretch_list(edit list: List<u32>, first: Size, period: Size, copies: Size, step: u32) {
  // The new list has room for the next few edits too.
  size = list.size + copies * period
  var stretched = List.filled(size + size / 64, u32(0))
  stretched.truncate(size)
  stretched[..first].copy_from(list[..first])
  for count in 0..=copies {
    source = if count < copies { list[first..first + period] } else { list[first..] }
    add_shifted(edit stretched[first + count * period..], source, step * u32(count))
  }

  list = stretched
}

fn add_shifted(edit into: [u32], source: [u32], shift: u32) {
  require source.size <= into.size

  for at, number in source { into[at] = number + shift }
}
