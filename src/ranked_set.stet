// A set of the numbers below some size, which can count those in any range without visiting them.
// It's a Fenwick tree, so each operation takes about as many steps as the size has bits.

// `counts[end]` is how many are below `end`, and not below `end` without its lowest bit.
pub type RankedSet { counts: List<Int> }

pub fn RankedSet.new(size: Size) -> RankedSet { RankedSet { counts: List.filled(size + 1, 0) } }

// The number mustn't be there yet.
pub fn RankedSet.add(edit self, number: Size) { @change(number, 1) }

// The number has to be there.
pub fn RankedSet.remove(edit self, number: Size) { @change(number, -1) }

fn RankedSet.change(edit self, number: Size, amount: Int) {
  var end = number + 1
  while end < @counts.size {
    @counts[end] += amount
    end += end & -end
  }
}

pub fn RankedSet.count_below(self, limit: Size) -> Int {
  var count = 0, end: Int = limit
  while end > 0 {
    count += @counts[end]
    end &= end - 1
  }

  count
}

// Returns the number that has `rank` others below it. There has to be one.
pub fn RankedSet.at(self, rank: Int) -> Int {
  var number = 0, left = rank
  for bit in reverse 0..u64(@counts.size).bit_width() {
    if @counts.get(number + (1 << bit)) is some(count) and count <= left {
      number += 1 << bit
      left -= count
    }
  }

  number
}
