test "a ranked set counts and finds what a sorted list does" (size: u8, toggles: List<u8>) {
  var set = RankedSet(Int(size)), numbers = List<Int>()
  for toggle in toggles {
    if size == 0 { break }
    number = Int(toggle % size)
    if numbers.find(number) is some(index) {
      _ = numbers.remove(index)
      set.remove(number)
    } else {
      numbers.push(number)
      set.add(number)
    }
  }

  for rank, number in numbers.sorted() { expect set.at(rank) == number }
  for limit in 0..=Int(size) {
    expect set.count_below(limit) == numbers.count(number => number < limit)
  }
}
