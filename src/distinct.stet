// Whether no item comes twice. It's for short lists, such as a game's players or their tunes.
pub fn are_distinct<T: Equal>(items: [T]) -> Bool {
  claim result == every j in 0..items.size {
    every i in 0..j { items[i] != items[j] }
  }

  for index, item in items {
    if items[..index].has(item) { return false }
  }

  true
}
