// The wooden tracks that a game can be played on.

pub table Track | title: Str      | summary: Str {
  sapling       | "Sapling"       | "One fork. A quick duel."
  oak           | "Old Oak"       | "Three forks. Room for everyone."
  brook         | "Braided Brook" | "Its branches part and meet again."
}
