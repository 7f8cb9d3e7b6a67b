// The wooden tracks that a game can be played on.

pub table Track | title: Str      | summary: Str {
  sapling       | "Sapling"       | "One fork. A quick duel."
  oak           | "Old Oak"       | "Three forks. Room for everyone."
  brook         | "Braided Brook" | "Its branches part and meet again."
}

pub type Side = left | right

// What the ball meets at the bottom of a branch. The numbers are those of other branches.
pub type Exit = fork(left: Size, right: Size, points: Side) | pond

// A straight stretch of track. Its steps are listed from the top, by the numbers that players see.
pub data Branch { steps: List<Int>, exit: Exit }

// The branch that a ball would go on to, or none at the end of the track.
pub fn Exit.leads_to(self) -> Size? {
  match self {
    :fork(left, _, :left) => left
    :fork(_, right, :right) => right
    :pond => none
  }
}

pub fn Exit.flipped(self) -> Exit {
  match self {
    :fork(left, right, :left) => :fork(left, right, :right)
    :fork(left, right, :right) => :fork(left, right, :left)
    :pond => self
  }
}

// The board's claims and its code both rely on the two functions above.
pub proof fn a_fork_alternates(left: Size, right: Size) {
  claim Exit.fork(left, right, :left).leads_to() == left
  claim Exit.fork(left, right, :left).flipped().leads_to() == right
  claim Exit.fork(left, right, :left).flipped().flipped() == :fork(left, right, :left)
  claim Exit.fork(left, right, :left).flipped() == :fork(left, right, :right)
  claim Exit.pond.leads_to() is none and Exit.pond.flipped() == :pond
}

// The ball starts on branch 0. A saved game is replayed from its moves, so never change a track
// that has been played on. Add another instead.
pub fn Track.branches(self) -> List<Branch> {
  // Every fork starts by pointing left, and leads downhill to two different branches.
  claim every i, branch in result {
    if branch.exit is :fork(left, right, points) {
      points == :left and i < left < right < result.size
    }
  }

  match self {
    :sapling => [
      Branch { steps: [1, 2, 3], exit: :fork(1, 2, :left) },
      Branch { steps: [4, 5, 6, 7, 8, 9], exit: :pond },
      Branch { steps: [10, 11, 12, 13, 14, 15], exit: :pond },
    ]
    :oak => [
      Branch { steps: [1, 2, 3], exit: :fork(1, 2, :left) },
      Branch { steps: [4, 5, 6], exit: :fork(3, 4, :left) },
      Branch { steps: [7, 8, 9], exit: :fork(5, 6, :left) },
      Branch { steps: [10, 11, 12], exit: :pond },
      Branch { steps: [13, 14, 15], exit: :pond },
      Branch { steps: [16, 17, 18], exit: :pond },
      Branch { steps: [19, 20, 21], exit: :pond },
    ]
    :brook => [
      Branch { steps: [1, 2], exit: :fork(1, 2, :left) },
      Branch { steps: [3, 4, 5], exit: :fork(3, 4, :left) },
      Branch { steps: [6, 7, 8], exit: :fork(4, 5, :left) },
      Branch { steps: [9, 10, 11, 12], exit: :pond },
      Branch { steps: [13, 14, 15, 16], exit: :pond },
      Branch { steps: [17, 18, 19, 20], exit: :pond },
    ]
  }
}
