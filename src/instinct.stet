// How an animal chooses its move. It's given only what a person in its seat would know.
import random { Rng }
import ../share/animal { Animal }
import ../share/board { Board }
import ../share/music { Note, Tune }
import ../share/position { Action }

// What a place for the tune is worth, by how many of its notes are already there.
const worth = [1, 8, 60, 5_000]

pub fn choose(animal: Animal, board: Board, tune: Tune, edit rng: Rng) -> Action {
  // An illegal move would leave the game stuck on the animal's turn.
  claim if result is :lay(chosen, _) { board.has_step(chosen) and not board.notes.has(chosen) }

  if board.coming_runs().any(run => tune.times_in(run.melody) > 0) { return :release }

  var options = board.bare_steps().flat_map(step => Note.all.map(note => (step, note)))
  rng.shuffle(edit options)
  if rng.chance(animal.whimsy) { options.truncate(1) }
  best = options.max_by(option => promise_after(copy board, option.0, option.1, tune))
  (step, note) = best else return :release
  :lay(step, note)
}

// A branch that more of the coming runs share counts for more.
fn promise_after(take board: Board, step: Int, note: Note, tune: Tune) -> Int {
  board.lay(step, note)
  board.coming_runs().sum(run => {
    promise(board.steps_on(run.route).map(it => board.notes.get(it)), tune)
  })
}

// Adds up the places along a route where the tune could still be made. Only bare steps can lie
// between its notes.
fn promise(steps: [Note?], tune: Tune) -> Int {
  var total = 0
  for first in 0..steps.size {
    for second in reachable(steps, first) {
      for third in reachable(steps, second) {
        total += worth_of([steps[first], steps[second], steps[third]], tune)
      }
    }
  }

  total
}

// The steps whose notes could sound straight after the one at `from`.
fn reachable(steps: [Note?], from: Int) -> List<Int> {
  var found = List<Int>()
  for index in from + 1..steps.size {
    found.push(index)
    if steps[index] is not none { break }
  }

  found
}

fn worth_of(place: [Note?], tune: Tune) -> Int {
  for i, note in tune.notes() {
    if place[i] is some(laid) and laid != note { return 0 }
  }

  worth[place.count(step => step is not none)]
}
