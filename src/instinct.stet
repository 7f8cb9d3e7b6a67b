// How an animal chooses its move. It's given only what a person in its seat would know.
import random { Rng }
import ../share/animal { Animal }
import ../share/board { Board }
import ../share/music { Note, Tune }
import ../share/position { Action }

// What a place for the tune is worth, by how many of its notes are already there.
const worth = [1, 8, 60, 5_000]

pub fn choose(animal: Animal, board: Board, has_peck: Bool, tune: Tune, edit rng: Rng) -> Action {
  // An illegal move would leave the game stuck on the animal's turn.
  claim if result is :lay(chosen, _) { board.has_step(chosen) and not board.notes.has(chosen) }
  claim if result is :peck(chosen, new_note) {
    has_peck
      and board.has_step(chosen)
      and board.is_peckable(chosen)
      and board.notes.get(chosen) != new_note
  }

  if coming_soundings(board, tune) > 0 { return :release }

  var options = board.bare_steps().flat_map(step => Note.all.map(note => (step, note)))
  rng.shuffle(edit options)
  if rng.chance(animal.whimsy) {
    options.truncate(1)
  } else if has_peck and best_peck(board, tune) is some((pecked, new_note)) {
    // Pecks run out, so it saves them for what a lay can't do.
    if options.all(option => soundings_after(copy board, option.0, option.1, tune) == 0) {
      return :peck(pecked, new_note)
    }
  }

  best = options.max_by(option => promise_after(copy board, option.0, option.1, tune))
  (step, note) = best else return :release
  :lay(step, note)
}

fn coming_soundings(board: Board, tune: Tune) -> Int {
  board.coming_runs().sum(run => tune.times_in(run.melody))
}

fn soundings_after(take board: Board, step: Int, note: Note, tune: Tune) -> Int {
  if board.notes.has(step) { board.peck(step, note) } else { board.lay(step, note) }
  coming_soundings(board, tune)
}

// The peck that would sound the tune most often in the coming runs, or none if no peck would.
fn best_peck(board: Board, tune: Tune) -> (Int, Note)? {
  var best: (Int, Note)? = none, most = 0
  for step, present in board.notes {
    if not board.has_step(step) or not board.is_peckable(step) { continue }
    for note in Note.all {
      if note == present { continue }
      soundings = soundings_after(copy board, step, note, tune)
      if soundings > most { (best, most) = (some((step, note)), soundings) }
    }
  }

  best
}

// A branch that more of the coming runs share counts for more.
fn promise_after(take board: Board, step: Int, note: Note, tune: Tune) -> Int {
  board.lay(step, note)
  board.coming_runs().sum(run => {
    promise(board.steps_on(run.route).map(it => board.notes.get(it)), tune)
  })
}

// Adds up the places along a route where the tune could still be made. Only bare steps can lie
// between its notes.
fn promise(steps: [Note?], tune: Tune) -> Int {
  var total = 0
  for first in 0..steps.size {
    for second in reachable(steps, first) {
      for third in reachable(steps, second) {
        total += worth_of([steps[first], steps[second], steps[third]], tune)
      }
    }
  }

  total
}

// The steps whose notes could sound straight after the one at `from`.
fn reachable(steps: [Note?], from: Int) -> List<Int> {
  var found = List<Int>()
  for index in from + 1..steps.size {
    found.push(index)
    if steps[index] is not none { break }
  }

  found
}

fn worth_of(place: [Note?], tune: Tune) -> Int {
  for i, note in tune.notes() {
    if place[i] is some(laid) and laid != note { return 0 }
  }

  worth[place.count(step => step is not none)]
}
