// What a player can tell of the next run, from their own tune and what everyone can see. The page
// shows it as a line by "Release the ball".
import ./music { a_note_ends_one_sounding, Note, soundings_only_grow, Tune }
import ./position { Position }

pub table Forecast | message: Str {
  wins             | "This run wins you the game."
  plays_tune       | "This run plays your tune."
}

// For a game that's still going. It's none if the run wouldn't sound the tune.
pub fn forecast(position: Position, tune: Tune) -> Forecast? {
  spec next = position.board.melody_on(position.board.route())
  claim (result is none) == (tune.times_in(next) == 0)

  // src/referee.stet proves that such a win comes.
  claim (result == :wins) == gets_there_first(tune, position.melodies(), next)

  melody = position.board.melody_on(position.board.route())
  if tune.times_in(melody) == 0 { return none }

  // Any other tune that gets there first may be a rival's, and asking the server would give that
  // away.
  if first_to_sound_twice(position.melodies(), melody) == tune { :wins } else { :plays_tune }
}

// The first of all tunes whose second sounding is in `melody`. That passes over any that had
// sounded twice already, which no remaining player can have, or the game would have ended.
fn first_to_sound_twice(earlier: [List<Note>], melody: [Note]) -> Tune? {
  claim every tune: Tune { (result == tune) == gets_there_first(tune, earlier, melody) }

  prove every tune: Tune {
    every more in 0..=melody.size {
      every fewer in 0..=more {
        tune.times_in(melody[..fewer]) <= tune.times_in(melody[..more])
      }
    }
  } by {
    soundings_only_grow(tune, melody, fewer, more)
  }

  for index, third in melody {
    invariant every tune: Tune { not gets_there(tune, earlier, melody[..index]) }

    prove every tune: Tune {
      tune.times_in(melody[..index + 1])
        == tune.times_in(melody[..index]) + if tune.starts_at(melody, index - 2) { 1 } else { 0 }
    } by {
      a_note_ends_one_sounding(tune, melody, index)
    }

    [.., first, second] = melody[..index] else continue
    if first == second or second == third or first == third { continue }
    tune = Tune { first, second, third }
    if tune.times_heard(earlier) + tune.times_in(melody[..index + 1]) == 2 { return tune }
  }

  none
}

// Whether the tune's second sounding is in `melody`, on an earlier note than any other tune's.
pub spec fn gets_there_first(tune: Tune, earlier: [List<Note>], melody: [Note]) -> Bool {
  gets_there(tune, earlier, melody) and every other: Tune {
    every end in 1..=melody.size {
      if other != tune and gets_there(other, earlier, melody[..end]) {
        gets_there(tune, earlier, melody[..end - 1])
      }
    }
  }
}

// Whether the tune's second sounding is among these notes. No real list is over the size limit.
pub spec fn gets_there(tune: Tune, earlier: [List<Note>], notes: [Note]) -> Bool {
  before = earlier.sum(melody => tune.times_in(melody))
  notes.size <= Size.max_items() and before < 2 <= before + tune.times_in(notes)
}
