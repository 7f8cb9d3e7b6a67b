// What a player can tell of the next run, from their own tune and what everyone can see.
import ./music { Note, Tune }
import ./position { Position }

pub table Forecast | message: Str {
  wins             | "This run wins you the game."
  plays_tune       | "This run plays your tune."
}

// For a game that's still going. It's none if the run wouldn't sound the tune.
pub fn forecast(position: Position, tune: Tune) -> Forecast? {
  melody = position.board.melody_on(position.board.route())
  if tune.times_in(melody) == 0 { return none }

  // Any other tune that gets there first may be a rival's, and asking the server would give that
  // away.
  if first_to_sound_twice(position.melodies(), melody) == tune { :wins } else { :plays_tune }
}

// The first of all tunes whose second sounding is in `melody`. That passes over any that had
// sounded twice already, which no remaining player can have, or the game would have ended.
fn first_to_sound_twice(earlier: [List<Note>], melody: [Note]) -> Tune? {
  for end in 3..=melody.size {
    (first, second, third) = (melody[end - 3], melody[end - 2], melody[end - 1])
    if first == second or second == third or first == third { continue }
    tune = Tune { first, second, third }
    if tune.times_heard(earlier) + tune.times_in(melody[..end]) == 2 { return tune }
  }

  none
}
