// How a game ended. src/referee.stet decides that.
import ./music { Tune }
import ./position { Seat }

pub type Verdict = sounded_twice(Seat) | last_left(Seat) | draw

pub fn Verdict.winner(self) -> Seat? {
  match self {
    :sounded_twice(seat) | :last_left(seat) => seat
    :draw => none
  }
}

// The tunes are no longer secret, so they're copied here for all the players to see, by seat.
pub data Ending { verdict: Verdict, tunes: List<Tune> }

pub fn Ending.winning_tune(self) -> Tune? {
  if @verdict is :sounded_twice(seat) { @tunes[seat] } else { none }
}
