// A game as it's saved.
import ../share/music { Tune }
import ../share/pace { Pace }
import ../share/position { max_players, Move, Position, replay }
import ../share/track { Track }
import ./referee { Verdict }

pub type Stage = gathering | playing | over(Ending)

// The tunes are no longer secret, so they're copied here for all the players to see, by seat.
pub data Ending { verdict: Verdict, tunes: List<Tune> }

pub data Game {
  track: Track,
  pace: Pace,
  players: List<Text>,  // their ids, by seat
  stage: Stage = :gathering,
  moves: List<Move> = [],
  since: Moment,  // when this stage, or this turn, began
} where 1 <= players.size <= max_players

// The host has the first seat.
pub fn Game.is_hosted_by(self, player_id: Str) -> Bool { @players.first() == player_id }

pub fn Game.position(self) -> Position { replay(@track, @players.size, @moves) }

// When the server will take this turn itself.
pub fn Game.deadline(self) -> Moment? {
  if @stage is :playing { @since + @pace.turn_time } else { none }
}
