// A game as it's saved.
import ../share/pace { Pace }
import ../share/position { max_players }
import ../share/track { Track }

pub type Stage = gathering | playing

pub data Game {
  track: Track,
  pace: Pace,
  players: List<Text>,  // their ids, by seat
  stage: Stage = :gathering,
  since: Moment,  // when this stage, or this turn, began
} where 1 <= players.size <= max_players

// The host has the first seat.
pub fn Game.is_hosted_by(self, player_id: Str) -> Bool { @players.first() == player_id }
