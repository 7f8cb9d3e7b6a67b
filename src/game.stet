// A game as it's saved.
import ../share/pace { Pace }
import ../share/position { max_players }
import ../share/track { Track }

pub data Game {
  track: Track,
  pace: Pace,
  players: List<Text>,  // their ids, by seat
  opened_at: Moment,
} where 1 <= players.size <= max_players

// The host has the first seat.
pub fn Game.is_hosted_by(self, player_id: Str) -> Bool { @players.first() == player_id }
