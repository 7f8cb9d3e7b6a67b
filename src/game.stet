// A game as it's saved.
import ../share/animal { Animal }
import ../share/ending { Ending }
import ../share/pace { Pace }
import ../share/position { max_players, Move, Position, replay, Seat }
import ../share/track { Track }

// An animal pauses, so that people can follow its moves.
const animal_pause = 2s

pub type Stage = gathering | playing | over(Ending)

pub data Game {
  track: Track,
  pace: Pace,
  players: List<Text>,  // their ids, by seat
  stage: Stage = :gathering,
  moves: List<Move> = [],
  since: Moment,              // when this stage, or this turn, began
  rematch_of: Text? = none,   // the code of the game that this one follows
  kept_out: List<Text> = [],  // the ids of the people whom the host has removed

  // By seat. Earlier releases didn't save these times, so a resignation may have none.
  resigned_at: Map<Seat, Moment> = Map(),
  has_woodpecker: Bool = false,
} where 1 <= players.size <= max_players

// The host has the first seat.
pub fn Game.is_hosted_by(self, player_id: Str) -> Bool {
  claim result == (@players[0] == player_id)

  @players.first() == player_id
}

pub fn Game.position(self) -> Position {
  // `State.rules` and the moves both go by this, so a slip here wouldn't set them at odds.
  claim identical(result, replay(@track, @players.size, @has_woodpecker, @moves))

  replay(@track, @players.size, @has_woodpecker, @moves)
}

// The ids of those who still have a part in the game.
pub fn Game.remaining_players(self) -> List<Text> {
  if @stage is :over(_) { [] } else { @position().playing.map(seat => @players[seat]) }
}

pub fn Game.has_resigned(self, player_id: Str) -> Bool {
  @players.find(player_id) is some(seat) and @moves.has(Move { seat, action: :resign })
}

// The time by which this game is dated and ordered in a player's list.
pub fn Game.date_for(self, player_id: Str) -> Moment {
  if @players.find(player_id) is some(seat) and @resigned_at.get(seat) is some(time) { return time }
  @since
}

pub fn Game.animal_in(self, seat: Seat) -> Animal? {
  claim every animal: Animal { (result == animal) == (@players.get(seat) == animal.id()) }

  Animal.with_id(try @players.get(seat))
}

// When the server will take this turn itself.
pub fn Game.deadline(self) -> Moment? {
  if @stage is not :playing { return none }
  is_animals_turn = @animal_in(try @position().turn()) is not none
  @since + if is_animals_turn { animal_pause } else { @pace.turn_time }
}
