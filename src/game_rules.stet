// How a saved game may change, whichever code changes it. `State.rules` asks each of these. `was`
// is none for a new game, and `now` is none for one that's being removed.
import ./game { Game }

pub fn players_seat_themselves(was: Game?, now: Game?, user_id: Str) -> Bool {
  game = now else return true
  game.players.all(id => id == user_id or (was is some(earlier) and earlier.players.has(id)))
}

pub fn only_host_unseats_others(was: Game?, now: Game?, user_id: Str) -> Bool {
  earlier = was else return true
  if earlier.is_hosted_by(user_id) { return true }
  game = now else return false
  game.players.first() == earlier.players.first()
    and earlier.players.all(id => id == user_id or game.players.has(id))
}

pub fn only_host_starts(was: Game?, now: Game?, user_id: Str) -> Bool {
  game = now else return true
  if game.stage is :gathering { return true }
  earlier = was else return false
  if earlier.stage is not :gathering { return true }
  earlier.is_hosted_by(user_id) and game.players.size >= 2
}

pub fn started_game_is_settled(was: Game?, now: Game?) -> Bool {
  earlier = was else return true
  if earlier.stage is :gathering { return true }
  game = now else return false
  game.stage is not :gathering
    and game.track == earlier.track
    and game.pace == earlier.pace
    and game.players == earlier.players
}
