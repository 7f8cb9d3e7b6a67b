// How a saved game may change, whichever code changes it. `State.rules` asks each of these.
// `before` is none for a new game, and `after` is none for one that's being removed.
import ../share/animal { Animal }
import ../share/position { Move }
import ./distinct { are_distinct }
import ./game { Game }
import ./tunes { Deal }

pub fn players_seat_themselves(before: Game?, after: Game?, user_id: Str) -> Bool {
  game = after else return true
  game.players.all(id => {
    id == user_id
      or (before is some(earlier) and earlier.players.has(id))
      or (Animal.with_id(id) is not none and game.is_hosted_by(user_id))
  })
}

// A second seat would come with a second tune and a second turn.
pub fn nobody_takes_two_seats(before: Game?, after: Game?) -> Bool {
  game = after else return true
  are_distinct(game.players) or (before is some(earlier) and not are_distinct(earlier.players))
}

pub fn only_host_unseats_others(before: Game?, after: Game?, user_id: Str) -> Bool {
  earlier = before else return true
  if earlier.is_hosted_by(user_id) { return true }
  game = after else return false
  game.players.first() == earlier.players.first()
    and earlier.players.all(id => id == user_id or game.players.has(id))
}

// A person who loses their seat to someone else's change has been removed.
pub fn removal_keeps_out(before: Game?, after: Game?, user_id: Str) -> Bool {
  (some(earlier), some(game)) = (before, after) else return true
  earlier.players.all(id => {
    game.players.has(id) or id == user_id or Animal.with_id(id) is not none or game.kept_out.has(id)
  })
}

// The exceptions are for rows that no route saves, which a proof still has to allow for.
pub fn kept_out_have_no_seat(before: Game?, after: Game?) -> Bool {
  game = after else return true
  game.players.all(id => {
    not game.kept_out.has(id)
      or Animal.with_id(id) is not none
      or (before is some(earlier) and earlier.players.has(id) and earlier.kept_out.has(id))
  })
}

pub fn only_host_lets_back_in(before: Game?, after: Game?, user_id: Str) -> Bool {
  (some(earlier), some(game)) = (before, after) else return true
  if game.kept_out == earlier.kept_out { return true }
  count = earlier.kept_out.size
  has_only_grown = game.kept_out.size > count and game.kept_out[..count] == earlier.kept_out
  earlier.is_hosted_by(user_id) and (has_only_grown or game.players == earlier.players)
}

pub fn only_host_starts(before: Game?, after: Game?, user_id: Str) -> Bool {
  game = after else return true
  if game.stage is :gathering { return true }
  earlier = before else return false
  if earlier.stage is not :gathering { return true }
  earlier.is_hosted_by(user_id) and game.players.size >= 2
}

pub fn starts_with_fair_deal(before: Game?, after: Game?, deal: Deal?) -> Bool {
  (some(earlier), some(game)) = (before, after) else return true
  if earlier.stage is not :gathering or game.stage is :gathering { return true }
  deal is some(dealt) and dealt.is_fair_to(game.players)
}

pub fn started_game_is_settled(before: Game?, after: Game?) -> Bool {
  earlier = before else return true
  if earlier.stage is :gathering { return true }
  game = after else return false
  game.stage is not :gathering
    and game.track == earlier.track
    and game.pace == earlier.pace
    and game.players == earlier.players
}

pub fn woodpecker_is_settled(before: Game?, after: Game?) -> Bool {
  (some(earlier), some(game)) = (before, after) else return true
  game.has_woodpecker == earlier.has_woodpecker
}

pub fn moves_are_fair(before: Game?, after: Game?, user_id: Str, now: Moment) -> Bool {
  game = after else return true
  earlier = before else return game.moves.is_empty()
  if game.moves == earlier.moves { return true }
  move = game.moves.last() else return false
  earlier.stage is :playing
    and game.moves[..game.moves.size - 1] == earlier.moves
    and earlier.position().refusal(move) is none
    and may_make(earlier, move, user_id, now)
}

fn may_make(game: Game, move: Move, user_id: Str, now: Moment) -> Bool {
  if move.action is :time_out { return now >= game.since + game.pace.turn_time }

  // A change that the server makes by itself has no user.
  if user_id.is_empty() and game.animal_in(move.seat) is not none { return true }
  game.players.get(move.seat) == user_id
}

// This counts the saved moves itself, and doesn't go by the position's count.
pub fn pecks_are_limited(before: Game?, after: Game?) -> Bool {
  (some(earlier), some(game)) = (before, after) else return true
  if game.moves == earlier.moves { return true }
  some(Move { seat, action: :peck(_, _) }) = game.moves.last() else return true
  game.has_woodpecker and earlier.moves.count(move => move.is_peck_by(seat)) < 3
}

pub fn turn_starts_its_clock(before: Game?, after: Game?, now: Moment) -> Bool {
  (some(earlier), some(game)) = (before, after) else return true
  if game.stage is not :playing or game.since == now { return true }
  earlier.stage is :playing
    and (game.moves == earlier.moves or game.moves.last()?.seat != earlier.position().turn())
}

// A turn lasts until its own player's move is saved, whoever else resigns meanwhile.
pub fn turn_keeps_its_deadline(before: Game?, after: Game?) -> Bool {
  (some(earlier), some(game)) = (before, after) else return true
  if earlier.stage is not :playing or game.stage is not :playing { return true }
  has_moved = game.moves != earlier.moves and game.moves.last()?.seat == earlier.position().turn()
  has_moved or game.deadline() == earlier.deadline()
}

pub fn resignations_keep_their_time(before: Game?, after: Game?, now: Moment) -> Bool {
  game = after else return true
  earlier = before else return game.resigned_at.is_empty()
  var expected = copy earlier.resigned_at
  if game.moves != earlier.moves and game.moves.last() is some(Move { seat, action: :resign }) {
    expected[seat] = now
  }

  game.resigned_at == expected
}

pub fn referee_decides(before: Game?, after: Game?, deal: Deal?) -> Bool {
  (some(earlier), some(game)) = (before, after) else return true
  if game.moves == earlier.moves {
    return game.stage is not :over(_) or earlier.stage is :over(_)
  }

  deal?.stage_at(game.position()) == game.stage
}
