// How a saved game may change, whichever code changes it. Each rule is named by the words of its
// sentence in `State.rules`, up to any comma, and they come in the same order.
import server/store
import ../share/animal { Animal }
import ../share/position { Move }
import ./distinct { are_distinct }
import ./game { Game }
import ./state { State }
import ./tunes { Deal }

// `user_id` is "" for a change that the server makes by itself.
pub data Change { before: read State, after: read State, user_id: Str, now: Moment }

// What a change does to one game. `before` is none for a new game, and `after` is none for one
// that's being removed.
pub data GameChange {
  code: Str,
  before: read Game?,
  after: read Game?,
  deals: read store.Table<Text, Deal>,  // after the change
  user_id: Str,
  now: Moment,
}

// Whether the rule holds of every game that's added, edited or removed.
pub inline fn Change.in_each_game(self, rule: fn(GameChange) -> Bool) -> Bool {
  @after.games.all_changes(@before.games, (code, before, after) => {
    rule(GameChange { code, before, after, deals: @after.deals, user_id: @user_id, now: @now })
  })
}

// Seats

pub fn nobody_is_put_in_a_game_by_someone_else(change: GameChange) -> Bool {
  game = change.after else return true
  game.players.all(id => {
    id == change.user_id
      or (change.before is some(earlier) and earlier.players.has(id))
      or (Animal.with_id(id) is not none and game.is_hosted_by(change.user_id))
  })
}

// A second seat would come with a second tune and a second turn.
pub fn nobody_takes_two_seats_in_a_game(change: GameChange) -> Bool {
  game = change.after else return true
  are_distinct(game.players)
    or (change.before is some(earlier) and not are_distinct(earlier.players))
}

pub fn only_the_host_can_take_someone_else_out_of_a_game(change: GameChange) -> Bool {
  earlier = change.before else return true
  if earlier.is_hosted_by(change.user_id) { return true }
  game = change.after else return false
  game.players.first() == earlier.players.first()
    and earlier.players.all(id => id == change.user_id or game.players.has(id))
}

// Removals

// A person who loses their seat to someone else's change has been removed.
pub fn a_person_who_is_removed_is_kept_out(change: GameChange) -> Bool {
  (some(earlier), some(game)) = (change.before, change.after) else return true
  earlier.players.all(id => {
    game.players.has(id)
      or id == change.user_id
      or Animal.with_id(id) is not none
      or game.kept_out.has(id)
  })
}

// The exceptions are for rows that no route saves, which a proof still has to allow for.
pub fn nobody_who_is_kept_out_has_a_seat(change: GameChange) -> Bool {
  game = change.after else return true
  game.players.all(id => {
    not game.kept_out.has(id)
      or Animal.with_id(id) is not none
      or (change.before is some(earlier) and earlier.players.has(id) and earlier.kept_out.has(id))
  })
}

pub fn only_the_host_lets_someone_back_in(change: GameChange) -> Bool {
  (some(earlier), some(game)) = (change.before, change.after) else return true
  if game.kept_out == earlier.kept_out { return true }
  count = earlier.kept_out.size
  has_only_grown = game.kept_out.size > count and game.kept_out[..count] == earlier.kept_out
  earlier.is_hosted_by(change.user_id) and (has_only_grown or game.players == earlier.players)
}

// The start

pub fn only_the_host_can_start_a_game(change: GameChange) -> Bool {
  game = change.after else return true
  if game.stage is :gathering { return true }
  earlier = change.before else return false
  if earlier.stage is not :gathering { return true }
  earlier.is_hosted_by(change.user_id) and game.players.size >= 2
}

pub fn a_game_that_has_started_keeps_its_track_and_its_players(change: GameChange) -> Bool {
  earlier = change.before else return true
  if earlier.stage is :gathering { return true }
  game = change.after else return false
  game.stage is not :gathering
    and game.track == earlier.track
    and game.pace == earlier.pace
    and game.players == earlier.players
}

pub fn a_game_never_gains_or_loses_the_woodpecker(change: GameChange) -> Bool {
  (some(earlier), some(game)) = (change.before, change.after) else return true
  game.has_woodpecker == earlier.has_woodpecker
}

// Tunes

pub fn tunes_are_dealt_as_a_game_starts(change: Change) -> Bool {
  change.after.deals.all_changes(change.before.deals, (code, _, _) => {
    change.before.games.get(code)?.stage == :gathering
      and change.after.games.get(code)?.stage == :playing
  })
}

pub fn each_player_starts_with_a_different_tune(change: GameChange) -> Bool {
  (some(earlier), some(game)) = (change.before, change.after) else return true
  if earlier.stage is not :gathering or game.stage is :gathering { return true }
  change.deals.get(change.code) is some(dealt) and dealt.is_fair_to(game.players)
}

// Moves

// This counts the saved moves itself, and doesn't go by the position's count.
pub fn pecks_need_the_woodpecker(change: GameChange) -> Bool {
  (some(earlier), some(game)) = (change.before, change.after) else return true
  if game.moves == earlier.moves { return true }
  some(Move { seat, action: :peck(_, _) }) = game.moves.last() else return true
  game.has_woodpecker and earlier.moves.count(move => move.is_peck_by(seat)) < 3
}

pub fn each_move_is_legal(change: GameChange) -> Bool {
  game = change.after else return true
  earlier = change.before else return game.moves.is_empty()
  if game.moves == earlier.moves { return true }
  move = game.moves.last() else return false
  earlier.stage is :playing
    and game.moves[..game.moves.size - 1] == earlier.moves
    and earlier.position().refusal(move) is none
    and may_make(earlier, move, change.user_id, change.now)
}

fn may_make(game: Game, move: Move, user_id: Str, now: Moment) -> Bool {
  if move.action is :time_out { return now >= game.since + game.pace.turn_time }

  // A change that the server makes by itself has no user.
  if user_id.is_empty() and game.animal_in(move.seat) is not none { return true }
  game.players.get(move.seat) == user_id
}

// Times

pub fn a_turns_clock_is_never_backdated(change: GameChange) -> Bool {
  game = change.after else return true
  game.since == change.now or change.before?.since == game.since
}

pub fn each_turn_gets_its_whole_time(change: GameChange) -> Bool {
  (some(earlier), some(game)) = (change.before, change.after) else return true
  if game.stage is not :playing or game.since == change.now { return true }
  earlier.stage is :playing
    and (game.moves == earlier.moves or game.moves.last()?.seat != earlier.position().turn())
}

// A turn lasts until its own player's move is saved, whoever else resigns meanwhile.
pub fn a_turns_deadline_never_moves(change: GameChange) -> Bool {
  (some(earlier), some(game)) = (change.before, change.after) else return true
  if earlier.stage is not :playing or game.stage is not :playing { return true }
  has_moved = game.moves != earlier.moves and game.moves.last()?.seat == earlier.position().turn()
  has_moved or game.deadline() == earlier.deadline()
}

pub fn a_resignation_is_saved_with_its_time(change: GameChange) -> Bool {
  game = change.after else return true
  earlier = change.before else return game.resigned_at.is_empty()
  var expected = copy earlier.resigned_at
  if game.moves != earlier.moves and game.moves.last() is some(Move { seat, action: :resign }) {
    expected[seat] = change.now
  }

  game.resigned_at == expected
}

// The end

pub fn a_game_ends_just_when_and_how_the_referee_says(change: GameChange) -> Bool {
  (some(earlier), some(game)) = (change.before, change.after) else return true
  if game.moves == earlier.moves {
    return game.stage is not :over(_) or earlier.stage is :over(_)
  }

  change.deals.get(change.code)?.stage_at(game.position()) == game.stage
}

pub fn a_game_that_has_ended_never_changes(change: GameChange) -> Bool {
  earlier = change.before else return true
  earlier.stage is not :over(_)
}
