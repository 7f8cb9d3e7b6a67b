// Starting a game, and making its moves.
import calls { Seen }
import random { Rng }
import server/backend { After, Tx, User }
import ../share/animal { Animal }
import ../share/music { Note, Tune }
import ../share/position { Action, max_players, min_players, Move }
import ./access
import ./distinct { are_distinct }
import ./game { Game }
import ./instinct
import ./state { State }
import ./tunes { Deal }

// `seated` has the ids of the players that the host's screen showed.
export mutation start(_user: User, code: Text, seated: Seen<List<Text>>) -> After<Start, ()> {
  claim succeeds and result.value.code == code and identical(result.value.seated, seated)
  claim succeeds and any tunes.draw(_) returned drawn { result.value.tunes == drawn }

  After(Start { code, seated, tunes: tunes.draw(max_players) })
}

pub type Start { pub readonly code: Text, pub readonly seated: Seen<List<Text>>, tunes: List<Tune> }
  claim are_distinct(@tunes)

pub Start is backend.Change {
  fn save(self, _user: User, edit db: State, edit tx: Tx) {
    // The tunes that are dealt are those just drawn, and not any that a rival could know.
    claim if succeeds {
      db.games.row(@code) is some(saved)
        and identical(db.deals.row(@code), some(Deal(saved.players, @tunes)))
    }

    var game = access.hosted_game(db, tx.user_id, @code)
    @seated.check_unchanged(
      game.players,
      message: "The players changed before that arrived. Have another look.",
    )

    if game.players.size < min_players { fail calls.invalid("A game needs at least two players.") }
    db.deals.put(@code, Deal(game.players, @tunes))
    game.stage = :playing
    game.since = tx.now
    db.games.put(@code, game)
  }
}

// `moves_seen` is how many moves the player's screen had shown when they chose this one.
export mutation lay(
  edit db: State,
  edit tx: Tx,
  code: Text,
  moves_seen: Int,
  step: Int,
  note: Note,
) {
  claim succeeds
    == (is_up_to_date(old db, code, moves_seen)
      and may_move(old db, old tx.user_id, code, :lay(step, note)))
  claim if succeeds {
    has_moved(old db, db, old tx.user_id, code, :lay(step, note))
  }

  take_turn(edit db, tx, code, moves_seen, :lay(step, note))
}

export mutation peck(
  edit db: State,
  edit tx: Tx,
  code: Text,
  moves_seen: Int,
  step: Int,
  note: Note,
) {
  claim succeeds
    == (is_up_to_date(old db, code, moves_seen)
      and may_move(old db, old tx.user_id, code, :peck(step, note)))
  claim if succeeds {
    has_moved(old db, db, old tx.user_id, code, :peck(step, note))
  }

  take_turn(edit db, tx, code, moves_seen, :peck(step, note))
}

export mutation release(edit db: State, edit tx: Tx, code: Text, moves_seen: Int) {
  claim succeeds
    == (is_up_to_date(old db, code, moves_seen)
      and may_move(old db, old tx.user_id, code, :release))
  claim if succeeds { has_moved(old db, db, old tx.user_id, code, :release) }

  take_turn(edit db, tx, code, moves_seen, :release)
}

export mutation resign(edit db: State, edit tx: Tx, code: Text) {
  claim succeeds == may_move(old db, old tx.user_id, code, :resign)
  claim if succeeds { has_moved(old db, db, old tx.user_id, code, :resign) }

  (game, seat) = access.game_in_play(db, tx.user_id, code)
  save_move(edit db, code, game, Move { seat, action: :resign }, tx.now)
}

spec fn is_up_to_date(db: State, code: Text, moves_seen: Int) -> Bool {
  db.games.row(code) is some(game) and game.moves.size == moves_seen
}

fn may_move(db: State, user_id: Str, code: Str, action: Action) -> Bool {
  game = db.games.get(code) else return false
  seat = game.players.find(user_id) else return false
  game.stage is :playing and game.position().refusal(Move { seat, action }) is none
}

// Whether the game has gained just that move of the user's, and no other game has changed.
spec fn has_moved(before: State, after: State, user_id: Text, code: Text, action: Action) -> Bool {
  before.games.row(code) is some(earlier)
    and after.games.row(code) is some(game)
    and earlier.players.find(user_id) is some(seat)
    and game.moves == earlier.moves + [Move { seat, action }]
    and after.games.differs_only_at(before.games, code)
}

// The server calls this when a turn's deadline comes (see routes.stet).
pub fn take_overdue_turn(edit db: State, edit tx: Tx, code: Str) {
  // It saves only the move, so an animal's tune can't be copied anywhere else.
  claim identical(db.names, old db.names) and db.games.differs_only_at(old db.games, code)
  claim (old db).games.row(code) is some(earlier)
    and db.games.row(code) is some(saved)
    and identical(saved, Game {
      ..earlier,
      moves: saved.moves,
      stage: saved.stage,
      since: saved.since,
    })

  game = db.games.get(code) else panic("a game that's due is there")
  if not (game.deadline() is some(deadline) and deadline <= tx.now) { return }
  seat = game.position().turn() else panic("a game that's under way has players")
  var rng = unguessable_rng(edit tx)
  action: Action = match game.animal_in(seat) {
    some(animal) => animal_action(db, code, game, animal, edit rng)
    none => :time_out
  }

  save_move(edit db, code, game, Move { seat, action }, tx.now) catch _ {
    panic("the server makes only legal moves")
  }
}

fn animal_action(db: State, code: Str, game: Game, animal: Animal, edit rng: Rng) -> Action {
  claim result is :lay(_, _) | :peck(_, _) | :release

  tune = access.tune_of_animal_to_move(db, code) else panic("tunes are dealt as a game starts")
  position = game.position()
  has_peck = position.turn() is some(seat) and position.pecks_left(seat) > 0
  instinct.choose(animal, position.board, has_peck, tune, edit rng)
}

// A player who knew the seed could tell an animal's bluffs from its real notes. A change can't use
// `Random`, but the end of a new id is random.
fn unguessable_rng(edit tx: Tx) -> Rng {
  id = tx.new_id()
  random.new(id.bytes[id.size - 15..].parse_digits(16) else panic("an id is in hex"))
}

fn take_turn(edit db: State, tx: Tx, code: Str, moves_seen: Int, action: Action) {
  (game, seat) = access.game_in_play(db, tx.user_id, code)
  if moves_seen != game.moves.size {
    fail calls.invalid("The game moved on before that arrived. Have another look.")
  }

  save_move(edit db, code, game, Move { seat, action }, tx.now)
}

fn save_move(edit db: State, code: Str, take game: Game, move: Move, now: Moment) {
  position = game.position()
  if position.refusal(move) is some(refusal) { fail calls.invalid(refusal.message) }

  game.moves.push(move)
  if move.action is :resign { game.resigned_at[move.seat] = now }
  deal = db.deals.get(code) else panic("tunes are dealt as a game starts")
  game.stage = deal.stage_at(game.position())

  // Someone who resigns out of turn doesn't restart the clock, unless that ends the game.
  if position.turn() == move.seat or game.stage is :over(_) { game.since = now }
  db.games.put(code, game)
}
