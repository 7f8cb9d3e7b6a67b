// Proofs that no call gives away a tune. Each makes one call in two worlds that differ only in
// their tunes, and compares what comes of it. Nothing calls these, but main.stet imports them so
// that they're proved, and keeps all other code from reading a tune.
import server/backend { Tx, User }
import ../share/animal { Animal }
import ../share/music { Note }
import ./game { Game }
import ./games
import ./overview
import ./playing { Start }
import ./state { State }
import ./tunes { Deal }

// Dealing everyone else other tunes makes no difference to what a user is shown or refused. Once a
// game is over, its players see the copy that's in its `Ending`.
pub fn queries_hide_tunes(
  edit db: State,
  user: User,
  asked_code: Text,
  code: Text,
  other_deal: Deal,
) -> ProofOnly<Bool> fails nothing {
  claim result

  deal = db.deals.get(code) else return proof_only(true)
  seat = db.games.get(code)?.players.find(user.id)
  spec keeps_own_tune = if seat is some(own) { agree_on(deal, other_deal, own, user.id) }

  before = (reply(() => games.one(user, db, asked_code)), reply(() => overview.mine(user, db)))
  db.deals.put(code, other_deal)
  after = (reply(() => games.one(user, db, asked_code)), reply(() => overview.mine(user, db)))
  proof_only(if keeps_own_tune { identical(before, after) })
}

// Starting a game saves its tunes nowhere but in the deal, and its refusals don't depend on them.
// allow(lost-edit): the second world is only compared
pub fn starting_hides_tunes(
  edit db: State,
  edit tx: Tx,
  user: User,
  start: Start,
  other_start: Start,
) -> ProofOnly<Bool> fails nothing {
  claim result

  spec is_same_call = start.code == other_start.code and identical(start.seated, other_start.seated)

  var other_db = copy db, other_tx = copy tx
  first = reply(() => start.save(user, edit db, edit tx))
  second = reply(() => other_start.save(user, edit other_db, edit other_tx))
  proof_only(
    if is_same_call {
      identical(first, second) and identical(tx, other_tx) and look_alike(db, other_db, start.code)
    }
  )
}

pub type Request =
  | lay(moves_seen: Int, step: Int, note: Note)
  | peck(moves_seen: Int, step: Int, note: Note)
  | release(moves_seen: Int)
  | resign

fn send(edit db: State, edit tx: Tx, code: Text, request: Request) {
  match request {
    :lay(moves_seen, step, note) => playing.lay(edit db, edit tx, code, moves_seen, step, note)
    :peck(moves_seen, step, note) => playing.peck(edit db, edit tx, code, moves_seen, step, note)
    :release(moves_seen) => playing.release(edit db, edit tx, code, moves_seen)
    :resign => playing.resign(edit db, edit tx, code)
  }
}

// No tune makes a difference to a move's reply, its refusal or what it saves, except by ending its
// own game. That includes the mover's tune, so a move can't copy it to where rivals would see it.
// allow(lost-edit): the second world is only compared
pub fn moves_hide_tunes(
  edit db: State,
  edit tx: Tx,
  asked_code: Text,
  request: Request,
  code: Text,
  other_deal: Deal,
) -> ProofOnly<Bool> fails nothing {
  claim result

  var other_db = copy db, other_tx = copy tx
  other_db.deals.put(code, other_deal)
  first = reply(() => send(edit db, edit tx, asked_code, request))
  second = reply(() => send(edit other_db, edit other_tx, asked_code, request))
  proof_only(
    identical(first, second) and identical(tx, other_tx) and look_alike(db, other_db, code)
  )
}

// The same goes for a turn that the server takes, except that an animal may go by its own tune.
// allow(lost-edit): the second world is only compared
pub fn animals_do_not_peek(
  edit db: State,
  edit tx: Tx,
  due_code: Text,
  code: Text,
  other_deal: Deal,
) -> ProofOnly<Bool> fails nothing {
  claim result

  mover = animal_to_move(db, due_code)
  spec keeps_own_tune = if code == due_code
      and mover is some((seat, animal))
      and db.deals.row(code) is some(deal) {
    agree_on(deal, other_deal, seat, animal.id())
  }

  var other_db = copy db, other_tx = copy tx
  other_db.deals.put(code, other_deal)
  playing.take_overdue_turn(edit db, edit tx, due_code)
  playing.take_overdue_turn(edit other_db, edit other_tx, due_code)
  proof_only(if keeps_own_tune { identical(tx, other_tx) and look_alike(db, other_db, code) })
}

fn animal_to_move(db: State, code: Str) -> (Size, Animal)? {
  game = try db.games.get(code)
  seat = try game.position().turn()
  (seat, try game.animal_in(seat))
}

// Whether two states differ only in their deals, and in whether, when and how one game has ended.
spec fn look_alike(db: State, other: State, code: Text) -> Bool {
  // A new table won't compile until it's listed here.
  State { names, games: saved_games, deals: _ } = db
  identical(names, other.names) and every key: Text {
    identical(saved_games.row(key), other.games.row(key))
      or (key == code and differ_in_ending(saved_games.row(key), other.games.row(key)))
  }
}

spec fn differ_in_ending(row: Game?, other_row: Game?) -> Bool {
  row is some(game)
    and other_row is some(other)
    and (game.stage is :over(_) or other.stage is :over(_))
    and identical(Game { ..game, stage: other.stage, since: other.since }, other)
}

// Whether two deals give this player the same tune in this seat. They may differ in any other way.
spec fn agree_on(deal: Deal, other: Deal, seat: Size, player_id: Str) -> Bool {
  identical(deal.tunes.get(seat), other.tunes.get(seat))
    or (deal.tunes.get(seat)?.owner != player_id and other.tunes.get(seat)?.owner != player_id)
}

type Reply<T, E> = shown(T) | refused(E)

fn reply<T, E>(ask: fn() -> T fails E) -> Reply<T, E> {
  :shown(ask() catch refusal { return :refused(refusal) })
}
