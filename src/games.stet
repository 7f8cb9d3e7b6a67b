// What people are shown of their games.
import server/backend { Now, User }
import ../share/animal { Animal }
import ../share/music { Tune }
import ../share/pace { Pace }
import ../share/position { Move, Seat }
import ../share/track { Track }
import ./access
import ./account
import ./game { Stage }
import ./state { State }

pub data Player { key id: Text, name: Text, animal: Animal? }

pub fn Player.new(db: State, id: Str) -> Player {
  if Animal.with_id(id) is some(animal) { return Player { id, name: animal.title, animal } }
  Player { id, name: account.name_of(db, id), animal: none }
}

pub data GameView {
  code: Text,
  track: Track,
  pace: Pace,
  has_woodpecker: Bool,
  players: List<Player>,  // by seat
  my_seat: Seat?,         // This is none for someone who has only been invited.
  is_host: Bool,
  is_kept_out: Bool,
  kept_out: List<Player>,  // This is empty for all but the host.
  stage: Stage,
  moves: List<Move>,
  deadline: Moment?,
  my_tune: Tune?,
  rematch_host: Player?,  // who has offered a rematch
  my_rematch: Text?,      // its code, if I have a seat in it
}

export query one(user: User, db: State, code: Text) -> GameView {
  claim succeeds
    == (db.games.row(code) is some(saved)
      and (saved.stage is :gathering or saved.players.has(user.id)))
  claim if succeeds and db.games.row(code) is some(saved) {
    result.track == saved.track
      and result.has_woodpecker == saved.has_woodpecker
      and result.moves == saved.moves
      and result.stage == saved.stage
      and result.deadline == saved.deadline()
  }

  claim if succeeds and not result.kept_out.is_empty() {
    db.games.row(code) is some(saved) and saved.stage is :gathering and saved.players[0] == user.id
  }

  // The tune that a player is shown is the one that the referee listens for.
  claim if succeeds
      and db.games.row(code)?.players.find(user.id) is some(seat)
      and db.deals.row(code) is some(deal) {
    result.my_seat == seat and result.my_tune == deal.own_tune(seat, user.id)
  }

  game = access.visible_game(db, user.id, code)
  rematch = access.open_rematch(db, user.id, code)
  GameView {
    code,
    track: game.track,
    pace: game.pace,
    has_woodpecker: game.has_woodpecker,
    players: game.players.map(id => Player(db, id)),
    my_seat: game.players.find(user.id),
    is_host: game.is_hosted_by(user.id),
    is_kept_out: game.kept_out.has(user.id),
    kept_out: access.kept_out_ids(game, user.id).map(id => Player(db, id)),
    stage: game.stage,
    moves: game.moves,
    deadline: game.deadline(),
    my_tune: access.own_tune(db, user, code),
    rematch_host: rematch.map(((_, offered)) => Player(db, offered.players[0])),
    my_rematch: if rematch is some((offered_code, offered)) and offered.players.has(user.id) {
      offered_code
    } else {
      none
    },
  }
}

// A deadline goes by this clock, which a device's may not agree with.
export query server_time(_user: User, now: Now) -> Moment { now }
