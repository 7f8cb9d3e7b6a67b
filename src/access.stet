// Who may see and do what. Queries and mutations get their rows from these functions, and don't
// test the user themselves.
import calls
import server/backend { User }
import ../share/music { Tune }
import ../share/position { Seat }
import ./game { Game }
import ./state { State }

const no_such_game = "No game is open with that code. It may have started, or been called off."

// Until a game starts, its code is an invitation to anyone who has it.
pub fn visible_game(db: State, user_id: Str, code: Str) -> Game {
  claim succeeds
    == (db.games.row(code) is some(saved)
      and (saved.stage is :gathering or saved.players.has(user_id)))

  game = db.games.get(code) else fail calls.not_found(no_such_game)
  if game.stage is :gathering or game.players.has(user_id) { return game }
  fail calls.not_found(no_such_game)
}

// A game that's still gathering its players.
pub fn open_game(db: State, user_id: Str, code: Str) -> Game {
  game = visible_game(db, user_id, code)
  if game.stage is not :gathering { fail calls.invalid("This game has already started.") }
  game
}

pub fn joinable_game(db: State, user_id: Str, code: Str) -> Game {
  game = open_game(db, user_id, code)
  if game.kept_out.has(user_id) {
    fail calls.forbidden("The host has removed you from this game.")
  }

  game
}

pub fn joined_game(db: State, user_id: Str, code: Str) -> Game {
  game = open_game(db, user_id, code)
  if not game.players.has(user_id) { fail calls.forbidden("You aren't in this game.") }
  game
}

pub fn hosted_game(db: State, user_id: Str, code: Str) -> Game {
  game = open_game(db, user_id, code)
  if not game.is_hosted_by(user_id) { fail calls.forbidden("Only the host can do that.") }
  game
}

// Only the host is told who is being kept out, and only until the game starts.
pub fn kept_out_ids(game: Game, user_id: Str) -> List<Text> {
  if game.stage is :gathering and game.is_hosted_by(user_id) { game.kept_out } else { [] }
}

// A game that's under way, and the user's seat in it.
pub fn game_in_play(db: State, user_id: Str, code: Str) -> (Game, Seat) {
  game = visible_game(db, user_id, code)
  seat = game.players.find(user_id) else fail calls.forbidden("You aren't in this game.")
  match game.stage {
    :gathering => fail calls.invalid("This game hasn't started yet.")
    :playing => (game, seat)
    :over(_) => fail calls.invalid("This game is over.")
  }
}

pub fn ended_game(db: State, user_id: Str, code: Str) -> Game {
  game = visible_game(db, user_id, code)
  if game.stage is not :over(_) { fail calls.invalid("This game isn't over yet.") }
  game
}

// A game's players are all invited to its rematch, for as long as that's gathering.
pub fn open_rematch(db: State, user_id: Str, code: Str) -> (Text, Game)? {
  if not (try db.games.get(code)).players.has(user_id) { return none }
  copy try db.games.all_with_key(it => it.open_rematch, code).to_list().first()
}

// This takes a User and not an id, since only signing in can make one.
pub fn own_tune(db: State, user: User, code: Str) -> Tune? {
  game = try db.games.get(code)
  deal = try db.deals.get(code)
  deal.own_tune(try game.players.find(user.id), user.id)
}

// Returns none unless it's an animal's turn.
pub fn tune_of_animal_to_move(db: State, code: Str) -> Tune? {
  game = try db.games.get(code)
  deal = try db.deals.get(code)
  seat = try game.position().turn()
  deal.own_tune(seat, (try game.animal_in(seat)).id())
}

pub fn unfinished_games(db: State, user_id: Str) -> List<(Text, Game)> {
  db.games.all_with_key(it => it.unfinished, user_id).to_list()
}

// The newest come first.
pub fn finished_games(db: State, user_id: Str, limit: Int) -> List<(Text, Game)> {
  db.games.all_by(it => it.finished).under(user_id).reversed().limit(limit).to_list()
}

// How many games the user has finished, and how many of those they won.
pub fn record(db: State, user_id: Str) -> (Int, Int) {
  played = db.games.all_by(it => it.finished).under(user_id).count()
  (played, db.games.count_by(it => it.winner, user_id))
}
