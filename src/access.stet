// Who may see and do what. Queries and mutations get their rows from these functions, and don't
// test the user themselves.
import calls
import ./game { Game }
import ./state { State }

const no_such_game = "No game is open with that code. It may have started, or been called off."

// Until a game starts, its code is an invitation to anyone who has it.
pub fn open_game(db: State, code: Str) -> Game {
  db.games.get(code) else fail calls.not_found(no_such_game)
}

pub fn joined_game(db: State, user_id: Str, code: Str) -> Game {
  game = open_game(db, code)
  if not game.players.has(user_id) { fail calls.forbidden("You aren't in this game.") }
  game
}

pub fn hosted_game(db: State, user_id: Str, code: Str) -> Game {
  game = open_game(db, code)
  if not game.is_hosted_by(user_id) { fail calls.forbidden("Only the host can do that.") }
  game
}
