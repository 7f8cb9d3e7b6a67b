// Hosting a game, and gathering its players.
import calls
import server/backend { After, Tx, User }
import ../share/animal { Animal }
import ../share/game_code
import ../share/pace { Pace }
import ../share/position { max_players }
import ../share/track { Track }
import ./access
import ./distinct { are_distinct }
import ./game { Game }
import ./state { State }

const max_unfinished_games = 20

// Resigning frees a place at once, but the server still has to play such a game out.
const max_games_left_to_animals = 20

// Returns the new game's code. A page from before the woodpecker leaves that choice out.
export mutation host(
  _user: User,
  track: Track,
  pace: Pace,
  has_woodpecker: Bool = false,
) -> After<NewGame, Text> {
  After(NewGame { code: random_code(), track, pace, has_woodpecker })
}

data NewGame { code: Text, track: Track, pace: Pace, has_woodpecker: Bool }

NewGame is backend.Change {
  fn save(self, _user: User, edit db: State, edit tx: Tx) -> Text {
    game = Game {
      track: @track,
      pace: @pace,
      has_woodpecker: @has_woodpecker,
      players: [tx.user_id],
      since: tx.now,
    }

    add_game(edit db, tx.user_id, @code, game)
    @code
  }
}

fn add_game(edit db: State, host_id: Str, code: Str, game: Game) {
  check_has_room_for_a_game(db, host_id)
  if db.games.has(code) { fail calls.invalid("That didn't work. Please try again.") }
  db.games.insert(code, game)
}

// Offers a rematch, or joins the one that's already on offer, and returns its code.
export mutation rematch(_user: User, code: Text) -> After<Rematch, Text> {
  After(Rematch { code, new_code: random_code() })
}

data Rematch { code: Text, new_code: Text }

Rematch is backend.Change {
  fn save(self, _user: User, edit db: State, edit tx: Tx) -> Text {
    ended = access.ended_game(db, tx.user_id, @code)
    if access.open_rematch(db, tx.user_id, @code) is some((offered_code, _)) {
      take_seat(edit db, tx.user_id, offered_code)
      return offered_code
    }

    animals = ended.players.filter(id => Animal.with_id(id) is not none)
    game = Game {
      track: ended.track,
      pace: ended.pace,
      has_woodpecker: ended.has_woodpecker,
      players: [tx.user_id] + animals,
      since: tx.now,
      rematch_of: @code,
      kept_out: [],  // A removal applies to one game.
    }

    if not are_distinct(game.players) { panic("they each had one seat, and no user is an animal") }
    add_game(edit db, tx.user_id, @new_code, game)
    @new_code
  }
}

export mutation join(edit db: State, edit tx: Tx, code: Text) {
  take_seat(edit db, tx.user_id, code)
}

fn take_seat(edit db: State, user_id: Str, code: Str) {
  var game = access.joinable_game(db, user_id, code)
  if game.players.has(user_id) { return }
  check_has_free_seat(game)
  check_has_room_for_a_game(db, user_id)
  game.players.push(user_id)
  db.games.put(code, game)
}

export mutation seat_animal(edit db: State, edit tx: Tx, code: Text, animal: Animal) {
  var game = access.hosted_game(db, tx.user_id, code)
  if game.players.has(animal.id()) { return }
  check_has_free_seat(game)
  game.players.push(animal.id())
  db.games.put(code, game)
}

export mutation leave(edit db: State, edit tx: Tx, code: Text) {
  db.games.put(code, without(access.joined_game(db, tx.user_id, code), tx.user_id))
}

export mutation remove_player(edit db: State, edit tx: Tx, code: Text, player_id: Text) {
  claim if succeeds and db.names.row(player_id) is not none and Animal.with_id(player_id) is none {
    db.games.row(code) is some(saved)
      and saved.kept_out.has(player_id)
      and not saved.players.has(player_id)
  }

  game = access.hosted_game(db, tx.user_id, code)
  var rest = without(game, player_id)

  // They may have just left, so they needn't have a seat. But an id that's nobody's isn't saved.
  is_person =
    Animal.with_id(player_id) is none and (game.players.has(player_id) or db.names.has(player_id))
  if is_person and not game.kept_out.has(player_id) { rest.kept_out.push(player_id) }
  db.games.put(code, rest)
}

export mutation let_back_in(edit db: State, edit tx: Tx, code: Text, player_id: Text) {
  var game = access.hosted_game(db, tx.user_id, code)
  game.kept_out.retain(id => id != player_id)
  db.games.put(code, game)
}

export mutation call_off(edit db: State, edit tx: Tx, code: Text) {
  _ = access.hosted_game(db, tx.user_id, code)
  db.games.remove(code)
}

fn without(game: Game, player_id: Str) -> Game {
  if game.is_hosted_by(player_id) {
    fail calls.invalid("The host can't leave, but can call the game off.")
  }

  Game { ..game, players: game.players.filter(id => id != player_id) }
}

fn check_has_free_seat(game: Game) {
  if game.players.size >= max_players { fail calls.invalid("Every seat in this game is taken.") }
}

fn check_has_room_for_a_game(db: State, user_id: Str) {
  if db.games.count_by(it => it.unfinished, user_id) >= max_unfinished_games {
    fail calls.invalid("You're in {max_unfinished_games} games. Finish or leave one first.")
  }

  if db.games.count_by(it => it.left_to_animals, user_id) >= max_games_left_to_animals {
    fail calls.invalid("The animals are still finishing the games that you left. Try again soon.")
  }
}

fn random_code() -> Text {
  var letters = ""
  for _ in 0..game_code.length {
    letters.push(game_code.alphabet[Random.below(game_code.alphabet.size)])
  }

  game_code.parse(letters) else panic("those letters make a code")
}
