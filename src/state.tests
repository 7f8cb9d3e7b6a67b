// These tests break each rule in `State.rules` on purpose. The mutations never do, so nothing else
// would notice if a rule were weakened or removed. They come in the rules' order, and each is
// titled by its rule's sentence.
import ../share/ending { Ending }
import ../share/music { Tune, tune_of }
import ../share/position { Action, Move, Seat }
import ./game { Stage }

// Returns the rule that `user_id` would break by making this edit, or none if it's allowed.
fn broken(before: State, user_id: Str, role: Int = 0, make_edit: fn(edit State)) -> Text? {
  var after = copy before, tx = saved_state.fake_tx(user_id, Moment.epoch(), role)
  make_edit(edit after)
  saved_state.run_rules(before, after, edit tx)
  tx.broken_rule.map(rule => "{rule.text()}")
}

// The same for an edit of Ann's game.
fn broken_by(before: State, user_id: Str, make_edit: fn(edit Game)) -> Text? {
  broken(before, user_id, db => _ = db.games.update("code", game => make_edit(edit game)))
}

// Ann is hosting a game, which Bo and Cy have joined.
fn gathering() -> State {
  var db = State {}
  game = Game { track: :oak, pace: :brisk, players: ["ann", "bo", "cy"], since: Moment.epoch() }
  db.games.insert("code", game)
  db
}

fn sample_tunes() -> List<Tune> { [tune_of("C D E"), tune_of("A G E"), tune_of("G A C")] }

fn sample_deal() -> Deal { Deal(["ann", "bo", "cy"], sample_tunes()) }

fn start_with(edit db: State, deal: Deal) {
  _ = db.games.update("code", game => game.stage = :playing)
  db.deals.insert("code", deal)
}

// That game has started.
fn under_way() -> State {
  var db = gathering()
  start_with(edit db, sample_deal())
  db
}

// Names

test "only staff can set someone else's name" {
  expect broken(State {}, "ann", db => db.names.put("ann", "Ann")) is none
  expect broken(State {}, "bo", db => db.names.put("ann", "Ann")) is not none
  expect broken(State {}, "bo", Role.staff.rank(), db => db.names.put("ann", "Ann")) is none
}

// Seats

test "nobody is put in a game by someone else" {
  rule = "nobody is put in a game by someone else"
  expect broken_by(gathering(), "di", game => game.players.push("di")) is none
  expect broken_by(gathering(), each("ann", "bo", ""), game => game.players.push("di")) == rule

  // Only the host seats an animal.
  expect broken_by(gathering(), "ann", game => game.players.push("animal:owl")) is none
  expect broken_by(gathering(), "bo", game => game.players.push("animal:owl")) == rule
}

test "nobody takes two seats in a game" {
  expect broken_by(gathering(), "bo", game => game.players.push("bo"))
    == "nobody takes two seats in a game"
}

fn remove_cy(edit game: Game) {
  game.players.truncate(2)
  game.kept_out.push("cy")
}

test "only the host can take someone else out of a game" {
  rule = "only the host can take someone else out of a game"
  expect broken_by(gathering(), "ann", game => remove_cy(edit game)) is none
  expect broken_by(gathering(), "cy", game => game.players.truncate(2)) is none
  expect broken_by(gathering(), "bo", game => game.players.truncate(2)) == rule
  expect broken_by(gathering(), "bo", game => game.players.swap(0, 1)) == rule
  expect broken(gathering(), "ann", db => db.games.remove("code")) is none
  expect broken(gathering(), "bo", db => db.games.remove("code")) == rule
}

// Removals

test "a person who is removed is kept out" {
  expect broken_by(gathering(), "ann", game => game.players.truncate(2))
    == "a person who is removed is kept out"
}

fn cy_removed() -> State {
  var db = gathering()
  _ = db.games.update("code", game => remove_cy(edit game))
  db
}

test "nobody who is kept out has a seat" {
  rule = "nobody who is kept out has a seat"
  expect broken_by(cy_removed(), "cy", game => game.players.push("cy")) == rule
  expect broken_by(cy_removed(), "ann", game => game.kept_out.push("bo")) == rule
}

test "only the host lets someone back in, and that changes no seat" {
  (rule, db) = ("only the host lets someone back in, and that changes no seat", cy_removed())
  expect broken_by(db, "ann", game => game.kept_out.clear()) is none
  expect broken_by(db, each("bo", "cy", ""), game => game.kept_out.clear()) == rule
  expect broken_by(db, "ann", game => {
    game.kept_out.clear()
    game.players.push("animal:owl")
  }) == rule
}

// The start

test "only the host can start a game" {
  rule = "only the host can start a game"
  expect broken(gathering(), "ann", db => start_with(edit db, sample_deal())) is none
  expect broken(gathering(), "bo", db => start_with(edit db, sample_deal())) == rule
}

test "a game that has started keeps its track and its players" {
  rule = "a game that has started keeps its track and its players"
  expect broken_by(under_way(), "ann", game => game.track = :brook) == rule
  expect broken_by(under_way(), "ann", game => remove_cy(edit game)) == rule
  expect broken_by(under_way(), "di", game => game.players.push("di")) == rule
  expect broken_by(under_way(), "ann", game => game.stage = :gathering) == rule
  expect broken(under_way(), "ann", db => db.games.remove("code")) == rule
}

fn with_woodpecker(take db: State) -> State {
  _ = db.games.update("code", game => game.has_woodpecker = true)
  db
}

test "a game never gains or loses the woodpecker" {
  (rule, db) = ("a game never gains or loses the woodpecker", each(gathering(), under_way()))
  expect broken_by(db, "ann", game => game.has_woodpecker = true) == rule
  expect broken_by(with_woodpecker(db), "ann", game => game.has_woodpecker = false) == rule
}

// Tunes

test "tunes are dealt as a game starts, and never change" {
  rule = "tunes are dealt as a game starts, and never change"
  other_deal = Deal(["ann", "bo", "cy"], sample_tunes().reversed())
  expect broken(gathering(), "ann", db => db.deals.put("code", other_deal)) == rule
  expect broken(under_way(), "ann", db => db.deals.put("code", other_deal)) == rule
  expect broken(under_way(), "ann", db => db.deals.remove("code")) == rule
}

test "each player starts with a different tune" {
  (rule, tunes) = ("each player starts with a different tune", sample_tunes())
  expect broken_by(gathering(), "ann", game => game.stage = :playing) == rule
  for deal in [
    Deal(["ann", "bo", "cy"], [tunes[0], tunes[1], tunes[0]]),
    Deal(["ann", "cy", "bo"], tunes),
    Deal(["ann", "bo"], tunes),
  ] {
    expect broken(gathering(), "ann", db => start_with(edit db, deal)) == rule
  }
}

// Moves

fn add_move(edit game: Game, seat: Seat, action: Action) { game.moves.push(Move { seat, action }) }

// Ann's tune is on the trunk and has sounded once. It's Bo's turn.
fn nearly_won() -> State {
  var db = under_way()
  _ = db.games.update("code", game => {
    for seat, note in sample_tunes()[0].notes() { add_move(edit game, seat, :lay(seat + 1, note)) }
    add_move(edit game, 0, :release)
  })

  db
}

test "pecks need the woodpecker, and each player gets three" {
  rule = "pecks need the woodpecker, and each player gets three"
  expect broken_by(nearly_won(), "bo", game => add_move(edit game, 1, :peck(1, :a))) == rule

  var db = with_woodpecker(under_way())
  for step in 1..=4 {
    _ = db.games.update("code", game => add_move(edit game, 0, :lay(step, :c)))
    expect broken_by(db, "bo", game => add_move(edit game, 1, :peck(step, :d)))
      == if step == 4 { some(rule) } else { none }
    _ = db.games.update("code", game => {
      add_move(edit game, 1, :peck(step, :d))
      add_move(edit game, 2, :release)
    })
  }
}

test "each move is legal, its player's own, and never taken back" {
  (rule, db) = ("each move is legal, its player's own, and never taken back", nearly_won())
  expect broken_by(db, "bo", game => add_move(edit game, 1, :lay(4, :a))) is none
  expect broken_by(db, each("ann", "di", ""), game => add_move(edit game, 1, :lay(4, :a))) == rule
  expect broken_by(db, "cy", game => add_move(edit game, 2, :lay(4, :a))) == rule
  expect broken_by(db, "bo", game => add_move(edit game, 1, :lay(99, :a))) == rule
  expect broken_by(db, "ann", game => game.moves.truncate(each(0, 3))) == rule
  expect broken_by(db, "ann", game => game.moves[0].action = :lay(1, :g)) == rule
  expect broken_by(gathering(), "ann", game => add_move(edit game, 0, :lay(1, :c))) == rule
}

test "each move is legal: a peck is its player's own, on their turn, and changes the note" {
  rule = "each move is legal, its player's own, and never taken back"
  var db = with_woodpecker(nearly_won())
  expect broken_by(db, each("ann", ""), game => add_move(edit game, 1, :peck(1, :a))) == rule
  expect broken_by(db, "cy", game => add_move(edit game, 2, :peck(1, :a))) == rule
  expect broken_by(db, "bo", game => add_move(edit game, 1, :peck(1, :c))) == rule
}

fn time_out(edit game: Game) {
  add_move(edit game, 0, :time_out)
  game.since = Moment.epoch()
}

test "each move is legal: a turn can be taken from a player only once their time is up" {
  rule = "each move is legal, its player's own, and never taken back"
  var db = under_way()
  _ = db.games.update("code", game => game.since = Moment.epoch() - 119s)
  expect broken_by(db, each("", "bo"), game => time_out(edit game)) == rule
  _ = db.games.update("code", game => game.since = Moment.epoch() - 120s)
  expect broken_by(db, "", game => time_out(edit game)) is none
  expect broken_by(db, "", game => add_move(edit game, 0, each(:resign, :lay(1, :c)))) == rule
}

test "each move is legal: only the server moves for an animal" {
  rule = "each move is legal, its player's own, and never taken back"
  var db = nearly_won()
  _ = db.games.update("code", game => game.players[1] = "animal:owl")
  expect broken_by(db, "", game => add_move(edit game, 1, :lay(4, :a))) is none
  expect broken_by(db, "ann", game => add_move(edit game, 1, :lay(4, :a))) == rule
}

// Times

test "a turn's clock is never backdated" {
  (rule, earlier) = ("a turn's clock is never backdated", Moment.epoch() - 1s)
  expect broken_by(under_way(), "bo", game => game.since = earlier) == rule
  new_game = Game { track: :oak, pace: :brisk, players: ["ann"], since: earlier }
  expect broken(State {}, "ann", db => db.games.insert("code", new_game)) == rule
}

fn resign(edit game: Game, seat: Seat, at: Moment = Moment.epoch()) {
  add_move(edit game, seat, :resign)
  game.resigned_at[seat] = at
}

test "each turn gets its whole time" {
  rule = "each turn gets its whole time"
  var db = gathering()
  _ = db.games.update("code", game => game.since = Moment.epoch() - 1m)
  expect broken(db, "ann", after => start_with(edit after, sample_deal())) == rule
  start_with(edit db, sample_deal())
  expect broken_by(db, "ann", game => add_move(edit game, 0, each(:lay(1, :c), :release, :resign)))
    == rule
  expect broken_by(db, "bo", game => resign(edit game, 1)) is none
}

test "a turn's deadline never moves" {
  rule = "a turn's deadline never moves"
  var db = under_way()
  _ = db.games.update("code", game => game.since = Moment.epoch() - 90s)
  expect broken_by(db, each("ann", "bo", "di", ""), game => game.since = Moment.epoch()) == rule
  expect broken_by(db, "cy", game => {
    resign(edit game, 2)
    game.since = Moment.epoch()
  }) == rule

  expect broken_by(db, "ann", game => {
    add_move(edit game, 0, :release)
    game.since = Moment.epoch()
  }) is none
}

test "a resignation is saved with its time, which never changes" {
  (rule, earlier) =
    ("a resignation is saved with its time, which never changes", Moment.epoch() - 1m)
  var db = under_way()
  expect broken_by(db, "cy", game => resign(edit game, 2)) is none
  expect broken_by(db, "cy", game => add_move(edit game, 2, :resign)) == rule
  expect broken_by(db, "cy", game => resign(edit game, 2, at: earlier)) == rule

  _ = db.games.update("code", game => resign(edit game, 2, at: earlier))
  expect broken_by(db, "ann", game => add_move(edit game, 0, :release)) is none
  expect broken_by(db, "ann", game => game.resigned_at[each(1, 2)] = Moment.epoch()) == rule
  expect broken_by(db, "ann", game => game.resigned_at.clear()) == rule
}

// The end

fn won_by(seat: Seat) -> Stage {
  :over(Ending { verdict: :sounded_twice(seat), tunes: sample_tunes() })
}

fn release_to(edit game: Game, stage: Stage) {
  add_move(edit game, 1, :release)
  game.stage = stage
}

test "a game ends just when and how the referee says" {
  (rule, db) = ("a game ends just when and how the referee says", nearly_won())
  expect broken_by(db, "bo", game => release_to(edit game, won_by(0))) is none
  expect broken_by(db, "bo", game => release_to(edit game, each(won_by(1), :playing))) == rule
  expect broken_by(db, "ann", game => game.stage = won_by(0)) == rule
}

test "a game that has ended never changes" {
  var db = nearly_won()
  _ = db.games.update("code", game => release_to(edit game, won_by(0)))
  expect broken_by(db, "bo", game => game.stage = each(won_by(1), :playing))
    == "a game that has ended never changes"
}
