// These tests break each rule in `State.rules` on purpose. The mutations never do, so nothing else
// would notice if a rule were weakened or removed. The same works for a rule that you add.
import ../share/music { Tune, tune_of }

// Returns the rule that `user_id` would break by making this edit, or none if it's allowed.
fn broken(before: State, user_id: Str, role: Int = 0, make_edit: fn(edit State)) -> Text? {
  var after = copy before, tx = saved_state.fake_tx(user_id, Moment.epoch(), role)
  make_edit(edit after)
  saved_state.run_rules(before, after, edit tx)
  tx.broken_rule.map(rule => "{rule.text()}")
}

// The same for an edit of the sample's game.
fn broken_by(before: State, user_id: Str, make_edit: fn(edit Game)) -> Text? {
  broken(before, user_id, db => _ = db.games.update("code", game => make_edit(edit game)))
}

// Ann is hosting a game, which Bo and Cy have joined.
fn gathering() -> State {
  var db = State {}
  game = Game { track: :oak, pace: :brisk, players: ["ann", "bo", "cy"], since: Moment.epoch() }
  db.games.insert("code", game)
  db
}

fn sample_tunes() -> List<Tune> { [tune_of("C D E"), tune_of("A G E"), tune_of("G A C")] }

// That game has started.
fn under_way() -> State {
  var db = gathering()
  _ = db.games.update("code", game => game.stage = :playing)
  db.deals.insert("code", Deal(["ann", "bo", "cy"], sample_tunes()))
  db
}

test "only staff can set someone else's name" {
  expect broken(State {}, "ann", db => db.names.put("ann", "Ann")) is none
  expect broken(State {}, "bo", db => db.names.put("ann", "Ann")) is not none
  expect broken(State {}, "bo", Role.staff.rank(), db => db.names.put("ann", "Ann")) is none
}

test "nobody is put in a game by someone else" {
  rule = "nobody is put in a game by someone else"
  expect broken_by(gathering(), "di", game => game.players.push("di")) is none
  expect broken_by(gathering(), each("ann", "bo", ""), game => game.players.push("di")) == rule
}

test "only the host can take someone else out of a game" {
  rule = "only the host can take someone else out of a game"
  expect broken_by(gathering(), each("ann", "cy"), game => game.players.truncate(2)) is none
  expect broken_by(gathering(), "bo", game => game.players.truncate(2)) == rule
  expect broken_by(gathering(), "bo", game => game.players.swap(0, 1)) == rule
  expect broken(gathering(), "ann", db => db.games.remove("code")) is none
  expect broken(gathering(), "bo", db => db.games.remove("code")) == rule
}

test "only the host can start a game" {
  rule = "only the host can start a game"
  expect broken_by(gathering(), "ann", game => game.stage = :playing) is none
  expect broken_by(gathering(), "bo", game => game.stage = :playing) == rule
}

test "a game that has started keeps its track and its players" {
  rule = "a game that has started keeps its track and its players"
  expect broken_by(under_way(), "ann", game => game.track = :brook) == rule
  expect broken_by(under_way(), "ann", game => game.players.truncate(2)) == rule
  expect broken_by(under_way(), "di", game => game.players.push("di")) == rule
  expect broken_by(under_way(), "ann", game => game.stage = :gathering) == rule
  expect broken(under_way(), "ann", db => db.games.remove("code")) == rule
}

test "tunes are dealt as a game starts, and never change" {
  rule = "tunes are dealt as a game starts, and never change"
  other_deal = Deal(["ann", "bo", "cy"], sample_tunes().reversed())
  expect broken(gathering(), "ann", db => db.deals.put("code", other_deal)) == rule
  expect broken(under_way(), "ann", db => db.deals.put("code", other_deal)) == rule
  expect broken(under_way(), "ann", db => db.deals.remove("code")) == rule
}
