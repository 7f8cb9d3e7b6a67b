// What the server saves, and the rules that it follows. Rows are held in memory, and each change is
// synced to a log on disk before the reply is sent.
import server/members
import server/saved_state
import server/store
import ../share/animal { Animal }
import ./game { Game }
import ./game_rules
import ./roles { Role }
import ./tunes { Deal }

// A form shows the message that follows each `where`.
pub type UserName = Text
  where not it.is_blank() and it.char_count() <= 100, "Enter a name of up to 100 characters."

pub data GameIndexes {
  unfinished: store.Index<Text>,          // by player
  finished: store.Index<(Text, Moment)>,  // by player, and then oldest first
  left_to_animals: store.Index<Text>,     // by player
  winner: store.Index<Text>,
  open_rematch: store.Index<Text>,  // by the code of the game that it follows
  deadline: store.Due,
}

pub GameIndexes is store.Indexes<Text, Game> {
  fn add_keys(edit self, _code: Text, game: Game) {
    remaining = game.remaining_players()
    for id in game.players {
      if remaining.has(id) { @unfinished.add(id) } else { @finished.add((id, game.date_for(id))) }
    }

    if game.stage is :playing and remaining.all(id => Animal.with_id(id) is not none) {
      for id in game.players { @left_to_animals.add(id) }
    }

    if game.stage is :over(ending) and ending.verdict.winner() is some(seat) {
      @winner.add(game.players[seat])
    }

    if game.stage is :gathering and game.rematch_of is some(code) { @open_rematch.add(code) }
    @deadline.add(game.deadline())
  }
}

pub type State {
  // By user id. Show these to others, and not email addresses.
  pub names: store.Table<Text, UserName> = store.Table(),
  pub games: store.Table<Text, Game, store.InMemory, GameIndexes> = store.Table(),  // by code
  pub deals: store.Table<Text, Deal> = store.Table(),  // by the game's code
}

pub State is store.Tables

pub const database = saved_state.Database<State>.new()

// Users sign in with an email address that they've shown is theirs. Their session is in a cookie.
pub const store_options: saved_state.Options = saved_state.Options {
  members: members.Options {
    token_transport: :cookie,
    names: :confirmed_emails,
    // So that an admin who leaves can be removed by another. Any admin can then demote or disable
    // the rest.
    top_role: Role.admin.rank(),
  },
}

pub State is saved_state.Stored {
  keeps_members = true
  keeps_jobs = true
  staff_role = Role.staff.rank()  // The lowest rank for an export that takes `Staff`.

  // This runs after every change, whichever mutation, job or sign-up made it. If a rule is broken,
  // nothing is saved. To add a rule, copy one of these, and test it in state.tests.
  fn rules(before: State, after: State, edit tx: saved_state.Tx) {
    // A new table won't compile until it's listed here. Give it a rule, or write `name: _`.
    State { names, games, deals } = after

    only_own_name = names.all_changes(before.names, (member_id, _, _) => member_id == tx.user_id)
    tx.guard_rule(
      "only staff can set someone else's name",
      only_own_name or tx.role >= Role.staff.rank(),
    )

    joins_freely = games.all_changes(before.games, (_, old_game, game) => {
      game_rules.players_seat_themselves(old_game, game, tx.user_id)
    })

    kept_joins_freely = tx.keeps_rule("nobody is put in a game by someone else", joins_freely)
    proved require kept_joins_freely

    has_one_seat = games.all_changes(before.games, (_, old_game, game) => {
      game_rules.nobody_takes_two_seats(old_game, game)
    })

    kept_has_one_seat = tx.keeps_rule("nobody takes two seats in a game", has_one_seat)
    proved require kept_has_one_seat

    seats_are_safe = games.all_changes(before.games, (_, old_game, game) => {
      game_rules.only_host_unseats_others(old_game, game, tx.user_id)
    })

    kept_seats_are_safe =
      tx.keeps_rule("only the host can take someone else out of a game", seats_are_safe)
    proved require kept_seats_are_safe

    starts_fairly = games.all_changes(before.games, (_, old_game, game) => {
      game_rules.only_host_starts(old_game, game, tx.user_id)
    })

    kept_starts_fairly = tx.keeps_rule("only the host can start a game", starts_fairly)
    proved require kept_starts_fairly

    is_settled = games.all_changes(before.games, (_, old_game, game) => {
      game_rules.started_game_is_settled(old_game, game)
    })

    kept_is_settled =
      tx.keeps_rule("a game that has started keeps its track and its players", is_settled)
    proved require kept_is_settled

    stays_as_hosted = games.all_changes(before.games, (_, old_game, game) => {
      game_rules.woodpecker_is_settled(old_game, game)
    })

    kept_stays_as_hosted =
      tx.keeps_rule("a game never gains or loses the woodpecker", stays_as_hosted)
    proved require kept_stays_as_hosted

    is_remembered = games.all_changes(before.games, (_, old_game, game) => {
      game_rules.removal_keeps_out(old_game, game, tx.user_id)
    })

    kept_is_remembered = tx.keeps_rule("a person who is removed is kept out", is_remembered)
    proved require kept_is_remembered

    stays_out = games.all_changes(before.games, (_, old_game, game) => {
      game_rules.kept_out_have_no_seat(old_game, game)
    })

    kept_stays_out = tx.keeps_rule("nobody who is kept out has a seat", stays_out)
    proved require kept_stays_out

    is_up_to_host = games.all_changes(before.games, (_, old_game, game) => {
      game_rules.only_host_lets_back_in(old_game, game, tx.user_id)
    })

    kept_is_up_to_host =
      tx.keeps_rule("only the host lets someone back in, and that changes no seat", is_up_to_host)
    proved require kept_is_up_to_host

    dealt_once = deals.all_changes(before.deals, (code, _, _) => {
      before.games.get(code)?.stage == :gathering and games.get(code)?.stage == :playing
    })

    kept_dealt_once =
      tx.keeps_rule("tunes are dealt as a game starts, and never change", dealt_once)
    proved require kept_dealt_once

    dealt_fairly = games.all_changes(before.games, (code, old_game, game) => {
      game_rules.starts_with_fair_deal(old_game, game, deals.get(code))
    })

    kept_dealt_fairly = tx.keeps_rule("each player starts with a different tune", dealt_fairly)
    proved require kept_dealt_fairly

    has_pecks = games.all_changes(before.games, (_, old_game, game) => {
      game_rules.pecks_are_limited(old_game, game)
    })

    kept_has_pecks =
      tx.keeps_rule("pecks need the woodpecker, and each player gets three", has_pecks)
    proved require kept_has_pecks

    moves_fairly = games.all_changes(before.games, (_, old_game, game) => {
      game_rules.moves_are_fair(old_game, game, tx.user_id, tx.now)
    })

    kept_moves_fairly =
      tx.keeps_rule("each move is legal, its player's own, and never taken back", moves_fairly)
    proved require kept_moves_fairly

    is_on_time = games.all_new_values(before.games, game => game.since, since => since == tx.now)
    kept_is_on_time = tx.keeps_rule("a turn's clock is never backdated", is_on_time)
    proved require kept_is_on_time

    has_whole_turn = games.all_changes(before.games, (_, old_game, game) => {
      game_rules.turn_starts_its_clock(old_game, game, tx.now)
    })

    kept_has_whole_turn = tx.keeps_rule("each turn gets its whole time", has_whole_turn)
    proved require kept_has_whole_turn

    has_one_deadline = games.all_changes(before.games, (_, old_game, game) => {
      game_rules.turn_keeps_its_deadline(old_game, game)
    })

    kept_has_one_deadline = tx.keeps_rule("a turn's deadline never moves", has_one_deadline)
    proved require kept_has_one_deadline

    is_dated = games.all_changes(before.games, (_, old_game, game) => {
      game_rules.resignations_keep_their_time(old_game, game, tx.now)
    })

    kept_is_dated =
      tx.keeps_rule("a resignation is saved with its time, which never changes", is_dated)
    proved require kept_is_dated

    is_refereed = games.all_changes(before.games, (code, old_game, game) => {
      game_rules.referee_decides(old_game, game, deals.get(code))
    })

    kept_is_refereed = tx.keeps_rule("a game ends just when and how the referee says", is_refereed)
    proved require kept_is_refereed

    stays_over = games.all_old_rows(before.games, game => game.stage is not :over(_))
    kept_stays_over = tx.keeps_rule("a game that has ended never changes", stays_over)
    proved require kept_stays_over
  }
}
