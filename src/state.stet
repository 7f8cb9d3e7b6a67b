// What the server saves, and the rules that it follows. Rows are held in memory, and each change is
// synced to a log on disk before the reply is sent.
import server/members
import server/saved_state
import server/store
import ../share/animal { Animal }
import ./game { Game }
import ./game_rules { Change }
import ./roles { Role }
import ./tunes { Deal }

// A form shows the message that follows each `where`.
pub type UserName = Text
  where not it.is_blank() and it.char_count() <= 100, "Enter a name of up to 100 characters."

pub data GameIndexes {
  unfinished: store.Index<Text>,          // by player
  finished: store.Index<(Text, Moment)>,  // by player, and then oldest first
  left_to_animals: store.Index<Text>,     // by player
  winner: store.Index<Text>,
  open_rematch: store.Index<Text>,  // by the code of the game that it follows
  deadline: store.Due,
}

pub GameIndexes is store.Indexes<Text, Game> {
  fn add_keys(edit self, _code: Text, game: Game) {
    remaining = game.remaining_players()
    for id in game.players {
      if remaining.has(id) { @unfinished.add(id) } else { @finished.add((id, game.date_for(id))) }
    }

    if game.stage is :playing and remaining.all(id => Animal.with_id(id) is not none) {
      for id in game.players { @left_to_animals.add(id) }
    }

    if game.stage is :over(ending) and ending.verdict.winner() is some(seat) {
      @winner.add(game.players[seat])
    }

    if game.stage is :gathering and game.rematch_of is some(code) { @open_rematch.add(code) }
    @deadline.add(game.deadline())
  }
}

pub type State {
  // By user id. Show these to others, and not email addresses.
  pub names: store.Table<Text, UserName> = store.Table(),
  pub games: store.Table<Text, Game, store.InMemory, GameIndexes> = store.Table(),  // by code
  pub deals: store.Table<Text, Deal> = store.Table(),  // by the game's code
}

pub State is store.Tables

pub const database = saved_state.Database<State>.new()

// Users sign in with an email address that they've shown is theirs. Their session is in a cookie.
pub const store_options: saved_state.Options = saved_state.Options {
  members: members.Options {
    token_transport: :cookie,
    names: :confirmed_emails,
    // So that an admin who leaves can be removed by another. Any admin can then demote or disable
    // the rest.
    top_role: Role.admin.rank(),
  },
}

pub State is saved_state.Stored {
  keeps_members = true
  keeps_jobs = true
  staff_role = Role.staff.rank()  // The lowest rank for an export that takes `Staff`.

  // This runs after every change, whichever mutation, job or sign-up made it. If a rule is broken,
  // nothing is saved, and the log names the first that was. A rule's sentence is also the name of
  // its function in game_rules.stet, and the title of its test in state.tests. Each has its own
  // call of `keeps_rule`, so that `stet review` notices if it goes.
  fn rules(before: State, after: State, edit tx: saved_state.Tx) {
    // A new table won't compile until it's listed here. Games and deals are read through `change`.
    State { names, games: _, deals: _ } = after

    // Names
    tx.guard_rule(
      "only staff can set someone else's name",
      names.all_changes(before.names, (member_id, _, _) => member_id == tx.user_id)
        or tx.role >= Role.staff.rank(),
    )

    user_id = copy tx.user_id
    change = Change { before, after, user_id, now: tx.now }

    // Seats
    var kept = tx.keeps_rule(
      "nobody is put in a game by someone else",
      change.in_each_game(game_rules.nobody_is_put_in_a_game_by_someone_else),
    )
    proved require kept

    kept = tx.keeps_rule(
      "nobody takes two seats in a game",
      change.in_each_game(game_rules.nobody_takes_two_seats_in_a_game),
    )
    proved require kept

    kept = tx.keeps_rule(
      "only the host can take someone else out of a game",
      change.in_each_game(game_rules.only_the_host_can_take_someone_else_out_of_a_game),
    )
    proved require kept

    // Removals
    kept = tx.keeps_rule(
      "a person who is removed is kept out",
      change.in_each_game(game_rules.a_person_who_is_removed_is_kept_out),
    )
    proved require kept

    kept = tx.keeps_rule(
      "nobody who is kept out has a seat",
      change.in_each_game(game_rules.nobody_who_is_kept_out_has_a_seat),
    )
    proved require kept

    kept = tx.keeps_rule(
      "only the host lets someone back in, and that changes no seat",
      change.in_each_game(game_rules.only_the_host_lets_someone_back_in),
    )
    proved require kept

    // The start
    kept = tx.keeps_rule(
      "only the host can start a game",
      change.in_each_game(game_rules.only_the_host_can_start_a_game),
    )
    proved require kept

    kept = tx.keeps_rule(
      "a game that has started keeps its track and its players",
      change.in_each_game(game_rules.a_game_that_has_started_keeps_its_track_and_its_players),
    )
    proved require kept

    kept = tx.keeps_rule(
      "a game never gains or loses the woodpecker",
      change.in_each_game(game_rules.a_game_never_gains_or_loses_the_woodpecker),
    )
    proved require kept

    // Tunes
    kept = tx.keeps_rule(
      "tunes are dealt as a game starts, and never change",
      game_rules.tunes_are_dealt_as_a_game_starts(change),
    )
    proved require kept

    kept = tx.keeps_rule(
      "each player starts with a different tune",
      change.in_each_game(game_rules.each_player_starts_with_a_different_tune),
    )
    proved require kept

    // Moves
    kept = tx.keeps_rule(
      "pecks need the woodpecker, and each player gets three",
      change.in_each_game(game_rules.pecks_need_the_woodpecker),
    )
    proved require kept

    kept = tx.keeps_rule(
      "each move is legal, its player's own, and never taken back",
      change.in_each_game(game_rules.each_move_is_legal),
    )
    proved require kept

    // Times
    kept = tx.keeps_rule(
      "a turn's clock is never backdated",
      change.in_each_game(game_rules.a_turns_clock_is_never_backdated),
    )
    proved require kept

    kept = tx.keeps_rule(
      "each turn gets its whole time",
      change.in_each_game(game_rules.each_turn_gets_its_whole_time),
    )
    proved require kept

    kept = tx.keeps_rule(
      "a turn's deadline never moves",
      change.in_each_game(game_rules.a_turns_deadline_never_moves),
    )
    proved require kept

    kept = tx.keeps_rule(
      "a resignation is saved with its time, which never changes",
      change.in_each_game(game_rules.a_resignation_is_saved_with_its_time),
    )
    proved require kept

    // The end
    kept = tx.keeps_rule(
      "a game ends just when and how the referee says",
      change.in_each_game(game_rules.a_game_ends_just_when_and_how_the_referee_says),
    )
    proved require kept

    kept = tx.keeps_rule(
      "a game that has ended never changes",
      change.in_each_game(game_rules.a_game_that_has_ended_never_changes),
    )
    proved require kept
  }
}
