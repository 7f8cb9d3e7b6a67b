// What a screen reader is told of a game.
import random { Rng }
import test_tabs { BrowserTab }
import server/scenarios { becomes_true, wait }
import ../share/music { spell }
import ../share/position { Action, Seat }
import ./account { joined }
import ./helpers/game_tab { announced, open_game }
import ./helpers/model { Model }
import ./helpers/players {
  is_accepted, lay_in_turn, play_pair, releases, started, started_with_owl, tune_dealt,
}
import ./main { play }

with scenarios, test_tabs

// Waits for a new announcement, which mustn't come while the ball is rolling.
fn next_announced(tab: BrowserTab, after: Str) -> Text {
  expect becomes_true(8s, () => announced(tab) != after)
  expect not tab.is_visible("The ball is rolling…")
  announced(tab)
}

test "a run is announced with its notes and whose turn it is, and then so is the win" {
  play_pair((ann, bo, code) => {
    lay_in_turn([ann, bo], code, [1, 2, 3], "C E G")
    tab = open_game(ann, code)
    tab.click("Cover my tune")
    laid = announced(tab)
    releases(bo, code)
    ran = next_announced(tab, laid)
    expect ran == "bo released the ball. Run 1 played C E G. Your turn."

    tab.click("Release the ball")
    expect next_announced(tab, ran)
      == "You released the ball. Run 2 played C E G. You win! C E G sounded for the second time on run 2."
  })
}

test "a time-out on an empty track is announced as silence" {
  play(() => {
    (ann, bo) = (joined("ann"), joined("bo"))
    tab = open_game(bo, started([ann, bo], :sapling, :brisk))
    before = announced(tab)
    wait(119s)
    expect next_announced(tab, before)
      == "ann ran out of time, so the ball rolled. Run 1: Silence. Your turn."
  })
}

test "an animal that moves while the ball is rolling is announced just after the run" {
  play(() => {
    ann = joined("ann")
    tab = open_game(ann, started_with_owl(ann))
    before = announced(tab)
    tab.click("Release the ball")
    ran = next_announced(tab, before)
    expect ran == "You released the ball. Run 1: Silence. Owl's turn."
    wait(300ms)
    expect announced(tab).starts_with("Owl laid")
  })
}

const names = ["ann", "bo", "cy"]

// What the player in seat `me` should be told of a move. Until the game is over, no tune comes into
// it.
fn news(me: Seat, mover: Seat, action: Action, before: Model, after: Model) -> Text {
  who = if mover == me { "You" } else { names[mover] }
  run = match after.melodies.last() {
    some(melody) if not melody.is_empty() => "Run {after.melodies.size} played {spell(melody)}."
    else => "Run {after.melodies.size}: Silence."
  }

  move = match action {
    :lay(step, note) => "laid {note.letter} on step {step}."
    :peck(step, note) => "pecked step {step} from {before.notes[step].letter} to {note.letter}."
    :release => "released the ball. {run}"
    :time_out => "ran out of time, so the ball rolled. {run}"
    :resign => "resigned."
  }

  verdict = after.verdict else {
    return "{who} {move} {if after.turn == me { "Your" } else { "{names[after.turn]}'s" }} turn."
  }

  winner = verdict.winner()
    else return "{who} {move} It's a draw. The ball ran 8 times in a row, and nobody won."
  tune = spell(after.players[winner].tune.notes())
  finishers = after.players.count(it => it.times_heard >= 2 and not it.has_resigned)
  why = match finishers {
    0 => "Everyone else resigned."
    1 => "{tune} sounded for the second time on run {after.melodies.size}."
    else =>
      "{tune} sounded for the second time on run {after.melodies.size}, just ahead of another tune."
  }

  "{who} {move} {if winner == me { "You win!" } else { "{names[winner]} wins!" }} {why}"
}

type VerdictKind = by_tune | by_resignation | in_a_draw

// Draws whole games until one ends this way.
fn moves_to(kind: VerdictKind, start: Model, edit rng: Rng) -> List<(Seat, Action)> {
  loop {
    var model = copy start, moves = List<(Seat, Action)>()
    while model.verdict is none {
      (seat, action) = model.random_move(edit rng)
      if model.make(seat, action) { moves.push((seat, action)) }
    }

    match (kind, model.verdict) {
      (:by_tune, some(:sounded_twice(_)))
        | (:by_resignation, some(:last_left(_)))
        | (:in_a_draw, some(:draw)) => return moves
      else => {}
    }
  }
}

test "every move and ending is announced as the plain model says, and nothing else is" {
  set_time_limit(3m)
  (kind, me) = (each(VerdictKind.all), each(0..3))
  play(() => {
    people = names.map(name => joined(name))
    code = started(people, :sapling, :brisk, has_woodpecker: true)
    var model = Model(:sapling, people.map(person => tune_dealt(person, code)), true)
    var rng = random.new(me)
    tab = open_game(people[me], code)
    moves = moves_to(kind, model, edit rng)
    for (seat, action) in moves {
      if rng.below(4) == 0 { tab.click("Cover my tune") }
      (before, heard) = (copy model, announced(tab))
      expect model.make(seat, action) and is_accepted(people[seat], code, action)
      latest = next_announced(tab, heard)
      expect latest == news(me, seat, action, before, model)

      if not model.melodies.is_empty() and rng.below(8) == 0 {
        tab.click("Replay run 1")
        expect not becomes_true(5s, () => announced(tab) != latest)
      }
    }
  })
}
