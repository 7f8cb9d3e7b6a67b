// A game in words. The screen shows these, and a screen reader is told the same ones.
import ../../share/ending { Ending }
import ../../share/music { spell }
import ../../share/position { Move, Position, runs_to_draw, Seat }
import ../../src/games { GameView }
import ./playback { position_after }

// The latest of these moves, and then whose turn it is or how the game has ended.
pub fn news(game: GameView, moves: [Move], position: Position, ending: Ending?) -> Text {
  if game.stage is :gathering { return "" }
  var sentences: List<Text> = [describe_last(game, moves)]
  if moves.last()?.action is some(:release | :time_out) { sentences.push(describe_run(position)) }
  if ending is some(over) {
    sentences.push(as_sentence(headline(game, over.verdict.winner())))
    sentences.push(reason(over, position))
  } else if position.turn() is some(turn) {
    sentences.push(as_sentence(whose_turn(game, turn)))
  }

  sentences.join(" ")
}

// A heading has no full stop on the screen, but needs one to be read out among sentences.
fn as_sentence(heading: Str) -> Text {
  if heading.ends_with("!") { heading } else { "{heading}." }
}

pub fn whose_turn(game: GameView, turn: Seat) -> Text {
  if game.my_seat == turn { "Your turn" } else { "{game.players[turn].name}'s turn" }
}

pub fn describe_last(game: GameView, moves: [Move]) -> Text {
  move = moves.last() else return "The track is empty."
  who: Str = if game.my_seat == move.seat { "You" } else { game.players[move.seat].name }
  match move.action {
    :lay(step, note) => "{who} laid {note.letter} on step {step}."
    :peck(step, note) => {
      before = position_after(game, moves.size - 1)
      replaced = before.board.notes.get(step) else panic("only a note can be pecked")
      "{who} pecked step {step} from {replaced.letter} to {note.letter}."
    }
    :release => "{who} released the ball."
    :time_out => "{who} ran out of time, so the ball rolled."
    :resign => "{who} resigned."
  }
}

// The number makes each run's text new, so that it's spoken even if the rest is the same.
fn describe_run(position: Position) -> Text {
  run = position.runs.last() else panic("the ball has just been released")
  number = position.runs.size
  if run.melody.is_empty() {
    "Run {number}: Silence."
  } else {
    "Run {number} played {spell(run.melody)}."
  }
}

pub fn headline(game: GameView, winner: Seat?) -> Text {
  seat = winner else return "It's a draw"
  if game.my_seat == seat { "You win!" } else { "{game.players[seat].name} wins!" }
}

pub fn reason(ending: Ending, position: Position) -> Text {
  match ending.verdict {
    :sounded_twice(seat) => {
      tune = spell(ending.tunes[seat].notes())
      finishers =
        position.playing.count(it => ending.tunes[it].times_heard(position.melodies()) >= 2)
      margin: Str = if finishers > 1 { ", just ahead of another tune" } else { "" }
      "{tune} sounded for the second time on run {position.runs.size}{margin}."
    }
    :last_left(_) => "Everyone else resigned."
    :draw => "The ball ran {runs_to_draw} times in a row, and nobody won."
  }
}

pub fn sounded(times: Int) -> Text {
  match times {
    0 => "Hasn't sounded"
    1 => "Sounded once"
    2 => "Sounded twice"
    else => "Sounded {times} times"
  }
}
