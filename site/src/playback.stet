// The server settles a move at once, but a run takes a few seconds to watch. So the page shows a
// game's moves one at a time, and nobody learns how a run ends before the ball gets there.
import ../../share/position { Position, replay }
import ../../src/games { GameView }
import ./rolling { ball, hop_time }
import ./xylophone

// A screen that's further behind than this skips to the latest move.
const longest_backlog = 6

// Where the game stood after that many of its moves.
pub fn position_after(game: GameView, move_count: Size) -> Position {
  replay(game.track, game.players.size, game.has_woodpecker, game.moves[..move_count])
}

pub helper playback(game: GameView) {
  var shown: Size = game.moves.size
  var encore: Size? = none  // the move of an earlier run that's to be shown again
  live marble = ball(game.track)

  pub live roll = @marble.roll
  pub live moves = game.moves[..min(@shown, game.moves.size)].list()
  pub live position = position_after(game, @moves.size)
  pub live is_caught_up = @shown >= game.moves.size
  pub live ending = if @is_caught_up and game.stage is :over(it) { some(copy it) } else { none }

  // The server can be waiting for my move while the page is still showing those before it.
  pub live is_my_move_due =
    game.stage is :playing and position_after(game, game.moves.size).turn() == game.my_seat

  pub live is_my_turn = @is_my_move_due and @is_caught_up

  pub fn show_again(move_index: Size) { @encore = move_index }

  task show_moves {
    loop {
      await until not @is_caught_up or @encore is not none
      if @encore.take() is some(move_index) {
        await show_run(move_index)
      } else {
        await show_next()
      }

      // This lets the ball be seen back in its nest before another run begins.
      await sleep(hop_time)
    }
  }

  fn show_next() {
    if game.moves.size - @shown > longest_backlog { @shown = game.moves.size - 1 }
    match game.moves[@shown].action {
      :lay(_, note) => xylophone.strike(note)
      :peck(_, note) => xylophone.peck(note)
      :release | :time_out => await show_run(@shown)
      :resign => {}
    }

    @shown += 1
  }

  fn show_run(move_index: Size) {
    await @marble.run_down(position_after(game, move_index).board)
  }
}
