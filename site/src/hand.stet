// What a player has picked so far, and sending their move.
import ../../share/forecast { forecast }
import ../../share/music { Note }
import ../../src/games { GameView }
import ../../src/playing
import ./letter_keys
import ./plan { can_keep, Choice }
import ./playback { playback }
import ./xylophone

pub helper hand(game: GameView, shown: playback) {
  var picked = Choice {}
  var picked_after: Size = 0  // how many moves had been shown when the step was picked

  pub live is_playing =
    shown.ending is none and shown.position.playing.any(seat => game.my_seat == seat)

  pub live has_peck =
    @is_playing and game.my_seat is some(seat) and shown.position.pecks_left(seat) > 0

  // This goes by the same moves as `release`, which is refused if there has been another.
  pub live run_forecast = if shown.is_my_turn
      and shown.roll is none
      and game.my_tune is some(tune) {
    forecast(shown.position, tune)
  } else {
    none
  }

  live is_step_held = @picked.step is some(step)
    and can_keep(
      step,
      shown.position.board,
      @has_peck,
      shown.moves[min(@picked_after, shown.moves.size)..],
    )

  pub live choice = Choice {
    step: if @is_step_held { @picked.step } else { none },
    note: @picked.note,
  }

  pub live planned = @choice.plan(shown.position.board)

  // Picking a step again lets go of it.
  pub fn pick_step(step: Int) {
    @picked.step = if @choice.step == step { none } else { step }
    @picked_after = shown.moves.size
  }

  pub fn pick_note(note: Note) {
    @picked.note = note
    xylophone.strike(note)
  }

  task pick_typed_notes {
    loop { pick_note(await letter_keys.next_note()) }
  }

  pub fn lay_or_peck() {
    match @planned {
      :lay(step, note) => await Server.playing.lay(game.code, shown.moves.size, step, note)
      :peck(step, note, _) => await Server.playing.peck(game.code, shown.moves.size, step, note)
      else => return
    }

    @picked = Choice {}
  }

  pub fn release() { await Server.playing.release(game.code, shown.moves.size) }
}
