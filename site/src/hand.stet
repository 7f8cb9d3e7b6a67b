// The move that a player is putting together, and sending it.
import widgets/shortcuts
import ../../share/music { Note }
import ../../src/games { GameView }
import ../../src/playing
import ./board_view { Choice }
import ./playback { playback }
import ./xylophone

// Each note can be picked by typing its letter.
const note_keys =
  Note.all.map(note => shortcuts.Command { id: note, label: note.letter, keys: note.name })

pub helper hand(game: GameView, shown: playback) {
  var picked = Choice {}
  var listener = shortcuts.Listener()

  pub live is_playing =
    shown.ending is none and shown.position.playing.any(seat => game.my_seat == seat)

  pub live is_my_turn = @is_playing and shown.is_caught_up and shown.position.turn() == game.my_seat

  // A player can plan while they wait, and a rival may take the step that they had picked.
  pub live choice = Choice {
    step: shown.position.board.bare_steps().first_where(step => @picked.step == step),
    note: @picked.note,
  }

  // Picking a step again lets go of it.
  pub fn pick_step(step: Int) {
    @picked.step = if @picked.step == step { none } else { step }
  }

  pub fn pick_note(note: Note) {
    @picked.note = note
    xylophone.strike(note)
  }

  pub fn press(key: KeyEvent) {
    if @listener.press(key, note_keys) is some(note) { pick_note(note) }
  }

  pub fn lay() {
    (some(step), some(note)) = (@choice.step, @choice.note) else return
    await Server.playing.lay(game.code, shown.moves.size, step, note)
    @picked = Choice {}
  }

  pub fn release() { await Server.playing.release(game.code, shown.moves.size) }
}
