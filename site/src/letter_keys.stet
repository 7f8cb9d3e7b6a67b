// Each note can be picked by typing its letter. The focus may be in the top bar, outside the game's
// screen, so the layout hears the keys and leaves the note here.
import widgets/shortcuts
import ../../share/music { Note }
import ./xylophone

const commands =
  Note.all.map(note => shortcuts.Command { id: note, label: note.letter, keys: note.name })

var listener = shortcuts.Listener()
var waiting = 0  // With nothing waiting for a note, the letters are left to the browser.
var typed: Note? = none

// The listener itself passes over a key that's typed in a field.
pub fn press(key: KeyEvent) {
  if @waiting == 0 or not Window.find("dialog[open], [role=menu]", "").is_empty() { return }
  note = @listener.press(key, commands) else return
  xylophone.wake()
  @typed = note
}

pub fn next_note() -> Note {
  @waiting += 1
  on_exit(() => @waiting -= 1)
  await until @typed is not none
  @typed.take() else panic("a note has been typed")
}
