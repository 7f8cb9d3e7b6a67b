// A move that's being planned: which steps can be picked, and what a player's picks come to.
import ../../share/board { Board }
import ../../share/music { Note }
import ../../share/position { Move }

// What a player has picked, and hasn't yet played.
pub data Choice { step: Int? = none, note: Note? = none }

pub type Plan =
  | needs_note
  | needs_step
  | needs_different_note
  | lay(step: Int, note: Note)
  | peck(step: Int, note: Note, replaced: Note)

pub fn Choice.plan(self, board: Board) -> Plan {
  note = @note else return :needs_note
  step = @step else return :needs_step
  present = board.notes.get(step) else return :lay(step, note)
  if present == note { :needs_different_note } else { :peck(step, note, present) }
}

// The step and the note that it would get, or none until there's a whole move.
pub fn Plan.new_note(self) -> (Int, Note)? {
  if self is :lay(step, note) | :peck(step, note, _) { (step, note) } else { none }
}

pub fn Plan.tried_on(self, take board: Board) -> Board {
  match self {
    :lay(step, note) => board.lay(step, note)
    :peck(step, note, _) => board.peck(step, note)
    :needs_note | :needs_step | :needs_different_note => {}
  }

  board
}

pub fn can_pick(step: Int, board: Board, has_peck: Bool) -> Bool {
  not board.notes.has(step) or (has_peck and board.is_peckable(step))
}

// A player can plan while they wait, and loses their step if a rival lays on it or pecks it.
pub fn can_keep(step: Int, board: Board, has_peck: Bool, moves_since: [Move]) -> Bool {
  can_pick(step, board, has_peck) and not moves_since.any(move => {
    move.action is :lay(changed, _) | :peck(changed, _) and changed == step
  })
}
