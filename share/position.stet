// Turns, and where a game stands after its moves. Everything here is known to all of its players.
import ./board { Board, Run }
import ./music { Note }
import ./track { Track }

pub const min_players = 2
pub const max_players = 6

// That many runs take every route of any track twice, so more of them couldn't make a winner.
pub const runs_to_draw = 8

// A player's place in the order of turns, from 0.
pub type Seat = Size

// `time_out` releases the ball for a player who has taken too long.
pub type Action = lay(step: Int, note: Note) | release | time_out | resign
pub data Move { seat: Seat, action: Action }

pub table Refusal | message: Str {
  not_playing     | "You've resigned from this game."
  not_your_turn   | "It isn't your turn yet."
  no_such_step    | "This track has no such step."
  step_taken      | "That step already has a note. Choose a bare one."
}

pub type Position {
  pub readonly board: Board,
  pub readonly playing: List<Seat>,  // those who haven't resigned, in the order that they'll move
  pub readonly runs: List<Run> = [],
  pub readonly runs_in_a_row: Int = 0,  // since the last note was laid
}

pub fn Position.new(track: Track, player_count: Size) -> Position {
  Position { board: Board(track), playing: List.filled_by(player_count, seat => seat) }
}

// Only moves are saved, so the notes, the forks and the melodies can't disagree with them.
pub fn replay(track: Track, player_count: Size, moves: [Move]) -> Position {
  var position = Position(track, player_count)
  for move in moves { position.make(move) }
  position
}

pub fn Position.turn(self) -> Seat? { @playing.first() }
pub fn Position.melodies(self) -> List<List<Note>> { @runs.map(run => run.melody) }

// Returns why a move can't be made, or none if it can.
pub fn Position.refusal(self, move: Move) -> Refusal? {
  claim (result is none) == match move.action {
    :lay(step, _) => @turn() == move.seat and @board.has_step(step) and not @board.notes.has(step)
    :release | :time_out => @turn() == move.seat
    :resign => @playing.has(move.seat)
  }

  if not @playing.has(move.seat) { return :not_playing }
  if move.action is :resign { return none }
  if @turn() != move.seat { return :not_your_turn }
  if move.action is :lay(step, _) {
    if not @board.has_step(step) { return :no_such_step }
    if @board.notes.has(step) { return :step_taken }
  }

  none
}

// Makes a move that `refusal` allows.
pub fn Position.make(edit self, move: Move) {
  // Nothing but the ball flips a fork or makes a sound.
  claim if move.action is :lay(_, _) | :resign {
    @board.branches == old @board.branches and @runs == old @runs
  }

  // No move disturbs a note that has been laid.
  claim every step, note in old @board.notes { @board.notes.get(step) == note }

  match move.action {
    :lay(step, note) => {
      @board.lay(step, note)
      @runs_in_a_row = 0
    }
    :release | :time_out => {
      @runs.push(@board.release())
      @runs_in_a_row += 1
    }
    :resign => {}
  }

  @playing.retain(seat => seat != move.seat)
  if move.action is not :resign { @playing.push(move.seat) }
}
