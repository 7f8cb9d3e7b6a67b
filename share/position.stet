// Turns, and where a game stands after its moves. Everything here is known to all of its players.
import ./board { Board, Run }
import ./music { Note, Tune }
import ./track { Track }

pub const min_players = 2
pub const max_players = 6

// That many runs take every route of any track twice, so more of them couldn't make a winner.
pub const runs_to_draw = 8

// How many pecks each player starts with, in a game that has the woodpecker.
pub const pecks_each = 3

// A player's place in the order of turns, from 0.
pub type Seat = Size

// `time_out` releases the ball for a player who has taken too long.
pub type Action =
  | lay(step: Int, note: Note)
  | release
  | time_out
  | resign
  | peck(step: Int, note: Note)

pub data Move { seat: Seat, action: Action }

pub fn Move.is_peck_by(self, seat: Seat) -> Bool { @seat == seat and @action is :peck(_, _) }

pub table Refusal | message: Str {
  not_playing     | "You've resigned from this game."
  not_your_turn   | "It isn't your turn yet."
  no_such_step    | "This track has no such step."
  step_taken      | "That step already has a note. Choose a bare one."
  no_woodpecker   | "This game has no woodpecker."
  no_pecks_left   | "You have no pecks left."
  step_bare       | "That step has no note to peck."
  note_fresh      | "That note is fresh until the ball has sounded it."
  same_note       | "That step already has that note."
}

pub type Position {
  pub readonly board: Board,
  pub readonly playing: List<Seat>,  // those who haven't resigned, in the order that they'll move
  pub readonly runs: List<Run> = [],
  pub readonly runs_in_a_row: Int = 0,  // since the last note was laid or pecked
  pub readonly has_woodpecker: Bool,
  pub readonly pecked_by: List<Seat> = [],  // who made each peck
}
  // Nobody has two places in the order of turns.
  claim every j in 0..@playing.size {
    every i in 0..j { @playing[i] != @playing[j] }
  }

pub fn Position.new(track: Track, player_count: Size, has_woodpecker: Bool = false) -> Position {
  claim result.board.notes.size == 0 and result.board.branches == track.branches()
  claim result.runs.is_empty() and result.runs_in_a_row == 0
  claim result.playing.size == player_count and every i, seat in result.playing { seat == i }
  claim result.has_woodpecker == has_woodpecker and result.board.fresh.is_empty()
  claim every seat: Seat {
    result.pecks_left(seat) == if has_woodpecker { 3 } else { 0 }
  }

  playing: List<Seat> = List.filled_by(player_count, seat => seat)
  Position { board: Board(track), playing, has_woodpecker }
}

// Only moves are saved, so the notes, the forks and the melodies can't disagree with them.
pub fn replay(track: Track, player_count: Size, has_woodpecker: Bool, moves: [Move]) -> Position {
  spec start = Position(track, player_count, has_woodpecker)
  claim identical(some(result), replayed(start, moves))
  claim result.has_woodpecker == has_woodpecker
  claim every seat: Seat {
    result.pecks_left(seat)
      == if has_woodpecker { 3 - moves.count(move => move.is_peck_by(seat)) } else { 0 }
  }

  var position = Position(track, player_count, has_woodpecker)
  for made, move in moves {
    invariant identical(some(position), replayed(start, moves[..made]))
    invariant position.has_woodpecker == has_woodpecker
    invariant every seat: Seat {
      position.pecks_left(seat)
        == if has_woodpecker { 3 - moves[..made].count(it => it.is_peck_by(seat)) } else { 0 }
    }

    position.make(move)
  }

  position
}

// A new position, with each move made once, in order. It's none if one of them would panic.
spec fn replayed(start: Position, moves: [Move]) -> Position? {
  last = moves.last() else return start
  with_move(try replayed(start, moves[..moves.size - 1]), last)
}

fn with_move(position: Position, move: Move) -> Position? {
  var next = copy position
  next.make(move)
  next
}

pub fn Position.turn(self) -> Seat? {
  claim result == @playing.get(0)

  @playing.first()
}

pub fn Position.melodies(self) -> List<List<Note>> {
  claim result.size == @runs.size and every i, run in @runs { result[i] == run.melody }

  @runs.map(run => run.melody)
}

pub fn Position.pecks_left(self, seat: Seat) -> Int {
  if @has_woodpecker { pecks_each - @pecked_by.count(it => it == seat) } else { 0 }
}

// Returns why a move can't be made, or none if it can.
pub fn Position.refusal(self, move: Move) -> Refusal? {
  claim (result is none) == match move.action {
    :lay(step, _) => @turn() == move.seat and @board.has_step(step) and not @board.notes.has(step)
    :peck(step, note) => @turn() == move.seat
      and @board.has_step(step)
      and @has_woodpecker
      and @pecks_left(move.seat) > 0
      and @board.notes.has(step)
      and not @board.fresh.has(step)
      and @board.notes.get(step) != note
    :release | :time_out => @turn() == move.seat
    :resign => @playing.has(move.seat)
  }

  if not @playing.has(move.seat) { return :not_playing }
  if move.action is :resign { return none }
  if @turn() != move.seat { return :not_your_turn }
  if move.action is :lay(step, _) {
    if not @board.has_step(step) { return :no_such_step }
    if @board.notes.has(step) { return :step_taken }
  }

  if move.action is :peck(step, note) {
    if not @board.has_step(step) { return :no_such_step }
    if not @has_woodpecker { return :no_woodpecker }
    if @pecks_left(move.seat) <= 0 { return :no_pecks_left }
    if not @board.notes.has(step) { return :step_bare }
    if @board.fresh.has(step) { return :note_fresh }
    if @board.notes.get(step) == note { return :same_note }
  }

  none
}

// Makes a move that `refusal` allows.
pub fn Position.make(edit self, move: Move) {
  // Laying or pecking puts that note on that step, and only laying adds a note.
  claim if move.action is :lay(step, note) | :peck(step, note) { @board.notes.get(step) == note }
  claim every step, note in @board.notes {
    (old @board.notes).has(step) or move.action == :lay(step, note)
  }

  // A release is one run down the track as it stood, which is listed after the earlier ones.
  claim if move.action is :release | :time_out {
    route = (old @board).route()
    @runs.size == old @runs.size + 1
      and @runs[..@runs.size - 1] == old @runs
      and @runs[@runs.size - 1].route == route
      and @runs[@runs.size - 1].melody == (old @board).melody_on(route)
      and @board.has_flipped(route, since: old @board)
  }

  claim @runs_in_a_row == match move.action {
    :lay(_, _) | :peck(_, _) => 0
    :release | :time_out => old @runs_in_a_row + 1
    :resign => old @runs_in_a_row
  }

  // The turn passes to the next in line, and whoever had it goes to the back.
  claim if move.action is not :resign and (old self).turn() == move.seat {
    @playing == (old @playing)[1..] + [move.seat]
  }

  claim if move.action is :resign { @playing == (old @playing).filter(seat => seat != move.seat) }
  claim if (old self).turn() is some(seat) and seat != move.seat { @turn() == seat }

  // Nothing but the ball flips a fork or makes a sound.
  claim if move.action is :lay(_, _) | :peck(_, _) | :resign {
    @board.branches == old @board.branches and @runs == old @runs
  }

  // No move disturbs a note, apart from a peck of that very step.
  claim every step, note in old @board.notes {
    @board.notes.get(step) == note or (move.action is :peck(pecked, _) and pecked == step)
  }

  // A peck makes its step fresh, and nothing else does. Only the ball crossing it ends that.
  claim every step: Int {
    @board.fresh.has(step) == match move.action {
      :peck(pecked, _) => step == pecked or (old @board.fresh).has(step)
      :release | :time_out =>
        (old @board.fresh).has(step) and not (old @board).steps_on((old @board).route()).has(step)
      :lay(_, _) | :resign => (old @board.fresh).has(step)
    }
  }

  // A pecked note stays, and stays fresh, until a run has sounded it.
  claim every step, note in old @board.notes {
    if (old @board.fresh).has(step) {
      @board.notes.get(step) == note
        and (@board.fresh.has(step)
          or (@runs.size > old @runs.size and @runs[@runs.size - 1].melody.has(note)))
    }
  }

  // A peck neither sounds a tune nor takes a sounding away.
  claim if move.action is :peck(_, _) {
    every tune: Tune {
      tune.times_heard(@melodies()) == tune.times_heard((old self).melodies())
    }
  }

  // Only my own peck costs me one, and nothing gives me more.
  claim @has_woodpecker == old @has_woodpecker
  claim every seat: Seat {
    @pecks_left(seat)
      == (old self).pecks_left(seat) - if @has_woodpecker and move.is_peck_by(seat) { 1 } else { 0 }
  }

  match move.action {
    :lay(step, note) => {
      @board.lay(step, note)
      @runs_in_a_row = 0
    }
    :peck(step, note) => {
      @board.peck(step, note)
      @pecked_by.push(move.seat)
      @runs_in_a_row = 0
    }
    :release | :time_out => {
      @runs.push(@board.release())
      @runs_in_a_row += 1
    }
    :resign => {}
  }

  prove if @turn() == move.seat { @playing.filter(seat => seat != move.seat) == @playing[1..] }

  @playing.retain(seat => seat != move.seat)
  if move.action is not :resign { @playing.push(move.seat) }
}
