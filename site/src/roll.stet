// A run that's being shown, one hop of the ball at a time.
import ../../share/board { Board }
import ../../share/music { Note }
import ../../share/track { Branch, Track }
import ./geometry { Point }

// A place where the ball touches down. `step` is none at a fork or a pond.
data Stop { branch: Size, step: Int?, point: Point }

pub type Roll {
  pub readonly board: Board,  // as it was when the ball was released
  stops: List<Stop>,
  pub readonly reached: Size = 0,
}

pub fn Roll.new(track: Track, board: Board) -> Roll {
  var stops = List<Stop>()
  for branch in board.route() {
    for index, step in board.branches[branch].steps {
      stops.push(Stop { branch, step, point: geometry.step_point(track, branch, index) })
    }

    stops.push(Stop { branch, step: none, point: geometry.exit_point(track, branch) })
  }

  Roll { board, stops }
}

pub fn Roll.is_in_pond(self) -> Bool { @reached == @stops.size }

// Returns the note that the ball lands on, if any.
pub fn Roll.hop(edit self) -> Note? {
  @reached += 1
  @board.notes.get(try @stops[@reached - 1].step)
}

pub fn Roll.heading(self) -> Point { @stops[min(@reached, @stops.size - 1)].point }
pub fn Roll.crossed(self) -> List<Int> { @stops[..@reached].filter_map(stop => stop.step) }
pub fn Roll.melody(self) -> List<Note> { @crossed().filter_map(step => @board.notes.get(step)) }

// A fork is drawn flipped only once the ball has landed on the branch below it.
pub fn Roll.branches(self) -> List<Branch> {
  var branches = copy @board.branches
  for i in 1..@reached {
    above = @stops[i - 1]
    if above.step is none {
      branches[above.branch].exit = branches[above.branch].exit.flipped()
    }
  }

  branches
}
