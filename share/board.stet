// A track with notes on it, and the ball's way down.
import ./music { Note }
import ./track { Branch, Track }

// One trip of the ball: the branches that it rolled down, and the notes that it sounded.
pub data Run { route: List<Size>, melody: List<Note> }

pub type Board {
  pub readonly branches: List<Branch>,
  pub readonly notes: Map<Int, Note>,  // by step
}

pub fn Board.new(track: Track) -> Board {
  claim result.notes.size == 0

  Board { branches: track.branches(), notes: Map() }
}

pub fn Board.has_step(self, step: Int) -> Bool { @branches.any(branch => branch.steps.has(step)) }

pub fn Board.bare_steps(self) -> List<Int> {
  @branches.flat_map(branch => branch.steps).filter(step => not @notes.has(step))
}

pub fn Board.lay(edit self, step: Int, note: Note) {
  require not @notes.has(step)
  claim @notes.get(step) == note
  claim every other, laid in old @notes { @notes.get(other) == laid }
  claim identical(@branches, old @branches)

  @notes[step] = note
}

// The branches that the ball would roll down now.
pub fn Board.route(self) -> List<Size> {
  // It starts at the top, leaves each fork the way that it points, and goes on to a pond.
  claim result.first() == 0
  claim every i in 1..result.size { @branches[result[i - 1]].exit.leads_to() == result[i] }
  claim result.last() is some(last) and @branches[last].exit is :pond

  var route: List<Size> = [0]
  while @branches[route[route.size - 1]].exit.leads_to() is some(next) {
    invariant every i in 1..route.size { @branches[route[i - 1]].exit.leads_to() == route[i] }

    route.push(next)
  }

  route
}

pub fn Board.steps_on(self, route: [Size]) -> List<Int> {
  route.flat_map(branch => @branches[branch].steps)
}

// The notes along a route, from the top. A bare step adds nothing.
pub fn Board.melody_on(self, route: [Size]) -> List<Note> {
  @steps_on(route).filter_map(step => @notes.get(step))
}

pub fn Board.release(edit self) -> Run {
  // The route is settled by the forks as they were before the ball set off.
  claim result.route == (old self).route()
  claim result.melody == (old self).melody_on(result.route)

  // The forks that it passed have flipped, and nothing else has changed.
  claim @branches.size == old @branches.size
  claim every i in 0..@branches.size {
    was = (old @branches)[i]
    @branches[i]
      == if result.route.has(i) { Branch { ..was, exit: was.exit.flipped() } } else { was }
  }

  claim identical(@notes, old @notes)

  route = @route()
  melody = @melody_on(route)
  for i in 0..@branches.size {
    if route.has(i) { @branches[i].exit = @branches[i].exit.flipped() }
  }

  Run { route, melody }
}

// The runs that would follow if no more notes were laid, until the forks are back as they are now.
pub fn Board.coming_runs(self) -> List<Run> {
  var later = copy self, runs = List<Run>()
  loop {
    runs.push(later.release())
    if later.branches == @branches { return runs }
  }
}
