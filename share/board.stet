// A track with notes on it, and the ball's way down.
import ./music { Note, Tune }
import ./track { Branch, Track }

// One trip of the ball: the branches that it rolled down, and the notes that it sounded.
pub data Run { route: List<Size>, melody: List<Note> }

pub type Board {
  pub readonly branches: List<Branch>,
  pub readonly notes: Map<Int, Note>,  // by step
  pub readonly fresh: List<Int> = [],  // the steps that the ball hasn't crossed since their peck
}

pub fn Board.new(track: Track) -> Board {
  claim result.notes.size == 0 and result.branches == track.branches()
  claim result.fresh.is_empty()

  Board { branches: track.branches(), notes: Map() }
}

pub fn Board.has_step(self, step: Int) -> Bool {
  claim result == any branch in @branches { branch.steps.has(step) }

  @branches.any(branch => branch.steps.has(step))
}

pub fn Board.bare_steps(self) -> List<Int> {
  claim every step: Int {
    result.has(step) == (@has_step(step) and not @notes.has(step))
  }

  @branches.flat_map(branch => branch.steps).filter(step => not @notes.has(step))
}

pub fn Board.lay(edit self, step: Int, note: Note) {
  require not @notes.has(step)
  claim @notes.get(step) == note
  claim every other: Int {
    other == step or @notes.get(other) == (old @notes).get(other)
  }

  claim identical(@branches, old @branches) and identical(@fresh, old @fresh)

  @notes[step] = note
}

// Whether the step has a note that isn't fresh.
pub fn Board.is_peckable(self, step: Int) -> Bool { @notes.has(step) and not @fresh.has(step) }

pub fn Board.peck(edit self, step: Int, note: Note) {
  require @is_peckable(step)
  claim @notes.get(step) == note
  claim every other: Int {
    other == step or @notes.get(other) == (old @notes).get(other)
  }

  claim identical(@branches, old @branches) and @fresh == old @fresh + [step]

  @notes[step] = note
  @fresh.push(step)
}

// The branches that the ball would roll down now.
pub fn Board.route(self) -> List<Size> {
  // It starts at the top, leaves each fork the way that it points, and goes on to a pond.
  claim result.first() == 0
  claim every i in 1..result.size { @branches[result[i - 1]].exit.leads_to() == result[i] }
  claim result.last() is some(last) and @branches[last].exit is :pond

  var route: List<Size> = [0]
  while @branches[route[route.size - 1]].exit.leads_to() is some(next) {
    invariant every i in 1..route.size { @branches[route[i - 1]].exit.leads_to() == route[i] }

    route.push(next)
  }

  route
}

pub fn Board.steps_on(self, route: [Size]) -> List<Int> {
  route.flat_map(branch => @branches[branch].steps)
}

// The notes along a route, from the top. A bare step adds nothing.
pub fn Board.melody_on(self, route: [Size]) -> List<Note> {
  // Each step that the ball crosses sounds once if it has a note, in order, and nothing else does.
  spec crossed = route.flat_map(branch => @branches[branch].steps)
  spec with_notes = crossed.filter(step => @notes.has(step))
  claim result.size == with_notes.size
  claim every i, step in with_notes { @notes.get(step) == result[i] }

  @steps_on(route).filter_map(step => @notes.get(step))
}

// However many bare steps lie between a tune's notes, it sounds.
pub proof fn bare_steps_are_ignored(
  board: Board,
  route: [Size],
  tune: Tune,
  i: Size,
  j: Size,
  k: Size,
) {
  spec steps = board.steps_on(route)

  require i < j < k < steps.size
  require board.notes.get(steps[i]) == tune.first
  require board.notes.get(steps[j]) == tune.second
  require board.notes.get(steps[k]) == tune.third
  require every between in i + 1..k { between == j or not board.notes.has(steps[between]) }

  claim tune.times_in(board.melody_on(route)) >= 1

  // The steps that have notes are some above, then these three side by side, and then some below.
  spec above = steps[..i].filter(step => board.notes.has(step))
  spec below = steps[k + 1..].filter(step => board.notes.has(step))
  filter_none(steps[i + 1..j], step => board.notes.has(step))
  filter_none(steps[j + 1..k], step => board.notes.has(step))
  prove steps[..i + 1].filter(step => board.notes.has(step)) == above + [steps[i]]
  filter_join(steps[..i + 1], steps[i + 1..j], step => board.notes.has(step))
  prove steps[..j + 1].filter(step => board.notes.has(step)) == above + [steps[i], steps[j]]
  filter_join(steps[..j + 1], steps[j + 1..k], step => board.notes.has(step))
  prove steps[..k + 1].filter(step => board.notes.has(step))
    == above + [steps[i], steps[j], steps[k]]
  filter_join(steps[..k + 1], steps[k + 1..], step => board.notes.has(step))
  prove steps.filter(step => board.notes.has(step))
    == above + [steps[i], steps[j], steps[k]] + below
  prove tune.starts_at(board.melody_on(route), above.size)
}

pub fn Board.release(edit self) -> Run {
  // The route is settled by the forks as they were before the ball set off.
  claim result.route == (old self).route()
  claim result.melody == (old self).melody_on(result.route)

  // The forks that it passed have flipped, the notes that it sounded are no longer fresh, and
  // nothing else has changed.
  claim @has_flipped(result.route, since: old self)
  claim identical(@notes, old @notes)
  claim every step: Int {
    @fresh.has(step) == ((old @fresh).has(step) and not (old self).steps_on(result.route).has(step))
  }

  route = @route()
  melody = @melody_on(route)
  if not @fresh.is_empty() {
    crossed = @steps_on(route)
    @fresh.retain(step => not crossed.has(step))
  }

  for i in 0..@branches.size {
    if route.has(i) { @branches[i].exit = @branches[i].exit.flipped() }
  }

  Run { route, melody }
}

// Whether the forks on the route have each flipped once, and the rest of the track is as it was.
pub spec fn Board.has_flipped(self, route: [Size], since: Board) -> Bool {
  @branches.size == since.branches.size and every i, was in since.branches {
    @branches[i] == if route.has(i) { Branch { ..was, exit: was.exit.flipped() } } else { was }
  }
}

// The runs that would follow if no more notes were laid, until the forks are back as they are now.
pub fn Board.coming_runs(self) -> List<Run> {
  var later = copy self, runs = List<Run>()
  loop {
    runs.push(later.release())
    if later.branches == @branches { return runs }
  }
}
