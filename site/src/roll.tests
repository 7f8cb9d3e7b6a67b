// The page works a run out again as it shows it, so it could come to differ from the real one.
test "a run is shown as it's scored, and each fork flips only behind the ball" (
  track: Track,
  notes: [Note?; 21],
) {
  var board = Board(track)
  for step in board.bare_steps() {
    if notes[step - 1] is some(note) { board.lay(step, note) }
  }

  for _ in 0..4 {
    var roll = Roll(track, board), struck = List<Note>()
    run = board.release()
    while not roll.is_in_pond() {
      if roll.hop() is some(note) { struck.push(note) }
      expect roll.melody() == struck

      last_step = roll.crossed().last() else panic("the first hop is to a step")
      here = run.route.find_where(branch => board.branches[branch].steps.has(last_step))
      behind = run.route[..here else panic("the ball has left its route")]
      for index, drawn in roll.branches() {
        expect drawn
          == if behind.has(index) { board.branches[index] } else { roll.board.branches[index] }
      }
    }

    expect struck == run.melody and roll.branches() == board.branches
  }
}
