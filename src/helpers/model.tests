// A plain model of the game, which is written from SPEC.md and NOTES.md. It shares no logic with
// the program, so keep it that way.
import random { Rng }
import ../../share/ending { Verdict }
import ../../share/music { all_tunes, Note, Tune }
import ../../share/position { Action, Seat }
import ../../share/track { Track }

// The ball goes on to the step with the next number, unless there's a fork or a pond below it.
pub data Fork { below: Int, next: Int, other: Int }
pub data Layout { forks: List<Fork>, ponds_below: List<Int> }

fn layout_of(track: Track) -> Layout {
  match track {
    :sapling => layout([(3, 4, 10)], [9, 15])
    :oak => layout([(3, 4, 7), (6, 10, 13), (9, 16, 19)], [12, 15, 18, 21])
    :brook => layout([(2, 3, 6), (5, 9, 13), (8, 13, 17)], [12, 16, 20])
  }
}

fn layout(forks: [(Int, Int, Int)], ponds_below: [Int]) -> Layout {
  Layout { forks: forks.map(((below, next, other)) => Fork { below, next, other }), ponds_below }
}

pub data Player { tune: Tune, times_heard: Int = 0, has_resigned: Bool = false, pecks: Int }

pub data Model {
  layout: Layout,
  players: List<Player>,
  notes: Map<Int, Note> = Map(),
  fresh: Set<Int> = Set(),
  melodies: List<List<Note>> = [],
  turn: Seat = 0,
  quiet_runs: Int = 0,
  verdict: Verdict? = none,
}

pub fn Model.new(track: Track, tunes: [Tune], has_woodpecker: Bool) -> Model {
  players = tunes.map(tune => Player { tune, pecks: if has_woodpecker { 3 } else { 0 } })
  Model { layout: layout_of(track), players }
}

// Returns false if the move isn't allowed.
pub fn Model.make(edit self, seat: Seat, action: Action) -> Bool {
  if @verdict is not none or @players[seat].has_resigned { return false }
  if seat != @turn and action is not :resign { return false }
  match action {
    :lay(step, note) => {
      if step < 1 or @layout.ponds_below.all(last => step > last) or @notes.has(step) {
        return false
      }

      @notes[step] = note
      @quiet_runs = 0
    }
    :peck(step, note) => {
      present = @notes.get(step) else return false
      if @players[seat].pecks == 0 or @fresh.has(step) or present == note { return false }
      @players[seat].pecks -= 1
      @notes[step] = note
      @fresh.add(step)
      @quiet_runs = 0
    }
    :release | :time_out => @roll()
    :resign => @players[seat].has_resigned = true
  }

  while @turn == seat or @players[@turn].has_resigned { @turn = (@turn + 1) % @players.size }
  if @players.count(player => not player.has_resigned) == 1 { @verdict = :last_left(@turn) }
  if @verdict is none and @quiet_runs == 8 { @verdict = :draw }
  true
}

fn Model.roll(edit self) {
  var melody = List<Note>(), step = 1
  loop {
    if @notes.get(step) is some(note) {
      melody.push(note)
      @fresh.swap_remove(step)
      @listen(melody)
    }

    if @layout.ponds_below.has(step) { break }
    if @layout.forks.find_where(fork => fork.below == step) is some(index) {
      edit fork = @layout.forks[index]
      step = fork.next
      (fork.next, fork.other) = (fork.other, fork.next)
    } else {
      step += 1
    }
  }

  @melodies.push(melody)
  @quiet_runs += 1
}

fn Model.listen(edit self, so_far: [Note]) {
  if so_far.size < 3 { return }
  for seat, edit player in @players {
    if so_far[so_far.size - 3..] == [player.tune.first, player.tune.second, player.tune.third] {
      player.times_heard += 1
      if player.times_heard == 2 and not player.has_resigned and @verdict is none {
        @verdict = :sounded_twice(seat)
      }
    }
  }
}

// The forecast for the player whose turn it is. They can't see their rivals' tunes, so they imagine
// a rival for every other tune. `listen` lets nobody win by a third sounding.
pub fn Model.forecast(self) -> Text? {
  tunes = [@players[@turn].tune] + all_tunes().filter(tune => tune != @players[@turn].tune)
  var imagined = Model { ..self, players: tunes.map(tune => Player { tune, pecks: 0 }) }
  for melody in @melodies {
    for end in 1..=melody.size { imagined.listen(melody[..end]) }
  }

  imagined.verdict = none
  imagined.roll()
  if imagined.verdict == :sounded_twice(0) { return "This run wins you the game." }
  if imagined.players[0].times_heard == @players[@turn].times_heard { return none }
  "This run plays your tune."
}

// Most moves are legal, and half of the notes carry on some tune, so that games get won.
pub fn Model.random_move(self, edit rng: Rng) -> (Seat, Action) {
  anyone: Seat = rng.below(@players.size)
  step = rng.below(23)
  (laid, any_note) = (@notes.keys(), Note.all[rng.below(5)])
  match rng.below(52) {
    0 => (anyone, :resign)
    1 => (@turn, :time_out)
    2..=3 => (anyone, :release)
    4..=9 => (anyone, :lay(step, any_note))
    10..=29 => (@turn, :lay(step, @players[step / 7 % @players.size].tune.notes()[step % 3]))
    30..=31 => (anyone, :peck(step, any_note))
    32..=41 if not laid.is_empty() => (@turn, :peck(laid[rng.below(laid.size)], any_note))
    else => (@turn, :release)
  }
}
