// What people do and are sent, by calls to the server. Scenes set their games up with these.
import calls { ExportCall, Seen }
import server/scenarios { TestClient, wait }
import ../../share/music { Note, notes_of, Tune }
import ../../share/pace { Pace }
import ../../share/position { Action, Move }
import ../../share/track { Track }
import ../account { joined }
import ../games
import ../lobby
import ../main { play_dealing }
import ../playing

// Starts the server, and a game in which Ann hosts Bo. Her tune is C E G.
pub fn play_pair(
  track: Track = :sapling,
  pace: Pace = :leisurely,
  has_woodpecker: Bool = false,
  bos_tune: Str = "D A C",
  scene: fn(TestClient, TestClient, Text),
) {
  play_dealing(["C E G", bos_tune], () => {
    (ann, bo) = (joined("ann"), joined("bo"))
    scene(ann, bo, started([ann, bo], track, pace, has_woodpecker))
  })
}

// The same on the Sapling, with Cy playing third. His tune is A C E.
pub fn play_trio(
  has_woodpecker: Bool = false,
  scene: fn(TestClient, TestClient, TestClient, Text),
) {
  play_dealing(["C E G", "D A C", "A C E"], () => {
    (ann, bo, cy) = (joined("ann"), joined("bo"), joined("cy"))
    scene(ann, bo, cy, started([ann, bo, cy], :sapling, has_woodpecker: has_woodpecker))
  })
}

// Returns the code of a game that the first of these people hosts, and the rest have joined.
pub fn gathered(
  people: [TestClient],
  track: Track = :oak,
  pace: Pace = :leisurely,
  has_woodpecker: Bool = false,
) -> Text {
  code = people[0].send(Server.lobby.host(track, pace, has_woodpecker))
  for friend in people[1..] { friend.send(Server.lobby.join(code)) }
  code
}

pub fn started(
  people: [TestClient],
  track: Track = :oak,
  pace: Pace = :leisurely,
  has_woodpecker: Bool = false,
) -> Text {
  code = gathered(people, track, pace, has_woodpecker)
  starts(people[0], code)
  code
}

pub fn started_with_owl(host: TestClient, track: Track = :oak) -> Text {
  code = gathered([host], track)
  host.send(Server.lobby.seat_animal(code, :owl))
  starts(host, code)
  code
}

pub fn starts(person: TestClient, code: Str) { person.send(start_call(person, code)) }

pub fn start_call(person: TestClient, code: Str) -> ExportCall<()> {
  Server.playing.start(code, Seen.of(ids_in(person, code)))
}

pub fn lays(person: TestClient, code: Str, step: Int, note: Note) {
  person.send(Server.playing.lay(code, moves_in(person, code).size, step, note))
}

pub fn pecks(person: TestClient, code: Str, step: Int, note: Note) {
  person.send(Server.playing.peck(code, moves_in(person, code).size, step, note))
}

pub fn releases(person: TestClient, code: Str) {
  person.send(Server.playing.release(code, moves_in(person, code).size))
}

// Tries any move. A time-out waits for a brisk turn to run out.
pub fn is_accepted(person: TestClient, code: Str, action: Action) -> Bool {
  {
    match action {
      :lay(step, note) => lays(person, code, step, note)
      :peck(step, note) => pecks(person, code, step, note)
      :release => releases(person, code)
      :resign => person.send(Server.playing.resign(code))
      :time_out => wait(125s)
    }
  } catch refusal {
    expect refusal.kind is :invalid
    return false
  }

  true
}

// The people take turns to lay notes, which are written as in "C D E", on these steps.
pub fn lay_in_turn(people: [TestClient], code: Str, steps: [Int], letters: Str) {
  for i, note in notes_of(letters) { lays(people[i % people.size], code, steps[i], note) }
}

// The same, with one note on all of these steps.
pub fn fill_in_turn(people: [TestClient], code: Str, steps: [Int], note: Note) {
  lay_in_turn(people, code, steps, "{note.letter} ".repeat(steps.size))
}

pub fn first_steps(count: Int) -> List<Int> { List.filled_by(count, i => i + 1) }

pub fn release_in_turn(people: [TestClient], code: Str, runs: Int) {
  for turn in 0..runs { releases(people[turn % people.size], code) }
}

// The ball plays C A G, and then Ann pecks the A to E.
pub fn spoil_and_mend(ann: TestClient, bo: TestClient, code: Str) {
  lay_in_turn([ann, bo], code, [1, 2, 3], "C A G")
  releases(bo, code)
  pecks(ann, code, 2, :e)
}

pub fn names_in(person: TestClient, code: Str) -> List<Text> {
  person.send(Server.games.one(code)).players.map(player => player.name)
}

pub fn ids_in(person: TestClient, code: Str) -> List<Text> {
  person.send(Server.games.one(code)).players.map(player => player.id)
}

pub fn tune_dealt(person: TestClient, code: Str) -> Tune {
  person.send(Server.games.one(code)).my_tune else panic("they have no tune")
}

pub fn moves_in(person: TestClient, code: Str) -> List<Move> {
  person.send(Server.games.one(code)).moves
}

pub fn refusal_of(person: TestClient, call: ExportCall<()>) -> Text {
  person.send(call) catch refusal { return "{refusal.message}" }
  "It wasn't refused."
}

pub const removed = "The host has removed you from this game."

pub const long_name = "Wolfeschlegelsteinhausenbergerdorff-the-Younger"
