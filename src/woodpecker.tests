// Games with the woodpecker, on the server.
import tasks
import server/scenarios { kill, TestClient, wait }
import ../share/ending { Ending }
import ../share/music { Note, spell }
import ../share/position { Position, replay }
import ./account { joined }
import ./games
import ./helpers/players {
  fill_in_turn, gathered, lays, moves_in, pecks, play_pair, refusal_of, release_in_turn, releases,
  spoil_and_mend, starts, tune_dealt,
}
import ./lobby
import ./main { play_dealing }
import ./playing

with scenarios

const fresh = "That note is fresh until the ball has sounded it."

fn position_of(person: TestClient, code: Str) -> Position {
  game = person.send(Server.games.one(code))
  replay(game.track, game.players.size, game.has_woodpecker, game.moves)
}

fn runs_in(person: TestClient, code: Str) -> List<Text> {
  position_of(person, code).melodies().map(melody => spell(melody))
}

fn pecks_left_in(person: TestClient, code: Str) -> (Int, Int) {
  position = position_of(person, code)
  (position.pecks_left(0), position.pecks_left(1))
}

fn times_sounded(person: TestClient, code: Str) -> Int {
  tune_dealt(person, code).times_heard(position_of(person, code).melodies())
}

fn has_won(person: TestClient, code: Str) -> Bool {
  game = person.send(Server.games.one(code))
  game.stage is :over(Ending { verdict: :sounded_twice(seat), .. }) and game.my_seat == seat
}

fn peck_refusal(person: TestClient, code: Str, step: Int, note: Note) -> Text {
  refusal_of(person, Server.playing.peck(code, moves_in(person, code).size, step, note))
}

test "a peck brings back a blocked tune, and leaves the fork and the earlier run alone" {
  play_pair(has_woodpecker: true, (ann, bo, code) => {
    spoil_and_mend(ann, bo, code)
    expect pecks_left_in(ann, code) == (2, 3) and times_sounded(ann, code) == 0
    expect position_of(ann, code).board.branches[0].exit is :fork(_, _, :right)
    expect runs_in(ann, code) == ["C A G"]
    expect peck_refusal(bo, code, 2, :a) == fresh
    releases(bo, code)
    expect not has_won(ann, code)
    releases(ann, code)
    expect runs_in(ann, code) == ["C A G", "C E G", "C E G"] and has_won(ann, code)
    expect peck_refusal(bo, code, 2, :a) == "This game is over."
  })
}

test "a sounding outlasts a rival's peck, and pecks outlast a restart" {
  play_pair(has_woodpecker: true, (ann, bo, code) => {
    spoil_and_mend(ann, bo, code)
    releases(bo, code)
    lays(ann, code, 4, :d)
    pecks(bo, code, 2, :a)

    kill()
    scenarios.start([])
    expect pecks_left_in(ann, code) == (2, 2) and peck_refusal(ann, code, 2, :e) == fresh
    expect runs_in(ann, code) == ["C A G", "C E G"] and times_sounded(ann, code) == 1
    releases(ann, code)
    lays(bo, code, 10, :d)
    pecks(ann, code, 2, :e)
    releases(bo, code)
    expect runs_in(ann, code)[2..] == ["C A G D", "C E G D"] and has_won(ann, code)
  })
}

test "runs that go elsewhere leave a note fresh, and a time-out spends no peck" {
  play_pair(:oak, :brisk, has_woodpecker: true, (ann, bo, code) => {
    lays(ann, code, 13, :c)
    pecks(bo, code, 13, :d)
    releases(ann, code)
    releases(bo, code)
    expect peck_refusal(ann, code, 13, :e) == fresh
    wait(125s)
    expect runs_in(ann, code) == ["", "", "D"]
    pecks(bo, code, 13, :e)
    expect pecks_left_in(ann, code) == (3, 1)
  })
}

test "a peck is refused for the first reason that applies, and that costs nothing" {
  play_pair(has_woodpecker: true, (ann, bo, code) => {
    lays(ann, code, 1, :c)
    pecks(bo, code, 1, :d)
    deadline = ann.send(Server.games.one(code)).deadline
    wait(10s)
    expect peck_refusal(bo, code, 1, :e) == "It isn't your turn yet."
    expect peck_refusal(ann, code, 16, :e) == "This track has no such step."
    expect peck_refusal(ann, code, 2, :e) == "That step has no note to peck."
    expect peck_refusal(ann, code, 1, :d) == fresh
    expect refusal_of(ann, Server.playing.lay(code, 2, 1, :e))
      == "That step already has a note. Choose a bare one."
    expect pecks_left_in(ann, code) == (3, 2)
    expect ann.send(Server.games.one(code)).deadline == deadline

    lays(ann, code, 2, :c)
    expect refusal_of(bo, Server.playing.peck(code, 2, 2, :d)).contains("The game moved on")
    expect peck_refusal(bo, code, 2, :c) == "That step already has that note."
    pecks(bo, code, 2, :d)
    lays(ann, code, 3, :c)
    pecks(bo, code, 3, :d)
    lays(ann, code, 4, :c)
    for step in [3, 4, 5] {
      expect peck_refusal(bo, code, step, :d) == "You have no pecks left."
    }

    expect peck_refusal(bo, code, 16, :d) == "This track has no such step."
  })
}

test "without the woodpecker, a peck is refused as a lay would be, or else for that" {
  play_dealing(["C E G", "D A C"], () => {
    (ann, bo, cy) = (joined("ann"), joined("bo"), joined("cy"))
    code = gathered([ann, bo, cy], :sapling)
    expect peck_refusal(ann, code, 1, :d) == "This game hasn't started yet."
    starts(ann, code)
    lays(ann, code, 1, :c)
    cy.send(Server.playing.resign(code))
    expect peck_refusal(cy, code, 1, :d) == "You've resigned from this game."
    expect peck_refusal(ann, code, 1, :d) == "It isn't your turn yet."
    expect peck_refusal(bo, code, 16, :d) == "This track has no such step."
    for step in [1, 2] {
      expect peck_refusal(bo, code, step, :d) == "This game has no woodpecker."
    }
  })
}

test "both players start a rematch with three pecks" {
  play_pair(has_woodpecker: true, (ann, bo, code) => {
    spoil_and_mend(ann, bo, code)
    release_in_turn([bo, ann], code, runs: 2)
    rematch = bo.send(Server.lobby.rematch(code))
    ann.send(Server.lobby.join(rematch))
    starts(bo, rematch)
    expect pecks_left_in(ann, rematch) == (3, 3)
  })
}

test "a player who pecks from three devices at once spends one peck" {
  play_pair(has_woodpecker: true, (ann, bo, code) => {
    fill_in_turn([ann, bo], code, [1, 2, 3, 4], :c)
    simulate(only: [], () => {
      replies = tasks.map_index(3, i => ann.post_call(Server.playing.peck(code, 4, i + 1, :d)))
      expect replies.count(reply => reply.status() == 200) == 1
      expect pecks_left_in(bo, code) == (2, 3) and position_of(bo, code).board.fresh.size == 1
    })
  })
}
