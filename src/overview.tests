import random
import server/scenarios { TestClient, wait }
import ../share/ending { Ending }
import ../share/music { tune_of }
import ./account { joined }
import ./helpers/players { gathered, moves_in, release_in_turn, releases, started }
import ./main { play, today_at, wait_until }
import ./overview
import ./playing

with scenarios

test "games that wait for me come first, and then the newest" {
  play(() => {
    (ann, bo, cy) = (joined("ann"), joined("bo"), joined("cy"))
    _ = started([ann, bo])
    wait(1s)
    _ = started([cy, ann, bo])
    wait(1s)
    _ = (gathered([ann]), gathered([bo, cy]))
    listed = ann.send(Server.overview.mine()).unfinished
    expect listed.map(it => it.standing) == [:my_turn, :gathering, :waiting_for("cy")]
    expect listed.map(it => it.rivals.join(" ")) == ["bo", "", "cy bo"]
  })
}

test "my record counts the games that have ended, and those that I've resigned from" {
  play(() => {
    (ann, bo, cy) = (joined("ann"), joined("bo"), joined("cy"))
    bo.send(Server.playing.resign(started([bo, ann])))
    wait(1s)
    ann.send(Server.playing.resign(started([ann, cy])))
    wait(1s)
    drawn = started([ann, bo])
    release_in_turn([ann, bo], drawn, runs: 8)
    wait(1s)
    ann.send(Server.playing.resign(started([ann, bo, cy])))

    anns = ann.send(Server.overview.mine())
    expect anns.finished.map(it => it.standing) == [:resigned, :drawn, :resigned, :won]
    expect (anns.played, anns.won, anns.unfinished.size) == (4, 1, 0)
  })
}

test "only the last 20 finished games are listed, but all are counted" {
  play(() => {
    (ann, bo) = (joined("ann"), joined("bo"))
    for _ in 0..21 { bo.send(Server.playing.resign(started([ann, bo]))) }
    anns = ann.send(Server.overview.mine())
    expect (anns.finished.size, anns.played, anns.won) == (20, 21, 21)
  })
}

test "a game that's resigned out of turn is listed by when it ended" {
  play(() => {
    (ann, bo, cy) = (joined("ann"), joined("bo"), joined("cy"))
    slow = started([ann, bo])
    wait(1s)
    ann.send(Server.playing.resign(started([ann, cy])))
    wait(1s)
    bo.send(Server.playing.resign(slow))
    expect ann.send(Server.overview.mine()).finished.map(it => it.standing) == [:won, :resigned]
  })
}

// Each finished game's standing, and its time to the minute.
fn finished_list(person: TestClient) -> List<(Standing, Text)> {
  person.send(Server.overview.mine()).finished.map(it => (it.standing, Text("{it.since}"[11..16])))
}

fn won_of_played(person: TestClient) -> (Int, Int) {
  listed = person.send(Server.overview.mine())
  (listed.won, listed.played)
}

test "a game that I resigned from is listed by my resignation, though the others draw it" {
  play(() => {
    (ann, bo, cy) = (joined("ann"), joined("bo"), joined("cy"))
    (first, second) = (started([ann, bo, cy]), started([ann, cy]))
    deadline = ann.send(Server.games.one(first)).deadline
    wait_until("10:00:00")
    cy.send(Server.playing.resign(first))
    expect ann.send(Server.games.one(first)).deadline == deadline
    wait_until("10:05:00")
    ann.send(Server.playing.resign(second))
    for turn in 0..8 {
      wait_until("10:1{turn}:00")
      releases([ann, bo][turn % 2], first)
    }

    expect finished_list(cy) == [(:won, "10:05"), (:resigned, "10:00")]
    expect finished_list(ann) == [(:drawn, "10:17"), (:resigned, "10:05")]
    expect won_of_played(cy) == (1, 2) and won_of_played(ann) == (0, 2)
  })
}

test "a resignation that was saved without its time is dated by the game's last turn" {
  tunes = ["C D E", "A G E", "G A C"].map(notes => tune_of(notes))
  var db = State {}
  db.games.insert("code", Game {
    track: :oak,
    pace: :leisurely,
    players: ["ann", "bo", "cy"],
    stage: :over(Ending { verdict: :sounded_twice(0), tunes }),
    moves: [
      Move { seat: 2, action: :resign },
      Move { seat: 0, action: :lay(1, :c) },
      Move { seat: 1, action: :lay(2, :d) },
      Move { seat: 0, action: :lay(3, :e) },
      Move { seat: 1, action: :release },
      Move { seat: 0, action: :release },
    ],
    since: today_at("10:17:00"),
  })

  for (id, expected) in [("cy", Standing.resigned), ("ann", Standing.won)] {
    listed = summarize(db, id, access.finished_games(db, id, finished_games_shown))
    expect listed.map(it => (it.standing, it.since)) == [(expected, today_at("10:17:00"))]
  }
}

test "once I've resigned, nothing that the others do changes my list" (seed: u32) {
  set_time_limit(3m)
  play(() => {
    var rng = random.new(seed), people = ["ann", "bo", "cy", "di"].map(name => joined(name))
    code = started(people, :sapling, :brisk)
    me = people.remove(rng.below(4))
    me.send(Server.playing.resign(code))
    wait(1s)
    people[0].send(Server.playing.resign(started([me, people[0]])))
    listed = me.send(Server.overview.mine())

    // Many of these are out of turn, and so are refused.
    for _ in 0..20 {
      (other, seen) = (people[rng.below(3)], moves_in(me, code).size)
      match rng.below(10) {
        0 => _ = other.post_call(Server.playing.resign(code))
        1 => {
          scenarios.move_clock(2m)
          wait(3s)
        }
        2 => _ = other.post_call(Server.playing.lay(code, seen, 1 + rng.below(15), :c))
        else => _ = other.post_call(Server.playing.release(code, seen))
      }

      expect me.send(Server.overview.mine()) == listed
    }
  })
}
