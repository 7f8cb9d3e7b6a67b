import tasks
import server/saved_state
import server/scenarios { kill, wait }
import ../share/board { Board }
import ../share/ending { Ending }
import ../share/music { all_tunes, tune_of }
import ../share/track { Track }
import ./account { joined, signed_in }
import ./games
import ./helpers/players {
  gathered, lays, moves_in, refusal_of, releases, start_call, started, started_with_owl, starts,
  tune_dealt,
}
import ./lobby
import ./main { play, today_at, wait_until }

with scenarios

test "the host starts a game once there are two players, and each gets a tune" {
  play(() => {
    (ann, bo) = (joined("ann"), joined("bo"))
    code = gathered([ann])
    expect starts(ann, code) fails e and e.message.contains("two players")
    bo.send(Server.lobby.join(code))
    expect starts(bo, code) fails e and e.message.contains("Only the host")
    expect bo.send(Server.games.one(code)).my_tune is none
    starts(ann, code)
    expect tune_dealt(ann, code) != tune_dealt(bo, code)
  })
}

test "a game that has started keeps its players and its tunes" {
  play(() => {
    (ann, bo) = (joined("ann"), joined("bo"))
    code = started([ann, bo])
    bo_id = ann.send(Server.games.one(code)).players[1].id
    for call in [
      start_call(ann, code),
      Server.lobby.call_off(code),
      Server.lobby.remove_player(code, bo_id),
    ] {
      expect ann.send(call) fails e and e.message == "This game has already started."
    }

    expect bo.send(Server.lobby.leave(code)) fails e and e.message.contains("already started")
  })
}

test "once a game has started, its code is of no use to a stranger or an admin" {
  play(() => {
    code = started([joined("ann"), joined("bo")])
    for outsider in [joined("cy"), signed_in("admin")] {
      expect outsider.send(Server.games.one(code)) fails e and e.kind is :not_found
      for call in [
        Server.lobby.join(code),
        Server.playing.lay(code, 0, 1, :c),
        Server.playing.peck(code, 0, 1, :c),
        Server.playing.release(code, 0),
        Server.playing.resign(code),
      ] {
        expect outsider.send(call) fails e and e.kind is :not_found
      }
    }
  })
}

test "a game is played to a win across a restart, and then shows every tune" {
  play(() => {
    (ann, bo) = (joined("ann"), joined("bo"))
    code = started([ann, bo])
    (anns, bos) = (tune_dealt(ann, code), tune_dealt(bo, code))
    lays(ann, code, 1, bos.first)
    lays(bo, code, 2, bos.second)
    lays(ann, code, 3, bos.third)
    releases(bo, code)
    expect ann.send(Server.games.one(code)).stage is :playing

    kill()
    scenarios.start([])
    releases(ann, code)
    expect ann.send(Server.games.one(code)).stage
      == :over(Ending { verdict: :sounded_twice(1), tunes: [anns, bos] })
    expect refusal_of(bo, Server.playing.release(code, 5)) == "This game is over."
    expect refusal_of(bo, Server.playing.resign(code)) == "This game is over."
  })
}

test "each mistake in a move is explained, and changes nothing" {
  play(() => {
    (ann, bo) = (joined("ann"), joined("bo"))
    code = gathered([ann, bo])
    expect refusal_of(ann, Server.playing.lay(code, 0, 1, :c)) == "This game hasn't started yet."
    starts(ann, code)
    lays(ann, code, 1, :c)
    expect refusal_of(ann, Server.playing.release(code, 1)) == "It isn't your turn yet."
    expect refusal_of(bo, Server.playing.lay(code, 1, 1, :d)).contains("already has a note")
    expect refusal_of(bo, Server.playing.lay(code, 1, 22, :d)) == "This track has no such step."
    expect refusal_of(bo, Server.playing.lay(code, 0, 2, :d)).contains("The game moved on")
    expect moves_in(bo, code) == [Move { seat: 0, action: :lay(1, :c) }]
  })
}

test "play goes on without someone who resigns, until one player is left" {
  play(() => {
    (ann, bo, cy) = (joined("ann"), joined("bo"), joined("cy"))
    code = started([ann, bo, cy])
    bo.send(Server.playing.resign(code))
    releases(ann, code)
    expect refusal_of(bo, Server.playing.release(code, 2)) == "You've resigned from this game."
    releases(cy, code)
    ann.send(Server.playing.resign(code))
    expect bo.send(Server.games.one(code)).stage is :over(Ending { verdict: :last_left(2), .. })
  })
}

test "a player who moves from three devices at once gets one turn" {
  play(() => {
    (ann, bo) = (joined("ann"), joined("bo"))
    code = started([ann, bo])
    simulate(only: [], () => {
      replies = tasks.map_index(3, i => ann.post_call(Server.playing.lay(code, 0, i + 1, :c)))
      expect replies.count(reply => reply.status() == 200) == 1
      expect moves_in(bo, code).size == 1
    })
  })
}

test "if both players resign at once, one of them wins" {
  play(() => {
    people = [joined("ann"), joined("bo")]
    code = started(people)
    simulate(only: [], () => {
      replies = tasks.map_index(2, i => people[i].post_call(Server.playing.resign(code)))
      expect replies.count(reply => reply.contains("This game is over.")) == 1
      expect moves_in(people[0], code).size == 1
    })
  })
}

test "a move is saved once, even if the server crashes or its disk fails" {
  set_time_limit(3m)
  play(() => {
    (ann, bo) = (joined("ann"), joined("bo"))
    code = started([ann, bo])
    same_call = ann.with_header("idempotency-key", "first-move")
    _ = simulate(() => same_call.post_call(Server.playing.release(code, 0)))
    same_call.send(Server.playing.release(code, 0))
    expect moves_in(bo, code) == [Move { seat: 0, action: :release }]
  })
}

test "the ball is released for a player who runs out of time, and their late move is refused" {
  play(() => {
    (ann, bo, cy) = (joined("ann"), joined("bo"), joined("cy"))
    code = started([ann, bo, cy], pace: :brisk)
    wait(115s)
    cy.send(Server.playing.resign(code))
    expect moves_in(ann, code).size == 1
    wait(10s)
    expect moves_in(ann, code)[1..] == [Move { seat: 0, action: :time_out }]
    expect refusal_of(ann, Server.playing.lay(code, 1, 1, :c)).contains("The game moved on")
  })
}

test "asking to join a game that's under way doesn't put off the turn's deadline" {
  play(() => {
    (ann, bo) = (joined("ann"), joined("bo"))
    code = gathered([ann, bo], pace: :brisk)
    wait_until("10:00:00")
    starts(ann, code)
    deadline = ann.send(Server.games.one(code)).deadline else panic("it has no deadline")
    expect today_at("10:02:00") <= deadline < today_at("10:02:01")

    wait_until("10:01:30")
    refusal = refusal_of(ann, Server.lobby.join(code))
    expect ann.send(Server.games.one(code)).deadline == deadline
    expect refusal == "This game has already started."
    wait_until("10:01:59")
    expect moves_in(ann, code) == []
    wait_until("10:02:01")
    expect moves_in(ann, code) == [Move { seat: 0, action: :time_out }]
  })
}

test "a long outage costs one turn, and the next player gets their whole time" {
  play(() => {
    (ann, bo) = (joined("ann"), joined("bo"))
    code = started([ann, bo], pace: :brisk)
    kill()
    wait(3h)
    scenarios.start([])
    wait(110s)
    expect moves_in(ann, code) == [Move { seat: 0, action: :time_out }]
  })
}

test "a game that everyone has abandoned ends in a draw" {
  play(() => {
    code = started([joined("ann"), joined("bo")])
    for turn in 0..8 {
      wait(71h)
      expect moves_in(signed_in("ann"), code).size == turn
      wait(61m)
    }

    expect signed_in("ann").send(Server.games.one(code)).stage
      is :over(Ending { verdict: :draw, .. })
  })
}

test "an animal takes its own turns, and wins if it's left alone" {
  play(() => {
    ann = joined("ann")
    code = started_with_owl(ann)
    for _ in 0..4 {
      releases(ann, code)
      expect releases(ann, code) fails e and e.message == "It isn't your turn yet."
      wait(3s)
    }

    expect ann.send(Server.games.one(code)).stage
      is :over(Ending { verdict: :sounded_twice(1), .. })
  })
}

test "a player can't work out an animal's bluffs from the deadline that they're sent" {
  play(() => {
    ann = joined("ann")
    var foreseen = 0
    for _ in 0..12 {
      code = gathered([ann], :sapling)
      ann.send(Server.lobby.seat_animal(code, :hedgehog))
      starts(ann, code)
      releases(ann, code)
      deadline = ann.send(Server.games.one(code)).deadline else panic("it has no deadline")
      wait(3s)
      ann.send(Server.playing.resign(code))
      :over(ending) = ann.send(Server.games.one(code)).stage else panic("it isn't over")

      var rng = random.new((deadline - 2s).ms()), board = Board(:sapling)
      _ = board.release()
      guess = instinct.choose(:hedgehog, board, false, ending.tunes[1], edit rng)
      if moves_in(ann, code)[1].action == guess { foreseen += 1 }
    }

    // A guess is right by chance up to one time in four.
    expect foreseen <= 10
  })
}

// Nearly all of that reaches the players, so none of it may decide when an animal bluffs.
test "the saved data and the time don't settle a bluff" (track: Track, seed: u32, began_ms: u32) {
  set_time_limit(2m)
  var rng = random.new(seed), db = State {}
  players: List<Text> = ["ann", each(Animal.hedgehog, Animal.fox).id()]
  since = Moment.epoch() + Duration.from_ms(began_ms)
  moves: List<Move> = [Move { seat: 0, action: :lay(1 + rng.below(15), :c) }]
  db.games.insert("code", Game { track, pace: :brisk, players, stage: :playing, moves, since })
  db.deals.insert("code", Deal(players, rng.sample(all_tunes(), 2)))

  // Every new fake Tx has the same luck, so these share one.
  var tx = saved_state.fake_tx("", since + 2s)
  first = overdue_move(db, edit tx)
  for _ in 0..100 {
    if overdue_move(db, edit tx) != first { return }
  }

  panic("the animal made the same move every time")
}

// allow(lost-edit): this only tries the turn out
fn overdue_move(db: State, edit tx: Tx) -> Move? {
  var tried = copy db
  take_overdue_turn(edit tried, edit tx, "code")
  copy try (try tried.games.get("code")).moves.last()
}

// The Owl's tune is C E G. Ann makes the first of these moves, and the Owl the second, in turn.
fn owls_move_after(actions: [Action], has_woodpecker: Bool = true) -> Action? {
  (since, owl) = (Moment.epoch(), Animal.owl.id())
  var db = State {}, tx = saved_state.fake_tx("", since + 2s)
  var game = Game { track: :sapling, pace: :brisk, players: ["ann", owl], since, has_woodpecker }
  game.stage = :playing
  for i, action in actions { game.moves.push(Move { seat: i % 2, action }) }
  db.deals.insert("code", Deal(game.players, [tune_of("D A C"), tune_of("C E G")]))
  db.games.insert("code", game)
  overdue_move(db, edit tx)?.action
}

test "the server pecks for the Owl only when the Owl may" {
  blocked: List<Action> = [:lay(1, :c), :lay(2, :a), :lay(3, :g)]
  expect owls_move_after(blocked) == :peck(2, :e)
  expect owls_move_after(blocked, has_woodpecker: false) is some(:lay(_, _))
  expect owls_move_after([:lay(1, :c), :lay(2, :d), :lay(3, :g), :peck(2, :a), :release])
    == :peck(2, :e)
  expect owls_move_after([:lay(1, :c), :lay(2, :d), :lay(3, :g), :release, :peck(2, :a)])
    is some(:lay(_, _))

  // Three pecks of step 2 leave an A there. They stop the Owl only if they were its own.
  spent: List<Action> = [:peck(2, :d), :release, :peck(2, :c), :release, :peck(2, :a), :release]
  expect owls_move_after(blocked + spent) is some(:lay(_, _))
  expect owls_move_after(blocked + [Action.release] + spent + [Action.release]) == :peck(2, :e)
}
