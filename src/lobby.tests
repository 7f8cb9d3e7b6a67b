import random { Rng }
import tasks
import server/scenarios { anonymous, kill, TestClient, wait }
import ./account { joined }
import ./games
import ./helpers/players { gathered, ids_in, names_in, removed, started, starts }
import ./main { play }
import ./playing

with scenarios

fn kept_out_of(person: TestClient, code: Str) -> List<Text> {
  person.send(Server.games.one(code)).kept_out.map(player => player.name)
}

test "friends are seated in the order that they join, once each, and can leave" {
  play(() => {
    (ann, bo, cy) = (joined("ann"), joined("bo"), joined("cy"))
    code = gathered([ann, cy, bo, cy, ann])
    expect names_in(bo, code) == ["ann", "cy", "bo"]
    cy.send(Server.lobby.leave(code))
    expect names_in(bo, code) == ["ann", "bo"]
    expect cy.send(Server.lobby.leave(code)) fails e and e.message == "You aren't in this game."
    expect ann.send(Server.lobby.leave(code)) fails e and e.message.contains("host can't leave")
  })
}

test "a visitor can't host, join or look, and a wrong code is explained" {
  play(() => {
    ann = joined("ann")
    code = gathered([ann])
    expect anonymous().send(Server.lobby.host(:oak, :brisk)) fails e and e.kind is :signed_out
    expect anonymous().send(Server.lobby.join(code)) fails e and e.kind is :signed_out
    expect anonymous().send(Server.games.one(code)) fails e and e.kind is :signed_out
    expect ann.send(Server.lobby.join("AAAA-AAAA")) fails e
      and e.message.contains("No game is open")
  })
}

test "only the host can remove a player or call the game off" {
  play(() => {
    (ann, bo, cy) = (joined("ann"), joined("bo"), joined("cy"))
    code = gathered([ann, bo, cy])
    remove_cy = Server.lobby.remove_player(code, ann.send(Server.games.one(code)).players[2].id)
    expect bo.send(remove_cy) fails e and e.message == "Only the host can do that."
    expect bo.send(Server.lobby.call_off(code)) fails e and e.kind is :forbidden
    ann.send(remove_cy)
    expect names_in(ann, code) == ["ann", "bo"]
    ann.send(Server.lobby.call_off(code))
    expect bo.send(Server.games.one(code)) fails e and e.kind is :not_found
  })
}

test "someone whom the host has removed can't join that game again, even after a restart" {
  play(() => {
    (ann, bo, cy) = (joined("ann"), joined("bo"), joined("cy"))
    code = gathered([ann, bo, cy])
    ann.send(Server.lobby.remove_player(code, ids_in(ann, code)[2]))
    expect cy.send(Server.lobby.join(code)) fails e and e.message == removed

    kill()
    scenarios.start([])
    expect cy.send(Server.lobby.join(code)) fails e and e.message == removed
    starts(ann, code)
    expect names_in(ann, code) == ["ann", "bo"]
    expect names_in(ann, gathered([ann, cy])) == ["ann", "cy"]
  })
}

test "a removal keeps out someone whose own Leave, or Join, gets there first" {
  set_time_limit(2m)
  play(() => {
    (ann, cy) = (joined("ann"), joined("cy"))
    code = gathered([ann, cy])
    remove_cy = Server.lobby.remove_player(code, ids_in(ann, code)[1])
    simulate(only: [], () => {
      _ = tasks.map_index(3, i => match i {
        0 => cy.post_call(Server.lobby.leave(code))
        1 => ann.post_call(remove_cy)
        else => cy.post_call(Server.lobby.join(code))
      })

      expect cy.send(Server.lobby.join(code)) fails e and e.message == removed
      expect names_in(ann, code) == ["ann"] and kept_out_of(ann, code) == ["cy"]
    })
  })
}

test "only the host sees who is kept out and can let them back in, until the game starts" {
  play(() => {
    (ann, bo, cy) = (joined("ann"), joined("bo"), joined("cy"))
    code = gathered([ann, bo, cy])
    cy_id = ids_in(ann, code)[2]
    cy.send(Server.lobby.leave(code))
    ann.send(Server.lobby.remove_player(code, cy_id))
    for other in [bo, cy] {
      expect not other.post_call(Server.games.one(code)).contains(cy_id)
      expect other.send(Server.lobby.let_back_in(code, cy_id)) fails e
        and e.message == "Only the host can do that."
    }

    expect cy.send(Server.lobby.join(code)) fails e and e.message == removed
    expect kept_out_of(ann, code) == ["cy"]
    starts(ann, code)
    expect kept_out_of(ann, code) == []
    expect ann.send(Server.lobby.let_back_in(code, cy_id)) fails e
      and e.message == "This game has already started."
    expect cy.send(Server.lobby.join(code)) fails e and e.kind is :not_found
  })
}

test "removing an id that's nobody's, or the host's own, keeps nobody out" {
  play(() => {
    ann = joined("ann")
    code = gathered([ann])
    for id in ["", "nobody", "animal:owl"] { ann.send(Server.lobby.remove_player(code, id)) }
    expect ann.send(Server.lobby.remove_player(code, ids_in(ann, code)[0])) fails e
      and e.message.contains("host can't leave")
    expect kept_out_of(ann, code) == []
  })
}

type LobbyStep = join | join_by_rematch | leave | remove | let_back_in

test "the seats, and who is kept out, go as two plain lists say" (seed: u32) {
  set_time_limit(3m)
  play(() => {
    names = ["ann", "bo", "cy"]
    people = names.map(name => joined(name))
    (ann, ended) = (people[0], started(people))
    for friend in people[1..] { friend.send(Server.playing.resign(ended)) }
    (ids, code) = (ids_in(ann, ended), ann.send(Server.lobby.rematch(ended)))

    var rng = random.new(seed), seated: List<Text> = ["ann"], kept_out = List<Text>()
    for _ in 0..20 {
      (who, step) = (1 + rng.below(2), LobbyStep.all[rng.below(LobbyStep.all.size)])
      (name, friend) = (names[who], people[who])
      reply = match step {
        :join => friend.post_call(Server.lobby.join(code))
        :join_by_rematch => friend.post_call(Server.lobby.rematch(ended))
        :leave => friend.post_call(Server.lobby.leave(code))
        :remove => ann.post_call(Server.lobby.remove_player(code, ids[who]))
        :let_back_in => ann.post_call(Server.lobby.let_back_in(code, ids[who]))
      }

      if step is :join | :join_by_rematch {
        expect reply.contains(removed) == kept_out.has(name)
        if not kept_out.has(name) and not seated.has(name) { seated.push(name) }
      }

      if step is :leave | :remove { seated.retain(other => other != name) }
      if step is :remove and not kept_out.has(name) { kept_out.push(name) }
      if step is :let_back_in { kept_out.retain(other => other != name) }
      expect names_in(ann, code) == seated and kept_out_of(ann, code) == kept_out
      expect friend.send(Server.games.one(code)).is_kept_out == kept_out.has(name)
    }
  })
}

test "only the host can seat an animal, and only in a free seat" {
  play(() => {
    people = ["ann", "bo", "cy", "di"].map(name => joined(name))
    (ann, code) = (people[0], gathered(people))
    expect people[1].send(Server.lobby.seat_animal(code, :owl)) fails e and e.kind is :forbidden
    for animal in [Animal.owl, :owl, :fox] { ann.send(Server.lobby.seat_animal(code, animal)) }
    expect names_in(ann, code) == ["ann", "bo", "cy", "di", "Owl", "Fox"]
    expect ann.send(Server.lobby.seat_animal(code, :hedgehog)) fails e
      and e.message == "Every seat in this game is taken."
  })
}

test "of three people who race for the last seat, one gets it" {
  set_time_limit(2m)
  play(() => {
    people = ["ann", "bo", "cy", "di", "ed", "flo", "gus", "hal"].map(name => joined(name))
    code = gathered(people[..5])
    simulate(only: [], () => {
      replies = tasks.map_index(3, i => people[5 + i].post_call(Server.lobby.join(code)))
      expect replies.count(reply => reply.contains("Every seat in this game is taken.")) == 2
      expect names_in(people[0], code).size == 6
    })
  })
}

test "nobody is in more than 20 unfinished games" {
  play(() => {
    (ann, bo) = (joined("ann"), joined("bo"))
    codes = List.filled_by(20, _ => gathered([ann]))
    expect gathered([ann]) fails e and e.message.contains("You're in 20 games.")
    expect gathered([bo, ann]) fails e and e.message.contains("You're in 20 games.")
    ann.send(Server.lobby.call_off(codes[0]))
    _ = gathered([bo, ann])
  })
}

// Starts a game with two animals, and resigns, which leaves the server to play it out.
fn leave_to_animals(host: TestClient) {
  code = gathered([host], :sapling)
  for animal in [Animal.fox, :owl] { host.send(Server.lobby.seat_animal(code, animal)) }
  starts(host, code)
  host.send(Server.playing.resign(code))
}

test "someone who has left 20 games to the animals waits for one to end" {
  set_time_limit(2m)
  play(() => {
    ann = joined("ann")
    for _ in 0..19 { _ = gathered([ann]) }

    // Each resignation makes room for the next game at once.
    for _ in 0..20 { leave_to_animals(ann) }
    expect gathered([ann]) fails e and e.message.contains("The animals are still finishing")
    _ = gathered([joined("bo")])
    wait(1m)
    _ = gathered([ann])
  })
}

// Sets a game going in any of the ways that there are, and usually walks away from it.
fn set_going(people: [TestClient], ended: Str, edit rng: Rng) {
  seated = rng.sample(people, 1 + rng.below(people.size))
  host = seated[0]
  code = if rng.chance(0.2) { host.send(Server.lobby.rematch(ended)) } else { gathered([host]) }
  for friend in seated[1..] { _ = friend.post_call(Server.lobby.join(code)) }
  for animal in rng.sample(Animal.all, 2 + rng.below(2)) {
    host.send(Server.lobby.seat_animal(code, animal))
  }

  starts(host, code)
  for person in rng.sample(seated, seated.size) {
    if rng.chance(0.9) { _ = person.post_call(Server.playing.resign(code)) }
  }
}

test "whatever people do, the server runs at most 40 games for each of them" (seed: u32) {
  set_time_limit(2m)
  play(() => {
    people = [joined("ann"), joined("bo")]
    ended = started(people)
    people[0].send(Server.playing.resign(ended))

    // This is all over before any animal could finish a game.
    var rng = random.new(seed), running = 0
    for _ in 0..100 {
      set_going(people, ended, edit rng) catch refusal {
        expect refusal.kind is :invalid
        continue
      }

      running += 1
    }

    expect 20 <= running <= 40 * people.size
  })
}

test "only a player can ask for a rematch, once the game is over, and the animals come too" {
  play(() => {
    ann = joined("ann")
    code = gathered([ann])
    ann.send(Server.lobby.seat_animal(code, :fox))
    starts(ann, code)
    expect ann.send(Server.lobby.rematch(code)) fails e and e.message == "This game isn't over yet."
    ann.send(Server.playing.resign(code))
    expect joined("bo").send(Server.lobby.rematch(code)) fails e and e.kind is :not_found
    expect names_in(ann, ann.send(Server.lobby.rematch(code))) == ["ann", "Fox"]
  })
}

test "two players who ask for a rematch at once end up in the same one" {
  play(() => {
    people = [joined("ann"), joined("bo")]
    code = started(people)
    people[0].send(Server.playing.resign(code))
    simulate(only: [], () => {
      codes = tasks.map_index(2, i => people[i].send(Server.lobby.rematch(code)))
      expect codes[0] == codes[1] and names_in(people[0], codes[0]).sorted() == ["ann", "bo"]
    })
  })
}
