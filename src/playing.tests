import server/scenarios { TestClient }
import ../share/pace { Pace }
import ../share/track { Track }
import ./account { joined, signed_in }
import ./games
import ./lobby { gathered }
import ./main { play }

with scenarios

pub fn started(people: [TestClient], track: Track = :oak, pace: Pace = :leisurely) -> Text {
  code = gathered(people, track, pace)
  people[0].send(Server.playing.start(code))
  code
}

pub fn tune_dealt(person: TestClient, code: Str) -> Tune {
  person.send(Server.games.one(code)).my_tune else panic("they have no tune")
}

test "the host starts a game once there are two players, and each gets a tune" {
  play(() => {
    (ann, bo) = (joined("ann"), joined("bo"))
    code = gathered([ann])
    expect ann.send(Server.playing.start(code)) fails e and e.message.contains("two players")
    bo.send(Server.lobby.join(code))
    expect bo.send(Server.playing.start(code)) fails e and e.message.contains("Only the host")
    expect bo.send(Server.games.one(code)).my_tune is none
    ann.send(Server.playing.start(code))
    expect tune_dealt(ann, code) != tune_dealt(bo, code)
  })
}

test "a game that has started keeps its players and its tunes" {
  play(() => {
    (ann, bo) = (joined("ann"), joined("bo"))
    code = started([ann, bo])
    bo_id = ann.send(Server.games.one(code)).players[1].id
    for call in [
      Server.playing.start(code),
      Server.lobby.call_off(code),
      Server.lobby.remove_player(code, bo_id),
    ] {
      expect ann.send(call) fails e and e.message == "This game has already started."
    }

    expect bo.send(Server.lobby.leave(code)) fails e and e.message.contains("already started")
  })
}

test "once a game has started, its code is of no use to a stranger or an admin" {
  play(() => {
    code = started([joined("ann"), joined("bo")])
    for outsider in [joined("cy"), signed_in("admin")] {
      expect outsider.send(Server.games.one(code)) fails e and e.kind is :not_found
      expect outsider.send(Server.lobby.join(code)) fails e and e.kind is :not_found
    }
  })
}
