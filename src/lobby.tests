import server/scenarios { anonymous }
import ./account { joined }
import ./main { play }

with scenarios

test "anyone who is signed in can host a game, and a visitor can't" {
  play(() => {
    expect not joined("ann").send(Server.lobby.host(:oak)).is_empty()
    expect anonymous().send(Server.lobby.host(:oak)) fails e and e.kind is :signed_out
  })
}
