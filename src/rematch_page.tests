// Offering a rematch from a finished game, joining it and going back to it.
import test_tabs { css }
import server/scenarios { becomes_true, wait }
import ./account { joined }
import ./helpers/game_tab { open_game }
import ./helpers/players { ids_in, names_in, removed, started, starts }
import ./lobby
import ./main { play }
import ./overview
import ./playing

with scenarios, test_tabs

test "one player offers a rematch, and the other joins it" {
  play(() => {
    (ann, bo) = (joined("ann"), joined("bo"))
    code = started([ann, bo], :brook, :brisk)
    bo.send(Server.playing.resign(code))
    (anns, bos) = (open_game(ann, code), open_game(bo, code))
    bos.click("Play again")
    wait(2s)
    anns.click("Join bo's rematch")
    expect anns.texts(css(".seats strong")) == ["bo", "ann"]
    expect anns.is_visible("Braided Brook · 2 minutes a turn")
  })
}

test "those in a rematch can go back to it, and someone who's removed from it is refused" {
  play(() => {
    (ann, bo, cy) = (joined("ann"), joined("bo"), joined("cy"))
    code = started([ann, bo, cy])
    for person in [bo, cy] { person.send(Server.playing.resign(code)) }
    (anns, bos, cys) = (open_game(ann, code), open_game(bo, code), open_game(cy, code))
    anns.click("Play again")
    rematch_address = anns.address()
    anns.back()
    expect becomes_true(2s, () => anns.is_visible("Back to the rematch"))
    wait(2s)
    for tab in [bos, cys] {
      tab.click("Join ann's rematch")
      tab.back()
    }

    wait(2s)
    for tab in [anns, bos] {
      tab.click("Back to the rematch")
      expect tab.address() == rematch_address
    }

    anns.click("Remove cy")
    wait(2s)
    cys.click("Join ann's rematch")
    expect cys.has_text(css("body"), removed) and cys.address() == "/games/{code}"
    expect cy.send(Server.overview.mine()).unfinished.is_empty()
  })
}

test "going back to a rematch just after it has started hosts no other" {
  play(() => {
    (ann, bo) = (joined("ann"), joined("bo"))
    code = started([ann, bo])
    bo.send(Server.playing.resign(code))
    offered = ann.send(Server.lobby.rematch(code))
    bo.send(Server.lobby.join(offered))
    tab = open_game(bo, code)
    tab.set_network(:late_request(1s), only: "/_calls/")  // whether it sends a query or a mutation
    tab.click("Back to the rematch")
    starts(ann, offered)
    expect becomes_true(5s, () => tab.is_visible("ann's turn"))
    expect bo.send(Server.overview.mine()).unfinished.map(it => it.code) == [offered]
  })
}

type RematchStep = asks | leaves | is_removed | is_let_back_in

test "the rematch button leads back just for those who have a seat" (
  is_host: Bool,
  steps: List<RematchStep>,
) {
  set_time_limit(3m)
  play(() => {
    (ann, bo) = (joined("ann"), joined("bo"))
    code = started([ann, bo])
    bo.send(Server.playing.resign(code))
    (host, bo_id) = (if is_host { bo } else { ann }, ids_in(ann, code)[1])
    offered = host.send(Server.lobby.rematch(code))
    for step in steps[..min(steps.size, 6)] {
      _ = match step {
        :asks => bo.post_call(Server.lobby.rematch(code))
        :leaves => bo.post_call(Server.lobby.leave(offered))
        :is_removed => host.post_call(Server.lobby.remove_player(offered, bo_id))
        :is_let_back_in => host.post_call(Server.lobby.let_back_in(offered, bo_id))
      }
    }

    (tab, has_seat) = (open_game(bo, code), names_in(host, offered).has("bo"))
    expect tab.is_visible("Back to the rematch") == has_seat
    expect tab.is_visible("Join ann's rematch") != has_seat
  })
}
