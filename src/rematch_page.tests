// Offering a rematch from a finished game, joining it and going back to it.
import test_tabs { css }
import server/scenarios { becomes_true, wait }
import ./account { joined }
import ./helpers/game_tab { announced, open_game }
import ./helpers/players {
  first_steps, ids_in, lay_in_turn, names_in, play_pair, releases, removed, started, starts,
}
import ./helpers/viewport { open_sized }
import ./lobby
import ./main { play }
import ./overview
import ./playing

with scenarios, test_tabs

test "one player offers a rematch, and the other joins it" {
  play(() => {
    (ann, bo) = (joined("ann"), joined("bo"))
    code = started([ann, bo], :brook, :brisk)
    bo.send(Server.playing.resign(code))
    (anns, bos) = (open_game(ann, code), open_game(bo, code))
    bos.click("Play again")
    wait(2s)
    anns.click("Join bo's rematch")
    expect anns.texts(css(".seats strong")) == ["bo", "ann"]
    expect anns.is_visible("Braided Brook · 2 minutes a turn")
  })
}

test "a rematch plays as a new game without a reload, and Back shows the first one's result" {
  set_time_limit(3m)
  play_pair((ann, bo, code) => {
    lay_in_turn([ann, bo], code, first_steps(6), "C E G C E G")
    anns = open_sized(ann, code, :phone)
    tab = anns.tab
    tab.click("Release the ball")
    expect becomes_true(6s, () => anns.shows_headline("You win!"))
    tab.click("Play again")
    rematch = bo.send(Server.lobby.rematch(code))
    expect becomes_true(2s, () => tab.is_visible("2 of 6 seats taken"))
    tab.click("Start the game")
    expect announced(tab) == "The track is empty. Your turn."

    tab.press("e")
    tab.click("Step 1")
    tab.click("Lay E on step 1")
    releases(bo, rematch)
    expect becomes_true(2s, () => tab.is_visible("The ball is rolling…"))
    expect becomes_true(6s, () => not tab.is_visible("The ball is rolling…"))
    expect announced(tab) == "bo released the ball. Run 1 played E. Your turn."

    anns.scroll_down(200.0)
    expect anns.scrolled() >= 200.0
    bo.send(Server.playing.resign(rematch))
    expect becomes_true(2s, () => anns.shows_headline("You win!"))
    expect tab.is_visible("Everyone else resigned.")

    tab.back()
    expect tab.is_visible("C E G sounded for the second time on run 1.")
    expect not becomes_true(2s, () => tab.count(css(".ball.rolling")) > 0)
  })
}

test "those in a rematch can go back to it, and someone who's removed from it is refused" {
  play(() => {
    (ann, bo, cy) = (joined("ann"), joined("bo"), joined("cy"))
    code = started([ann, bo, cy])
    for person in [bo, cy] { person.send(Server.playing.resign(code)) }
    (anns, bos, cys) = (open_game(ann, code), open_game(bo, code), open_game(cy, code))
    anns.click("Play again")
    rematch_address = anns.address()
    anns.back()
    expect becomes_true(2s, () => anns.is_visible("Back to the rematch"))
    wait(2s)
    for tab in [bos, cys] {
      tab.click("Join ann's rematch")
      tab.back()
    }

    wait(2s)
    for tab in [anns, bos] {
      tab.click("Back to the rematch")
      expect tab.address() == rematch_address
    }

    anns.click("Remove cy")
    wait(2s)
    cys.click("Join ann's rematch")
    expect cys.has_text(css("body"), removed) and cys.address() == "/games/{code}"
    expect cy.send(Server.overview.mine()).unfinished.is_empty()
  })
}

test "going back to a rematch just after it has started hosts no other" {
  play(() => {
    (ann, bo) = (joined("ann"), joined("bo"))
    code = started([ann, bo])
    bo.send(Server.playing.resign(code))
    offered = ann.send(Server.lobby.rematch(code))
    bo.send(Server.lobby.join(offered))
    tab = open_game(bo, code)
    tab.set_network(:late_request(1s), only: "/_calls/")  // whether it sends a query or a mutation
    tab.click("Back to the rematch")
    starts(ann, offered)
    expect becomes_true(5s, () => tab.is_visible("ann's turn"))
    expect bo.send(Server.overview.mine()).unfinished.map(it => it.code) == [offered]
  })
}

type RematchStep = asks | leaves | is_removed | is_let_back_in

test "the rematch button leads back just for those who have a seat" (
  is_host: Bool,
  steps: List<RematchStep>,
) {
  set_time_limit(3m)
  play(() => {
    (ann, bo) = (joined("ann"), joined("bo"))
    code = started([ann, bo])
    bo.send(Server.playing.resign(code))
    (host, bo_id) = (if is_host { bo } else { ann }, ids_in(ann, code)[1])
    offered = host.send(Server.lobby.rematch(code))
    for step in steps[..min(steps.size, 6)] {
      _ = match step {
        :asks => bo.post_call(Server.lobby.rematch(code))
        :leaves => bo.post_call(Server.lobby.leave(offered))
        :is_removed => host.post_call(Server.lobby.remove_player(offered, bo_id))
        :is_let_back_in => host.post_call(Server.lobby.let_back_in(offered, bo_id))
      }
    }

    (tab, has_seat) = (open_game(bo, code), names_in(host, offered).has("bo"))
    expect tab.is_visible("Back to the rematch") == has_seat
    expect tab.is_visible("Join ann's rematch") != has_seat
  })
}
