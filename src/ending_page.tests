// The end of a game, as its players see it.
import test_tabs { css }
import server/scenarios { becomes_true, wait }
import ../share/music { spell }
import ./account { joined }
import ./helpers/game_tab { melodies, open_game }
import ./helpers/players {
  first_steps, ids_in, lay_in_turn, names_in, release_in_turn, releases, removed, started, starts,
  tune_dealt,
}
import ./lobby
import ./main { play }
import ./overview
import ./playing

with scenarios, test_tabs

test "the winner and the tunes are shown once the ball has reached the pond" {
  play(() => {
    people = [joined("ann"), joined("bo")]
    code = started(people)
    tunes = people.map(person => tune_dealt(person, code).notes())
    lay_in_turn(people, code, [1, 2, 3], spell(tunes[1]))
    releases(people[1], code)

    (anns, bos) = (open_game(people[0], code), open_game(people[1], code))
    anns.click("Release the ball")
    wait(2s)
    expect not anns.is_visible("bo wins!") and melodies(anns, ".revealed") == []
    expect becomes_true(4s, () => anns.is_visible("bo wins!") and bos.is_visible("You win!"))
    expect anns.is_visible("{spell(tunes[1])} sounded for the second time on run 2.")
    expect melodies(anns, ".revealed") == tunes.map(tune => spell(tune).replace(" ", ""))
    expect anns.texts(css(".revealed small")) == ["Hasn't sounded", "Sounded twice"]
    expect anns.texts(css(".played .success")) == ["Winning tune", "Winning tune"]
    expect not anns.is_visible("Release the ball") and not anns.is_visible("Resign")
  })
}

test "when two tunes get there in one run, the page says why only one has won" {
  play(() => {
    people = [joined("ann"), joined("bo")]
    code = started(people)
    (anns, bos) = (tune_dealt(people[0], code).notes(), tune_dealt(people[1], code).notes())
    lay_in_turn(people, code, first_steps(9), spell(bos + anns + anns))
    releases(people[1], code)
    releases(people[0], code)

    tab = open_game(people[0], code)
    expect tab.texts(css(".revealed small")) == ["Sounded twice", "Sounded twice"]
    expect tab.texts(css(".winner strong")) == ["bo"]
    expect tab.has_text(css(".outcome"), "on run 2, just ahead of another tune.")
  })
}

test "a draw and a resignation are each explained" {
  play(() => {
    people = [joined("ann"), joined("bo")]
    (drawn, given_up) = (started(people), started(people))
    release_in_turn(people, drawn, runs: 8)
    people[1].send(Server.playing.resign(given_up))

    tab = open_game(people[0], drawn)
    expect tab.is_visible("It's a draw")
    tab.visit("/games/{given_up}")
    expect tab.is_visible("You win!") and tab.is_visible("Everyone else resigned.")
  })
}

test "one player offers a rematch, and the other joins it" {
  play(() => {
    (ann, bo) = (joined("ann"), joined("bo"))
    code = started([ann, bo], :brook, :brisk)
    bo.send(Server.playing.resign(code))
    (anns, bos) = (open_game(ann, code), open_game(bo, code))
    bos.click("Play again")
    wait(2s)
    anns.click("Join bo's rematch")
    expect anns.texts(css(".seats strong")) == ["bo", "ann"]
    expect anns.is_visible("Braided Brook · 2 minutes a turn")
  })
}

test "those in a rematch can go back to it, and someone who's removed from it is refused" {
  play(() => {
    (ann, bo, cy) = (joined("ann"), joined("bo"), joined("cy"))
    code = started([ann, bo, cy])
    for person in [bo, cy] { person.send(Server.playing.resign(code)) }
    (anns, bos, cys) = (open_game(ann, code), open_game(bo, code), open_game(cy, code))
    anns.click("Play again")
    rematch_address = anns.address()
    anns.back()
    expect becomes_true(2s, () => anns.is_visible("Back to the rematch"))
    wait(2s)
    for tab in [bos, cys] {
      tab.click("Join ann's rematch")
      tab.back()
    }

    wait(2s)
    for tab in [anns, bos] {
      tab.click("Back to the rematch")
      expect tab.address() == rematch_address
    }

    anns.click("Remove cy")
    wait(2s)
    cys.click("Join ann's rematch")
    expect cys.has_text(css("body"), removed) and cys.address() == "/games/{code}"
    expect cy.send(Server.overview.mine()).unfinished.is_empty()
  })
}

test "going back to a rematch just after it has started hosts no other" {
  play(() => {
    (ann, bo) = (joined("ann"), joined("bo"))
    code = started([ann, bo])
    bo.send(Server.playing.resign(code))
    offered = ann.send(Server.lobby.rematch(code))
    bo.send(Server.lobby.join(offered))
    tab = open_game(bo, code)
    tab.set_network(:late_request(1s), only: "/_calls/")  // whether it sends a query or a mutation
    tab.click("Back to the rematch")
    starts(ann, offered)
    expect becomes_true(5s, () => tab.is_visible("ann's turn"))
    expect bo.send(Server.overview.mine()).unfinished.map(it => it.code) == [offered]
  })
}

type RematchStep = asks | leaves | is_removed | is_let_back_in

test "the rematch button leads back just for those who have a seat" (
  is_host: Bool,
  steps: List<RematchStep>,
) {
  set_time_limit(3m)
  play(() => {
    (ann, bo) = (joined("ann"), joined("bo"))
    code = started([ann, bo])
    bo.send(Server.playing.resign(code))
    (host, bo_id) = (if is_host { bo } else { ann }, ids_in(ann, code)[1])
    offered = host.send(Server.lobby.rematch(code))
    for step in steps[..min(steps.size, 6)] {
      _ = match step {
        :asks => bo.post_call(Server.lobby.rematch(code))
        :leaves => bo.post_call(Server.lobby.leave(offered))
        :is_removed => host.post_call(Server.lobby.remove_player(offered, bo_id))
        :is_let_back_in => host.post_call(Server.lobby.let_back_in(offered, bo_id))
      }
    }

    (tab, has_seat) = (open_game(bo, code), names_in(host, offered).has("bo"))
    expect tab.is_visible("Back to the rematch") == has_seat
    expect tab.is_visible("Join ann's rematch") != has_seat
  })
}
