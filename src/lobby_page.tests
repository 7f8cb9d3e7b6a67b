// The lobby, as its players use it.
import test_tabs { css, open_tab }
import server/scenarios { becomes_true, wait }
import ../share/animal { Animal }
import ./account { join_by_form, joined }
import ./games
import ./helpers/game_tab { open_game }
import ./helpers/players { gathered, ids_in, names_in, removed }
import ./lobby
import ./main { play }

with scenarios, test_tabs

test "a friend with no account follows the host's link, and takes a seat" {
  play(() => {
    ann = joined("ann")
    code = gathered([ann])
    host = ann.open_tab("/games/{code}")
    expect host.is_visible(code) and host.is_disabled("Start the game")
    host.click("Copy the link")
    expect host.copied()?.ends_with("/games/{code}") == true

    friend = open_tab("/games/{code}", browser: "phone")
    join_by_form(friend, "bo")
    expect friend.is_visible("ann's game") and friend.is_visible("Old Oak · 3 days a turn")
    friend.click("Take a seat")
    expect not friend.is_visible("Start the game") and not friend.is_visible("Add Owl")
    expect becomes_true(2s, () => host.texts(css(".seats strong")) == ["ann", "bo"])
    expect host.is_visible("2 of 6 seats taken") and host.is_enabled("Start the game")

    friend.click("Leave")
    expect friend.address() == "/"
    expect becomes_true(2s, () => host.texts(css(".seats strong")) == ["ann"])
  })
}

test "the host seats and removes animals, and calls the game off" {
  play(() => {
    (ann, bo) = (joined("ann"), joined("bo"))
    address = "/games/{gathered([ann, bo])}"
    (host, friend) = (ann.open_tab(address), bo.open_tab(address))
    host.click("Add Owl")
    host.click("Add Fox")
    wait(1s)
    host.click("Remove Owl")
    expect host.texts(css(".seats strong")) == ["ann", "bo", "Fox"]

    host.click("Call it off")
    host.click("Yes, call it off")
    expect host.address() == "/"
    expect becomes_true(2s, () => friend.has_text(css("main"), "No game is open with that code."))
  })
}

test "someone who was removed can't slip back in as the host presses Start" {
  play(() => {
    (ann, bo, cy) = (joined("ann"), joined("bo"), joined("cy"))
    code = gathered([ann, bo, cy])
    host = open_game(ann, code)
    host.click("Remove cy")
    host.set_network(:late_request(1s))
    host.click("Start the game")
    expect cy.send(Server.lobby.join(code)) fails e and e.message == removed
    wait(3s)
    expect host.is_visible("Your turn") and names_in(ann, code) == ["ann", "bo"]
  })
}

test "a newcomer can't slip in as the host presses Start" {
  play(() => {
    (ann, bo, cy) = (joined("ann"), joined("bo"), joined("cy"))
    code = gathered([ann, bo])
    host = open_game(ann, code)
    host.set_network(:late_request(1s))
    host.click("Start the game")
    cy.send(Server.lobby.join(code))
    wait(3s)
    expect ann.send(Server.games.one(code)).stage is :gathering
    expect host.has_text(css("body"), "The players changed before that arrived.")

    host.set_network(:ok)
    host.click("Remove cy")
    host.click("Start the game")
    expect host.is_visible("Your turn") and names_in(ann, code) == ["ann", "bo"]
  })
}

test "someone who is removed is told so, even if the game then fills up" {
  play(() => {
    people = ["ann", "bo", "cy", "di"].map(name => joined(name))
    code = gathered(people)
    (host, cys) = (open_game(people[0], code), open_game(people[2], code))
    host.click("Remove cy")
    expect becomes_true(2s, () => cys.is_visible(removed)) and not cys.is_visible("Take a seat")
    for animal in Animal.all { host.click("Add {animal.title}") }
    expect becomes_true(2s, () => cys.is_visible("6 of 6 seats taken")) and cys.is_visible(removed)
  })
}

test "the host lets someone back in, who then joins like anyone else" {
  play(() => {
    (ann, bo, cy) = (joined("ann"), joined("bo"), joined("cy"))
    code = gathered([ann, cy, bo])
    (host, bos, cys) = (open_game(ann, code), open_game(bo, code), open_game(cy, code))
    host.click("Remove cy")
    wait(2s)
    expect host.texts(css(".kept-out strong")) == ["cy"] and cys.is_visible(removed)
    expect not bos.is_visible("Kept out") and not cys.is_visible("Kept out")

    host.click("Let back in")
    wait(2s)
    expect host.texts(css(".seats strong")) == ["ann", "bo"]
    cys.click("Take a seat")
    expect names_in(ann, code) == ["ann", "bo", "cy"]

    bo.send(Server.lobby.leave(code))
    bo.send(Server.lobby.join(code))
    for button in ["Add Fox", "Remove Fox", "Add Fox"] {
      wait(1s)
      host.click(button)
    }

    expect host.texts(css(".seats strong")) == ["ann", "cy", "bo", "Fox"]
    expect not host.is_visible("Kept out")
  })
}

test "the host can keep out someone who has never had a seat, and let them back in" {
  play(() => {
    (ann, cy) = (joined("ann"), joined("cy"))
    (code, cy_id) = (gathered([ann], :sapling), ids_in(cy, gathered([cy]))[0])
    ann.send(Server.lobby.remove_player(code, cy_id))
    (host, cys) = (open_game(ann, code), open_game(cy, code))
    expect host.texts(css(".kept-out strong")) == ["cy"]
    expect cys.is_visible(removed) and not cys.is_visible("Take a seat")
    host.click("Let back in")
    expect becomes_true(2s, () => cys.is_visible("Take a seat"))
  })
}

type SeatChange = bo_leaves | bo_joins | cy_leaves | di_joins | di_leaves | owl_is_seated

test "a game starts just when its players are those that the host saw" (changes: List<SeatChange>) {
  set_time_limit(3m)
  play(() => {
    (ann, bo, cy, di) = (joined("ann"), joined("bo"), joined("cy"), joined("di"))
    code = gathered([ann, bo, cy])
    host = open_game(ann, code)
    host.set_network(:late_request(2s))
    host.click("Start the game")
    for change in changes[..min(changes.size, 3)] {
      _ = match change {
        :bo_leaves => bo.post_call(Server.lobby.leave(code))
        :bo_joins => bo.post_call(Server.lobby.join(code))
        :cy_leaves => cy.post_call(Server.lobby.leave(code))
        :di_joins => di.post_call(Server.lobby.join(code))
        :di_leaves => di.post_call(Server.lobby.leave(code))
        :owl_is_seated => ann.post_call(Server.lobby.seat_animal(code, :owl))
      }
    }

    is_as_seen = names_in(ann, code) == ["ann", "bo", "cy"]
    wait(4s)
    expect (ann.send(Server.games.one(code)).stage is :playing) == is_as_seen
  })
}
