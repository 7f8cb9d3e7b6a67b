// The forecast, which is the line by "Release the ball" that says what the next run would do for
// me.
import test_tabs { BrowserTab, css }
import server/scenarios { becomes_true, kill, wait }
import ./account { joined }
import ./helpers/game_tab { forecast_on, lay_on_page, melodies, open_game, plays, wins }
import ./helpers/players { lay_in_turn, lays, moves_in, pecks, play_pair, releases, started }
import ./main { play_dealing }
import ./playing

with scenarios, test_tabs

fn release_on_page(tab: BrowserTab) {
  tab.click("Release the ball")
  expect forecast_on(tab) == ""
  wait(1s)  // The page pauses after each move that it shows.
  expect tab.is_visible("The ball is rolling…") and forecast_on(tab) == ""
  wait(4s)
}

test "a first sounding plays my tune, and the second wins, without a reload" {
  play_pair((ann, bo, code) => {
    lay_in_turn([ann, bo], code, [1, 2, 3, 15], "C E G A")
    (anns, bos) = (open_game(ann, code), open_game(bo, code))
    expect forecast_on(anns) == plays and forecast_on(bos) == ""
    release_on_page(anns)
    expect melodies(anns, ".played") == ["CEG"] and bos.is_visible("Your turn")
    expect forecast_on(anns) == "" and forecast_on(bos) == ""

    lay_on_page(bos, 9, :d)
    expect becomes_true(2s, () => forecast_on(anns) == wins)
    release_on_page(anns)
    expect melodies(anns, ".played") == ["CEGA", "CEG"]
    expect anns.is_visible("You win!") and forecast_on(anns) == ""
  })
}

test "a run that sounds my tune twice wins" {
  play_pair((ann, bo, code) => {
    lay_in_turn([ann, bo], code, [1, 2, 3, 4, 5, 6], "C E G C E G")
    tab = open_game(ann, code)
    expect tab.is_visible("Hasn't sounded") and forecast_on(tab) == wins
    release_on_page(tab)
    expect melodies(tab, ".played") == ["CEGCEG"] and tab.is_visible("You win!")
  })
}

test "a note that I've only picked doesn't bring the forecast" {
  play_pair((ann, bo, code) => {
    lay_in_turn([ann, bo], code, [1, 2, 4], "C E G")
    releases(bo, code)
    tab = open_game(ann, code)
    expect tab.is_visible("Your turn") and forecast_on(tab) == ""
    tab.click("Note G")
    tab.click("Step 10")
    expect melodies(tab, ".coming") == ["CEG", "CEG"] and forecast_on(tab) == ""
    tab.click("Lay G on step 10")
    lays(bo, code, 15, :a)
    expect becomes_true(2s, () => forecast_on(tab) == wins)
  })
}

test "the forecast outlasts a peck that I've only picked, and I can still make another move" {
  play_pair(has_woodpecker: true, (ann, bo, code) => {
    lay_in_turn([ann, bo], code, [1, 2, 3], "C E G")
    releases(bo, code)
    tab = open_game(ann, code)
    expect forecast_on(tab) == wins
    tab.click("Note A")
    tab.click("Step 2")
    expect tab.is_enabled("Peck step 2 from E to A") and forecast_on(tab) == wins
    lay_on_page(tab, 15, :d)
    expect tab.is_visible("You laid D on step 15.")
    pecks(bo, code, 2, :a)
    expect becomes_true(2s, () => tab.is_visible("Your turn"))
    expect forecast_on(tab) == ""
  })
}

test "only the player whose turn it is has the forecast, which outlasts a restart" {
  play_dealing(["C E G", "D A C", "A G D"], () => {
    (ann, bo, cy) = (joined("ann"), joined("bo"), joined("cy"))
    code = started([ann, bo, cy], :oak)
    lay_in_turn([ann, bo, cy], code, [1, 2, 3], "C E G")
    releases(ann, code)
    lays(bo, code, 21, :d)
    cy.send(Server.playing.resign(code))
    tabs = [ann, bo, cy].map(person => open_game(person, code))
    expect tabs.map(tab => forecast_on(tab)) == [wins, "", ""]
    expect tabs[2].texts(css(".secret .tone")) == ["A", "G", "D"]

    kill()
    scenarios.start([])
    tabs[0].reload()
    expect forecast_on(tabs[0]) == wins
  })
}

test "the forecast is gone during a replay, and comes back" {
  play_pair((ann, bo, code) => {
    lay_in_turn([ann, bo], code, [1, 2, 3, 15], "C E G A")
    releases(ann, code)
    lays(bo, code, 9, :d)
    tab = open_game(ann, code)
    expect forecast_on(tab) == wins
    tab.click("Replay run 1")
    wait(1s)
    expect tab.is_visible("The ball is rolling…") and forecast_on(tab) == ""
    expect tab.is_enabled("Release the ball")
    wait(4s)
    expect forecast_on(tab) == wins and moves_in(ann, code).size == 6
  })
}

test "a win that a rival could take isn't promised, whether or not they have that tune" {
  bos_tune = each("A C E", "D A C")
  play_pair(bos_tune: bos_tune, (ann, bo, code) => {
    lay_in_turn([ann, bo], code, [1, 2, 3, 4, 10], "A C E G G")
    releases(bo, code)
    tab = open_game(ann, code)
    expect tab.is_visible("Sounded once") and forecast_on(tab) == plays
    release_on_page(tab)
    expect tab.is_visible("You win!") == (bos_tune != "A C E")
  })
}

test "a release is refused if the track has changed since the win was promised" {
  play_pair((ann, bo, code) => {
    lay_in_turn([ann, bo], code, [1, 2, 10, 15], "C E G A")
    releases(ann, code)
    releases(bo, code)
    releases(ann, code)
    lays(bo, code, 9, :d)
    tab = open_game(ann, code)
    expect forecast_on(tab) == wins
    tab.set_network(:late_request(1s))
    tab.click("Release the ball")
    lay_in_turn([ann, bo], code, [4, 3], "D A")
    expect becomes_true(5s, () => tab.has_text(css("body"), "The game moved on"))
    expect moves_in(ann, code).size == 10
    expect becomes_true(5s, () => tab.is_visible("bo laid A on step 3.") and forecast_on(tab) == "")
  })
}

test "there's no forecast while my tune is covered" {
  play_pair((ann, bo, code) => {
    (letters, expected) = each(("C E G C E G", wins), ("C E G A A A", plays))
    lay_in_turn([ann, bo], code, [1, 2, 3, 4, 5, 6], letters)
    tab = open_game(ann, code)
    tab.click("Cover my tune")
    expect forecast_on(tab) == "" and tab.is_enabled("Release the ball")
    tab.click("Cover my tune")
    expect forecast_on(tab) == expected
  })
}
