// The woodpecker, as its players see it.
import test_tabs { BrowserTab, css, role }
import server/scenarios { becomes_true, wait }
import ./account { joined }
import ./games
import ./helpers/game_tab { announced, melodies, open_game }
import ./helpers/players {
  fill_in_turn, first_steps, lay_in_turn, lays, moves_in, pecks, play_pair, play_trio,
  release_in_turn, releases, spoil_and_mend, started,
}
import ./main { play }
import ./playing

with scenarios, test_tabs

const announcement = "Woodpecker: 3 pecks each"

test "the host chooses the woodpecker, and anyone who has the code sees that" {
  play(() => {
    (tab, is_wanted) = (joined("ann").open_tab("/"), each(true, false))
    expect not tab.is_checked("Woodpecker")
    if is_wanted { tab.click("Woodpecker") }
    tab.click("Set up the track")
    expect tab.is_visible(announcement) == is_wanted
    invited = joined("bo").open_tab(tab.address())
    expect invited.is_visible("Take a seat") and invited.is_visible(announcement) == is_wanted
  })
}

test "a rematch has the woodpecker just if its game did" {
  play(() => {
    (ann, bo, has_woodpecker) = (joined("ann"), joined("bo"), each(true, false))
    code = started([ann, bo], has_woodpecker: has_woodpecker)
    ann.send(Server.playing.resign(code))
    bos = open_game(bo, code)
    bos.click("Play again")
    anns = ann.open_tab(bos.address())
    expect anns.is_visible("Take a seat") and anns.is_visible(announcement) == has_woodpecker
  })
}

fn is_drawn(tab: BrowserTab, label: Str) -> Bool { tab.is_visible(role(:img, label)) }

test "a run is replayed with the notes that the track had then" {
  play_pair(has_woodpecker: true, (ann, bo, code) => {
    spoil_and_mend(ann, bo, code)
    tab = open_game(ann, code)
    expect tab.is_visible("You pecked step 2 from A to E.") and tab.is_visible("Hasn't sounded")
    expect melodies(tab, ".played") == ["CAG"]
      and is_drawn(tab, "The fork below step 3 points right")

    tab.click("Replay run 1")
    wait(2s)
    expect melodies(tab, ".so-far") == ["CAG"] and is_drawn(tab, "A on step 2")
    expect tab.count(css(".fresh")) == 0
    wait(3s)
    expect is_drawn(tab, "E on step 2, fresh") and not is_drawn(tab, "A on step 2")
  })
}

test "a peck is seen as it happens, and its mark stays until the ball lands there" {
  set_time_limit(2m)
  play_pair(has_woodpecker: true, (ann, bo, code) => {
    lays(ann, code, 3, :c)
    lays(bo, code, 1, :a)
    tab = bo.open_tab("/games/{code}")  // This leaves the sound on.
    tab.click("Note C")
    pecks(ann, code, 3, :g)
    expect becomes_true(2s, () => tab.is_visible("ann pecked step 3 from C to G."))
    expect is_drawn(tab, "G on step 3, fresh") and is_drawn(tab, "A on step 1")

    wait(1s)
    tab.click("Release the ball")
    expect becomes_true(1s, () => melodies(tab, ".so-far") == ["A"])
    expect tab.count(css(".fresh")) == 1
    expect becomes_true(1s, () => melodies(tab, ".so-far") == ["AG"])
    expect tab.count(css(".fresh")) == 0 and is_drawn(tab, "G on step 3")
  })
}

test "a peck puts off a draw, and the eighth run draws even if pecks are left" {
  play_pair(has_woodpecker: true, (ann, bo, code) => {
    fill_in_turn([ann, bo], code, first_steps(15), :c)
    tab = open_game(ann, code)
    expect tab.count(css(".warning")) == 0
    release_in_turn([bo, ann], code, runs: 7)
    tab.reload()
    expect tab.texts(css(".warning")) == ["A draw in 1 more run with no new note."]
    pecks(ann, code, 1, :d)
    expect becomes_true(2s, () => tab.count(css(".warning")) == 0)

    release_in_turn([bo, ann], code, runs: 7)
    tab.reload()
    expect ann.send(Server.games.one(code)).stage is :playing
    expect tab.texts(css(".pecks")) == ["2 pecks left", "3 pecks left"]
    releases(ann, code)
    expect becomes_true(6s, () => tab.is_visible("It's a draw"))
  })
}

test "the track is called full only once no remaining player has a peck" {
  play(() => {
    people = [joined("ann"), joined("bo"), joined("cy")]
    code = started(people, :sapling, has_woodpecker: true)
    fill_in_turn(people, code, first_steps(15), :c)
    for round in 0..3 {
      pecks(people[0], code, 4 + round, :d)
      pecks(people[1], code, 10 + round, :d)
      releases(people[2], code)
    }

    tab = open_game(people[0], code)
    expect tab.texts(css(".pecks")) == ["0 pecks left", "0 pecks left", "3 pecks left"]
    expect tab.count(css(".warning")) == 0
    people[2].send(Server.playing.resign(code))
    warning = "The track is full. A draw in 7 more runs."
    expect becomes_true(2s, () => tab.is_visible(warning))
  })
}

test "a game without the woodpecker shows nothing of pecks" {
  play(() => {
    (ann, bo) = (joined("ann"), joined("bo"))
    code = started([ann, bo])
    lays(ann, code, 1, :c)
    tab = open_game(bo, code)
    tab.click("Note D")
    expect not tab.screen().lower_ascii().contains("peck") and not tab.is_visible("Step 1")
  })
}

test "a planned lay never turns into a peck, but its step can be picked again for one" {
  play_pair(has_woodpecker: true, (ann, bo, code) => {
    lays(ann, code, 1, :c)
    (anns, bos) = (open_game(ann, code), open_game(bo, code))
    anns.click("Note G")
    anns.click("Step 5")
    expect anns.is_disabled("Lay G on step 5")
    lays(bo, code, 5, :d)
    expect becomes_true(2s, () => anns.is_visible("Your turn"))
    expect anns.is_disabled("Pick a step") and anns.attribute("Step 5", "aria-pressed") == "false"
    expect melodies(anns, ".coming") == ["CD", "C"]

    anns.click("Step 5")
    expect melodies(anns, ".coming") == ["CG", "C"]
    anns.click("Peck step 5 from D to G")
    expect becomes_true(2s, () => bos.is_visible("ann pecked step 5 from D to G."))
    expect is_drawn(bos, "G on step 5, fresh") and bos.count(css(".fresh")) == 1
    expect bos.is_visible("Step 1") and not bos.is_visible("Step 5")
    expect bos.texts(css(".pecks")) == ["2 pecks left", "3 pecks left"]
    expect bos.texts(css(".players small:not(.pecks)")).map(text => text.replace(" ", ""))
      == ["LaidCPeckedG", "LaidD"]
  })
}

test "a peck can be made by keyboard, and needs a different note" {
  play_pair(has_woodpecker: true, (ann, bo, code) => {
    lays(ann, code, 2, :a)
    tab = open_game(bo, code)
    expect tab.attribute("Step 2", "tabindex") == "0"
    tab.press_in("Step 2", each("enter", "space"))
    tab.press("a")
    expect tab.is_disabled("Pick a different note") and melodies(tab, ".coming") == ["A", "A"]
    tab.press("e")
    tab.press_in("Peck step 2 from A to E", "enter")
    expect moves_in(bo, code)[1].action == :peck(2, :e)
  })
}

test "a step that a rival pecks is let go for good, and any other is kept" {
  play(() => {
    (ann, bo, cy) = (joined("ann"), joined("bo"), joined("cy"))
    code = started([ann, bo, cy], :sapling, has_woodpecker: true)
    fill_in_turn([ann, bo, cy], code, [1, 2, 3], :c)
    (tab, pecked) = (open_game(cy, code), each(1, 2))
    tab.click("Note G")
    tab.click("Step 1")
    pecks(ann, code, pecked, :d)
    releases(bo, code)
    expect becomes_true(8s, () => tab.is_visible("Your turn"))
    expect tab.is_visible(if pecked == 1 { "Pick a step" } else { "Peck step 1 from C to G" })
  })
}

test "a player who has no pecks left can pick only a bare step" {
  play_pair(has_woodpecker: true, (ann, bo, code) => {
    for step in 1..=3 {
      lays(ann, code, step, :c)
      pecks(bo, code, step, :d)
    }

    releases(ann, code)
    tab = open_game(bo, code)
    tab.click("Note G")
    expect tab.is_disabled("Pick a bare step") and tab.count(css(".step")) == 12
    expect open_game(ann, code).count(css(".step")) == 15
  })
}

test "pecked notes stay fresh after a resignation, and each player's pecks are still listed" {
  play_trio(has_woodpecker: true, (ann, bo, cy, code) => {
    lay_in_turn([ann, bo, cy], code, [1, 2, 3], "C D E")
    tab = open_game(cy, code)
    pecks(ann, code, 2, :a)
    pecks(bo, code, 1, :g)
    ann.send(Server.playing.resign(code))
    expect becomes_true(3s, () => announced(tab) == "ann resigned. Your turn.")
    expect not tab.is_visible("Step 1") and not tab.is_visible("Step 2")
    tab.click("Step 3")
    expect tab.attribute("Step 3", "aria-pressed") == "true"
    expect tab.texts(css(".players small:not(.pecks)")).map(text => text.replace(" ", ""))
      == ["Resigned", "LaidDPeckedG", "LaidE"]
    expect tab.texts(css(".pecks")) == ["2 pecks left", "2 pecks left", "3 pecks left"]
  })
}
