// Making moves, and the lists of what has been played and what would be.
import test_tabs { css, role }
import server/scenarios { becomes_true, wait }
import ../share/music { spell }
import ./account { joined }
import ./helpers/game_tab { lay_on_page, melodies, open_game }
import ./helpers/players { gathered, lays, moves_in, releases, started, tune_dealt }
import ./main { play }

with scenarios, test_tabs

test "the host starts the game, and each player sees their own tune and the other's note" {
  play(() => {
    (ann, bo) = (joined("ann"), joined("bo"))
    code = gathered([ann, bo])
    (anns, bos) = (open_game(ann, code), open_game(bo, code))
    anns.click("Start the game")
    expect becomes_true(2s, () => bos.is_visible("ann's turn"))
    expect anns.texts(css(".secret .tone")).join(" ") == spell(tune_dealt(ann, code).notes())
    expect bos.texts(css(".secret .tone")).join(" ") == spell(tune_dealt(bo, code).notes())
    expect bos.count(css(".bare")) == 21 and bos.is_disabled("Release the ball")
    expect anns.is_disabled("Pick a note")

    wait(1s)
    lay_on_page(anns, 5, :g)
    expect anns.is_visible("You laid G on step 5.") and anns.is_disabled("Release the ball")
    expect becomes_true(2s, () => bos.is_visible("Your turn"))
    expect bos.is_visible(role(:img, "G on step 5")) and bos.count(css(".bare")) == 20
  })
}

test "a player can plan while they wait, and loses their step if a rival takes it" {
  play(() => {
    (ann, bo) = (joined("ann"), joined("bo"))
    code = started([ann, bo])
    tab = open_game(bo, code)
    tab.press("e")
    tab.press_in("Step 2", "enter")
    expect tab.is_disabled("Lay E on step 2")
    lays(ann, code, 2, :c)
    expect becomes_true(2s, () => tab.is_visible("Your turn"))
    expect tab.is_disabled("Pick a bare step")
  })
}

test "a note is laid once, whatever the network does" {
  play(() => {
    (ann, bo) = (joined("ann"), joined("bo"))
    code = started([ann, bo])
    tab = open_game(ann, code)
    tab.set_network(each(:lost_request(1), :lost_reply(1), :repeat(5s)))
    lay_on_page(tab, 1, :c)
    wait(45s)
    expect moves_in(ann, code).size == 1 and tab.is_visible("bo's turn")
    expect not tab.has_text(css("body"), "The game moved on")
  })
}

test "a move that's overtaken on a slow connection is refused, and the player is told" {
  play(() => {
    (ann, bo) = (joined("ann"), joined("bo"))
    code = started([ann, bo])
    tab = open_game(ann, code)
    tab.set_network(:late_request(1s))
    tab.click("Release the ball")
    lays(ann, code, 1, :c)
    lays(bo, code, 2, :d)
    expect becomes_true(5s, () => tab.has_text(css("body"), "The game moved on"))
    expect moves_in(ann, code).size == 2
  })
}

test "the page lists what has been played, who laid what, and what would be played next" {
  play(() => {
    (ann, bo) = (joined("ann"), joined("bo"))
    code = started([ann, bo])
    releases(ann, code)
    lays(bo, code, 17, :a)
    lays(ann, code, 2, :c)
    lays(bo, code, 5, :e)
    lays(ann, code, 8, :g)
    releases(bo, code)

    tab = open_game(ann, code)
    expect melodies(tab, ".played") == ["CGA", "Silence"]
    expect tab.texts(css(".played button")) == ["Run 2 · bo", "Run 1 · ann"]
    expect melodies(tab, ".players") == ["CG", "AE"]
    expect tab.texts(css(".players [aria-current] strong")) == ["ann (you)"]
    expect melodies(tab, ".coming") == ["CE", "CG", "CE", "CGA"]
    tab.click("Step 14")
    tab.click("Note D")
    expect melodies(tab, ".coming") == ["CED", "CG", "CE", "CGA"]
    tab.press("a")
    expect melodies(tab, ".coming")[0] == "CEA" and tab.is_visible("with A on step 14")
    tab.click("Step 14")
    expect melodies(tab, ".coming")[0] == "CE"
  })
}

test "a player who resigns can watch, but has no controls" {
  play(() => {
    (ann, bo, cy) = (joined("ann"), joined("bo"), joined("cy"))
    tab = open_game(ann, started([ann, bo, cy]))
    tab.click("Resign")
    tab.click("Yes, resign")
    expect tab.texts(css(".players small")) == ["Resigned", "No notes laid", "No notes laid"]
    expect tab.is_visible("bo's turn") and not tab.is_visible("Release the ball")
    expect not tab.is_visible("Resign")
  })
}
