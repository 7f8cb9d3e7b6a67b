// A game in progress, as its players use it.
import test_tabs { BrowserTab, css, role }
import server/scenarios { becomes_true, wait }
import ../share/music { Note, spell }
import ./account { joined }
import ./lobby { gathered }
import ./main { play }
import ./playing { lays, moves_in, started, tune_dealt }

with scenarios, test_tabs

pub fn lay_on_page(tab: BrowserTab, step: Int, note: Note) {
  tab.click("Note {note.letter}")
  tab.click("Step {step}")
  tab.click("Lay {note.letter} on step {step}")
}

test "the host starts the game, and each player sees their own tune and the other's note" {
  play(() => {
    (ann, bo) = (joined("ann"), joined("bo"))
    code = gathered([ann, bo])
    (anns, bos) = (ann.open_tab("/games/{code}"), bo.open_tab("/games/{code}"))
    anns.click("Start the game")
    expect becomes_true(2s, () => bos.is_visible("ann's turn"))
    expect anns.texts(css(".secret .tone")).join(" ") == spell(tune_dealt(ann, code).notes())
    expect bos.texts(css(".secret .tone")).join(" ") == spell(tune_dealt(bo, code).notes())
    expect bos.count(css(".bare")) == 21 and bos.is_disabled("Release the ball")
    expect anns.is_disabled("Pick a note")

    wait(1s)
    lay_on_page(anns, 5, :g)
    expect anns.is_visible("You laid G on step 5.") and anns.is_disabled("Release the ball")
    expect becomes_true(2s, () => bos.is_visible("Your turn"))
    expect bos.is_visible(role(:img, "G on step 5")) and bos.count(css(".bare")) == 20
  })
}

test "a player can plan while they wait, and loses their step if a rival takes it" {
  play(() => {
    (ann, bo) = (joined("ann"), joined("bo"))
    code = started([ann, bo])
    tab = bo.open_tab("/games/{code}")
    tab.press_in("Step 2", "enter")
    tab.click("Note E")
    expect tab.is_disabled("Lay E on step 2")
    lays(ann, code, 2, :c)
    expect becomes_true(2s, () => tab.is_visible("Your turn"))
    expect tab.is_disabled("Pick a bare step")
  })
}

test "a note is laid once, whatever the network does" {
  play(() => {
    (ann, bo) = (joined("ann"), joined("bo"))
    code = started([ann, bo])
    tab = ann.open_tab("/games/{code}")
    tab.set_network(each(:lost_request(1), :lost_reply(1), :repeat(5s)))
    lay_on_page(tab, 1, :c)
    wait(45s)
    expect moves_in(ann, code).size == 1 and tab.is_visible("bo's turn")
    expect not tab.has_text(css("body"), "The game moved on")
  })
}

test "a move that's overtaken on a slow connection is refused, and the player is told" {
  play(() => {
    (ann, bo) = (joined("ann"), joined("bo"))
    code = started([ann, bo])
    tab = ann.open_tab("/games/{code}")
    tab.set_network(:late_request(1s))
    tab.click("Release the ball")
    lays(ann, code, 1, :c)
    lays(bo, code, 2, :d)
    expect becomes_true(5s, () => tab.has_text(css("body"), "The game moved on"))
    expect moves_in(ann, code).size == 2
  })
}

test "a brisk turn counts down" {
  play(() => {
    (ann, bo) = (joined("ann"), joined("bo"))
    tab = ann.open_tab("/games/{started([ann, bo], pace: :brisk)}")
    wait(54s)
    expect tab.texts(role(:timer)) == ["1:05 left"]
    wait(75s)
    expect tab.is_visible("You ran out of time, so the ball rolled.")
      and tab.is_visible("bo's turn")
  })
}
