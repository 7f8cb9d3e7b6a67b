// A game in progress, as its players use it.
import test_tabs { css, role }
import server/scenarios { becomes_true, wait }
import ../share/music { spell }
import ./account { joined }
import ./helpers/game_tab { lay_on_page, melodies, open_game }
import ./helpers/players {
  fill_in_turn, first_steps, gathered, lay_in_turn, lays, moves_in, release_in_turn, releases,
  started, tune_dealt,
}
import ./main { play, play_with_server_ahead }

with scenarios, test_tabs

test "the host starts the game, and each player sees their own tune and the other's note" {
  play(() => {
    (ann, bo) = (joined("ann"), joined("bo"))
    code = gathered([ann, bo])
    (anns, bos) = (open_game(ann, code), open_game(bo, code))
    anns.click("Start the game")
    expect becomes_true(2s, () => bos.is_visible("ann's turn"))
    expect anns.texts(css(".secret .tone")).join(" ") == spell(tune_dealt(ann, code).notes())
    expect bos.texts(css(".secret .tone")).join(" ") == spell(tune_dealt(bo, code).notes())
    expect bos.count(css(".bare")) == 21 and bos.is_disabled("Release the ball")
    expect anns.is_disabled("Pick a note")

    wait(1s)
    lay_on_page(anns, 5, :g)
    expect anns.is_visible("You laid G on step 5.") and anns.is_disabled("Release the ball")
    expect becomes_true(2s, () => bos.is_visible("Your turn"))
    expect bos.is_visible(role(:img, "G on step 5")) and bos.count(css(".bare")) == 20
  })
}

test "a player can plan while they wait, and loses their step if a rival takes it" {
  play(() => {
    (ann, bo) = (joined("ann"), joined("bo"))
    code = started([ann, bo])
    tab = open_game(bo, code)
    tab.press("e")
    tab.press_in("Step 2", "enter")
    expect tab.is_disabled("Lay E on step 2")
    lays(ann, code, 2, :c)
    expect becomes_true(2s, () => tab.is_visible("Your turn"))
    expect tab.is_disabled("Pick a bare step")
  })
}

test "a note is laid once, whatever the network does" {
  play(() => {
    (ann, bo) = (joined("ann"), joined("bo"))
    code = started([ann, bo])
    tab = open_game(ann, code)
    tab.set_network(each(:lost_request(1), :lost_reply(1), :repeat(5s)))
    lay_on_page(tab, 1, :c)
    wait(45s)
    expect moves_in(ann, code).size == 1 and tab.is_visible("bo's turn")
    expect not tab.has_text(css("body"), "The game moved on")
  })
}

test "a move that's overtaken on a slow connection is refused, and the player is told" {
  play(() => {
    (ann, bo) = (joined("ann"), joined("bo"))
    code = started([ann, bo])
    tab = open_game(ann, code)
    tab.set_network(:late_request(1s))
    tab.click("Release the ball")
    lays(ann, code, 1, :c)
    lays(bo, code, 2, :d)
    expect becomes_true(5s, () => tab.has_text(css("body"), "The game moved on"))
    expect moves_in(ann, code).size == 2
  })
}

test "a brisk turn counts down" {
  play(() => {
    (ann, bo) = (joined("ann"), joined("bo"))
    tab = open_game(ann, started([ann, bo], pace: :brisk))
    wait(54s)
    expect tab.texts(role(:timer)) == ["1:05 left"]
    wait(75s)
    expect tab.is_visible("You ran out of time, so the ball rolled.")
      and tab.is_visible("bo's turn")
  })
}

test "a turn counts down truly on a device whose clock is slow" {
  play_with_server_ahead(90s, () => {
    (ann, bo) = (joined("ann"), joined("bo"))
    tab = open_game(ann, started([ann, bo], pace: :brisk))
    wait(114s)
    expect tab.texts(role(:timer)) == ["0:05 left"]
  })
}

test "the time that's left doesn't depend on the device's clock" (error_seconds: i16, spent: u8) {
  set_time_limit(2m)
  play_with_server_ahead(1s * error_seconds, () => {
    (ann, bo) = (joined("ann"), joined("bo"))
    code = started([ann, bo], pace: :brisk)
    wait(1s * (spent % 100))
    tab = open_game(bo, code)
    wait(100s - 1s * (spent % 100))
    expect tab.texts(role(:timer)) == ["0:19 left"]
    lays(ann, code, 1, :c)
    expect becomes_true(2s, () => tab.texts(role(:timer)) == ["1:59 left"])
  })
}

test "the countdown carries on through an outage" {
  play_with_server_ahead(90s, () => {
    (ann, bo) = (joined("ann"), joined("bo"))
    tab = open_game(ann, started([ann, bo], pace: :brisk))
    tab.set_network(:lost_request(1000), only: "/_calls/")
    wait(100s)
    expect tab.texts(role(:timer)) == ["0:19 left"]
  })
}

test "the page lists what has been played, who laid what, and what would be played next" {
  play(() => {
    (ann, bo) = (joined("ann"), joined("bo"))
    code = started([ann, bo])
    releases(ann, code)
    lays(bo, code, 17, :a)
    lays(ann, code, 2, :c)
    lays(bo, code, 5, :e)
    lays(ann, code, 8, :g)
    releases(bo, code)

    tab = open_game(ann, code)
    expect melodies(tab, ".played") == ["CGA", "Silence"]
    expect tab.texts(css(".played button")) == ["Run 2 · bo", "Run 1 · ann"]
    expect melodies(tab, ".players") == ["CG", "AE"]
    expect tab.texts(css(".players [aria-current] strong")) == ["ann (you)"]
    expect melodies(tab, ".coming") == ["CE", "CG", "CE", "CGA"]
    tab.click("Step 14")
    tab.click("Note D")
    expect melodies(tab, ".coming") == ["CED", "CG", "CE", "CGA"]
    tab.press("a")
    expect melodies(tab, ".coming")[0] == "CEA" and tab.is_visible("with A on step 14")
    tab.click("Step 14")
    expect melodies(tab, ".coming")[0] == "CE"
  })
}

test "only its owner is told that a tune has sounded, and they can cover that up" {
  play(() => {
    (ann, bo) = (joined("ann"), joined("bo"))
    code = started([ann, bo])
    lay_in_turn([ann, bo], code, [1, 2, 3], spell(tune_dealt(ann, code).notes()))
    releases(bo, code)

    (anns, bos) = (open_game(ann, code), open_game(bo, code))
    expect anns.is_visible("Sounded once") and anns.is_visible("Your tune!")
    expect anns.count(css(".played .in-tune")) == 3
    expect bos.is_visible("Hasn't sounded")
    anns.click("Cover my tune")
    expect anns.count(css(".secret .tone")) == 0
    for tab in [anns, bos] {
      expect not tab.is_visible("Sounded once") and not tab.is_visible("Your tune!")
      expect tab.count(css(".in-tune")) == 0
    }
  })
}

test "a tune that's covered stays covered through a reload" {
  play(() => {
    (ann, bo) = (joined("ann"), joined("bo"))
    tab = open_game(ann, started([ann, bo]))
    tab.click("Cover my tune")
    tab.reload()
    expect tab.count(css(".secret .tone")) == 0 and tab.is_visible("Covered up")
  })
}

type Browsing = press_cover | reload | go_home_and_back | open_new_tab

test "only its button covers or uncovers a tune" (steps: [Browsing; 3]) {
  set_time_limit(3m)
  play(() => {
    (ann, bo) = (joined("ann"), joined("bo"))
    code = started([ann, bo])
    lay_in_turn([ann, bo], code, [1, 2, 3], spell(tune_dealt(ann, code).notes()))
    releases(bo, code)

    var tab = open_game(ann, code), is_covered = true
    tab.click("Cover my tune")
    for step in steps {
      match step {
        :press_cover => {
          tab.click("Cover my tune")
          is_covered = not is_covered
        }
        :reload => tab.reload()
        :go_home_and_back => {
          tab.click("Forest Xylophone")
          tab.back()
        }
        :open_new_tab => tab = ann.open_tab("/games/{code}")
      }

      expect tab.count(css(".secret .tone")) == if is_covered { 0 } else { 3 }
      expect (tab.count(css(".in-tune")) == 0) == is_covered
      expect tab.is_visible("Sounded once") != is_covered
    }
  })
}

test "players are warned that a draw is near" {
  play(() => {
    people = [joined("ann"), joined("bo")]
    code = started(people)
    release_in_turn(people, code, runs: 5)
    tab = open_game(people[0], code)
    expect tab.is_visible("A draw in 3 more runs with no new note.")
    fill_in_turn(people.reversed(), code, first_steps(21), :c)
    tab.reload()
    expect tab.is_visible("The track is full. A draw in 8 more runs.")
  })
}

test "a player who resigns can watch, but has no controls" {
  play(() => {
    (ann, bo, cy) = (joined("ann"), joined("bo"), joined("cy"))
    tab = open_game(ann, started([ann, bo, cy]))
    tab.click("Resign")
    tab.click("Yes, resign")
    expect tab.texts(css(".players small")) == ["Resigned", "No notes laid", "No notes laid"]
    expect tab.is_visible("bo's turn") and not tab.is_visible("Release the ball")
    expect not tab.is_visible("Resign")
  })
}
