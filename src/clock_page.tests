// The countdown of a turn's time.
import test_tabs { role }
import server/scenarios { becomes_true, wait }
import ./account { joined }
import ./helpers/game_tab { announced, lay_on_page, open_game }
import ./helpers/players { lays, started, started_with_owl }
import ./main { play, play_with_server_ahead }

with scenarios, test_tabs

test "a brisk turn counts down" {
  play(() => {
    (ann, bo) = (joined("ann"), joined("bo"))
    tab = open_game(ann, started([ann, bo], pace: :brisk))
    wait(54s)
    expect tab.texts(role(:timer)) == ["1:05 left"]
    wait(75s)
    expect tab.is_visible("You ran out of time, so the ball rolled.")
      and tab.is_visible("bo's turn")
  })
}

test "a turn counts down truly on a device whose clock is slow" {
  play_with_server_ahead(90s, () => {
    (ann, bo) = (joined("ann"), joined("bo"))
    tab = open_game(ann, started([ann, bo], pace: :brisk))
    wait(114s)
    expect tab.texts(role(:timer)) == ["0:05 left"]
  })
}

test "the time that's left doesn't depend on the device's clock" (error_seconds: i16, spent: u8) {
  set_time_limit(2m)
  play_with_server_ahead(1s * error_seconds, () => {
    (ann, bo) = (joined("ann"), joined("bo"))
    code = started([ann, bo], pace: :brisk)
    wait(1s * (spent % 100))
    tab = open_game(bo, code)
    wait(100s - 1s * (spent % 100))
    expect tab.texts(role(:timer)) == ["0:19 left"]
    lays(ann, code, 1, :c)
    expect becomes_true(2s, () => tab.texts(role(:timer)) == ["1:59 left"])
  })
}

test "the countdown carries on through an outage" {
  play_with_server_ahead(90s, () => {
    (ann, bo) = (joined("ann"), joined("bo"))
    tab = open_game(ann, started([ann, bo], pace: :brisk))
    tab.set_network(:lost_request(1000), only: "/_calls/")
    wait(100s)
    expect tab.texts(role(:timer)) == ["0:19 left"]
  })
}

test "there's no clock on an animal's turn, and mine then starts afresh" {
  play(() => {
    ann = joined("ann")
    tab = open_game(ann, started_with_owl(ann, :sapling))
    expect tab.texts(role(:timer)) == ["72 hours left"]
    lay_on_page(tab, 15, :c)
    expect announced(tab) == "You laid C on step 15. Owl's turn." and tab.count(role(:timer)) == 0
    expect becomes_true(4s, () => announced(tab).starts_with("Owl laid"))
    expect announced(tab).ends_with("Your turn.") and tab.texts(role(:timer)) == ["72 hours left"]
  })
}
