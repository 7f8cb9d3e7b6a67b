// Watching the ball. It lands on a step, a fork or a pond every 280ms.
import test_tabs { BrowserTab, css, role }
import server/scenarios { becomes_true, wait }
import ./account { joined }
import ./helpers/game_tab { lay_on_page, melodies, open_game }
import ./helpers/players { lay_in_turn, lays, release_in_turn, releases, started }
import ./main { play, play_dealing }

with scenarios, test_tabs

fn fork_points(tab: BrowserTab, below_step: Int, side: Str) -> Bool {
  tab.is_visible(role(:img, "The fork below step {below_step} points {side}"))
}

test "notes are listed as the ball reaches them, and a fork flips only after it has passed" {
  set_time_limit(2m)
  play(() => {
    (ann, bo) = (joined("ann"), joined("bo"))
    code = started([ann, bo])
    lays(ann, code, 3, :c)
    lays(bo, code, 4, :g)
    tab = ann.open_tab("/games/{code}")  // This leaves the sound on.
    tab.click("Release the ball")
    expect tab.is_visible("The ball is rolling…") and tab.is_disabled("Release the ball")

    wait(1250ms)  // The ball is just leaving the first fork.
    expect melodies(tab, ".so-far") == ["C"] and fork_points(tab, 3, "left")
    wait(280ms)
    expect melodies(tab, ".so-far") == ["CG"] and fork_points(tab, 3, "right")
    expect fork_points(tab, 6, "left") and melodies(tab, ".played") == []

    wait(3s)
    expect melodies(tab, ".played") == ["CG"] and tab.is_visible("bo's turn")
    expect fork_points(tab, 3, "right") and fork_points(tab, 6, "right")
    expect fork_points(tab, 9, "left")
  })
}

test "moves that come quickly are shown in order, and a run can be replayed as it was" {
  play(() => {
    (ann, bo) = (joined("ann"), joined("bo"))
    code = started([ann, bo])
    tab = open_game(bo, code)
    lays(ann, code, 8, :e)
    releases(bo, code)
    releases(ann, code)
    lays(bo, code, 1, :a)
    expect becomes_true(6s, () => melodies(tab, ".played") == ["Silence"])
    expect not tab.is_visible(role(:img, "A on step 1"))
    wait(6s)
    expect melodies(tab, ".played") == ["E", "Silence"]

    tab.click("Replay run 2")
    wait(3s)
    expect melodies(tab, ".so-far") == ["E"] and not tab.is_visible(role(:img, "A on step 1"))
    wait(2s)
    expect tab.is_visible(role(:img, "A on step 1")) and fork_points(tab, 3, "left")
  })
}

test "the dotted line ends at the pond that the ball will reach next" {
  play(() => {
    people = [joined("ann"), joined("bo")]
    code = started(people)
    tab = open_game(people[0], code)
    for turn, pond_x in [58, 274, 166, 382] {
      expect tab.attribute(css(".lit"), "d")?.ends_with("{pond_x} 530V680") == true
      releases(people[turn % 2], code)
      wait(5s)
    }
  })
}

test "a screen that has missed many moves shows only the last" {
  play(() => {
    people = [joined("ann"), joined("bo")]
    code = started(people)
    tab = open_game(people[1], code)
    tab.hide()
    release_in_turn(people, code, runs: 7)
    tab.show()
    expect becomes_true(6s, () => tab.is_visible("Your turn"))
    expect tab.count(css(".played li")) == 7
  })
}

test "the sound stays off through a reload" {
  play(() => {
    tab = joined("ann").open_tab("/")
    expect tab.attribute("Mute", "aria-pressed") == "false"
    tab.click("Mute")
    tab.reload()
    expect tab.attribute("Mute", "aria-pressed") == "true"
  })
}

test "a tab in the background says in its title that it's the player's turn" {
  play(() => {
    (ann, bo) = (joined("ann"), joined("bo"))
    code = started([ann, bo])
    tab = open_game(bo, code)
    tab.hide()
    expect tab.title() == "Old Oak · Forest Xylophone"
    lays(ann, code, 1, :c)
    expect becomes_true(15s, () => tab.title() == "♪ Your turn · Forest Xylophone")
  })
}

test "the title of a tab that's being watched waits for the ball" {
  play(() => {
    (ann, bo) = (joined("ann"), joined("bo"))
    code = started([ann, bo])
    tab = open_game(bo, code)
    releases(ann, code)
    wait(1s)
    expect tab.is_visible("The ball is rolling…") and tab.title() == "Old Oak · Forest Xylophone"
    wait(4s)
    expect tab.title() == "♪ Your turn · Forest Xylophone"
  })
}

// All that Bo's tab shows or announces, at intervals, while the ball is on its way to play C E G
// twice.
fn watched_by_bo(anns_tune: Str, is_queued: Bool) -> List<Text> {
  var seen = List<Text>()
  name = "bo-{anns_tune.replace(" ", "")}"  // A name of his own gives him a fresh browser.
  play_dealing([anns_tune, "D A C"], () => {
    (ann, bo) = (joined("ann"), joined(name))
    code = started([ann, bo])
    lay_in_turn([ann, bo], code, [1, 2, 3, 4, 5], "C E G C E")
    tab = open_game(bo, code)
    lay_on_page(tab, 6, :g)
    if not is_queued { wait(1s) }
    releases(ann, code)
    for _ in 0..35 {
      wait(100ms)
      seen.push("{tab.title()} {tab.screen().replace(tab.address(), "").replace(name, "bo")}")
    }

    expect tab.is_visible("The ball is rolling…")
    wait(2s)
    expect tab.is_visible("ann wins!") == (anns_tune == "C E G")
  })

  seen
}

test "until the ball gets there, a run that ends the game looks just like one that doesn't" {
  is_queued = each(false, true)
  (winning, harmless) = (watched_by_bo("C E G", is_queued), watched_by_bo("A G D", is_queued))
  for i, moment in winning { expect moment == harmless[i] }
}
