// The home screen, as its players use it.
import test_tabs { css, open_tab, role }
import server/scenarios { becomes_true, wait }
import ../share/music { spell }
import ./account { join_by_form, joined }
import ./games
import ./helpers/game_tab { announced, lay_on_page, melodies }
import ./helpers/players { gathered, lay_in_turn, play_pair, release_in_turn, started, tune_dealt }
import ./main { play }
import ./playing

with scenarios, test_tabs

test "a newcomer hosts a game on the track and at the pace that they choose" {
  play(() => {
    ann = joined("ann")
    tab = ann.open_tab("/")
    expect tab.has_text(css(".empty"), "The forest is quiet.")
    tab.click("Braided Brook")
    tab.type("Pace", "brisk")
    tab.click("Set up the track")
    game = ann.send(Server.games.one(tab.address().replace("/games/", "")))
    expect game.track is :brook and game.pace is :brisk
  })
}

test "a newcomer can play the Owl by the steps in README.md" {
  set_time_limit(3m)
  play(() => {
    tab = open_tab("/")
    join_by_form(tab, "Ann")
    for button in ["Sapling", "Set up the track", "Add Owl", "Start the game"] { tab.click(button) }
    expect tab.is_visible("Your secret tune") and tab.is_visible("Your turn")
    lay_on_page(tab, 15, :c)
    expect becomes_true(3s, () => announced(tab).starts_with("Owl laid"))
    tab.click("Release the ball")
    expect becomes_true(6s, () => melodies(tab, ".played").size == 1)
  })
}

test "a code is found however it's typed, and a bad one is explained" {
  play(() => {
    code = gathered([joined("ann")])
    tab = joined("bo").open_tab("/")
    tab.type("Game code", "oak")
    tab.click("Find the game")
    expect tab.is_visible("A code has eight letters and digits, like MK7D-X2RW.")
    tab.type("Game code", code.lower_ascii().replace("-", " "))
    tab.click("Find the game")
    expect tab.address() == "/games/{code}"
  })
}

test "a pasted link leads to its game, whatever follows the code" {
  play(() => {
    tab = joined("bo").open_tab("/")
    for link in [
      "https://a.example/games/MK7D-X2RW/",
      "https://a.example/games/mk7d-x2rw?from=chat",
      "https://a.example/games/MK7D-X2RW/?back=/games/AAAA-BBBB",
      "https://a.example/games/MK7D-X2RW#top",
    ] {
      tab.type("Game code", link)
      tab.click("Find the game")
      expect tab.address() == "/games/MK7D-X2RW"
      tab.visit("/")
    }

    tab.type("Game code", "https://a.example/games/?code=MK7D-X2RW")
    tab.click("Find the game")
    expect tab.is_visible("A code has eight letters and digits, like MK7D-X2RW.")
  })
}

test "each game is listed with its rivals and how it stands" {
  play(() => {
    (ann, bo, cy) = (joined("ann"), joined("bo"), joined("cy"))
    _ = (started([cy, bo, ann]), started([ann, bo]))
    bo.send(Server.playing.resign(started([ann, bo])))
    wait(1s)
    ann.send(Server.playing.resign(started([ann, cy])))
    wait(1s)
    lost = started([ann, cy])
    lay_in_turn([ann, cy], lost, [1, 2, 3], spell(tune_dealt(cy, lost).notes()))
    release_in_turn([cy, ann], lost, runs: 2)

    tab = ann.open_tab("/")
    expect tab.texts(css(".unfinished strong")) == ["With bo", "With cy, bo"]
    expect tab.texts(css(".unfinished .badge")) == ["Your turn", "cy's turn"]
    expect tab.texts(css(".finished .badge")) == ["cy won", "You resigned", "You won"]
    expect tab.is_visible("You've won 1 of 3")
  })
}

test "a game that nobody has joined and a draw are each listed" {
  play_pair((ann, bo, code) => {
    release_in_turn([ann, bo], code, runs: 8)
    _ = gathered([ann])
    tab = ann.open_tab("/")
    expect tab.texts(css(".unfinished :is(strong, .badge)")) == ["Just you so far", "Not started"]
    expect tab.texts(css(".finished :is(strong, .badge)")) == ["With bo", "Draw"]
    expect tab.is_visible("Finished") and tab.is_visible("You've won 0 of 1")
  })
}

test "a visitor can read the rules and try a run" {
  play(() => {
    tab = open_tab("/")
    tab.click("How to play")
    expect tab.is_visible("The first tune to sound twice wins.")
    expect tab.is_visible("If the host chose the woodpecker, you each get 3 pecks.")
    tab.click("Got it")
    tab.click("Mute")
    tab.click("Try a run")
    wait(5s)
    expect tab.is_visible(role(:img, "The fork below step 3 points right"))
  })
}
