// A game's address shows its lobby, and then the game itself.
import tab
import ../../src/games { GameView }
import ./announcement { Announcement }
import ./ending_view
import ./layout { PlayerLayout }
import ./lobby_view { Lobby }
import ./playback { playback }
import ./table_view { GameTable }
import ./tune_card

view GameScreen(code: Text) at "/games/{code}" in PlayerLayout {
  live sent = await Server.games.one(code)

  // A tune that's covered goes no further than this, so no view can give it away.
  live game = GameView { ..@sent, my_tune: if tune_card.is_covered { none } else { @sent.my_tune } }

  // This starts in the lobby, since the next that a screen hears of a game may be that it's over.
  live shown = playback(@game)

  task show_result {
    // A game that was over already is left wherever Back or a reload has scrolled it.
    if @shown.ending is not none { return }
    await until @shown.ending is not none
    await next_draw()
    ending_view.scroll_to_headline()
  }

  // A tab that's in the background keeps asking, so that its title can call the player back.
  task watch_while_hidden {
    run while not tab.visible and @game.stage is not :over(_)

    loop {
      await sleep(10s)
      Server.refresh()
    }
  }

  // Whose turn is next would tell someone who's watching a run whether it ends the game.
  live is_calling = if tab.visible { @shown.is_my_turn } else { @shown.is_my_move_due }

  <title>"{if @is_calling { "♪ Your turn" } else { @game.track.title }} · Forest Xylophone"</title>
  <Announcement game={@game} shown={@shown}/>
  if @game.stage is :gathering {
    <Lobby game={@game}/>
  } else {
    <GameTable game={@game} shown={@shown}/>
  }
}
