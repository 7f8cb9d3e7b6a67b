// A game's address shows its lobby, and then the game itself.
import ../../src/games
import ./layout { PlayerLayout }
import ./lobby_view { Lobby }
import ./table_view { GameTable }

view GameScreen(code: Text) at "/games/{code}" in PlayerLayout {
  live game = await Server.games.one(code)

  <title>"{@game.track.title} · Forest Xylophone"</title>
  if @game.stage is :gathering { <Lobby game={@game}/> } else { <GameTable game={@game}/> }
}
