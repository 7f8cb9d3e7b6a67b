// The first screen.
import ../../src/account
import ../../src/lobby
import ./layout { Layout }

view HomeScreen() at "/" in Layout {
  live name = await Server.account.my_name()

  <h1>"Hello, {@name}"</h1>
  <button class="primary" on.click={_ = await Server.lobby.host(:oak, :leisurely)}>
    "Host a game"
  </button>
  <button on.click={Server.sign_out("/")}>"Sign out"</button>
}
