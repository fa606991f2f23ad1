// The first screen, where a player hosts a gig.
import ../../src/account
import ../../src/lobby
import ./layout { Layout }

view HomeScreen() at "/" in Layout {
  live name = await Server.account.my_name()
  var code = ""

  <h1>"Hey, {@name}"</h1>
  <button class="primary" on.click={@code = await Server.lobby.host()}>"Host a gig"</button>
  <p role="status">{@code}</p>
}
