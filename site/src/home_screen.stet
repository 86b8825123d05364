// The first screen, where a builder starts a game or returns to one.
import ../../src/lobby
import ./host_form { HostForm }
import ./layout { Shell }

view HomeScreen() at "/" in Shell {
  live games = await Server.lobby.games()

  <main class="flow">
    <h1>"Your games"</h1>
    <HostForm label="Deal a game" on.host={_ = await Server.lobby.host(value)}/>
    <ul class="list">
      for game in @games { <li>"{game.spans} spans each"</li> }
    </ul>
  </main>
}
