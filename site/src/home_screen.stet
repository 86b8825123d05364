// The first screen, where a builder starts a game or returns to one.
import calls
import router
import ../../share/invitation_code
import ../../share/terms { Spans }
import ../../src/lobby
import ./game_lists { OpenGames, PastGames }
import ./host_form { HostForm }
import ./how_to_play { HowToPlay }
import ./layout { Field, Shell }
import ./sample_bridge { Crossing }

view HomeScreen() at "/" in Shell {
  live games = await Server.lobby.games()

  <main class="flow">
    <h1>"Your bridges"</h1>
    <OpenGames games={@games}/>
    <div class="start">
      <HostCard/>
      <section class="card stack">
        <h2>"Join a friend"</h2>
        <p>"Open the link that they sent, or type their code."</p>
        <CodeForm/>
      </section>
    </div>
    <PastGames games={@games}/>
    if @games.is_empty() {
      <section><h2>"New to the gorge?"</h2><HowToPlay/></section>
    }
  </main>
}

view HostCard() {
  var spans: Spans = 5

  <section class="card host">
    <div class="stack">
      <h2>"Host a game"</h2>
      <p>"Choose how many spans each of you gets, and then invite a friend."</p>
      <HostForm
        label="Deal a game"
        spans={edit @spans}
        on.host={router.push("/games/{await Server.lobby.host(value)}")}
      />
    </div>
    <div class="picture"><Crossing spans={@spans}/></div>
  </section>
}

view CodeForm() {
  // This asks first, so that a mistyped code is reported here, where it can be corrected.
  action open(code: Text) {
    skip if running

    _ = await Server.lobby.invitation(code) catch refusal {
      fail calls.invalid(refusal.message, field: "code")
    }

    router.push("/join/{invitation_code.plain(code)}")
  }

  <form on.submit={open(form)}>
    <Field label="Invitation code" name="code" placeholder="XXXX-XXXX" autocomplete="off" required/>
    <button>"Find the game"</button>
  </form>
}
