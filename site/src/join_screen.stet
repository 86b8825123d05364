// Where an invitation leads.
import router
import ../../src/lobby
import ./how_to_play { HowToPlay }
import ./layout { Shell }
import ./sample_bridge { Crossing }

view JoinScreen(code: Text) at "/join/{code}" in Shell {
  live invitation = await Server.lobby.invitation(code)

  <title>"An invitation from {@invitation.host}"</title>
  <main class="flow narrow">
    if @invitation.own_game_id is some(id) {
      <h1>"You're in this game"</h1>
      <p><a class="button primary" href="/games/{id}">"Go to the game"</a></p>
    } else {
      <header>
        <hgroup>
          <h1>"{@invitation.host} is waiting on the west bank"</h1>
          <p>"You'll each have {@invitation.spans} spans to meet in the middle."</p>
        </hgroup>
        <button class="primary" on.click={router.replace("/games/{await Server.lobby.join(code)}")}>
          "Take the east bank"
        </button>
      </header>
      <div class="card scene"><Crossing spans={@invitation.spans}/></div>
      <section><h2>"How to play"</h2><HowToPlay/></section>
    }
  </main>
}
