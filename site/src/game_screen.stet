// One game, from the invitation to the finish.
import ../../src/playing
import ./invite_panel { InvitePanel }
import ./layout { Shell }

view GameScreen(id: Text) at "/games/{id}" in Shell {
  live board = await Server.playing.board(id)

  <main class="flow">
    if @board.partner is some(partner) {
      <h1>"Building with {partner}"</h1>
    } else {
      <InvitePanel board={@board}/>
    }
  </main>
}
