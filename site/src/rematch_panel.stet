// The way from a finished game to the same builders' next one.
import router
import ../../share/terms { Spans }
import ../../src/lobby
import ../../src/playing { Board }
import ./host_form { HostForm }

pub view RematchPanel(board: Board, partner: Str) {
  var spans: Spans = board.sight.spans

  <section class="card stack">
    <h2>"Build another with {partner}"</h2>
    if board.rematch_id is some(id) {
      <p role="status">"Your next game has been dealt, with new banks and new units."</p>
      <a class="button primary" href="/games/{id}">"Go to the next game"</a>
    } else {
      <HostForm
        label="Deal the next game"
        spans={edit @spans}
        on.host={router.push("/games/{await Server.lobby.rematch(board.id, value)}")}
      />
    }
  </section>
}
