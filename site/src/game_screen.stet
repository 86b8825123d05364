// One game, from the invitation to the finish.
import ../../share/sight { Sight }
import ../../src/playing
import ../../src/playing { Board }
import ./invite_panel { InvitePanel }
import ./layout { Shell }
import ./own_half { OwnHalf }
import ./span_panel { SpanPanel }
import ./survey_panel { SurveyPanel }

view GameScreen(id: Text) at "/games/{id}" in Shell {
  live board = await Server.playing.board(id)

  <main class="flow game {@board.sight.side.name}">
    if @board.partner is some(partner) {
      <Building board={@board} partner={partner}/>
    } else {
      <Waiting board={@board}/>
    }
  </main>
}

view Waiting(board: Board) {
  live sight = board.sight

  <title>"Waiting for a partner"</title>
  <header>
    <hgroup>
      <h1>"Waiting for a partner"</h1>
      <p>
        "You'll have {@sight.spans} spans each, and you measure in {@sight.half.unit_name.many}."
      </p>
    </hgroup>
  </header>
  <div class="table">
    <div class="card scene"><OwnHalf sight={@sight}/></div>
    <InvitePanel board={board}/>
  </div>
}

view Building(board: Board, partner: Str) {
  live sight = board.sight

  <title>
    "{if @sight.placed is none { "Your move" } else { "Waiting" }} · Building with {partner}"
  </title>
  <header>
    <hgroup>
      <h1>"Building with {partner}"</h1>
      <p>
        "You measure in {@sight.half.unit_name.many}, and {partner} in {@sight.partner_unit_name.many}."
      </p>
    </hgroup>
    <Rounds sight={@sight}/>
  </header>
  <div class="table">
    if not @sight.is_finished() {
      <SpanPanel key={@sight.round()} id={board.id} sight={@sight} partner={partner}/>
      <SurveyPanel id={board.id} sight={@sight} partner={partner}/>
    }
  </div>
}

view Rounds(sight: Sight) {
  <div class="rounds">
    <p role="status">"Round {sight.round()} of {sight.spans}"</p>
    <div aria-hidden="true">
      for round in 1..=sight.spans {
        <span class.built={round < sight.round()} class.current={round == sight.round()}></span>
      }
    </div>
  </div>
}
