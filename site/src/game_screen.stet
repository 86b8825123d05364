// One game, from the invitation to the finish.
import ../../share/reveal { Reveal }
import ../../share/sight { Sight }
import ../../src/playing
import ../../src/playing { Board }
import ./invite_panel { InvitePanel }
import ./layout { Shell }
import ./own_half { OwnHalf }
import ./result_panel { Findings, ResultPanel }
import ./span_panel { SpanPanel }
import ./survey_panel { SurveyPanel }
import ./verdict { pebbles, verdict }

view GameScreen(id: Text) at "/games/{id}" in Shell {
  live board = await Server.playing.board(id)

  <main class="flow game {@board.sight.side.name}">
    match (@board.partner, @board.reveal) {
      (none, _) => <Waiting board={@board}/>
      (some(partner), none) => <Building board={@board} partner={partner}/>
      (some(partner), some(shown)) => <Finished board={@board} partner={partner} shown={shown}/>
    }
  </main>
}

view Waiting(board: Board) {
  live sight = board.sight

  <title>"Waiting for a partner"</title>
  <header>
    <hgroup>
      <h1>"Waiting for a partner"</h1>
      <p>
        "You'll have {@sight.spans} spans each, and you measure in {@sight.half.unit_name.many}."
      </p>
    </hgroup>
  </header>
  <div class="table">
    <div class="card scene"><OwnHalf sight={@sight}/></div>
    <InvitePanel board={board}/>
  </div>
}

view Building(board: Board, partner: Str) {
  live sight = board.sight

  <title>
    "{if @sight.placed is none { "Your move" } else { "Waiting" }} · Building with {partner}"
  </title>
  <header>
    <hgroup>
      <h1>"Building with {partner}"</h1>
      <p>
        "You measure in {@sight.half.unit_name.many}, and {partner} in {@sight.partner_unit_name.many}."
      </p>
    </hgroup>
    <Rounds sight={@sight}/>
  </header>
  <div class="table">
    <SpanPanel key={@sight.round()} id={board.id} sight={@sight} partner={partner}/>
    <SurveyPanel id={board.id} sight={@sight} partner={partner}/>
  </div>
}

view Finished(board: Board, partner: Text, shown: Reveal) {
  live names: List<Text> = match board.sight.side {
    :west => [board.name, partner]
    :east => [partner, board.name]
  }

  <title>"{verdict(shown.miss)} · Built with {partner}"</title>
  <header>
    <hgroup>
      <h1>{verdict(shown.miss)}</h1>
      <p class="outcome" role="status">
        if shown.miss == 0 {
          "You and {partner} met exactly, {pebbles(shown.west.tip())} above the river."
        } else {
          whose = if shown.of(board.sight.side).tip() > shown.of(board.sight.side.other()).tip() {
            "Your"
          } else {
            "{partner}'s"
          }
          "You missed by {pebbles(shown.miss)}. {whose} half ended higher."
        }
      </p>
    </hgroup>
  </header>
  <div class="table">
    <ResultPanel shown={shown} names={@names}/>
    <Findings shown={shown}/>
  </div>
}

view Rounds(sight: Sight) {
  <div class="rounds">
    <p role="status">"Round {sight.round()} of {sight.spans}"</p>
    <div aria-hidden="true">
      for round in 1..=sight.spans {
        <span class.built={round < sight.round()} class.current={round == sight.round()}></span>
      }
    </div>
  </div>
}
