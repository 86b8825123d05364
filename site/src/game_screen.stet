// One game, from the invitation to the finish.
import widgets/dialog
import ../../src/chat
import ../../src/chat { Message }
import ../../src/notebook
import ../../src/notebook { Note }
import ../../src/playing
import ../../src/playing { Board }
import ./chat_panel { ChatPanel }
import ./game_headers { GameHeader }
import ./invite_panel { InvitePanel }
import ./layout { Shell }
import ./notebook_panel { NotebookPanel }
import ./own_half { OwnHalf }
import ./plan_panel { PlanPanel }
import ./rematch_panel { RematchPanel }
import ./result_panel { Findings, ResultPanel }
import ./span_panel { SpanPanel }
import ./survey_panel { SurveyPanel }
import ../../share/terms { UnitCount }

view GameScreen(id: Text) at "/games/{id}" in Shell {
  live board = await Server.playing.board(id)
  live messages = await Server.chat.messages(id)
  live notes = await Server.notebook.notes(id)
  live tip_note = await Server.notebook.tip(id)
  live sight = @board.sight

  <main class="flow {@sight.side.name}">
    <GameHeader board={@board}/>
    match (@board.partner, @board.abandoned_by) {
      (none, _) => {
        <div class="panels">
          <div class="card scene"><OwnHalf sight={@sight}/></div>
          <InvitePanel board={@board}/>
        </div>
      }
      (some(partner), none) => <BuildingOrFinished
        key={id}
        board={@board}
        partner={partner}
        messages={@messages}
        notes={@notes}
        tip_note={@tip_note}
      />
      (some(partner), some(_)) => {
        if @board.plan.target is some(target) { <p>"Your target was {target.text(@sight)}."</p> }
        <div class="panels">
          <div class="card scene"><OwnHalf sight={@sight}/></div>
          <ChatPanel id={id} sight={@sight} partner={partner} messages={@messages} is_open={false}/>
        </div>
      }
    }
  </main>
}

// A game that's being built or is finished. One view draws both, with a branch on each side of the
// chat, because a chat inside a branch would start afresh at the finish and interrupt typing.
view BuildingOrFinished(
  board: Board,
  partner: Text,
  messages: [Message],
  notes: [Note],
  tip_note: UnitCount?,
) {
  live id = board.id
  live sight = board.sight

  <div class="panels">
    if board.reveal is some(shown) {
      <ResultPanel shown={shown} names={names_by_side(board, partner)}/>
    } else {
      <section class="card scene" aria-label="Your half of the bridge">
        <SpanPanel
          key={@sight.round()}
          id={@id}
          sight={@sight}
          partner={partner}
          target={board.plan.target?.of(@sight.side)}
        />
        <PlanPanel id={@id} sight={@sight} partner={partner} plan={board.plan}/>
      </section>
    }
    <ChatPanel id={@id} sight={@sight} partner={partner} messages={messages}/>
    if board.reveal is some(shown) {
      <Findings shown={shown} target={board.plan.target}/>
      <RematchPanel board={board} partner={partner}/>
    } else {
      <SurveyPanel id={@id} sight={@sight} partner={partner}/>
      <NotebookPanel id={@id} sight={@sight} partner={partner} notes={notes} tip_note={tip_note}/>
      <AbandonButton id={@id} partner={partner}/>
    }
  </div>
}

view AbandonButton(id: Text, partner: Text) {
  action abandon() {
    skip if running

    is_sure = await dialog.confirm(
      "Abandon this game?",
      detail: "It ends for {partner} too, and neither of you will see the true heights.",
      accept: "Abandon it",
      decline: "Keep building",
      is_destructive: true,
    )

    if is_sure { await Server.playing.abandon(id) }
  }

  <footer><button class="ghost small" on.click={abandon()}>"Abandon this game"</button></footer>
}

fn names_by_side(board: Board, partner: Text) -> List<Text> {
  match board.sight.side {
    :west => [board.name, partner]
    :east => [partner, board.name]
  }
}
