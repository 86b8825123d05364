// One game, from the invitation to the finish.
import widgets/dialog
import ../../src/chat
import ../../src/chat { Message }
import ../../src/notebook
import ../../src/notebook { Note }
import ../../src/playing
import ../../src/playing { Board }
import ./chat_panel { ChatPanel }
import ./game_headers { AbandonedHeader, BuildingHeader, FinishedHeader, WaitingHeader }
import ./invite_panel { InvitePanel }
import ./layout { Shell }
import ./notebook_panel { NotebookPanel }
import ./own_half { OwnHalf }
import ./plan_panel { PlanPanel }
import ./rematch_panel { RematchPanel }
import ./result_panel { Findings, ResultPanel }
import ./span_panel { SpanPanel }
import ./survey_panel { SurveyPanel }
import ../../share/terms { UnitCount }

view GameScreen(id: Text) at "/games/{id}" in Shell {
  live board = await Server.playing.board(id)
  live messages = await Server.chat.messages(id)
  live notes = await Server.notebook.notes(id)
  live tip_note = await Server.notebook.tip(id)
  live sight = @board.sight

  <main class="flow {@sight.side.name}">
    match (@board.partner, @board.abandoned_by) {
      (none, _) => {
        <WaitingHeader sight={@sight}/>
        <div class="panels">
          <div class="card scene"><OwnHalf sight={@sight}/></div>
          <InvitePanel board={@board}/>
        </div>
      }
      (some(partner), none) => <Playing
        key={id}
        board={@board}
        partner={partner}
        messages={@messages}
        notes={@notes}
        tip_note={@tip_note}
      />
      (some(partner), some(side)) => {
        <AbandonedHeader partner={partner} is_own_doing={side == @sight.side}/>
        if @board.plan.target is some(target) { <p>"Your target was {target.text(@sight)}."</p> }
        <div class="panels">
          <div class="card scene"><OwnHalf sight={@sight}/></div>
          <ChatPanel id={id} sight={@sight} partner={partner} messages={@messages} is_open={false}/>
        </div>
      }
    }
  </main>
}

view Playing(
  board: Board,
  partner: Text,
  messages: [Message],
  notes: [Note],
  tip_note: UnitCount?,
) {
  live id = board.id
  live sight = board.sight

  if board.reveal is some(shown) {
    <FinishedHeader shown={shown} side={@sight.side} partner={partner}/>
  } else {
    <BuildingHeader sight={@sight} partner={partner}/>
  }

  // The conversation is outside the branches, so that the finish doesn't interrupt typing.
  <div class="panels" class.finished={board.reveal is not none}>
    if board.reveal is some(shown) {
      <ResultPanel shown={shown} names={names_by_side(board, partner)}/>
    } else {
      <section class="card scene" aria-label="Your half of the bridge">
        <SpanPanel
          key={@sight.round()}
          id={@id}
          sight={@sight}
          partner={partner}
          target={board.plan.target?.of(@sight.side)}
        />
        <PlanPanel id={@id} sight={@sight} partner={partner} plan={board.plan}/>
      </section>
    }
    <ChatPanel id={@id} sight={@sight} partner={partner} messages={messages}/>
    if board.reveal is some(shown) {
      <Findings shown={shown} target={board.plan.target}/>
      <RematchPanel board={board} partner={partner}/>
    } else {
      <SurveyPanel id={@id} sight={@sight} partner={partner}/>
      <NotebookPanel id={@id} sight={@sight} partner={partner} notes={notes} tip_note={tip_note}/>
    }
  </div>
  if board.reveal is none { <AbandonButton id={@id} partner={partner}/> }
}

view AbandonButton(id: Text, partner: Text) {
  action abandon() {
    skip if running

    is_sure = await dialog.confirm(
      "Abandon this game?",
      detail: "It ends for {partner} too, and neither of you will see the true heights.",
      accept: "Abandon it",
      decline: "Keep building",
      is_destructive: true,
    )

    if is_sure { await Server.playing.abandon(id) }
  }

  <footer><button class="ghost small" on.click={abandon()}>"Abandon this game"</button></footer>
}

fn names_by_side(board: Board, partner: Text) -> List<Text> {
  match board.sight.side {
    :west => [board.name, partner]
    :east => [partner, board.name]
  }
}
