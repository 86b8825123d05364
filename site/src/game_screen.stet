// One game, from the invitation to the finish.
import ../../src/chat
import ../../src/notebook
import ../../src/playing
import ../../src/playing { Board }
import ./chat_panel { ChatPanel }
import ./game_headers { BuildingHeader, FinishedHeader, WaitingHeader }
import ./invite_panel { InvitePanel }
import ./layout { Shell }
import ./notebook_panel { NotebookPanel }
import ./own_half { OwnHalf }
import ./result_panel { Findings, ResultPanel }
import ./span_panel { SpanPanel }
import ./survey_panel { SurveyPanel }

view GameScreen(id: Text) at "/games/{id}" in Shell {
  live board = await Server.playing.board(id)
  live messages = await Server.chat.messages(id)
  live notes = await Server.notebook.notes(id)
  live sight = @board.sight

  <main class="flow {@sight.side.name}">
    if @board.partner is some(partner) {
      if @board.reveal is some(shown) {
        <FinishedHeader shown={shown} side={@sight.side} partner={partner}/>
      } else {
        <BuildingHeader sight={@sight} partner={partner}/>
      }

      // The conversation is outside the branches, so that the finish doesn't interrupt typing.
      <div class="panels">
        if @board.reveal is some(shown) {
          <ResultPanel shown={shown} names={names_by_side(@board, partner)}/>
        } else {
          <SpanPanel key={@sight.round()} id={id} sight={@sight} partner={partner}/>
        }
        <ChatPanel key={id} id={id} sight={@sight} partner={partner} messages={@messages}/>
        if @board.reveal is some(shown) {
          <Findings shown={shown}/>
        } else {
          <SurveyPanel id={id} sight={@sight} partner={partner}/>
          <NotebookPanel key={id} id={id} sight={@sight} partner={partner} notes={@notes}/>
        }
      </div>
    } else {
      <WaitingHeader sight={@sight}/>
      <div class="panels">
        <div class="card scene"><OwnHalf sight={@sight}/></div>
        <InvitePanel board={@board}/>
      </div>
    }
  </main>
}

fn names_by_side(board: Board, partner: Text) -> List<Text> {
  match board.sight.side {
    :west => [board.name, partner]
    :east => [partner, board.name]
  }
}
