// The title and the heading of a game's screen, at each stage.
import ../../share/reveal { Reveal }
import ../../share/sight { Sight }
import ../../share/terms { Side }
import ../../src/playing { Board }
import ./verdict { pebbles, verdict }

pub view GameHeader(board: Board) {
  live sight = board.sight

  match (board.partner, board.abandoned_by, board.reveal) {
    (none, _, _) => <WaitingHeader sight={@sight}/>
    (some(partner), none, none) => <BuildingHeader sight={@sight} partner={partner}/>
    (some(partner), none, some(shown)) => {
      <FinishedHeader shown={shown} side={@sight.side} partner={partner}/>
    }
    (some(partner), some(side), _) => {
      <AbandonedHeader partner={partner} is_own_doing={side == @sight.side}/>
    }
  }
}

view WaitingHeader(sight: Sight) {
  <title>"Waiting for a partner"</title>
  <header>
    <hgroup>
      <h1>"Waiting for a partner"</h1>
      <p>"You'll have {sight.spans} spans each, and you measure in {sight.half.unit_name.many}."</p>
    </hgroup>
  </header>
}

view BuildingHeader(sight: Sight, partner: Str) {
  <title>
    "{if sight.placed is none { "Your move" } else { "Waiting" }} · Building with {partner}"
  </title>
  <header>
    <hgroup>
      <h1>"Building with {partner}"</h1>
      <p>
        "You measure in {sight.half.unit_name.many}, and {partner} in {sight.partner_unit_name.many}."
      </p>
    </hgroup>
    <Rounds sight={sight}/>
  </header>
}

view Rounds(sight: Sight) {
  <div class="rounds">
    <p role="status">"Round {sight.round()} of {sight.spans}"</p>
    <div aria-hidden="true">
      for round in 1..=sight.spans {
        <span class.built={round < sight.round()} class.current={round == sight.round()}></span>
      }
    </div>
  </div>
}

view FinishedHeader(shown: Reveal, side: Side, partner: Str) {
  <title>"{verdict(shown.miss)} · Built with {partner}"</title>
  <header>
    <hgroup>
      <h1>{verdict(shown.miss)}</h1>
      <p class="outcome" role="status">{outcome(shown, side, partner)}</p>
    </hgroup>
  </header>
}

fn outcome(shown: Reveal, side: Side, partner: Str) -> Text {
  if shown.miss == 0 {
    return "You and {partner} met exactly, {pebbles(shown.west.tip())} above the river."
  }

  is_higher = shown.of(side).tip() > shown.of(side.other()).tip()
  whose: Text = if is_higher { "Your" } else { "{partner}'s" }
  "You missed by {pebbles(shown.miss)}. {whose} half ended higher."
}

view AbandonedHeader(partner: Str, is_own_doing: Bool) {
  <title>"Left unfinished"</title>
  <header>
    <hgroup>
      <h1>"Left unfinished, with {partner}"</h1>
      <p role="status">
        "{if is_own_doing { "You" } else { partner }} abandoned this game. Its true heights stay in the mist."
      </p>
    </hgroup>
    <a class="button" href="/">"Your games"</a>
  </header>
}
