// What each call is told if the round that it names isn't under way.
import server/scenarios { TestClient }
import ./account { joined }
import ./chat
import ./lobby
import ./main { play }
import ./notebook
import ./playing
import ./scenes/games { begin_known_game, play_round, saved_notes }

with scenarios

const look_first = "That round is over. Have a look at the new one before you move."
const already_built = "Your partner has placed their span too, so yours is already built."
const tip_has_moved = "That round is over, so your partner's tip may have moved."
const not_sent = "That round is over, so your height wasn't sent."
const no_partner = "Wait for a partner to join first."
const abandoned = "This game has been abandoned."
const finished = "This bridge is already finished."

data Refusals { moves: Str, taking_back: Str, notes: Str, height: Str }

fn all_told(why: Str) -> Refusals {
  Refusals { moves: why, taking_back: why, notes: why, height: why }
}

// Makes every call that names a round.
fn expect_refusals(builder: TestClient, id: Str, round: Int, told: Refusals) {
  for (call, why) in [
    (Server.playing.place(id, round, 0), told.moves),
    (Server.playing.survey(id, round, :willow), told.moves),
    (Server.playing.agree_to_survey(id, round, :willow), told.moves),
    (Server.playing.withdraw_suggestion(id, round), told.moves),
    (Server.playing.take_back(id, round), told.taking_back),
    (Server.notebook.write_tip(id, round, 35), told.notes),
    (Server.chat.send_height(id, round), told.height),
  ] {
    expect builder.send(call) fails e and e.message == why
  }

  expect builder.send(Server.notebook.fill_in(id, round)) fails e and e.message == told.notes
}

test "each kind of call has its own words for a round that's built, or hasn't begun" {
  play(() => {
    ann = joined("ann")
    id = begin_known_game(ann, joined("bo"))
    late = Refusals {
      moves: look_first,
      taking_back: already_built,
      notes: tip_has_moved,
      height: not_sent,
    }

    expect_refusals(ann, id, 1, late)
    for round in [0, 3] {
      expect_refusals(ann, id, round, Refusals { ..late, taking_back: look_first })
    }
  })
}

test "every call is told that a game is abandoned, apart from a height for another round" {
  play(() => {
    (ann, bo) = (joined("ann"), joined("bo"))
    id = begin_known_game(ann, bo)
    bo.send(Server.playing.abandon(id))
    expect_refusals(ann, id, 1, Refusals { ..all_told(abandoned), height: not_sent })
    expect_refusals(ann, id, 2, all_told(abandoned))
    expect ann.send(Server.notebook.write(:mill, id, 11)) fails e and e.message == abandoned
  })
}

test "every call is told to wait for a partner, apart from a height for another round" {
  play(() => {
    ann = joined("ann")
    id = ann.send(Server.lobby.host(3))
    expect_refusals(ann, id, 1, all_told(no_partner))
    expect_refusals(ann, id, 2, Refusals { ..all_told(no_partner), height: not_sent })
  })
}

test "after the finish no round is under way, but a reading can still be noted" {
  play(() => {
    (ann, bo) = (joined("ann"), joined("bo"))
    id = begin_known_game(ann, bo)
    for _ in 2..=5 { play_round(ann, bo, id, 0, 0) }
    over = Refusals { ..all_told(finished), height: not_sent }
    expect_refusals(ann, id, 5, Refusals { ..over, taking_back: already_built })
    expect_refusals(ann, id, 6, over)
    ann.send(Server.notebook.write(:mill, id, 11))
    expect saved_notes(ann, id) == ["mill 11"]
  })
}
