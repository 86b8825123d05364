// The access and secrecy tests find each route by themselves, but can't make up all of its
// arguments, so they need to see a call that works. Add a new route's call to `make_round_calls`,
// or to `make_one_off_calls` if it spends a survey, or begins or ends a game. Both set-ups call
// both.
import server/scenarios { TestClient }
import ../../share/terms { Landmark }
import ../chat
import ../chat { MessageText }
import ../lobby
import ../notebook
import ../planning
import ../playing
import ./games { agree_on, begin, ends_at, play_round, sight_of }

// The set-up for two_worlds. It returns the id of a game that the partner hosts, in which they've
// taken a survey and built one round.
pub fn try_everything(partner: TestClient, builder: TestClient) -> Text {
  _ = make_one_off_calls(partner, builder)
  id = begin(partner, builder)
  make_round_calls(partner, builder, id, "Hello")
  builder.send(Server.playing.agree_to_survey(id, 1, :mill))
  play_round(partner, builder, id, 1, -2)
  id
}

// The set-up for the searches, which go on from where it stops. It leaves a game that's waiting for
// a partner, one in its last round, and two finished ones, of which one has had its rematch.
pub fn leave_games_at_each_stage(partner: TestClient, builder: TestClient, greeting: MessageText) {
  _ = builder.send(Server.lobby.host(3))
  _ = survey_and_finish(partner, builder)
  id = make_one_off_calls(partner, builder)
  for _ in 0..2 { play_round(builder, partner, id, 0, 0) }
  make_round_calls(partner, builder, id, greeting)
}

// The builder makes each call that leaves the round as open as it was. Afterward they have a
// target, and the partner is proposing it again and suggesting the mill, so there's something to
// agree to.
fn make_round_calls(partner: TestClient, builder: TestClient, id: Str, greeting: MessageText) {
  sight = sight_of(builder, id)
  round = sight.round()
  builder.send(Server.chat.send(id, greeting))
  builder.send(Server.chat.send_height(id, round))

  builder.send(Server.notebook.write(:mill, id, 12))
  builder.send(Server.notebook.write_tip(id, round, 35))
  partner.send(Server.chat.send(id, "My tip is at 36 {sight.partner_unit_name.many}."))
  _ = builder.send(Server.notebook.fill_in(id, round))

  builder.send(Server.playing.place(id, round, 2))
  builder.send(Server.playing.take_back(id, round))
  for landmark in Landmark.all.filter(it => sight.prospect(it) is :open) {
    builder.send(Server.playing.survey(id, round, landmark))
  }

  builder.send(Server.playing.withdraw_suggestion(id, round))
  partner.send(Server.playing.survey(id, round, :mill))

  ends = ends_at(56, 40)
  builder.send(Server.planning.propose(id, ends))
  builder.send(Server.planning.withdraw(id, ends))
  agree_on(partner, builder, id, ends)
  builder.send(Server.planning.drop_target(id, ends))
  agree_on(partner, builder, id, ends)
  partner.send(Server.planning.propose(id, ends))
}

// The builder makes each call that can't be made again. This returns the id of their rematch.
fn make_one_off_calls(partner: TestClient, builder: TestClient) -> Text {
  builder.send(Server.lobby.cancel(builder.send(Server.lobby.host(3))))
  builder.send(Server.lobby.rematch(survey_and_finish(partner, builder), 3))
}

fn survey_and_finish(partner: TestClient, builder: TestClient) -> Text {
  id = begin(partner, builder)
  builder.send(Server.playing.survey(id, 1, :willow))
  partner.send(Server.playing.survey(id, 1, :mill))
  builder.send(Server.playing.agree_to_survey(id, 1, :mill))
  for _ in 0..3 { play_round(partner, builder, id, 0, 0) }
  id
}
