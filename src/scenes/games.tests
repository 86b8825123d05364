// The scenes' helpers for beginning a game, playing it and reading it back, all without a page. A
// helper that only one file needs stays in that file. Users come from ../account.tests.
import json
import json { Json }
import server/scenarios { TestClient, stored_rows }
import ../../share/ends { Ends }
import ../../share/sight { Sight }
import ../../share/terms { Landmark, Rise, Spans, UnitCount, UnitName }
import ../chat
import ../chat { MessageText }
import ../lobby
import ../notebook
import ../planning
import ../playing

// ## Beginning

pub fn code_of(host: TestClient, id: Str) -> Text {
  host.send(Server.playing.board(id)).invitation_code
}

// Returns the id of a game that these two have just begun.
pub fn begin(host: TestClient, guest: TestClient, spans: Spans = 3) -> Text {
  guest.send(Server.lobby.join(code_of(host, host.send(Server.lobby.host(spans)))))
}

// Returns the id of a game of five spans. The host's heron is 5 pebbles and the guest's oar is 7,
// and their banks are 62 herons and 35 oars. It's round 2, after two level spans, and they've just
// read the mill as 16 herons and 11 oars. The tower would be 27 and 19. `west` and `east` give
// the same two units other names.
pub fn begin_known_game(
  host: TestClient,
  guest: TestClient,
  west: UnitName = :heron,
  east: UnitName = :oar,
) -> Text {
  rig_known_deal(west, east)
  id = begin(host, guest, spans: 5)
  play_round(host, guest, id, 0, 0)
  take_survey(host, guest, id, :mill)
  id
}

// Sets the rolls that `deal.draw` will get, in the order that it asks for them. A roll counts up
// from the least that its number can be, so most are written as the number less that least.
fn rig_known_deal(west: UnitName, east: UnitName) {
  rolls = [
    8,  // The units are `unit_pairs[8]`, which is 5 and 7 pebbles.
    0,  // The west one is the smaller.
    Int(west),  // Its name.
    (Int(east) - Int(west) - 1).floor_mod(UnitName.all.size),  // The names to skip for the east's.
    280 - 234,  // The meeting is at 280 pebbles, which is 56 herons or 40 oars.
    6 - 2,  // One bank is 6 units above it.
    5 - 2,  // The other is 5 units below it.
    0,  // The west one is above.
    34 - 25,  // The willow's height, in pebbles.
    80 - 60,  // The mill's.
    139 - 130,  // The tower's.
    400 - 320,  // The crag's.
  ]

  for roll in rolls { Random.below.answer_next(roll) }
}

// Returns the id of the known game, once both builders have sent their height and mill reading.
pub fn begin_with_numbers_sent(host: TestClient, guest: TestClient) -> Text {
  id = begin_known_game(host, guest)
  say(host, id, ["My tip is at 62 herons.", "I make the mill 16 herons."])
  say(guest, id, ["My tip is at 35 oars.", "I make the mill 11 oars."])
  id
}

// ## Playing

pub fn play_round(host: TestClient, guest: TestClient, id: Str, west: Rise, east: Rise) {
  round = sight_of(host, id).round()
  host.send(Server.playing.place(id, round, west))
  guest.send(Server.playing.place(id, round, east))
}

// Both ask for this landmark, in the round that's under way.
pub fn take_survey(suggester: TestClient, partner: TestClient, id: Str, landmark: Landmark) {
  asking = Server.playing.survey(id, sight_of(suggester, id).round(), landmark)
  suggester.send(asking)
  partner.send(asking)
}

pub fn say(builder: TestClient, id: Str, texts: [MessageText]) {
  for text in texts { builder.send(Server.chat.send(id, text)) }
}

pub fn ends_at(west: UnitCount, east: UnitCount) -> Ends { Ends { west, east } }

pub fn agree_on(proposer: TestClient, partner: TestClient, id: Str, ends: Ends) {
  proposer.send(Server.planning.propose(id, ends))
  partner.send(Server.planning.agree(id, ends))
}

// Plays a game of three spans to its end, with each tip `above` units over the dealt meeting.
pub fn finish(host: TestClient, guest: TestClient, id: Str, above: Int) {
  SavedDeal { west, east, .. } = saved_deal(id)
  while not sight_of(host, id).is_finished() {
    west_rise = (west.meeting + above - sight_of(host, id).half.tip()).clamp(-3, 3)
    east_rise = (east.meeting + above - sight_of(guest, id).half.tip()).clamp(-3, 3)
    play_round(host, guest, id, west_rise, east_rise)
  }
}

// ## Reading back

pub fn sight_of(builder: TestClient, id: Str) -> Sight {
  builder.send(Server.playing.board(id)).sight
}

// Each message, as in "round 2: Hello".
pub fn chat_log(builder: TestClient, id: Str) -> List<Text> {
  builder.send(Server.chat.messages(id)).map(it => "round {it.round}: {it.text}")
}

// All of a builder's notes, as in ["mill 11", "tip 35"].
pub fn saved_notes(builder: TestClient, id: Str) -> List<Text> {
  var found = builder.send(Server.notebook.notes(id)).map(it => "{it.landmark.name} {it.heard}")
  if builder.send(Server.notebook.tip(id)) is some(height) { found.push("tip {height}") }
  found
}

pub data SavedBank is Json { unit_name: Text, unit: Int, height: Int, meeting: Int }
pub data SavedDeal is Json { west: SavedBank, east: SavedBank, skyline: Map<Text, Int> }
data SavedBridge is Json { deal: SavedDeal }
data SavedRow is Json { owner: Text, row: SavedBridge }

// Reads the deal from the server's disk, as no builder can.
pub fn saved_deal(id: Str) -> SavedDeal {
  rows = stored_rows("bridges").map(stored => json.decode<SavedRow>(stored.value))
  copy (rows.first_where(it => it.owner == id) else panic("no such game")).row.deal
}
