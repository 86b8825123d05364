// Proves that the game's routes give away none of its secrets before the finish. Each proof calls
// one route twice, with two different bridges in one game's place. Add a proof for each new route.
// None needs a step, but many need `stet prove --thorough`, which saves its work in proofs/found.
// Nothing calls this code. main.stet imports it so that it's proved.
import server/backend { Now, User }
import server/private_rows { Private }
import ../share/ends { Ends }
import ../share/terms { Landmark, Rise, Side, UnitCount }
import ./bridge { Bridge }
import ./chat
import ./chat { MessageText }
import ./lobby
import ./notebook
import ./planning
import ./playing
import ./state { State }

// Who is calling, all that's saved, and two bridges that the game with this id might have.
pub data Worlds { user: User, db: State, id: Text, first: Bridge, second: Bridge }

// For a stranger to that game, the two may be any bridges at all. For one of its builders, they may
// be any that agree on what the builder is meant to know.
fn Worlds.should_look_alike(self) -> Bool {
  side = @db.games.get(@id)?.side_of(@user.id) else return true
  @first.differs_only_in_secrets(@second, side)
}

fn Worlds.having(self, bridge: Bridge) -> State {
  var db = copy @db
  db.bridges.put(@id, Private(@id, bridge))
  db
}

type Outcome<T, E> = replied(T) | refused(E)

// ## Queries

// Whether a query gets the same answer in both worlds, or the same refusal.
fn Worlds.answer_alike<T, E>(self, ask: fn(State) -> T fails E) -> ProofOnly<Bool> {
  if not @should_look_alike() { return proof_only(true) }
  one = answer(@having(@first), ask)
  other = answer(@having(@second), ask)
  proof_only(identical(one, other))
}

fn answer<T, E>(db: State, ask: fn(State) -> T fails E) -> Outcome<T, E> {
  :replied(ask(db) catch refusal { return :refused(refusal) })
}

pub fn board_is_blind(worlds: Worlds, id: Text) -> ProofOnly<Bool> fails nothing {
  claim result

  worlds.answer_alike(db => playing.board(worlds.user, db, id))
}

pub fn games_is_blind(worlds: Worlds) -> ProofOnly<Bool> fails nothing {
  claim result

  worlds.answer_alike(db => lobby.games(worlds.user, db))
}

pub fn invitation_is_blind(worlds: Worlds, code: Text) -> ProofOnly<Bool> fails nothing {
  claim result

  worlds.answer_alike(db => lobby.invitation(worlds.user, db, code))
}

pub fn messages_is_blind(worlds: Worlds, id: Text) -> ProofOnly<Bool> fails nothing {
  claim result

  worlds.answer_alike(db => chat.messages(worlds.user, db, id))
}

pub fn notes_is_blind(worlds: Worlds, id: Text) -> ProofOnly<Bool> fails nothing {
  claim result

  worlds.answer_alike(db => notebook.notes(worlds.user, db, id))
}

pub fn tip_is_blind(worlds: Worlds, id: Text) -> ProofOnly<Bool> fails nothing {
  claim result

  worlds.answer_alike(db => notebook.tip(worlds.user, db, id))
}

// ## Mutations

// Whether a mutation gets the same reply in both worlds, and copies nothing that differs between
// them into another table.
fn Worlds.change_alike<T, E>(self, change: fn(edit State) -> T fails E) -> ProofOnly<Bool> {
  if not @should_look_alike() { return proof_only(true) }
  (one_reply, one) = changed(@having(@first), change)
  (other_reply, other) = changed(@having(@second), change)
  proof_only(
    identical(one_reply, other_reply) and identical(one, State { ..other, bridges: one.bridges })
  )
}

fn changed<T, E>(take db: State, change: fn(edit State) -> T fails E) -> (Outcome<T, E>, State) {
  reply = change(edit db) catch refusal { return (:refused(refusal), db) }
  (:replied(reply), db)
}

pub fn place_is_blind(worlds: Worlds, id: Text, round: Int, rise: Rise) -> ProofOnly<Bool>
    fails nothing {
  claim result

  worlds.change_alike((edit db) => playing.place(worlds.user, edit db, id, round, rise))
}

pub fn take_back_is_blind(worlds: Worlds, id: Text, round: Int) -> ProofOnly<Bool> fails nothing {
  claim result

  worlds.change_alike((edit db) => playing.take_back(worlds.user, edit db, id, round))
}

pub fn survey_is_blind(worlds: Worlds, id: Text, round: Int, landmark: Landmark) -> ProofOnly<Bool>
    fails nothing {
  claim result

  worlds.change_alike((edit db) => playing.survey(worlds.user, edit db, id, round, landmark))
}

pub fn agree_to_survey_is_blind(
  worlds: Worlds,
  id: Text,
  round: Int,
  shown: Landmark,
) -> ProofOnly<Bool> fails nothing {
  claim result

  worlds.change_alike((edit db) => playing.agree_to_survey(worlds.user, edit db, id, round, shown))
}

pub fn withdraw_suggestion_is_blind(worlds: Worlds, id: Text, round: Int) -> ProofOnly<Bool>
    fails nothing {
  claim result

  worlds.change_alike((edit db) => playing.withdraw_suggestion(worlds.user, edit db, id, round))
}

pub fn abandon_is_blind(worlds: Worlds, id: Text) -> ProofOnly<Bool> fails nothing {
  claim result

  worlds.change_alike((edit db) => playing.abandon(worlds.user, edit db, id))
}

pub fn cancel_is_blind(worlds: Worlds, id: Text) -> ProofOnly<Bool> fails nothing {
  claim result

  worlds.change_alike((edit db) => lobby.cancel(worlds.user, edit db, id))
}

pub fn join_is_blind(worlds: Worlds, code: Text) -> ProofOnly<Bool> fails nothing {
  claim result

  worlds.change_alike((edit db) => lobby.join(worlds.user, edit db, code))
}

pub fn send_is_blind(worlds: Worlds, now: Now, id: Text, text: MessageText) -> ProofOnly<Bool>
    fails nothing {
  claim result

  worlds.change_alike((edit db) => chat.send(worlds.user, now, edit db, id, text))
}

pub fn send_height_is_blind(worlds: Worlds, now: Now, id: Text, round: Int) -> ProofOnly<Bool>
    fails nothing {
  claim result

  worlds.change_alike((edit db) => chat.send_height(worlds.user, now, edit db, id, round))
}

pub fn write_is_blind(
  worlds: Worlds,
  landmark: Landmark,
  id: Text,
  heard: UnitCount?,
) -> ProofOnly<Bool> fails nothing {
  claim result

  worlds.change_alike((edit db) => notebook.write(worlds.user, edit db, landmark, id, heard))
}

pub fn write_tip_is_blind(
  worlds: Worlds,
  id: Text,
  round: Int,
  heard: UnitCount?,
) -> ProofOnly<Bool> fails nothing {
  claim result

  worlds.change_alike((edit db) => notebook.write_tip(worlds.user, edit db, id, round, heard))
}

pub fn fill_in_is_blind(worlds: Worlds, id: Text, round: Int) -> ProofOnly<Bool> fails nothing {
  claim result

  worlds.change_alike((edit db) => notebook.fill_in(worlds.user, edit db, id, round))
}

pub fn propose_is_blind(worlds: Worlds, id: Text, ends: Ends) -> ProofOnly<Bool> fails nothing {
  claim result

  worlds.change_alike((edit db) => planning.propose(worlds.user, edit db, id, ends))
}

pub fn agree_is_blind(worlds: Worlds, id: Text, ends: Ends) -> ProofOnly<Bool> fails nothing {
  claim result

  worlds.change_alike((edit db) => planning.agree(worlds.user, edit db, id, ends))
}

pub fn withdraw_is_blind(worlds: Worlds, id: Text, ends: Ends) -> ProofOnly<Bool> fails nothing {
  claim result

  worlds.change_alike((edit db) => planning.withdraw(worlds.user, edit db, id, ends))
}

pub fn drop_target_is_blind(worlds: Worlds, id: Text, ends: Ends) -> ProofOnly<Bool> fails nothing {
  claim result

  worlds.change_alike((edit db) => planning.drop_target(worlds.user, edit db, id, ends))
}

// ## Filling in

// Whether it's refused or not, filling in saves nothing but notes, and nobody else's notebook reads
// any differently afterward.
pub fn filling_in_goes_unseen(
  db: State,
  user: User,
  other: User,
  id: Text,
  round: Int,
  viewed_id: Text,
) -> ProofOnly<Bool> fails nothing {
  claim result

  if other.id == user.id { return proof_only(true) }
  (_, after) = changed(copy db, (edit it) => notebook.fill_in(user, edit it, id, round))
  notes = (
    answer(db, it => notebook.notes(other, it, viewed_id)),
    answer(after, it => notebook.notes(other, it, viewed_id)),
  )

  tips = (
    answer(db, it => notebook.tip(other, it, viewed_id)),
    answer(after, it => notebook.tip(other, it, viewed_id)),
  )

  proof_only(
    identical(db, State { ..after, notes: db.notes, tip_notes: db.tip_notes })
      and identical(notes.0, notes.1)
      and identical(tips.0, tips.1)
  )
}

// ## Moves

// The proofs above are about one call, and leave out what it does to the bridge. So these show that
// two bridges which look alike still do after either builder's move, until there's something new
// that the viewer is meant to know.
pub data Twins { first: Bridge, second: Bridge, viewer: Side }

fn Twins.look_alike(self) -> Bool { @first.differs_only_in_secrets(@second, @viewer) }

// The partner may even place different spans in the two.
pub fn placing_shows_nothing(
  take twins: Twins,
  mover: Side,
  round: Int,
  rises: (Rise, Rise),
) -> Bool {
  claim result

  if not twins.look_alike() or (mover == twins.viewer and rises.0 != rises.1) { return true }
  twins.first.place(mover, round, rises.0) catch _ {}
  twins.second.place(mover, round, rises.1) catch _ {}
  twins.look_alike() or (twins.first.is_finished() and twins.second.is_finished())
}

pub fn taking_back_shows_nothing(take twins: Twins, mover: Side, round: Int) -> Bool {
  claim result

  if not twins.look_alike() { return true }
  twins.first.take_back(mover, round) catch _ {}
  twins.second.take_back(mover, round) catch _ {}
  twins.look_alike()
}

pub fn surveying_shows_only_a_reading(
  take twins: Twins,
  mover: Side,
  round: Int,
  landmark: Landmark,
) -> Bool {
  claim result

  if not twins.look_alike() { return true }
  earlier = twins.first.sight(twins.viewer).readings.size
  twins.first.survey(mover, round, landmark) catch _ {}
  twins.second.survey(mover, round, landmark) catch _ {}
  twins.look_alike() or twins.differ_in_reading(earlier)
}

pub fn agreeing_shows_only_a_reading(
  take twins: Twins,
  mover: Side,
  round: Int,
  shown: Landmark,
) -> Bool {
  claim result

  if not twins.look_alike() { return true }
  earlier = twins.first.sight(twins.viewer).readings.size
  twins.first.agree_to_survey(mover, round, shown) catch _ {}
  twins.second.agree_to_survey(mover, round, shown) catch _ {}
  twins.look_alike() or twins.differ_in_reading(earlier)
}

fn Twins.differ_in_reading(self, index: Int) -> Bool {
  @first.sight(@viewer).readings.get(index) is some(one)
    and @second.sight(@viewer).readings.get(index) is some(other)
    and one.height != other.height
}

pub fn withdrawing_shows_nothing(take twins: Twins, mover: Side, round: Int) -> Bool {
  claim result

  if not twins.look_alike() { return true }
  twins.first.withdraw_suggestion(mover, round) catch _ {}
  twins.second.withdraw_suggestion(mover, round) catch _ {}
  twins.look_alike()
}
