// Proves that the routes do what a builder's board offers. A server that refused every move would
// keep all of the store's rules and all of the secrets, so those proofs aren't enough.
// Nothing calls this code. main.stet imports it so that it's proved.
import server/backend { Now, User }
import server/private_rows { Private }
import ../share/ends { Ends }
import ../share/phrase { Subject }
import ../share/terms { Landmark, Rise }
import ./chat
import ./chat { Message }
import ./notebook
import ./plan { Plan, Proposal }
import ./planning
import ./playing
import ./playing { Board }
import ./sent_numbers { last_sent }
import ./state { State }

fn is_under_way(board: Board) -> Bool {
  board.partner is not none and board.abandoned_by is none and not board.sight.is_finished()
}

// A builder who hasn't placed this round's span can place any. It's built at once if their partner
// has placed too, and otherwise it waits.
pub fn a_span_is_placed(edit db: State, user: User, id: Text, rise: Rise) -> Bool fails nothing {
  claim result

  board = playing.board(user, db, id) catch _ { return true }
  before = board.sight
  if not is_under_way(board) or before.placed is not none { return true }
  playing.place(user, edit db, id, before.round(), rise) catch _ { return false }
  after = playing.board(user, db, id).sight catch _ { return false }
  if before.has_partner_placed {
    after.half.rises.last() == rise and after.round() == before.round() + 1 and after.placed is none
  } else {
    after.placed == rise and after.round() == before.round()
  }
}

// A builder can suggest any landmark that their board shows as open. That spends a survey if their
// partner has suggested the same one, and not otherwise.
pub fn a_survey_is_taken(edit db: State, user: User, id: Text, landmark: Landmark) -> Bool
    fails nothing {
  claim result

  board = playing.board(user, db, id) catch _ { return true }
  before = board.sight
  if not is_under_way(board) or before.prospect(landmark) is not :open { return true }
  playing.survey(user, edit db, id, before.round(), landmark) catch _ { return false }
  after = playing.board(user, db, id).sight catch _ { return false }
  if before.partners_suggestion == landmark {
    after.readings.last()?.landmark == landmark
      and after.surveys_left() == before.surveys_left() - 1
  } else {
    after.own_suggestion == landmark and after.surveys_left() == before.surveys_left()
  }
}

// Agreeing to a survey works exactly when the partner is suggesting the open landmark that was
// shown, and surveys that one. A refusal changes nothing, so any newer suggestion stands.
pub fn a_survey_is_agreed(
  edit db: State,
  user: User,
  id: Text,
  round: Int,
  shown: Landmark,
) -> ProofOnly<Bool> fails nothing {
  claim result

  board = playing.board(user, db, id) catch _ { return proof_only(true) }
  (before, saved) = (board.sight, copy db)
  is_on_offer = is_under_way(board)
    and round == before.round()
    and before.partners_suggestion == shown
    and before.prospect(shown) is :open
  playing.agree_to_survey(user, edit db, id, round, shown) catch _ {
    return proof_only(not is_on_offer and identical(db, saved))
  }

  after = playing.board(user, db, id).sight catch _ { return proof_only(false) }
  proof_only(
    is_on_offer
      and after.readings.last()?.landmark == shown
      and after.surveys_left() == before.surveys_left() - 1
  )
}

// A builder can propose any ends, exactly when the game is under way. Any target stands.
pub fn a_target_is_proposed(edit db: State, user: User, id: Text, ends: Ends) -> Bool
    fails nothing {
  claim result

  board = playing.board(user, db, id) catch _ { return true }
  planning.propose(user, edit db, id, ends) catch _ { return not is_under_way(board) }
  after = playing.board(user, db, id).plan catch _ { return false }
  is_under_way(board)
    and after
      == Plan { proposal: Proposal { side: board.sight.side, ends }, target: board.plan.target }
}

// Agreeing works exactly when the partner is proposing the numbers that were shown, and makes those
// the target.
pub fn a_target_is_agreed(edit db: State, user: User, id: Text, shown: Ends) -> Bool fails nothing {
  claim result

  board = playing.board(user, db, id) catch _ { return true }
  is_on_offer = is_under_way(board)
    and board.plan.proposal == Proposal { side: board.sight.side.other(), ends: shown }
  planning.agree(user, edit db, id, shown) catch _ { return not is_on_offer }
  after = playing.board(user, db, id).plan catch _ { return false }
  is_on_offer and after == Plan { target: shown }
}

// Only its proposer can withdraw a proposal, and that leaves the target alone.
pub fn a_proposal_is_withdrawn(edit db: State, user: User, id: Text, shown: Ends) -> Bool
    fails nothing {
  claim result

  board = playing.board(user, db, id) catch _ { return true }
  is_own = is_under_way(board)
    and board.plan.proposal == Proposal { side: board.sight.side, ends: shown }
  planning.withdraw(user, edit db, id, shown) catch _ { return not is_own }
  after = playing.board(user, db, id).plan catch _ { return false }
  is_own and after == Plan { target: board.plan.target }
}

// Either builder can drop the target, and that leaves the proposal alone.
pub fn a_target_is_dropped(edit db: State, user: User, id: Text, shown: Ends) -> Bool
    fails nothing {
  claim result

  board = playing.board(user, db, id) catch _ { return true }
  planning.drop_target(user, edit db, id, shown) catch _ {
    return not is_under_way(board) or board.plan.target != shown
  }

  after = playing.board(user, db, id).plan catch _ { return false }
  after == Plan { proposal: board.plan.proposal }
}

// A height is saved only in the round that its sender was looking at, and gives their tip as it is
// in that round. A refusal changes nothing, so it adds no message and costs no allowance.
pub fn a_height_is_never_stale(
  edit db: State,
  user: User,
  now: Now,
  id: Text,
  round: Int,
) -> ProofOnly<Bool> fails nothing {
  claim result

  board = playing.board(user, db, id) catch _ { return proof_only(true) }
  (sight, before) = (board.sight, copy db)
  chat.send_height(user, now, edit db, id, round) catch _ {
    return proof_only(identical(db, before))
  }

  text = Subject.tip.sentence(sight.half.unit_name, sight.half.tip())
  key = (id, before.messages.count_under(id))
  proof_only(
    is_under_way(board)
      and round == sight.round()
      and db.messages.row(key) == Private(id, state.Message { side: sight.side, round, text })
  )
}

// Filling in works exactly for the round that's under way, and a refusal changes nothing. It leaves
// the tip's note, and any landmark's, just as typing what the partner last sent would. If they sent
// nothing, that's as it was.
pub fn filling_in_is_typing(
  edit db: State,
  user: User,
  id: Text,
  round: Int,
  landmark: Landmark,
) -> ProofOnly<Bool> fails nothing {
  claim result

  board = playing.board(user, db, id) catch _ { return proof_only(true) }
  messages = chat.messages(user, db, id) catch _ { return proof_only(false) }
  is_open = is_under_way(board) and round == board.sight.round()
  before = copy db
  _ = notebook.fill_in(user, edit db, id, round) catch _ {
    return proof_only(not is_open and identical(db, before))
  }

  typed = after_typing(before, user, board, messages, landmark) catch _ { return proof_only(false) }
  key = (user.id, id, Text(landmark.name))
  proof_only(
    is_open
      and identical(db.tip_notes.row((user.id, id)), typed.tip_notes.row((user.id, id)))
      and identical(db.notes.row(key), typed.notes.row(key))
  )
}

fn after_typing(
  take db: State,
  user: User,
  board: Board,
  messages: [Message],
  landmark: Landmark,
) -> State {
  if last_sent(messages, board.sight, :tip) is some(height) {
    notebook.write_tip(user, edit db, board.id, board.sight.round(), height)
  }

  if last_sent(messages, board.sight, :reading(landmark)) is some(height) {
    notebook.write(user, edit db, landmark, board.id, height)
  }

  db
}

// Both builders get a board, from opposite banks, which says truly whether the game is under way.
// They're sent the same reveal, exactly when the bridge is finished, and each one's half in it is
// the one that they've been looking at.
pub fn both_see_the_same_finish(db: State, host: User, guest: User, id: Text) -> Bool
    fails nothing {
  claim result

  game = db.games.get(id) else return true
  if game.host_id != host.id or game.guest_id != some(guest.id) { return true }
  west = playing.board(host, db, id) catch _ { return false }
  east = playing.board(guest, db, id) catch _ { return false }
  if west.sight.side is not :west or east.sight.side is not :east { return false }
  if [west, east].any(it => it.partner is none or it.abandoned_by != game.abandoned_by) {
    return false
  }

  shown = west.reveal else return east.reveal is none and not west.sight.is_finished()
  west.sight.is_finished()
    and east.reveal == shown
    and shown.west.half == west.sight.half
    and shown.east.half == east.sight.half
}
