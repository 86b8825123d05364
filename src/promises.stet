// Proves that the routes do what a builder's board offers. A server that refused every move would
// keep all of the store's rules and all of the secrets, so those proofs aren't enough.
// Nothing calls this code. main.stet imports it so that it's proved.
import server/backend { User }
import ../share/terms { Landmark, Rise }
import ./playing
import ./playing { Board }
import ./state { State }

fn is_under_way(board: Board) -> Bool {
  board.partner is not none and board.abandoned_by is none and not board.sight.is_finished()
}

// A builder who hasn't placed this round's span can place any. It's built at once if their partner
// has placed too, and otherwise it waits.
pub fn a_span_is_placed(edit db: State, user: User, id: Text, rise: Rise) -> Bool fails nothing {
  claim result

  board = playing.board(user, db, id) catch _ { return true }
  before = board.sight
  if not is_under_way(board) or before.placed is not none { return true }
  playing.place(user, edit db, id, before.round(), rise) catch _ { return false }
  after = playing.board(user, db, id).sight catch _ { return false }
  if before.has_partner_placed {
    after.half.rises.last() == rise and after.round() == before.round() + 1 and after.placed is none
  } else {
    after.placed == rise and after.round() == before.round()
  }
}

// A builder can suggest any landmark that their board shows as open. That spends a survey if their
// partner has suggested the same one, and not otherwise.
pub fn a_survey_is_taken(edit db: State, user: User, id: Text, landmark: Landmark) -> Bool
    fails nothing {
  claim result

  board = playing.board(user, db, id) catch _ { return true }
  before = board.sight
  if not is_under_way(board) or before.prospect(landmark) is not :open { return true }
  playing.survey(user, edit db, id, before.round(), landmark) catch _ { return false }
  after = playing.board(user, db, id).sight catch _ { return false }
  if before.partners_suggestion == landmark {
    after.readings.last()?.landmark == landmark
      and after.surveys_left() == before.surveys_left() - 1
  } else {
    after.own_suggestion == landmark and after.surveys_left() == before.surveys_left()
  }
}

// Both builders get a board, from opposite banks, which says truly whether the game is under way.
// They're sent the same reveal, exactly when the bridge is finished, and each one's half in it is
// the one that they've been looking at.
pub fn both_see_the_same_finish(db: State, host: User, guest: User, id: Text) -> Bool
    fails nothing {
  claim result

  game = db.games.get(id) else return true
  if game.host_id != host.id or game.guest_id != some(guest.id) { return true }
  west = playing.board(host, db, id) catch _ { return false }
  east = playing.board(guest, db, id) catch _ { return false }
  if west.sight.side is not :west or east.sight.side is not :east { return false }
  if [west, east].any(it => it.partner is none or it.abandoned_by != game.abandoned_by) {
    return false
  }

  shown = west.reveal else return east.reveal is none and not west.sight.is_finished()
  west.sight.is_finished()
    and east.reveal == shown
    and shown.west.half == west.sight.half
    and shown.east.half == east.sight.half
}
