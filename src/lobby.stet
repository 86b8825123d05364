// Hosting a game, joining one, and the list of a builder's own.
import calls
import server/backend { After, Tx, User }
import server/private_rows { Private }
import ../share/invitation_code
import ../share/terms { Spans }
import ./access
import ./access { Seat }
import ./account
import ./allowance
import ./bridge { Bridge }
import ./deal
import ./deal { Deal }
import ./state { Game, State }

pub type Stage =
  | inviting
  | own_move(round: Int)
  | partners_move(round: Int)
  | finished(miss: Int)
  | abandoned

// `partner` is empty until someone has joined.
pub data ListedGame { key id: Text, partner: Text, spans: Int, hosted_at: Moment, stage: Stage }

// Gives the newest first.
export query games(user: User, db: State) -> List<ListedGame> {
  access.seats(db, user).map(seat => ListedGame {
    id: seat.id,
    partner: seat.partner_id().map(id => account.name_of(db, id)) else "",
    spans: seat.game.spans,
    hosted_at: seat.game.hosted_at,
    stage: stage(db, seat),
  })
}

fn stage(db: State, seat: Seat) -> Stage {
  if seat.game.guest_id is none { return :inviting }
  if seat.game.abandoned_by is not none { return :abandoned }
  if seat.reveal(db) is some(shown) { return :finished(shown.miss) }
  sight = seat.sight(db)
  if sight.placed is none { :own_move(sight.round()) } else { :partners_move(sight.round()) }
}

// Returns the new game's id. A transaction can't draw random numbers, so they're drawn first.
export mutation host(_: User, spans: Spans) -> After<Hosting, Text> {
  After(Hosting { deal: deal.draw(spans), code: invitation_code.draw() })
}

// Hosts a new game with the partner from a finished one, who needs no invitation.
export mutation rematch(_: User, id: Text, spans: Spans) -> After<Hosting, Text> {
  After(Hosting { deal: deal.draw(spans), code: invitation_code.draw(), rematch_of: id })
}

data Hosting { deal: Deal, code: Text, rematch_of: Text? = none }

Hosting is backend.Change {
  fn save(self, user: User, edit db: State, edit tx: Tx) -> Text {
    if @rematch_of is none { check_open_invitations(db, user) }
    game = Game {
      host_id: user.id,
      guest_id: if @rematch_of is some(earlier_id) {
        rematch_partner(db, user, earlier_id)
      } else {
        none
      },
      spans: @deal.spans,
      invitation_code: @code,
      hosted_at: tx.now,
      rematch_of: @rematch_of,
    }

    allowance.spend(edit db, user.id, tx.now, allowance.game_cost)
    id = tx.new_id()
    db.games.insert(id, game)
    db.bridges.insert(id, Private(id, Bridge(@deal)))
    id
  }
}

// This keeps one person from piling up games that nobody plays. The refusal spells the number out.
const most_open_invitations = 10

fn check_open_invitations(db: State, user: User) {
  if access.seats(db, user).count(seat => seat.game.guest_id is none) >= most_open_invitations {
    fail calls.invalid("You have ten games waiting for a partner. Cancel one of them first.")
  }
}

// A game has one rematch, so nobody can flood an old partner with games.
fn rematch_partner(db: State, user: User, earlier_id: Str) -> Text? {
  seat = access.seat(db, user, earlier_id)
  if not seat.sight(db).is_finished() { fail calls.invalid("Finish this bridge first.") }
  if seat.rematch_id(db) is not none { fail calls.invalid("The next game has already been dealt.") }
  seat.partner_id()
}

export mutation cancel(user: User, edit db: State, id: Text) {
  if access.seat(db, user, id).game.guest_id is not none {
    fail calls.invalid("Your partner has already joined, so the game has begun.")
  }

  db.games.remove(id)
  db.bridges.remove(id)
}

// `own_game_id` is for someone who is already one of the game's builders.
pub data Invitation { host: Text, spans: Int, own_game_id: Text? }

export query invitation(user: User, db: State, code: Text) -> Invitation {
  (id, game) = access.invitation(db, user, code)
  Invitation {
    host: account.name_of(db, game.host_id),
    spans: game.spans,
    own_game_id: if game.side_of(user.id) is not none { id } else { none },
  }
}

// Returns the game's id.
export mutation join(user: User, edit db: State, code: Text) -> Text {
  (id, game) = access.invitation(db, user, code)
  if game.host_id == user.id {
    fail calls.invalid("That's your own invitation. Send it to a friend.")
  }

  if game.guest_id is none { db.games.put(id, Game { ..game, guest_id: user.id }) }
  id
}
