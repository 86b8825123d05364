// Hosting a game, joining one, and the list of a builder's own.
import calls
import server/backend { After, Tx, User }
import server/private_rows { Private }
import ../share/invitation_code
import ../share/terms { Side, Spans }
import ./access
import ./account
import ./bridge { Bridge }
import ./deal
import ./deal { Deal }
import ./state { Game, State }

pub data ListedGame { key id: Text, side: Side, partner: Text?, spans: Int, hosted_at: Moment }

export query games(user: User, db: State) -> List<ListedGame> {
  access.seats(db, user).map(seat => ListedGame {
    id: seat.id,
    side: seat.side,
    partner: seat.partner_id().map(id => account.name_of(db, id)),
    spans: seat.game.spans,
    hosted_at: seat.game.hosted_at,
  })
}

// This keeps one person from filling the server with games that nobody plays.
const most_open_invitations = 10

// Returns the new game's id. A transaction can't draw random numbers, so they're drawn first.
export mutation host(_: User, spans: Spans) -> After<Hosting, Text> {
  After(Hosting { deal: deal.draw(spans), code: invitation_code.draw() })
}

data Hosting { deal: Deal, code: Text }

Hosting is backend.Change {
  fn save(self, user: User, edit db: State, edit tx: Tx) -> Text {
    if access.seats(db, user).count(seat => seat.game.guest_id is none) >= most_open_invitations {
      fail calls.invalid("You have ten games waiting for a partner. Cancel one of them first.")
    }

    id = tx.new_id()
    game = Game { host_id: user.id, spans: @deal.spans, invitation_code: @code, hosted_at: tx.now }
    db.games.insert(id, game)
    db.bridges.insert(id, Private(id, Bridge(@deal)))
    id
  }
}

export mutation cancel(user: User, edit db: State, id: Text) {
  if access.seat(db, user, id).game.guest_id is not none {
    fail calls.invalid("Your partner has already joined, so the game has begun.")
  }

  db.games.remove(id)
  db.bridges.remove(id)
}

// `own_game_id` is for someone who is already one of the game's builders.
pub data Invitation { host: Text, spans: Int, own_game_id: Text? }

export query invitation(user: User, db: State, code: Text) -> Invitation {
  (id, game) = access.invitation(db, user, code)
  Invitation {
    host: account.name_of(db, game.host_id),
    spans: game.spans,
    own_game_id: if game.side_of(user.id) is not none { id } else { none },
  }
}

// Returns the game's id.
export mutation join(user: User, edit db: State, code: Text) -> Text {
  (id, game) = access.invitation(db, user, code)
  if game.host_id == user.id {
    fail calls.invalid("That's your own invitation. Send it to a friend.")
  }

  if game.guest_id is none { db.games.put(id, Game { ..game, guest_id: user.id }) }
  id
}
