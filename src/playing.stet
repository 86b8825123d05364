// One game, as one of its builders sees it.
import server/backend { User }
import ./access
import ./account
import ./state { State }

// `partner` is none until someone has joined.
pub data Board { id: Text, partner: Text?, spans: Int, invitation_code: Text }

export query board(user: User, db: State, id: Text) -> Board {
  seat = access.seat(db, user, id)
  Board {
    id,
    partner: seat.partner_id().map(partner_id => account.name_of(db, partner_id)),
    spans: seat.game.spans,
    invitation_code: seat.game.invitation_code,
  }
}
