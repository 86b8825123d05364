// One game, as one of its builders sees it.
import server/backend { User }
import ../share/reveal { Reveal }
import ../share/sight { Sight }
import ../share/terms { Landmark, Rise, Side }
import ./access
import ./account
import ./plan { Plan }
import ./state { Game, State }

pub data Board {
  id: Text,
  name: Text,
  partner: Text?,  // This is none until someone has joined.
  invitation_code: Text,
  abandoned_by: Side?,
  rematch_id: Text?,
  sight: Sight,
  plan: Plan,
  reveal: Reveal?,  // This is none until the bridge is finished.
}

export query board(user: User, db: State, id: Text) -> Board {
  seat = access.seat(db, user, id)
  Board {
    id,
    name: account.name_of(db, user.id),
    partner: seat.partner_id().map(partner_id => account.name_of(db, partner_id)),
    invitation_code: seat.game.invitation_code,
    abandoned_by: seat.game.abandoned_by,
    rematch_id: seat.rematch_id(db),
    sight: seat.sight(db),
    plan: seat.plan(db),
    reveal: seat.reveal(db),
  }
}

export mutation place(user: User, edit db: State, id: Text, round: Int, rise: Rise) {
  access.seat(db, user, id).move(edit db, (edit bridge, side) => bridge.place(side, round, rise))
}

export mutation take_back(user: User, edit db: State, id: Text, round: Int) {
  access.seat(db, user, id).move(edit db, (edit bridge, side) => bridge.take_back(side, round))
}

// Suggests a survey, or takes it if the partner has suggested the same one.
export mutation survey(user: User, edit db: State, id: Text, round: Int, landmark: Landmark) {
  seat = access.seat(db, user, id)
  seat.move(edit db, (edit bridge, side) => bridge.survey(side, round, landmark))
}

export mutation agree_to_survey(user: User, edit db: State, id: Text, round: Int, shown: Landmark) {
  seat = access.seat(db, user, id)
  seat.move(edit db, (edit bridge, side) => bridge.agree_to_survey(side, round, shown))
}

export mutation withdraw_suggestion(user: User, edit db: State, id: Text, round: Int) {
  seat = access.seat(db, user, id)
  seat.move(edit db, (edit bridge, side) => bridge.withdraw_suggestion(side, round))
}

// Ends the game for both builders. That isn't a finish, so nothing is revealed.
export mutation abandon(user: User, edit db: State, id: Text) {
  seat = access.seat(db, user, id)
  seat.check_under_way(db)
  db.games.put(id, Game { ..seat.game, abandoned_by: seat.side })
}
