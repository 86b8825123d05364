// Agreeing on a target. The board shows it, with any proposal.
import server/backend { User }
import ../share/ends { Ends }
import ./access
import ./state { State }

export mutation propose(user: User, edit db: State, id: Text, ends: Ends) {
  access.seat(db, user, id).change_plan(edit db, (edit plan, side) => plan.propose(side, ends))
}

export mutation agree(user: User, edit db: State, id: Text, shown: Ends) {
  access.seat(db, user, id).change_plan(edit db, (edit plan, side) => plan.agree(side, shown))
}

export mutation withdraw(user: User, edit db: State, id: Text, shown: Ends) {
  access.seat(db, user, id).change_plan(edit db, (edit plan, side) => plan.withdraw(side, shown))
}

export mutation drop_target(user: User, edit db: State, id: Text, shown: Ends) {
  access.seat(db, user, id).change_plan(edit db, (edit plan, _) => plan.drop_target(shown))
}
