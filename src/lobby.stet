// Hosting a game, and the list of a builder's own.
import server/backend { Tx, User }
import ../share/terms { Spans }
import ./access
import ./state { Game, State }

pub data ListedGame { key id: Text, spans: Int, hosted_at: Moment }

export query games(user: User, db: State) -> List<ListedGame> {
  access.seats(db, user)
    .map(seat => ListedGame { id: seat.id, spans: seat.game.spans, hosted_at: seat.game.hosted_at })
}

// Returns the new game's id.
export mutation host(edit db: State, edit tx: Tx, spans: Spans) -> Text {
  id = tx.new_id()
  db.games.insert(id, Game { host_id: tx.user_id, spans, hosted_at: tx.now })
  id
}
