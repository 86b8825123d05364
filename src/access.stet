// Who may see and do what. Queries and mutations get their rows from these functions, and don't
// test the user themselves.
import server/backend { User }
import ../share/terms { Side }
import ./state { Game, State }

// A builder's place in a game. Only this module can make one, so no export can skip the check.
pub check Seat { pub readonly id: Text, pub readonly game: Game, pub readonly side: Side }

// The user's seats in all of their games, newest first.
pub fn seats(db: State, user: User) -> List<Seat> {
  ids = db.games.all_with_key(it => it.builder, user.id).keys()
  ids.reversed().filter_map(id => find_seat(db, user.id, id))
}

fn find_seat(db: State, user_id: Str, id: Str) -> Seat? {
  game = try db.games.get(id)
  Seat { id, side: try game.side_of(user_id), game }
}
