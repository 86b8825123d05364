// Who may see and do what. Queries and mutations get their rows from these functions, and don't
// test the user themselves.
import calls
import server/backend { User }
import server/private_rows
import server/private_rows { Private }
import ../share/invitation_code
import ../share/reveal { Reveal }
import ../share/sight { Sight }
import ../share/terms { Side }
import ./bridge { Bridge, RoundCall, already_finished }
import ./plan { Plan }
import ./state { Game, Message, State }

// A builder's place in a game. Only this module can make one, so no export can skip the check.
pub check Seat { pub readonly id: Text, pub readonly game: Game, pub readonly side: Side }

// A stranger gets the same answer as for a game that doesn't exist.
pub fn seat(db: State, user: User, id: Str) -> Seat {
  claim succeeds == (db.games.row(id) is some(game) and game.side_of(user.id) is not none)
  claim if succeeds { result.id == id and result.is_held_by(user.id, db) }

  find_seat(db, user.id, id) else fail calls.not_found("You have no such game.")
}

// The user's seats in all of their games, newest first.
pub fn seats(db: State, user: User) -> List<Seat> {
  claim every found in result { found.is_held_by(user.id, db) }
  claim every id: Text {
    if db.games.row(id)?.side_of(user.id) is not none {
      any found in result { found.id == id }
    }
  }

  ids = db.games.all_with_key(it => it.builder, user.id).keys()
  ids.reversed().filter_map(id => find_seat(db, user.id, id))
}

pub spec fn Seat.is_held_by(self, user_id: Str, db: State) -> Bool {
  db.games.row(@id) == @game and @game.side_of(user_id) == @side
}

fn find_seat(db: State, user_id: Str, id: Str) -> Seat? {
  game = try db.games.get(id)
  Seat { id, side: try game.side_of(user_id), game }
}

pub fn Seat.partner_id(self) -> Text? {
  match @side {
    :west => @game.guest_id
    :east => @game.host_id
  }
}

pub fn Seat.rematch_id(self, db: State) -> Text? {
  db.games.find(it => it.rematch, @id).map(found => found.0)
}

// Returns the id and the game that a code invites the user to, or that they're already in.
pub fn invitation(db: State, user: User, code: Str) -> (Text, Game) {
  (id, game) = db.games.find(it => it.code, invitation_code.plain(code))
    else fail calls.not_found("No game has that code. Check it, or ask your friend for a new one.")
  if game.guest_id is not none and game.side_of(user.id) is none {
    fail calls.forbidden("Someone else has already joined that game.")
  }

  (id, game)
}

// Looks inside one of the user's own rows. It returns none for anyone else's.
pub fn own<T: Copy + Owned>(user: User, row: Private<T>) -> T? {
  claim if result is not none { row.owner == user.id }

  copy try row.read(private_rows.read_as(user.id))
}

// ## When a builder may act
// Each of these three asks all that the one above it does, and more.

// This lets a finished game through, so it's for what builders may still do then, such as talking.
pub fn Seat.check_joined_and_not_abandoned(self) {
  if @game.guest_id is none { fail calls.invalid("Wait for a partner to join first.") }
  if @game.abandoned_by is not none { fail calls.invalid("This game has been abandoned.") }
}

// This is for what they may do in any round, until the finish.
pub fn Seat.check_under_way(self, db: State) {
  @check_joined_and_not_abandoned()
  if @bridge(db).is_finished() { fail calls.invalid(already_finished) }
}

// This is for what only makes sense in the round that the builder was looking at.
pub fn Seat.check_round(self, db: State, call: RoundCall, round: Int) {
  if call is :send_height {
    // Its sender is told that a late height wasn't sent, even if the game has been abandoned since.
    @bridge(db).check_round(call, round)
    @check_joined_and_not_abandoned()
  } else {
    @check_joined_and_not_abandoned()
    @bridge(db).check_round(call, round)
  }
}

// ## A game's own rows

// Looks inside a row that belongs to this seat's game. It panics for any other. It's private,
// since a bridge has both builders' secrets in it.
fn Seat.open<T: Copy + Owned>(self, row: Private<T>) -> T {
  claim row.owner == @id

  copy (row.read(private_rows.read_as(@id)) else panic("that row is another game's"))
}

pub fn Seat.message(self, row: Private<Message>) -> Message {
  claim row.owner == @id

  @open(row)
}

fn Seat.bridge(self, db: State) -> Bridge {
  @open(db.bridges.get(@id) else panic("a game is saved with its bridge"))
}

pub fn Seat.sight(self, db: State) -> Sight {
  claim result.side == @side

  @bridge(db).sight(@side)
}

pub fn Seat.reveal(self, db: State) -> Reveal? { @bridge(db).reveal() }

// Saves the bridge as `make_move` leaves it. That is given the side that this builder plays.
pub fn Seat.move(self, edit db: State, make_move: fn(edit Bridge, Side) fails calls.CallError) {
  @check_joined_and_not_abandoned()
  var bridge = @bridge(db)
  make_move(edit bridge, @side)
  db.bridges.put(@id, Private(@id, bridge))
}

// A game has no row for its plan until someone proposes a target.
pub fn Seat.plan(self, db: State) -> Plan {
  row = db.plans.get(@id) else return Plan {}
  @open(row)
}

// Saves the plan as `take_step` leaves it. That is given the side that this builder plays.
pub fn Seat.change_plan(
  self,
  edit db: State,
  take_step: fn(edit Plan, Side) fails calls.CallError,
) {
  @check_under_way(db)
  var plan = @plan(db)
  take_step(edit plan, @side)
  db.plans.put(@id, Private(@id, plan))
}
