// What two builders say to each other. It's the only way that a measurement crosses the gorge.
import calls
import server/backend { Now, User }
import server/private_rows { Private }
import ../share/phrase { Subject }
import ../share/sight { Sight }
import ../share/terms { Side }
import ./access
import ./allowance
import ./state { State }

pub type MessageText = state.MessageText

// After the finish, `round` is one more than the number of spans.
pub data Message { key number: Int, side: Side, round: Int, text: Text }

// A game's messages are sent to the page all together, so there can't be too many.
const most_messages = 1_000

// Gives the oldest first.
export query messages(user: User, db: State, id: Text) -> List<Message> {
  claim succeeds == (db.games.row(id)?.side_of(user.id) is not none)

  seat = access.seat(db, user, id)
  db.messages.all().under(id).map(row => {
    saved = seat.message(row.value())
    Message { number: row.key().1, side: saved.side, round: saved.round, text: saved.text }
  })
}

export mutation send(user: User, now: Now, edit db: State, id: Text, text: MessageText) {
  seat = access.seat(db, user, id)
  seat.check_joined_and_not_abandoned()
  add_message(user, now, edit db, id, seat.sight(db), text)
}

// Tells the partner where this builder's tip is. They'll take it for the round in which it arrives,
// so that has to be `round`, the one that its sender was looking at.
export mutation send_height(user: User, now: Now, edit db: State, id: Text, round: Int) {
  seat = access.seat(db, user, id)
  seat.check_round(db, :send_height, round)
  sight = seat.sight(db)
  sentence = Subject.tip.sentence(sight.half.unit_name, sight.half.tip())

  // allow(slow-guard): the sentence is only a few words long.
  add_message(user, now, edit db, id, sight, sentence)
}

fn add_message(user: User, now: Now, edit db: State, id: Text, sight: Sight, text: MessageText) {
  number = db.messages.count_under(id)
  if number >= most_messages {
    fail calls.invalid("This game has reached its limit of 1,000 messages.")
  }

  allowance.spend(edit db, user.id, now, allowance.message_cost(text))
  message = state.Message { side: sight.side, round: sight.round(), text }
  db.messages.insert((id, number), Private(id, message))
}
