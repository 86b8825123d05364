// A builder's own notes of what their partner says that a survey read. The server keeps what's
// typed, and never checks it against the real reading, since that would give the reading away.
import server/backend { User }
import server/private_rows { Private }
import ../share/conversion { Noted }
import ../share/terms { Landmark }
import ./access
import ./state { State }

pub data Note { landmark: Landmark, heard: Noted }

export query notes(user: User, db: State, id: Text) -> List<Note> {
  // Each note is the caller's own, from this game.
  claim if succeeds {
    every note in result {
      db.notes.row((user.id, id, note.landmark.name)) == Private(user.id, note.heard)
    }
  }

  seat = access.seat(db, user, id)
  Landmark.all.filter_map(landmark => {
    row = try db.notes.get((user.id, seat.id, landmark.name))
    Note { landmark, heard: try access.own(user, row) }
  })
}

// With none for `heard`, this rubs the note out.
export mutation write(user: User, edit db: State, landmark: Landmark, id: Text, heard: Noted?) {
  access.seat(db, user, id).check_in_play()
  key = (user.id, id, Text(landmark.name))
  if heard is some(reading) {
    db.notes.put(key, Private(user.id, reading))
  } else {
    db.notes.remove(key)
  }
}
