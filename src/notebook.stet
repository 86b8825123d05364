// A builder's own notes of what their partner says of a survey, or of their tip. The server keeps
// what's typed or filled in, and never checks it against the truth, since that would give the truth
// away.
import calls
import server/backend { User }
import server/private_rows { Private }
import server/store
import ../share/phrase { Subject }
import ../share/sight { Sight }
import ../share/terms { Landmark, UnitCount }
import ./access
import ./access { Seat }
import ./chat
import ./chat { Message }
import ./sent_numbers { last_sent }
import ./state { State, TipNote }

pub data Note { landmark: Landmark, heard: UnitCount }

type SavedReadings = store.Table<(Text, Text, Text), Private<UnitCount>>

export query notes(user: User, db: State, id: Text) -> List<Note> {
  // Each note is the caller's own, from this game.
  claim if succeeds {
    every note in result {
      db.notes.row((user.id, id, note.landmark.name)) == Private(user.id, note.heard)
    }
  }

  seat = access.seat(db, user, id)
  Landmark.all.filter_map(landmark => {
    row = try db.notes.get((user.id, seat.id, landmark.name))
    Note { landmark, heard: try access.own(user, row) }
  })
}

// With none for `heard`, this rubs the note out. Unlike a game's other routes, it doesn't begin
// with `id`. The page shows each landmark's note while that's being saved, and finds the call with
// `pending_for`, which goes by the first argument (`heard` in site/src/notebook_panel.stet).
export mutation write(user: User, edit db: State, landmark: Landmark, id: Text, heard: UnitCount?) {
  access.seat(db, user, id).check_joined_and_not_abandoned()
  save_reading(edit db.notes, user, id, landmark, heard)
}

fn save_reading(
  edit saved: SavedReadings,
  user: User,
  id: Text,
  landmark: Landmark,
  heard: UnitCount?,
) {
  key = (user.id, id, Text(landmark.name))
  if heard is some(reading) { saved.put(key, Private(user.id, reading)) } else { saved.remove(key) }
}

// The partner's tip, as it was noted in this round. A note from an earlier round has lapsed.
export query tip(user: User, db: State, id: Text) -> UnitCount? {
  // The note is the caller's own, from this game.
  claim if succeeds and result is some(heard) {
    any round: Int {
      db.tip_notes.row((user.id, id)) == Private(user.id, TipNote { round, heard })
    }
  }

  seat = access.seat(db, user, id)
  note = try access.own(user, try db.tip_notes.get((user.id, seat.id)))
  prove db.tip_notes.row((user.id, id))
    == Private(user.id, TipNote { round: note.round, heard: note.heard })
  if note.round == seat.sight(db).round() { note.heard } else { none }
}

// With none for `heard`, this rubs the note out. `round` is the one that the builder was looking
// at.
export mutation write_tip(user: User, edit db: State, id: Text, round: Int, heard: UnitCount?) {
  access.seat(db, user, id).check_round(db, :note_tip, round)
  save_tip(edit db, user, id, round, heard)
}

fn save_tip(edit db: State, user: User, id: Text, round: Int, heard: UnitCount?) {
  if heard is some(height) {
    db.tip_notes.put((user.id, id), Private(user.id, TipNote { round, heard: height }))
  } else {
    db.tip_notes.remove((user.id, id))
  }
}

// Notes the partner's tip and readings, as if they'd been typed. They come from the partner's
// messages and not from the bridge, since it's for the partner to choose what to tell. Returns what
// they haven't sent, whose notes stay as they were.
export mutation fill_in(user: User, edit db: State, id: Text, round: Int) -> List<Subject> {
  seat = access.seat(db, user, id)
  seat.check_round(db, :note_tip, round)
  (sight, messages) = (seat.sight(db), chat.messages(user, db, id))
  unsent = fill_in_readings(edit db.notes, user, id, sight, messages)
  height = last_sent(messages, sight, :tip) else return [Subject.tip] + unsent
  save_tip(edit db, user, id, round, height)
  unsent
}

// Returns the readings that haven't been sent. This isn't given the bridges, so it can't look in
// one.
fn fill_in_readings(
  edit saved: SavedReadings,
  user: User,
  id: Text,
  sight: Sight,
  messages: [Message],
) -> List<Subject> {
  claim every reading in sight.readings {
    if last_sent(messages, sight, :reading(reading.landmark)) is some(height) {
      saved.row((user.id, id, reading.landmark.name)) == Private(user.id, height)
    }
  }

  // No other note changes.
  claim every key: (Text, Text, Text) {
    identical(saved.row(key), (old saved).row(key)) or any reading in sight.readings {
      key == (user.id, id, reading.landmark.name)
        and last_sent(messages, sight, :reading(reading.landmark)) is not none
    }
  }

  var unsent = List<Subject>()
  for done, reading in sight.readings {
    invariant every earlier in sight.readings[..done] {
      if last_sent(messages, sight, :reading(earlier.landmark)) is some(height) {
        saved.row((user.id, id, earlier.landmark.name)) == Private(user.id, height)
      }
    }

    if last_sent(messages, sight, :reading(reading.landmark)) is some(height) {
      save_reading(edit saved, user, id, reading.landmark, height)
    } else {
      unsent.push(:reading(reading.landmark))
    }
  }

  unsent
}
