// All that's saved is held in memory, and nothing deletes a game that has begun.
import tasks
import server/scenarios { TestClient, kill, move_clock, start, stored_rows, wait }
import ./account { joined, signed_in }
import ./chat
import ./chat { MessageText }
import ./lobby
import ./main { play }
import ./notebook
import ./planning
import ./playing
import ./scenes/games {
  begin, begin_with_numbers_sent, code_of, ends_at, play_round, saved_notes, sight_of,
}

with scenarios

// It's 2,000 bytes.
fn largest_message() -> MessageText { MessageText.of("🌉".repeat(500)) else panic("it fits") }

// Returns how many were saved before one was refused.
fn flood_with_messages(writer: TestClient, id: Str) -> Int {
  for count in 0..1_000 {
    writer.send(Server.chat.send(id, largest_message())) catch _ { return count }
  }

  1_000
}

test "one account can't fill the server with messages" {
  set_time_limit(2m)
  play(() => {
    mal = joined("mal")
    expect flood_with_messages(mal, begin(mal, joined("bo"))) <= 500
  })
}

test "one account can't fill the server with games, even if another joins them all" {
  set_time_limit(2m)
  play(() => {
    (mal, helper) = (joined("mal"), joined("bo"))
    for _ in 0..600 {
      id = mal.send(Server.lobby.host(3)) catch _ { break }
      _ = helper.send(Server.lobby.join(code_of(mal, id)))
    }

    expect mal.send(Server.lobby.games()).size <= 500
  })
}

test "someone who has run out can still finish their game, and starts afresh the next day" {
  set_time_limit(2m)
  play(() => {
    (ann, bo) = (joined("ann"), joined("bo"))
    id = begin(ann, bo)

    // The game costs 2,000 and each message 2,100, which leaves 500.
    expect flood_with_messages(ann, id) == 475
    replies =
      tasks.map_index(8, _ => ann.post_call(Server.chat.send(id, "Twenty-five bytes of text")))
    expect replies.count(reply => reply.status() == 200) == 4

    ann.send(Server.notebook.write(:mill, id, 12))
    for _ in 0..3 { play_round(ann, bo, id, 0, 0) }
    expect sight_of(ann, id).is_finished()
    bo.send(Server.chat.send(id, "I can still talk"))
    _ = begin(bo, ann)

    // Scenes start at 09:00 UTC.
    kill()
    move_clock(14h)
    start([])
    expect ann.send(Server.chat.send(id, "!")) fails e and e.message.contains("today's limit")
    expect ann.send(Server.lobby.host(3)) fails e and e.message.contains("today's limit")
    expect ann.send(Server.lobby.rematch(id, 3)) fails e and e.message.contains("today's limit")
    move_clock(1h)
    ann.send(Server.chat.send(id, largest_message()))
    _ = ann.send(Server.lobby.rematch(id, 3))
  })
}

test "someone who has run out can still fill in their partner's numbers, which sends no message" {
  set_time_limit(2m)
  play(() => {
    (ann, bo) = (joined("ann"), joined("bo"))
    (id, other_id) = (begin_with_numbers_sent(ann, bo), begin(ann, bo))
    _ = flood_with_messages(ann, other_id)
    loop {
      ann.send(Server.chat.send(other_id, "!")) catch _ { break }
    }

    expect ann.send(Server.chat.send(id, "!")) fails e and e.message.contains("today's limit")

    ann.send(Server.playing.place(id, 2, -2))
    _ = ann.send(Server.notebook.fill_in(id, 2))
    expect saved_notes(ann, id) == ["mill 11", "tip 35"]
    expect bo.send(Server.chat.messages(id)).size == 4
  })
}

// Makes ten different calls that cost no allowance, and returns how many were saved.
fn make_free_calls(builder: TestClient, id: Str) -> Int {
  ends = ends_at(56, 40)
  replies = [
    builder.post_call(Server.notebook.write_tip(id, 1, 35)),
    builder.post_call(Server.notebook.write(:mill, id, 11)),
    builder.post_call(Server.notebook.fill_in(id, 1)),
    builder.post_call(Server.playing.place(id, 1, 0)),
    builder.post_call(Server.playing.take_back(id, 1)),
    builder.post_call(Server.playing.survey(id, 1, :mill)),
    builder.post_call(Server.playing.withdraw_suggestion(id, 1)),
    builder.post_call(Server.planning.propose(id, ends)),
    builder.post_call(Server.planning.withdraw(id, ends)),
    builder.post_call(Server.planning.drop_target(id, ends)),
  ]

  replies.count(reply => reply.status() == 200)
}

// The library saves rows of its own for each change, so this counts every table's.
test "free calls of any kind stop adding to the server, and play goes on two days later" {
  set_time_limit(10m)
  play(() => {
    (ann, bo) = (joined("ann"), joined("bo"))
    id = begin(ann, bo)

    // Dealing the game was the first of her 16,000 changes.
    for _ in 0..1_599 { expect make_free_calls(ann, id) == 10 }
    expect make_free_calls(ann, id) == 9

    rows = stored_rows().size
    kill()
    start([])
    expect make_free_calls(ann, id) == 0 and stored_rows().size <= rows
    bo.send(Server.playing.place(id, 1, 2))
    expect sight_of(signed_in("ann"), id).has_partner_placed

    wait(48h)
    ann.send(Server.playing.place(id, 1, 0))
    expect sight_of(ann, id).round() == 2 and stored_rows().size < 100
  })
}

// That's a game every ten minutes and a message every twelve seconds, for over sixteen hours.
test "the keenest builder can host 100 games in a day, and send 5,000 messages" {
  var db = State {}
  now = Moment.epoch()
  for _ in 0..100 {
    expect spend(edit db, "ann", now, game_cost) succeeds
    for _ in 0..50 {
      expect spend(
        edit db,
        "ann",
        now,
        message_cost("I make the tower 27 herons, so let's both aim for 42 of mine"),
      ) succeeds
    }
  }
}
