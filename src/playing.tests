import tasks
import server/scenarios { TestClient, kill, start }
import ./account { joined, signed_in }
import ./lobby
import ./lobby { begin }
import ./main { play }

with scenarios

pub fn sight_of(builder: TestClient, id: Str) -> Sight {
  builder.send(Server.playing.board(id)).sight
}

pub fn play_round(host: TestClient, guest: TestClient, id: Str, west: Rise, east: Rise) {
  round = sight_of(host, id).round()
  host.send(Server.playing.place(id, round, west))
  guest.send(Server.playing.place(id, round, east))
}

test "each builder sees their own spans, and only that the other has placed" {
  play(() => {
    (ann, bo) = (joined("ann"), joined("bo"))
    id = begin(ann, bo)
    play_round(ann, bo, id, 3, -1)
    bo.send(Server.playing.place(id, 2, 2))
    kill()
    start([])

    (west, east) = (sight_of(ann, id), sight_of(bo, id))
    expect west.side is :west and west.half.rises == [3] and west.placed is none
    expect east.side is :east and east.half.rises == [-1] and east.placed == 2
    expect west.has_partner_placed and not east.has_partner_placed
    expect west.partner_unit_name == east.half.unit_name
  })
}

test "nobody builds alone, or in someone else's game" {
  play(() => {
    (ann, bo) = (joined("ann"), joined("bo"))
    alone = Server.playing.place(ann.send(Server.lobby.host(3)), 1, 1)
    expect ann.send(alone) fails e and e.message == "Wait for a partner to join first."

    id = begin(ann, bo)
    for stranger in [joined("mal"), signed_in("admin")] {
      expect stranger.send(Server.playing.board(id)) fails e and e.kind is :not_found
      expect stranger.send(Server.playing.place(id, 1, 1)) fails e and e.kind is :not_found
      expect stranger.send(Server.playing.take_back(id, 1)) fails e and e.kind is :not_found
    }
  })
}

test "a span that's too steep, or not in whole units, is refused" {
  play(() => {
    ann = joined("ann")
    id = begin(ann, joined("bo"))
    for rise in ["4", "-4", "1.5"] {
      body = "\{\"id\":\"{id}\",\"round\":1,\"rise\":{rise}\}"
      reply = ann.post("/_calls/playing/place", body)
      expect reply.status() == 400 and reply.text_at("field") == "rise"
    }
  })
}

test "when both place at once, and one from two devices, one round is built" {
  play(() => {
    simulate(only: [], () => {
      (ann, bo) = (joined("ann"), joined("bo"))
      id = begin(ann, bo)
      moves: List<(TestClient, Rise)> = [(copy ann, 1), (copy ann, 2), (copy bo, -3)]
      replies =
        tasks.map_index(3, i => moves[i].0.post_call(Server.playing.place(id, 1, moves[i].1)))
      saved = replies.map(reply => reply.status() == 200)
      expect saved[0] != saved[1] and saved[2]
      expect sight_of(ann, id).half.rises == [if saved[0] { 1 } else { 2 }]
      expect sight_of(bo, id).half.rises == [-3] and sight_of(ann, id).placed is none
    })
  })
}

test "a span that's taken back as the partner places is either built or gone" {
  play(() => {
    simulate(only: [], () => {
      (ann, bo) = (joined("ann"), joined("bo"))
      id = begin(ann, bo)
      ann.send(Server.playing.place(id, 1, 2))
      replies = tasks.map_index(2, i => match i {
        0 => ann.post_call(Server.playing.take_back(id, 1))
        else => bo.post_call(Server.playing.place(id, 1, 0))
      })

      west = sight_of(ann, id)
      if replies[0].status() == 200 {
        expect west.half.rises.is_empty() and west.has_partner_placed
      } else {
        expect west.half.rises == [2] and replies[0].contains("already built")
      }
    })
  })
}
