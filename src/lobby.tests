import tasks
import test_tabs { css, open_tab }
import server/scenarios { TestClient, anonymous, becomes_true, kill, move_clock, start, wait }
import ./account { join_by_form, joined }
import ./main { play }
import ./playing
import ./scenes/games { begin, begin_known_game, code_of, finish, play_round, saved_deal }

with scenarios

test "a host sends a link, and a newcomer joins by it" with test_tabs {
  play(() => {
    host = joined("ann").open_tab("/")
    host.click("7 spans")
    host.click("Deal a game")
    host.click("Copy the link")
    code = copy host.texts(css(".code"))[0]
    expect host.copied() == host.value("Invitation link")
    expect host.value("Invitation link").ends_with("/join/{code}")

    guest = open_tab("/join/{code}")
    expect guest.has_text(css("main"), "You've been invited to a game.")
    join_by_form(guest, "bo")
    expect guest.is_visible("ann is waiting on the west bank")
    expect guest.is_visible("You'll each have 7 spans to meet in the middle.")
    guest.click("Take the east bank")
    expect guest.is_visible("Building with ann") and guest.address() == host.address()
    expect becomes_true(5s, () => host.is_visible("Building with bo"))
  })
}

test "a code can be typed loosely, and a wrong one is explained" with test_tabs {
  play(() => {
    ann = joined("ann")
    code = code_of(ann, ann.send(Server.lobby.host(4)))
    tab = joined("bo").open_tab("/")
    tab.type("Invitation code", "AAAA-AAAA")
    tab.click("Find the game")
    expect tab.has_text(css("main"), "No game has that code.") and tab.address() == "/"
    tab.type("Invitation code", code.lower_ascii().replace("-", " "))
    tab.click("Find the game")
    expect tab.is_visible("ann is waiting on the west bank")
  })
}

test "a pasted link finds its game, and so does a code whose hyphen a phone has changed"
    with test_tabs {
  set_time_limit(2m)
  play(() => {
    ann = joined("ann")
    code = code_of(ann, ann.send(Server.lobby.host(5)))
    (link, tab) = ("https://app.example/join/", joined("bo").open_tab("/"))
    for typed in [
      "{link}{code}/",
      "{link}{code}?fbclid=1",
      "{link}{code}/?from=a/b#top",
      code.lower_ascii().replace("-", "–"),
      code.replace("-", "—"),
      code.replace("-", "\u{a0}"),
    ] {
      tab.visit("/")
      tab.paste("Invitation code", typed)
      tab.click("Find the game")
      expect tab.is_visible("ann is waiting on the west bank")
    }

    tab.visit("/")
    for typed in ["K7QM-2X9E", "{link}", "{link}K7QM-2X9E?x=/{code}"] {
      tab.type("Invitation code", typed)
      tab.click("Find the game")
      expect tab.has_text(css("main"), "No game has that code.") and tab.address() == "/"
    }
  })
}

test "a host can't be their own partner, and nobody else sees the game" {
  play(() => {
    (ann, bo) = (joined("ann"), joined("bo"))
    id = ann.send(Server.lobby.host(3))
    expect ann.send(Server.lobby.invitation(code_of(ann, id))).own_game_id == id
    expect ann.send(Server.lobby.join(code_of(ann, id))) fails e and e.message.contains("your own")
    expect bo.send(Server.lobby.games()).is_empty()
    expect bo.send(Server.playing.board(id)) fails e and e.kind is :not_found
    expect bo.send(Server.lobby.cancel(id)) fails e and e.kind is :not_found
    expect anonymous().send(Server.lobby.join(code_of(ann, id))) fails e and e.kind is :signed_out
  })
}

test "someone who comes too late, or to another's game, is told so" with test_tabs {
  play(() => {
    ann = joined("ann")
    id = begin(ann, joined("bo"))
    tab = joined("cy").open_tab("/join/{code_of(ann, id)}")
    expect tab.texts(css("h1")) == ["Someone else has already joined that game."]
    tab.visit("/games/{id}")
    expect tab.texts(css("h1")) == ["You have no such game."] and tab.count(css(".brand")) == 1
  })
}

test "a builder who opens the invitation again is led to their game" with test_tabs {
  play(() => {
    (ann, bo) = (joined("ann"), joined("bo"))
    id = begin_known_game(ann, bo)
    tab = bo.open_tab("/join/{code_of(ann, id)}")
    expect tab.texts(css("h1")) == ["You're in this game"]
    tab.click("Go to the game")
    expect tab.address() == "/games/{id}" and tab.is_visible("Round 2 of 5")
  })
}

test "three people race for one seat, and exactly one gets it" {
  play(() => {
    simulate(only: [], () => {
      ann = joined("ann")
      code = code_of(ann, ann.send(Server.lobby.host(3)))
      guests = ["bo", "cy", "di"].map(name => joined(name))
      replies = tasks.map_index(guests.size, i => guests[i].post_call(Server.lobby.join(code)))
      expect replies.count(reply => reply.status() == 200) == 1
      expect replies.count(reply => reply.contains("Someone else has already joined")) == 2
    })
  })
}

test "a canceled game's invitation stops working" with test_tabs {
  play(() => {
    ann = joined("ann")
    id = ann.send(Server.lobby.host(3))
    (code, tab) = (code_of(ann, id), ann.open_tab("/games/{id}"))
    tab.click("Cancel this game")
    tab.click("Cancel it")
    expect tab.address() == "/" and ann.send(Server.lobby.games()).is_empty()
    expect joined("bo").send(Server.lobby.join(code)) fails e and e.kind is :not_found
  })
}

test "a game can't be canceled once someone has joined" {
  play(() => {
    (ann, bo) = (joined("ann"), joined("bo"))
    canceling = Server.lobby.cancel(begin(ann, bo))
    expect ann.send(canceling) fails e and e.message.contains("has begun")
    expect bo.send(canceling) fails e and e.message.contains("has begun")
  })
}

test "a host can have ten invitations open, however many games have begun" {
  play(() => {
    ann = joined("ann")
    _ = begin(ann, joined("bo"))
    for _ in 0..10 { _ = ann.send(Server.lobby.host(3)) }
    expect ann.send(Server.lobby.host(3)) fails e and e.message.contains("Cancel one")
  })
}

test "a canceled or accepted invitation makes room for another, and a rematch needs none" {
  play(() => {
    (ann, bo) = (joined("ann"), joined("bo"))
    finished_id = begin(ann, bo)
    for _ in 0..3 { play_round(ann, bo, finished_id, 0, 0) }
    ids = List.filled_by(10, _ => ann.send(Server.lobby.host(3)))
    _ = ann.send(Server.lobby.rematch(finished_id, 3))
    ann.send(Server.lobby.cancel(ids[0]))
    _ = bo.send(Server.lobby.join(code_of(ann, ids[1])))
    for _ in 0..2 { _ = ann.send(Server.lobby.host(3)) }
    expect ann.send(Server.lobby.host(3)) fails e and e.message.contains("Cancel one")
  })
}

test "a game that's canceled as someone joins is either gone or begun" {
  play(() => {
    simulate(only: [], () => {
      (ann, bo) = (joined("ann"), joined("bo"))
      id = ann.send(Server.lobby.host(3))
      code = code_of(ann, id)
      replies = tasks.map_index(2, i => match i {
        0 => ann.post_call(Server.lobby.cancel(id))
        else => bo.post_call(Server.lobby.join(code))
      })

      (anns, bos) = (ann.send(Server.lobby.games()), bo.send(Server.lobby.games()))
      if replies[0].status() == 200 {
        expect replies[1].contains("No game has that code") and anns.is_empty() and bos.is_empty()
      } else {
        expect replies[0].contains("has begun") and replies[1].status() == 200
        expect (anns + bos).map(game => game.stage) == [:own_move(1), :own_move(1)]
      }
    })
  })
}

test "an invitation still works after a year, and a restart" {
  play(() => {
    ann = joined("ann")
    id = ann.send(Server.lobby.host(3))
    code = code_of(ann, id)
    kill()
    move_clock(365 * 24h)
    start([])
    expect joined("bo").send(Server.lobby.join(code)) == id
  })
}

test "a game is dealt once, even if the call is sent again after the server is killed" {
  play(() => {
    ann = joined("ann")
    same_call = ann.with_header("idempotency-key", "k1")
    id = same_call.send(Server.lobby.host(5))
    kill()
    start([])
    expect same_call.send(Server.lobby.host(5)) == id
    expect ann.send(Server.lobby.games()).size == 1
  })
}

test "after the finish, either builder hosts the next game for both" with test_tabs {
  play(() => {
    (ann, bo) = (joined("ann"), joined("bo"))
    id = begin(ann, bo)
    expect bo.send(Server.lobby.rematch(id, 3)) fails e and e.message.contains("Finish this")
    for _ in 0..3 { play_round(ann, bo, id, 0, 0) }
    expect joined("mal").send(Server.lobby.rematch(id, 3)) fails e and e.kind is :not_found

    (anns_tab, bos_tab) = (ann.open_tab("/games/{id}"), bo.open_tab("/games/{id}"))
    bos_tab.click("4 spans")
    bos_tab.click("Deal the next game")
    expect bos_tab.is_visible("Round 1 of 4") and bos_tab.count(css(".half.west")) == 1
    wait(5s)
    anns_tab.click("Go to the next game")
    expect anns_tab.address() == bos_tab.address() and anns_tab.count(css(".half.east")) == 1
  })
}

test "a rematch is dealt afresh, since both builders know the last deal" {
  play(() => {
    (ann, bo) = (joined("ann"), joined("bo"))
    id = begin(ann, bo)
    for _ in 0..3 { play_round(ann, bo, id, 0, 0) }
    next_id = ann.send(Server.lobby.rematch(id, 3))
    (last, next) = (saved_deal(id), saved_deal(next_id))
    expect (next.west, next.east) != (last.west, last.east) and next.skyline != last.skyline
    expect bo.send(Server.playing.board(next_id)).reveal is none
  })
}

test "an abandoned game has no rematch, so nobody is seated with someone they've left" {
  play(() => {
    (ann, bo) = (joined("ann"), joined("bo"))
    id = begin(ann, bo)
    bo.send(Server.playing.abandon(id))
    expect ann.send(Server.lobby.rematch(id, 3)) fails e and e.message.contains("Finish this")
  })
}

test "two builders who ask for a rematch at once get one game" {
  play(() => {
    simulate(only: [], () => {
      builders = [joined("ann"), joined("bo")]
      id = begin(builders[0], builders[1])
      for _ in 0..3 { play_round(builders[0], builders[1], id, 0, 0) }
      replies = tasks.map_index(2, i => builders[i].post_call(Server.lobby.rematch(id, 3)))
      expect replies.count(reply => reply.status() == 200) == 1
      expect replies.count(reply => reply.contains("already been dealt")) == 1
      expect builders[1].send(Server.lobby.games()).size == 2
    })
  })
}

test "the first screen says whose move it is in each game" with test_tabs {
  play(() => {
    (ann, bo, cy) = (joined("ann"), joined("bo"), joined("cy"))
    tab = ann.open_tab("/")
    expect tab.count(css(".games li")) == 0 and tab.count(css(".stats")) == 0

    with_bo = begin(ann, bo, 4)
    play_round(ann, bo, with_bo, 0, 0)
    bo.send(Server.playing.place(with_bo, 2, 0))
    ann.send(Server.playing.place(begin(cy, ann, 6), 1, 0))
    _ = ann.send(Server.lobby.host(8))
    wait(5s)
    expect tab.texts(css(".games h3")) == ["With bo", "No partner yet", "With cy"]
    expect tab.texts(css(".games .badge")) == ["Your move", "Invite a friend", "Their move"]
    expect tab.texts(css(".games p")) == ["Round 2 of 4", "8 spans each", "Round 1 of 6"]
  })
}

test "past games are listed with their misses, and only finished ones count" with test_tabs {
  play(() => {
    (ann, bo, cy) = (joined("ann"), joined("bo"), joined("cy"))
    (exact, missed) = (begin(ann, bo), begin(cy, ann))
    finish(ann, bo, exact, 0)
    finish(cy, ann, missed, 2)
    bo.send(Server.playing.abandon(begin(ann, bo, 7)))
    miss = 2 * (saved_deal(missed).west.unit - saved_deal(missed).east.unit).abs()

    tab = ann.open_tab("/")
    expect tab.count(css(".games li")) == 0
    expect tab.texts(css(".stats dd")) == ["2", "1", "{miss / 2}.0 pebbles"]
    expect tab.texts(css(".row-link")) == ["bo", "cy", "bo"]
    expect tab.texts(css("tbody .badge")) == ["Abandoned", "{miss} pebbles", "Exact"]
    tab.click("cy")
    expect tab.address() == "/games/{missed}"
  })
}

test "a visitor can read the rules, and a builder can open them during a game" with test_tabs {
  play(() => {
    visitor = open_tab("/")
    expect visitor.is_visible("Build one span a round") and visitor.is_visible("Sign in")
    expect not visitor.has_text(css("main"), "invited")

    ann = joined("ann")
    tab = ann.open_tab("/games/{begin(ann, joined("bo"))}")
    tab.click("How to play")
    expect tab.is_visible("Build one span a round")
    expect tab.is_visible("Note what you're told") and tab.is_visible("Agree on a target")
    expect tab.has_text(css(".steps"), "press the notebook's “Fill in” button")
    tab.click("Close")
    expect not tab.is_visible("Build one span a round")
  })
}
