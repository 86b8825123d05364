import tasks
import test_tabs { css, open_tab }
import server/scenarios { TestClient, anonymous, becomes_true, kill, start }
import ./account { join_by_form, joined }
import ./main { play }
import ./playing

with scenarios

pub fn code_of(host: TestClient, id: Str) -> Text {
  host.send(Server.playing.board(id)).invitation_code
}

// Returns the id of a game that these two have just begun.
pub fn begin(host: TestClient, guest: TestClient, spans: Spans = 3) -> Text {
  guest.send(Server.lobby.join(code_of(host, host.send(Server.lobby.host(spans)))))
}

test "a host sends a link, and a newcomer joins by it" with test_tabs {
  play(() => {
    host = joined("ann").open_tab("/")
    host.click("7 spans")
    host.click("Deal a game")
    host.click("Copy the link")
    code = copy host.texts(css(".code"))[0]
    expect host.copied() == host.value("Invitation link")
    expect host.value("Invitation link").ends_with("/join/{code}")

    guest = open_tab("/join/{code}")
    join_by_form(guest, "bo")
    expect guest.is_visible("ann is waiting on the west bank")
    expect guest.is_visible("You'll each have 7 spans to meet in the middle.")
    guest.click("Take the east bank")
    expect guest.is_visible("Building with ann") and guest.address() == host.address()
    expect becomes_true(5s, () => host.is_visible("Building with bo"))
  })
}

test "a code can be typed loosely, and a wrong one is explained" with test_tabs {
  play(() => {
    ann = joined("ann")
    code = code_of(ann, ann.send(Server.lobby.host(4)))
    tab = joined("bo").open_tab("/")
    tab.type("Invitation code", "AAAA-AAAA")
    tab.click("Find the game")
    expect tab.has_text(css("main"), "No game has that code.") and tab.address() == "/"
    tab.type("Invitation code", code.lower_ascii().replace("-", " "))
    tab.click("Find the game")
    expect tab.is_visible("ann is waiting on the west bank")
  })
}

test "a host can't be their own partner, and nobody else sees the game" {
  play(() => {
    (ann, bo) = (joined("ann"), joined("bo"))
    id = ann.send(Server.lobby.host(3))
    expect ann.send(Server.lobby.invitation(code_of(ann, id))).own_game_id == id
    expect ann.send(Server.lobby.join(code_of(ann, id))) fails e and e.message.contains("your own")
    expect bo.send(Server.lobby.games()).is_empty()
    expect bo.send(Server.playing.board(id)) fails e and e.kind is :not_found
    expect bo.send(Server.lobby.cancel(id)) fails e and e.kind is :not_found
    expect anonymous().send(Server.lobby.join(code_of(ann, id))) fails e and e.kind is :signed_out
  })
}

test "three people race for one seat, and exactly one gets it" {
  play(() => {
    simulate(only: [], () => {
      ann = joined("ann")
      code = code_of(ann, ann.send(Server.lobby.host(3)))
      guests = ["bo", "cy", "di"].map(name => joined(name))
      replies = tasks.map_index(guests.size, i => guests[i].post_call(Server.lobby.join(code)))
      expect replies.count(reply => reply.status() == 200) == 1
      expect replies.count(reply => reply.contains("Someone else has already joined")) == 2
    })
  })
}

test "a canceled game's invitation stops working" with test_tabs {
  play(() => {
    ann = joined("ann")
    id = ann.send(Server.lobby.host(3))
    (code, tab) = (code_of(ann, id), ann.open_tab("/games/{id}"))
    tab.click("Cancel this game")
    tab.click("Cancel it")
    expect tab.address() == "/" and ann.send(Server.lobby.games()).is_empty()
    expect joined("bo").send(Server.lobby.join(code)) fails e and e.kind is :not_found
  })
}

test "a game can't be canceled once someone has joined" {
  play(() => {
    (ann, bo) = (joined("ann"), joined("bo"))
    canceling = Server.lobby.cancel(begin(ann, bo))
    expect ann.send(canceling) fails e and e.message.contains("has begun")
    expect bo.send(canceling) fails e and e.message.contains("has begun")
  })
}

test "a host can have ten invitations open, however many games have begun" {
  play(() => {
    ann = joined("ann")
    _ = begin(ann, joined("bo"))
    for _ in 0..10 { _ = ann.send(Server.lobby.host(3)) }
    expect ann.send(Server.lobby.host(3)) fails e and e.message.contains("Cancel one")
  })
}

test "a game is dealt once, even if the call is sent again after the server is killed" {
  play(() => {
    ann = joined("ann")
    same_call = ann.with_header("idempotency-key", "k1")
    id = same_call.send(Server.lobby.host(5))
    kill()
    start([])
    expect same_call.send(Server.lobby.host(5)) == id
    expect ann.send(Server.lobby.games()).size == 1
  })
}
