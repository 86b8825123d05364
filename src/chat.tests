// The conversation. "Send my height" has its own tests, in sending_heights.tests.
import tasks
import test_tabs { css }
import server/scenarios { becomes_true, wait }
import ./account { joined, signed_in }
import ./lobby
import ./main { play }
import ./scenes/games { begin, play_round, sight_of }

with scenarios

test "builders talk through every round, and after the finish" with test_tabs {
  play(() => {
    (ann, bo) = (joined("ann"), joined("bo"))
    id = begin(ann, bo)
    (host, guest) = (ann.open_tab("/games/{id}"), bo.open_tab("/games/{id}"))
    host.type("Message", "<b>Hello</b>")
    host.click("Send")
    expect host.value("Message") == ""
    bo.send(Server.chat.send(id, "Hi"))
    for _ in 0..2 { play_round(ann, bo, id, 0, 0) }
    bo.send(Server.chat.send(id, "Last one"))
    host.type("Message", "Oh n")
    play_round(ann, bo, id, 0, 0)
    ann.send(Server.chat.send(id, "Oh"))

    wait(5s)
    expect guest.texts(css(".log h3")) == ["Round 1", "Round 3", "After the finish"]
    expect guest.texts(css(".message"))
      == ["ann: <b>Hello</b>", "You: Hi", "You: Last one", "ann: Oh"]
    expect host.value("Message") == "Oh n"
  })
}

test "a blank or overlong message is explained, and a lost reply sends no second copy"
    with test_tabs {
  play(() => {
    ann = joined("ann")
    id = begin(ann, joined("bo"))
    tab = ann.open_tab("/games/{id}")
    for text in ["  ", "é".repeat(501)] {
      tab.type("Message", text)
      tab.click("Send")
      expect tab.is_visible("Write a message of up to 500 characters.")
    }

    tab.type("Message", "é".repeat(500))
    tab.set_network(:lost_reply(1))
    tab.click("Send")
    wait(45s)
    expect ann.send(Server.chat.messages(id)).size == 1 and tab.value("Message") == ""
  })
}

test "only a game's two builders read or write its messages" {
  play(() => {
    (ann, bo, cy) = (joined("ann"), joined("bo"), joined("cy"))
    (id, other_id) = (begin(ann, bo), begin(ann, cy))
    ann.send(Server.chat.send(id, "Just for Bo"))
    expect cy.send(Server.chat.messages(other_id)).is_empty()
    for stranger in [cy, signed_in("admin")] {
      expect stranger.send(Server.chat.messages(id)) fails e and e.kind is :not_found
      expect stranger.send(Server.chat.send(id, "Hello")) fails e and e.kind is :not_found
      expect stranger.send(Server.chat.send_height(id, 1)) fails e and e.kind is :not_found
    }

    alone = Server.chat.send(ann.send(Server.lobby.host(3)), "Anyone?")
    expect ann.send(alone) fails e and e.message.contains("Wait for a partner")
  })
}

test "messages that are sent at once all arrive" {
  play(() => {
    simulate(only: [], () => {
      builders = [joined("ann"), joined("bo")]
      id = begin(builders[0], builders[1])
      _ = tasks.map_index(4, i => builders[i % 2].post_call(Server.chat.send(id, "{i}")))
      messages = builders[0].send(Server.chat.messages(id))
      expect messages.map(it => "{it.text} {it.side.name}").sorted()
        == ["0 west", "1 east", "2 west", "3 east"]
    })
  })
}

test "a game holds 1,000 messages, in order, and can still be finished" {
  set_time_limit(2m)
  play(() => {
    (ann, bo) = (joined("ann"), joined("bo"))
    id = begin(ann, bo)
    for number in 1..=1000 { ann.send(Server.chat.send(id, "{number}")) }
    expect bo.send(Server.chat.send(id, "More")) fails e and e.message.contains("limit of 1,000")
    expect bo.send(Server.chat.send_height(id, 1)) fails e and e.message.contains("limit of 1,000")
    expect bo.send(Server.chat.messages(id)).all(it => it.text == "{it.number + 1}")
    for _ in 0..3 { play_round(ann, bo, id, 0, 0) }
    expect sight_of(ann, id).is_finished()
  })
}
