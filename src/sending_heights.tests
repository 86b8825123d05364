// "Send my height", whose number is only true of the round that it was pressed in.
import tasks
import test_tabs
import server/scenarios { TestClient, becomes_true, stored_rows, wait }
import ../share/terms { Rise }
import ./account { joined }
import ./chat
import ./main { play }
import ./notebook
import ./playing
import ./scenes/games {
  begin, begin_known_game, chat_log, play_round, saved_notes, say, sight_of, take_survey,
}
import ./scenes/screens { endings, fields, fill_in_bos }

with scenarios

test "one press sends a builder's height or reading, in their own unit" with test_tabs {
  play(() => {
    (ann, bo) = (joined("ann"), joined("bo"))
    id = begin(ann, bo)
    take_survey(ann, bo, id, :mill)
    play_round(ann, bo, id, 1, -2)
    (tab, east) = (bo.open_tab("/games/{id}"), sight_of(bo, id))
    tab.click("Send my height")
    wait(1s)
    tab.click("Send mill reading")
    expect ann.send(Server.chat.messages(id)).map(message => message.text) == [
      "My tip is at {east.half.bank - 2} {east.half.unit_name.many}.",
      "I make the mill {east.readings[0].height} {east.half.unit_name.many}.",
    ]
  })
}

test "a height that's sent as the round is built is either in that round or refused" {
  play(() => {
    simulate(only: [], () => {
      (ann, bo) = (joined("ann"), joined("bo"))
      id = begin_known_game(ann, bo)
      bo.send(Server.playing.place(id, 2, 3))
      replies = tasks.map_index(2, i => match i {
        0 => bo.post_call(Server.chat.send_height(id, 2))
        else => ann.post_call(Server.playing.place(id, 2, 0))
      })

      messages = chat_log(ann, id)
      if replies[0].status() == 200 {
        expect messages == ["round 2: My tip is at 35 oars."]
      } else {
        expect messages.is_empty() and replies[0].contains("That round is over")
      }
    })
  })
}

// ## Heights that arrive late

const round_is_over = "That round is over, so your height wasn't sent."

test "a height that arrives after its round is refused at no cost, and can be sent afresh"
    with test_tabs {
  set_time_limit(2m)
  play(() => {
    (ann, bo) = (joined("ann"), joined("bo"))
    id = begin_known_game(ann, bo)
    play_round(ann, bo, id, 0, 0)
    take_survey(ann, bo, id, :tower)
    say(bo, id, ["I make the mill 11 oars.", "I make the tower 19 oars."])
    play_round(ann, bo, id, 0, 0)
    bo.send(Server.playing.place(id, 4, 3))
    (host, guest) = (ann.open_tab("/games/{id}"), bo.open_tab("/games/{id}"))
    spent = stored_rows("spending").map(row => row.value)

    guest.set_network(:late_request(2s))
    guest.click("Send my height")
    ann.send(Server.playing.place(id, 4, -3))
    wait(5s)
    expect chat_log(ann, id).size == 2 and guest.is_visible(round_is_over)
    expect stored_rows("spending").map(row => row.value) == spent
    host.click(fill_in_bos)
    expect becomes_true(1s, () => host.is_visible("bo hasn't sent this round's height yet."))
    expect fields(host, "bo", [:mill, :tower], 5) == ["11", "19", ""]

    guest.click("Send my height")
    wait(2s)
    expect chat_log(ann, id)[2..] == ["round 5: My tip is at 38 oars."]
    expect not guest.is_visible(round_is_over)
    host.click(fill_in_bos)
    wait(1s)
    expect fields(host, "bo", [:mill, :tower], 5) == ["11", "19", "38"]
    expect endings(host) == ["End at 56 herons and 40 oars: exact"]
  })
}

test "a height is refused if its sender's own span has just built the round, or the bridge"
    with test_tabs {
  set_time_limit(2m)
  (round, button) = each((4, "Place span 4"), (5, "Place the last span"))
  play(() => {
    (ann, bo) = (joined("ann"), joined("bo"))
    id = begin_known_game(ann, bo)
    for _ in 2..round { play_round(ann, bo, id, 0, 0) }
    ann.send(Server.playing.place(id, round, -3))
    tab = bo.open_tab("/games/{id}")
    tab.click("Raise by 3")
    tab.set_network(:late_request(1s))
    tab.click(button)
    tab.click("Send my height")
    wait(5s)
    expect sight_of(bo, id).half.tip() == 38
    expect chat_log(ann, id).is_empty() and tab.is_visible(round_is_over)
  })
}

test "a height that arrives in its round is there once, even if its reply is lost" with test_tabs {
  play(() => {
    (ann, bo) = (joined("ann"), joined("bo"))
    id = begin_known_game(ann, bo)
    tab = bo.open_tab("/games/{id}")
    tab.set_network(:lost_reply(1))
    tab.click("Send my height")
    play_round(ann, bo, id, -3, 3)
    wait(45s)
    expect chat_log(ann, id) == ["round 2: My tip is at 35 oars."]
    expect not tab.is_visible(round_is_over)
  })
}

test "a reading or a typed message is never refused for being late" with test_tabs {
  set_time_limit(2m)
  play(() => {
    (ann, bo) = (joined("ann"), joined("bo"))
    id = begin_known_game(ann, bo)
    tab = bo.open_tab("/games/{id}")
    tab.set_network(:late_request(2s))
    tab.click("Send mill reading")
    play_round(ann, bo, id, 0, 0)
    wait(5s)
    _ = ann.send(Server.notebook.fill_in(id, 3))
    expect saved_notes(ann, id) == ["mill 11"]

    for text in ["nearly there", "My tip is at 35 oars.", "nearly there"] {
      tab.type("Message", text)
      tab.set_network(:late_request(2s))
      tab.click("Send")
      play_round(ann, bo, id, 0, 1)
      wait(5s)
    }

    expect sight_of(ann, id).is_finished()
      and chat_log(ann, id) == [
        "round 3: I make the mill 11 oars.",
        "round 4: nearly there",
        "round 5: My tip is at 35 oars.",
        "round 6: nearly there",
      ]
  })
}

// What happens to a press of "Send my height". If it's `behind`, it's made on a screen that hasn't
// heard that the round is built.
type Press = on_time | reply_lost | repeated | late | lost | behind

// In each round, Bo presses the button once, and his span is built with this rise.
data Turn { press: Press, rise: Rise }

test "a partner who only uses the button is never noted at a wrong tip, whatever the network does" (
  first: Turn,
  second: Turn,
  third: Turn,
) with test_tabs {
  set_time_limit(5m)
  play(() => {
    (ann, bo) = (joined("ann"), joined("bo"))
    id = begin_known_game(ann, bo)
    tab = bo.open_tab("/games/{id}")
    var true_tip = 35
    for turn in [first, second, third] {
      tab.set_network(match turn.press {
        :on_time => :ok
        :reply_lost => :lost_reply(1)
        :repeated => :repeat(1s)
        :late => :late_request(1s)
        :lost => :lost_request(1)
        :behind => :offline
      })

      if turn.press is not :behind { tab.click("Send my height") }
      has_arrived = turn.press is :on_time | :reply_lost | :repeated
      expect filled_in_tip(ann, id) == if has_arrived { some(true_tip) } else { none }

      play_round(ann, bo, id, 0, turn.rise)
      true_tip += turn.rise
      if turn.press is :behind { tab.click("Send my height") }
      tab.set_network(:ok)
      wait(10s)
      expect filled_in_tip(ann, id) is none
    }
  })
}

fn filled_in_tip(builder: TestClient, id: Str) -> Int? {
  _ = builder.send(Server.notebook.fill_in(id, sight_of(builder, id).round()))
  builder.send(Server.notebook.tip(id)).map(height => Int(height))
}
