import tasks
import test_tabs { BrowserTab, css, open_blank_tab }
import server/scenarios { TestClient, becomes_true, kill, start, wait }
import ./account { joined, signed_in }
import ./chat
import ./lobby
import ./main { play }
import ./scenes/games { begin, begin_known_game, play_round, sight_of }
import ./scenes/screens { coordinate, expect_true_levels, joints, open_on_phone }

with scenarios

test "each builder sees their own spans, and only that the other has placed" {
  play(() => {
    (ann, bo) = (joined("ann"), joined("bo"))
    id = begin(ann, bo)
    play_round(ann, bo, id, 3, -1)
    bo.send(Server.playing.place(id, 2, 2))
    kill()
    start([])

    (west, east) = (sight_of(ann, id), sight_of(bo, id))
    expect west.side is :west and west.half.rises == [3] and west.placed is none
    expect east.side is :east and east.half.rises == [-1] and east.placed == 2
    expect west.has_partner_placed and not east.has_partner_placed
    expect west.partner_unit_name == east.half.unit_name
  })
}

test "nobody builds alone, or in someone else's game" {
  play(() => {
    (ann, bo) = (joined("ann"), joined("bo"))
    alone = Server.playing.place(ann.send(Server.lobby.host(3)), 1, 1)
    expect ann.send(alone) fails e and e.message == "Wait for a partner to join first."

    id = begin(ann, bo)
    for stranger in [joined("mal"), signed_in("admin")] {
      expect stranger.send(Server.playing.board(id)) fails e and e.kind is :not_found
      expect stranger.send(Server.playing.place(id, 1, 1)) fails e and e.kind is :not_found
      expect stranger.send(Server.playing.take_back(id, 1)) fails e and e.kind is :not_found
    }
  })
}

test "a span that's too steep, or not in whole units, is refused" {
  play(() => {
    ann = joined("ann")
    id = begin(ann, joined("bo"))
    for rise in ["4", "-4", "1.5"] {
      body = "\{\"id\":\"{id}\",\"round\":1,\"rise\":{rise}\}"
      reply = ann.post("/_calls/playing/place", body)
      expect reply.status() == 400 and reply.text_at("field") == "rise"
    }
  })
}

test "when both place at once, and one from two devices, one round is built" {
  play(() => {
    simulate(only: [], () => {
      (ann, bo) = (joined("ann"), joined("bo"))
      id = begin(ann, bo)
      moves: List<(TestClient, Rise)> = [(copy ann, 1), (copy ann, 2), (copy bo, -3)]
      replies =
        tasks.map_index(3, i => moves[i].0.post_call(Server.playing.place(id, 1, moves[i].1)))
      saved = replies.map(reply => reply.status() == 200)
      expect saved[0] != saved[1] and saved[2]
      expect sight_of(ann, id).half.rises == [if saved[0] { 1 } else { 2 }]
      expect sight_of(bo, id).half.rises == [-3] and sight_of(ann, id).placed is none
    })
  })
}

test "a span that's taken back as the partner places is either built or gone" {
  play(() => {
    simulate(only: [], () => {
      (ann, bo) = (joined("ann"), joined("bo"))
      id = begin(ann, bo)
      ann.send(Server.playing.place(id, 1, 2))
      replies = tasks.map_index(2, i => match i {
        0 => ann.post_call(Server.playing.take_back(id, 1))
        else => bo.post_call(Server.playing.place(id, 1, 0))
      })

      west = sight_of(ann, id)
      if replies[0].status() == 200 {
        expect west.half.rises.is_empty() and west.has_partner_placed
      } else {
        expect west.half.rises == [2] and replies[0].contains("already built")
      }
    })
  })
}

test "a game that's abandoned as its last span is placed is either finished or still secret" {
  play(() => {
    simulate(only: [], () => {
      (ann, bo) = (joined("ann"), joined("bo"))
      id = begin(ann, bo)
      for _ in 0..2 { play_round(ann, bo, id, 0, 0) }
      ann.send(Server.playing.place(id, 3, 0))
      replies = tasks.map_index(2, i => match i {
        0 => ann.post_call(Server.playing.abandon(id))
        else => bo.post_call(Server.playing.place(id, 3, 0))
      })

      board = bo.send(Server.playing.board(id))
      if replies[0].status() == 200 {
        expect replies[1].contains("abandoned")
          and board.abandoned_by == :west
          and board.reveal is none
      } else {
        expect replies[0].contains("already finished") and replies[1].status() == 200
        expect board.abandoned_by is none and board.reveal is not none
      }
    })
  })
}

test "both builders get the same truth, after the last span and not before" {
  play(() => {
    (ann, bo) = (joined("ann"), joined("bo"))
    id = begin(ann, bo)
    for _ in 0..2 { play_round(ann, bo, id, 1, -1) }
    ann.send(Server.playing.place(id, 3, 0))
    board = Server.playing.board(id)
    expect ann.send(board).reveal is none and bo.send(board).reveal is none
    bo.send(Server.playing.place(id, 3, 2))
    expect ann.send(board).reveal == bo.send(board).reveal
    expect ann.send(board).reveal?.east.half.rises == [-1, -1, 2]
    expect ann.send(Server.playing.place(id, 4, 0)) fails e and e.message.contains("finished")
  })
}

// ## Through the page

test "two builders play a round, and each sees only their own half" with test_tabs {
  play(() => {
    (ann, bo) = (joined("ann"), joined("bo"))
    id = begin(ann, bo)
    (west, east) = (sight_of(ann, id).half, sight_of(bo, id).half)
    (host, guest) = (ann.open_tab("/games/{id}"), bo.open_tab("/games/{id}"))
    expect host.is_visible("You measure in {west.unit_name.many}, and bo in {east.unit_name.many}.")
    expect host.is_visible("Round 1 of 3") and host.is_disabled("Place span 1")

    host.click("Raise by 2")
    expect host.texts(css("text.figure")) == ["{west.bank + 2}", "{west.bank}"]
    host.click("Place span 1")
    expect host.has_text(css("main"), "Your span rises by 2 {west.unit_name.many}.")
    expect becomes_true(5s, () => guest.is_visible("ann has placed a span"))
    guest.click("Lower by 3")
    guest.click("Place span 1")

    expect becomes_true(5s, () => host.is_visible("Round 2 of 3"))
    expect host.is_visible("Your tip is at {west.bank + 2} {west.unit_name.many}")
    expect host.texts(css("text.figure")) == ["{west.bank}", "{west.bank + 2}"]
    expect guest.texts(css("text.figure")) == ["{east.bank}", "{east.bank - 3}"]
    expect host.count(css(".half.east")) == 0 and guest.count(css(".half.west")) == 0
    expect guest.is_disabled("Place span 2")

    // A built rise of 2 and a planned fall of 1 are drawn in proportion, and in opposite
    // directions.
    host.click("Lower by 1")
    drawn = joints(host, "west")
    planned_fall = coordinate(host, ".planned .deck", "y2") - drawn[1]
    expect planned_fall > 5.0 and (drawn[0] - drawn[1] - 2.0 * planned_fall).abs() < 0.01
    expect_true_levels(host, west.bank, drawn[0], planned_fall)
  })
}

test "a builder takes a span back and places another" with test_tabs {
  play(() => {
    (ann, bo) = (joined("ann"), joined("bo"))
    id = begin(ann, bo)
    tab = ann.open_tab("/games/{id}")
    tab.click("Lower by 1")
    tab.click("Place span 1")
    expect tab.has_text(css("main"), "falls by 1 {sight_of(ann, id).half.unit_name.one}.")
    tab.click("Take it back")
    tab.click("Keep level")
    tab.click("Place span 1")
    expect tab.has_text(css("main"), "Your span is level.") and sight_of(ann, id).placed == 0
  })
}

test "a hidden tab's title says when it's your move" with test_tabs {
  play(() => {
    (ann, bo) = (joined("ann"), joined("bo"))
    id = begin(ann, bo)
    ann.send(Server.playing.place(id, 1, 0))
    tab = ann.open_tab("/games/{id}")
    expect tab.title() == "Waiting · Building with bo"
    tab.hide()
    wait(1m)
    bo.send(Server.playing.place(id, 1, 0))
    expect becomes_true(30s, () => tab.title() == "Your move · Building with bo")
  })
}

test "a span is placed once, whatever the network does" with test_tabs {
  play(() => {
    (ann, bo) = (joined("ann"), joined("bo"))
    id = begin(ann, bo)
    bo.send(Server.playing.place(id, 1, 0))
    tab = ann.open_tab("/games/{id}")
    tab.click("Raise by 1")
    tab.set_network(each(:lost_request(1), :lost_reply(1), :repeat(5s)))
    tab.click("Place span 1")
    wait(45s)
    expect sight_of(ann, id).half.rises == [1] and sight_of(ann, id).placed is none
    expect tab.is_visible("Round 2 of 3") and not tab.has_text(css("body"), "round is over")
  })
}

test "a span that arrives after its round isn't used in the next" with test_tabs {
  play(() => {
    (ann, bo) = (joined("ann"), joined("bo"))
    id = begin(ann, bo)
    tab = ann.open_tab("/games/{id}")
    tab.click("Raise by 3")
    tab.set_network(:late_request(2s))
    tab.click("Place span 1")
    play_round(ann, bo, id, -1, 0)
    expect becomes_true(10s, () => tab.has_text(css("body"), "That round is over."))
    expect sight_of(ann, id).half.rises == [-1] and sight_of(ann, id).placed is none
  })
}

test "one builder suggests a survey, the other agrees, and each gets their own reading"
    with test_tabs {
  play(() => {
    (ann, bo) = (joined("ann"), joined("bo"))
    id = begin(ann, bo)
    (host, guest) = (ann.open_tab("/games/{id}"), bo.open_tab("/games/{id}"))
    expect host.has_text(css("li[aria-label=Crag]"), "In the mist until round 3")
    host.click("Suggest: survey the willow")
    host.click("Never mind")
    host.click("Suggest: survey the mill")
    expect host.is_visible("Waiting for bo") and host.is_visible("2 of 2 left")
    expect becomes_true(5s, () => guest.has_text(css("li[aria-label=Mill]"), "ann suggests this"))
    guest.click("Agree: survey the mill")

    expect becomes_true(5s, () => host.is_visible("1 of 2 left"))
    for (tab, sight) in [(copy host, sight_of(ann, id)), (copy guest, sight_of(bo, id))] {
      reading = "{sight.readings[0].height} {sight.half.unit_name.many}"
      expect tab.texts(css(".surveys b")) == [reading]
      expect tab.has_text(css("li[aria-label=Willow]"), "Wait for the next round")
    }
  })
}

test "a partner's suggestion is shown beside the span, and can be taken up there" with test_tabs {
  play(() => {
    (ann, bo) = (joined("ann"), joined("bo"))
    id = begin(ann, bo)
    bo.send(Server.playing.survey(id, 1, :mill))
    tab = ann.open_tab("/games/{id}")
    expect tab.is_visible("bo would like to survey the mill this round.")
    tab.click("Survey it")
    expect sight_of(bo, id).readings.map(it => it.landmark) == [:mill]
    expect not tab.is_visible("Survey it")
  })
}

test "the last survey isn't spent on a suggestion that changes during a press, or just before a tap"
    with test_tabs {
  set_time_limit(2m)
  is_tap = each(false, true)
  play(() => {
    (ann, bo) = (joined("ann"), joined("bo"))
    id = begin_known_game(ann, bo)
    for _ in 2..5 { play_round(ann, bo, id, 0, 0) }
    bo.send(Server.playing.survey(id, 5, :crag))
    tab = if is_tap { open_on_phone(ann, id) } else { ann.open_tab("/games/{id}") }
    wait(2s)
    if not is_tap {
      tab.hover("Survey it")
      tab.pointer_down()
    }

    bo.send(Server.playing.survey(id, 5, :willow))
    wait(200ms)
    if is_tap { tab.tap("Survey it") } else { tab.pointer_up() }

    wait(2s)
    expect sight_of(ann, id).surveys_left() == 1
    expect tab.is_visible("bo would like to survey the willow this round.")
    if is_tap {
      expect tab.has_text(css("body"), "That changed just as you pressed it")
    }

    tab.click("Survey it")
    expect [sight_of(ann, id), sight_of(bo, id)].map(it => it.readings.last()?.height) == [6, 4]
  })
}

test "agreeing to a survey on a screen that's out of date is refused" with test_tabs {
  play(() => {
    (ann, bo) = (joined("ann"), joined("bo"))
    id = begin(ann, bo)
    bo.send(Server.playing.survey(id, 1, :mill))
    tab = ann.open_tab("/games/{id}")
    tab.set_network(:late_request(2s))
    tab.click("Survey it")
    bo.send(Server.playing.survey(id, 1, :willow))
    wait(5s)
    expect tab.is_visible("bo would like to survey the willow this round.")
    expect tab.is_visible("Your partner is no longer suggesting the mill.")
    expect sight_of(ann, id).surveys_left() == 2
  })
}

test "two builders who ask for the same survey at once spend only one" {
  play(() => {
    simulate(only: [], () => {
      builders = [joined("ann"), joined("bo")]
      id = begin(builders[0], builders[1])
      _ = tasks.map_index(4, i => builders[i % 2].post_call(Server.playing.survey(id, 1, :mill)))
      sight = sight_of(builders[0], id)
      expect sight.surveys_left() == 1 and sight.own_suggestion is none
      expect sight.partners_suggestion is none
    })
  })
}

test "agreeing as the suggestion is replaced surveys the old landmark, or leaves the new one" {
  play(() => {
    simulate(only: [], () => {
      (ann, bo) = (joined("ann"), joined("bo"))
      id = begin(ann, bo)
      bo.send(Server.playing.survey(id, 1, :mill))
      replies = tasks.map_index(2, i => match i {
        0 => ann.post_call(Server.playing.agree_to_survey(id, 1, :mill))
        else => bo.post_call(Server.playing.survey(id, 1, :willow))
      })

      sight = sight_of(ann, id)
      if replies[0].status() == 200 {
        expect sight.readings.map(it => it.landmark) == [:mill]
      } else {
        expect sight.readings.is_empty() and sight.partners_suggestion == :willow
      }
    })
  })
}

test "a builder abandons a game, which ends it for both and reveals nothing" with test_tabs {
  play(() => {
    (ann, bo) = (joined("ann"), joined("bo"))
    id = begin(ann, bo)
    for _ in 0..2 { play_round(ann, bo, id, 1, 1) }
    bo.send(Server.playing.place(id, 3, 0))
    (host, guest) = (ann.open_tab("/games/{id}"), bo.open_tab("/games/{id}"))
    guest.click("Abandon this game")
    guest.click("Abandon it")
    expect guest.has_text(css("main header"), "You abandoned this game.")
    expect becomes_true(5s, () => host.has_text(css("main header"), "bo abandoned this game."))
    expect host.count(css("main button")) == 0 and host.count(css(".half.west")) == 1

    for call in [
      Server.playing.place(id, 3, 0),
      Server.playing.survey(id, 3, :crag),
      Server.playing.agree_to_survey(id, 3, :crag),
      Server.playing.abandon(id),
      Server.chat.send(id, "Come back"),
      Server.chat.send_height(id, 3),
    ] {
      expect ann.send(call) fails e and e.message == "This game has been abandoned."
    }

    expect ann.send(Server.playing.board(id)).reveal is none
  })
}

test "a finished game can't be abandoned, and nor can someone else's" {
  play(() => {
    (ann, bo) = (joined("ann"), joined("bo"))
    id = begin(ann, bo)
    expect joined("mal").send(Server.playing.abandon(id)) fails e and e.kind is :not_found
    for _ in 0..3 { play_round(ann, bo, id, 0, 0) }
    expect ann.send(Server.playing.abandon(id)) fails e and e.message.contains("already finished")
  })
}
