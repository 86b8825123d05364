// Filling in a notebook from the partner's messages.
import tasks
import test_tabs { css }
import server/scenarios { becomes_true, kill, start, wait }
import ./account { joined, signed_in }
import ./lobby
import ./main { play }
import ./notebook
import ./playing
import ./scenes/games {
  begin, begin_known_game, begin_with_numbers_sent, play_round, saved_notes, say, sight_of,
  take_survey,
}
import ./scenes/screens { conversions, endings, fields, fill_in_bos }

with scenarios

test "a number that the partner hasn't sent isn't filled in, and its note stays" {
  play(() => {
    (ann, bo) = (joined("ann"), joined("bo"))
    id = begin_known_game(ann, bo)
    expect ann.send(Server.notebook.fill_in(id, 2)) == [:tip, :reading(:mill)]
    expect saved_notes(ann, id).is_empty()

    // Neither her own words count, nor his in another game or another unit.
    say(ann, id, ["My tip is at 35 oars.", "I make the mill 11 oars."])
    _ = begin_with_numbers_sent(ann, bo)
    say(bo, id, ["I make the mill 16 herons.", "About 35"])
    ann.send(Server.notebook.write(:mill, id, 8))
    ann.send(Server.notebook.write_tip(id, 2, 53))
    expect ann.send(Server.notebook.fill_in(id, 2)) == [:tip, :reading(:mill)]
    expect saved_notes(ann, id) == ["mill 8", "tip 53"]

    say(bo, id, ["My tip is at 35 oars."])
    expect ann.send(Server.notebook.fill_in(id, 2)) == [:reading(:mill)]
    expect saved_notes(ann, id) == ["mill 8", "tip 35"]
  })
}

test "a tip from an earlier round isn't filled in, nor a reading from before its survey" {
  play(() => {
    (ann, bo) = (joined("ann"), joined("bo"))
    id = begin_with_numbers_sent(ann, bo)
    say(bo, id, ["I make the tower 20 oars."])
    expect ann.send(Server.notebook.fill_in(id, 2)).is_empty()
    expect saved_notes(ann, id) == ["mill 11", "tip 35"]

    play_round(ann, bo, id, -2, 2)
    take_survey(ann, bo, id, :tower)
    ann.send(Server.notebook.write(:mill, id, none))
    expect ann.send(Server.notebook.fill_in(id, 3)) == [:tip, :reading(:tower)]
    expect saved_notes(ann, id) == ["mill 11"]
  })
}

test "what the partner said last is filled in, true or not" {
  play(() => {
    (ann, bo) = (joined("ann"), joined("bo"))
    id = begin_with_numbers_sent(ann, bo)
    say(bo, id, ["My tip is at 99 oars.", "I make the mill 1 oar.", "My tip is at 0 oars."])
    expect ann.send(Server.notebook.fill_in(id, 2)).is_empty()
    expect saved_notes(ann, id) == ["mill 1", "tip 99"] and saved_notes(bo, id).is_empty()
  })
}

// Why a round is no longer under way.
type Cutoff = round_built | finished | abandoned

test "filling in is refused once its round is built or the game is over, and changes no note" {
  cutoff = each(Cutoff.all)
  play(() => {
    (ann, bo) = (joined("ann"), joined("bo"))
    id = begin_with_numbers_sent(ann, bo)
    (round, why) = match cutoff {
      :round_built => {
        play_round(ann, bo, id, -2, 2)
        (2, "That round is over")
      }
      :finished => {
        for _ in 2..=5 { play_round(ann, bo, id, 0, 0) }
        (6, "already finished")
      }
      :abandoned => {
        bo.send(Server.playing.abandon(id))
        (2, "has been abandoned")
      }
    }

    for asked in [2, round] {
      expect ann.send(Server.notebook.fill_in(id, asked)) fails e and e.message.contains(why)
    }

    expect saved_notes(ann, id).is_empty()
  })
}

test "a stranger or an admin can't fill in, and nor can a host who has no partner" {
  play(() => {
    ann = joined("ann")
    id = begin_with_numbers_sent(ann, joined("bo"))
    for stranger in [joined("mal"), signed_in("admin")] {
      expect stranger.send(Server.notebook.fill_in(id, 2)) fails e and e.kind is :not_found
    }

    alone = Server.notebook.fill_in(ann.send(Server.lobby.host(3)), 1)
    expect ann.send(alone) fails e and e.message.contains("Wait for a partner")
  })
}

test "filling in while the round is being built notes all or nothing, and no tip outlasts it" {
  play(() => {
    simulate(only: [], () => {
      (ann, bo) = (joined("ann"), joined("bo"))
      id = begin_with_numbers_sent(ann, bo)
      ann.send(Server.playing.place(id, 2, -2))
      replies = tasks.map_index(3, i => match i {
        0 => ann.post_call(Server.notebook.fill_in(id, 2))
        1 => bo.post_call(Server.notebook.fill_in(id, 2))
        else => bo.post_call(Server.playing.place(id, 2, 2))
      })

      expect sight_of(ann, id).round() == 3
      expect saved_notes(ann, id) == if replies[0].status() == 200 { ["mill 11"] } else { [] }
      expect saved_notes(bo, id) == if replies[1].status() == 200 { ["mill 16"] } else { [] }
    })
  })
}

// ## Through the page

test "one press fills in the partner's numbers, round after round, and they see nothing of it"
    with test_tabs {
  set_time_limit(2m)
  play(() => {
    (ann, bo) = (joined("ann"), joined("bo"))
    id = begin_known_game(ann, bo)
    (host, guest) = (ann.open_tab("/games/{id}"), bo.open_tab("/games/{id}"))
    for tab in [copy host, copy guest] {
      tab.click("Send my height")
      tab.click("Send mill reading")
    }

    wait(5s)
    expect fields(host, "bo", [:mill], 2) == ["", ""] and conversions(host).is_empty()
    before = guest.screen()
    host.click(fill_in_bos)
    wait(1s)
    (first, second) = ("End at 56 herons and 40 oars: exact", "End at 57 herons and 38 oars: exact")
    expect fields(host, "bo", [:mill], 2) == ["11", "35"] and host.count(css(".toast")) == 0
    expect conversions(host) == ["7 herons = 5 oars", "3 herons = 2 oars"]
    expect endings(host) == [first, second]
    wait(5s)
    expect guest.screen() == before and fields(guest, "ann", [:mill], 2) == ["", ""]

    guest.click("Fill in ann's numbers")
    wait(1s)
    expect fields(guest, "ann", [:mill], 2) == ["16", "62"] and endings(guest) == [second, first]

    play_round(ann, bo, id, -2, 2)
    wait(5s)
    expect fields(host, "bo", [:mill], 3) == ["11", ""]
    take_survey(ann, bo, id, :tower)
    wait(5s)
    guest.click("Send my height")
    guest.click("Send tower reading")
    wait(5s)
    host.click(fill_in_bos)
    wait(1s)
    expect fields(host, "bo", [:mill, :tower], 3) == ["11", "19", "37"]
    expect conversions(host) == ["7 herons = 5 oars"] and endings(host) == [first]
  })
}

test "a press replaces what was typed, even if that's still being saved, and leaves ordinary notes"
    with test_tabs {
  set_time_limit(2m)
  (typed, is_late) = each(("53", false), ("53", true), ("12345", false))
  play(() => {
    ann = joined("ann")
    id = begin_with_numbers_sent(ann, joined("bo"))
    tab = ann.open_tab("/games/{id}")
    tab.type("bo's mill reading", "8")
    if is_late {
      tab.set_network(:late_request(10s), only: "/_calls/notebook/write_tip")
    }

    tab.type("bo's tip in round 2", typed)
    for _ in 0..2 {
      tab.click(fill_in_bos)
      wait(20s)
      expect fields(tab, "bo", [:mill], 2) == ["11", "35"]
    }

    tab.reload()
    expect fields(tab, "bo", [:mill], 2) == ["11", "35"]
    tab.type("bo's tip in round 2", "36")
    wait(20s)
    tab.reload()
    expect fields(tab, "bo", [:mill], 2) == ["11", "36"]
    kill()
    start([])
    tab.reload()
    expect fields(tab, "bo", [:mill], 2) == ["11", "36"]
    tab.type("bo's mill reading", "")
    wait(20s)
    expect saved_notes(ann, id) == ["tip 36"]
  })
}

test "the button is there before a survey, and says what the partner hasn't sent" with test_tabs {
  play(() => {
    (ann, bo) = (joined("ann"), joined("bo"))
    id = begin(ann, bo)
    (host, guest) = (ann.open_tab("/games/{id}"), bo.open_tab("/games/{id}"))
    host.click(fill_in_bos)
    expect becomes_true(1s, () => host.is_visible("bo hasn't sent this round's height yet."))
    expect fields(host, "bo", [], 1) == [""]

    guest.click("Send my height")
    wait(1s)
    host.click(fill_in_bos)
    wait(1s)
    expect fields(host, "bo", [], 1) == ["{sight_of(bo, id).half.bank}"]

    take_survey(ann, bo, id, :mill)
    play_round(ann, bo, id, 0, 0)
    wait(10s)
    host.click(fill_in_bos)
    missing = "bo hasn't sent this round's height or their mill reading yet."
    expect becomes_true(1s, () => host.is_visible(missing))
    expect fields(host, "bo", [:mill], 2) == ["", ""]
  })
}

test "a press that arrives too late is refused, and the button goes when the game is over"
    with test_tabs {
  set_time_limit(2m)
  cutoff = each(Cutoff.all)
  play(() => {
    (ann, bo) = (joined("ann"), joined("bo"))
    id = begin_with_numbers_sent(ann, bo)
    ann.send(Server.playing.place(id, 2, -2))
    tab = ann.open_tab("/games/{id}")
    tab.set_network(:late_request(10s), only: "/_calls/notebook/fill_in")
    tab.click(fill_in_bos)
    bo.send(Server.playing.place(id, 2, 2))
    why = match cutoff {
      :round_built => "That round is over, so your partner's tip may have moved."
      :finished => {
        for _ in 3..=5 { play_round(ann, bo, id, 0, 0) }
        "This bridge is already finished."
      }
      :abandoned => {
        bo.send(Server.playing.abandon(id))
        "This game has been abandoned."
      }
    }

    expect becomes_true(20s, () => tab.is_visible(why))
    wait(20s)
    expect saved_notes(ann, id).is_empty()
    expect tab.is_visible(fill_in_bos) == (cutoff is :round_built)
    if cutoff is :round_built { expect fields(tab, "bo", [:mill], 3) == ["", ""] }
  })
}

test "on a phone, the button has room for a long name" with test_tabs {
  play(() => {
    // The address that `joined` makes can't be longer.
    (ann, name) = (joined("ann"), "w".repeat(64))
    tab = ann.open_tab("/games/{begin(ann, joined(name))}")
    tab.resize(360, 800)
    expect tab.is_visible("Fill in {name}'s numbers")
    expect not tab.overflows_horizontally(css("html, .notebook, .notebook button"))
  })
}
