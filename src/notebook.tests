import tasks
import test_tabs { BrowserTab, css }
import server/scenarios { TestClient, becomes_true, kill, start, stored_rows, wait }
import ../share/conversion
import ../share/conversion { Pair }
import ../share/terms { Rise, UnitName }
import ./account { joined, signed_in }
import ./main { play }
import ./playing
import ./scenes/games {
  begin, begin_known_game, begin_with_numbers_sent, chat_log, play_round, saved_notes, say,
  sight_of, take_survey,
}
import ./scenes/screens { conversions, endings, fields, fill_in_bos }
import ./lobby

with scenarios

test "the notebook converts by what was typed in it, and keeps that" with test_tabs {
  play(() => {
    (ann, bo) = (joined("ann"), joined("bo"))
    id = begin(ann, bo)
    take_survey(ann, bo, id, :mill)
    play_round(ann, bo, id, 0, 0)
    take_survey(ann, bo, id, :tower)
    (tab, sight) = (ann.open_tab("/games/{id}"), sight_of(ann, id))
    expect tab.count(css(".answer")) == 0

    // If Bo read 4, the mill is from 4 to 5 of his units, which gives round numbers to check.
    (mill, mine) = (F64(sight.readings[0].height), sight.half.unit_name.many)
    tab.type("bo's mill reading", "4")
    tab.type("Convert from {sight.partner_unit_name.many}", "20")
    expect tab.texts(css(".answer")) == [
      "1 {sight.partner_unit_name.one} is {between(mill / 5.0, (mill + 1.0) / 4.0)} {mine}.",
      "That's {between(mill * 4.0, (mill + 1.0) * 5.0)} {mine}.",
    ]

    tab.type("bo's tower reading", "900")
    expect tab.is_visible("Those two readings can't both be right. Check them with bo.")
    tab.type("bo's tower reading", "")
    wait(1s)
    phone = ann.open_tab("/games/{id}", browser: "phone")
    expect phone.value("bo's mill reading") == "4" and phone.value("bo's tower reading") == ""
  })
}

fn between(low: F64, high: F64) -> Text { "between {low.to_fixed(2)} and {high.to_fixed(2)}" }

test "a note belongs to one builder, in one game" {
  play(() => {
    (ann, bo) = (joined("ann"), joined("bo"))
    (id, other_id) = (begin(ann, bo), begin(ann, bo))
    ann.send(Server.notebook.write(:mill, id, 12))
    bo.send(Server.notebook.write(:mill, id, none))
    expect ann.send(Server.notebook.notes(id)) == [Note { landmark: :mill, heard: 12 }]
    expect bo.send(Server.notebook.notes(id)).is_empty()
    expect ann.send(Server.notebook.notes(other_id)).is_empty()
    expect joined("mal").send(Server.notebook.write(:mill, id, 1)) fails e and e.kind is :not_found
  })
}

// Returns the id of a game that these two have begun by surveying the mill.
fn begin_with_mill(ann: TestClient, bo: TestClient) -> Text {
  id = begin(ann, bo)
  take_survey(ann, bo, id, :mill)
  id
}

test "a note that's corrected on another device is corrected on this one" with test_tabs {
  play(() => {
    ann = joined("ann")
    id = begin_with_mill(ann, joined("bo"))
    tab = ann.open_tab("/games/{id}")
    tab.type("bo's mill reading", "21")
    wait(5s)
    ann.send(Server.notebook.write(:mill, id, 12))
    wait(5s)
    expect tab.value("bo's mill reading") == "12"
  })
}

test "a note that couldn't be saved doesn't stay in its field" with test_tabs {
  play(() => {
    ann = joined("ann")
    id = begin_with_mill(ann, joined("bo"))
    ann.send(Server.notebook.write(:mill, id, 21))
    tab = ann.open_tab("/games/{id}")
    tab.set_network(:offline)
    tab.type("bo's mill reading", "12")
    wait(1m)
    tab.set_network(:ok)
    wait(1m)
    expect ann.send(Server.notebook.notes(id)) == [Note { landmark: :mill, heard: 21 }]
    expect tab.value("bo's mill reading") == "21"
  })
}

type Jotting = here | elsewhere | in_an_outage | rubbed_out | rubbed_out_elsewhere | mistyped

test "whatever happens to a note, the range is worked out from what its field shows"
    with test_tabs {
  set_time_limit(5m)
  jottings = [each(Jotting.all), each(Jotting.all)]
  play(() => {
    ann = joined("ann")
    id = begin_with_mill(ann, joined("bo"))
    ann.send(Server.notebook.write(:mill, id, 4))
    (tab, field) = (ann.open_tab("/games/{id}"), "bo's mill reading")
    mine = Noted.of(sight_of(ann, id).readings[0].height) else panic("no mill is that high")
    for index, jotting in jottings {
      heard: Noted = if index == 0 { 12 } else { 21 }
      match jotting {
        :here => tab.type(field, "{heard}")
        :elsewhere => ann.send(Server.notebook.write(:mill, id, heard))
        :in_an_outage => {
          tab.set_network(:offline)
          tab.type(field, "{heard}")
          wait(1m)
          tab.set_network(:ok)
        }
        :rubbed_out => tab.type(field, "")
        :rubbed_out_elsewhere => ann.send(Server.notebook.write(:mill, id, none))
        :mistyped => tab.type(field, "12345")
      }

      wait(1m)
      shown = noted(tab.value(field))
      expect ann.send(Server.notebook.notes(id)).first()?.heard == shown
      expect tab.texts(css(".answer b")) == match shown {
        some(theirs) => [Pair { mine, theirs }.convert(1).text()]
        none => []
      }

      if jotting is :here | :elsewhere { expect shown == heard }
    }
  })
}

fn noted(typed: Str) -> Noted? { Noted.of(try typed.to_int()) }

// ## The converter

const lost_text = "may not have been saved"

test "when the partner ends the game, a builder is warned of an unsent end, and not of the converter"
    with test_tabs {
  set_time_limit(2m)
  (is_abandoned, has_typed_end) = each((false, false), (true, false), (false, true))
  play(() => {
    (ann, bo) = (joined("ann"), joined("bo"))
    id = begin_known_game(ann, bo)
    tab = ann.open_tab("/games/{id}")
    tab.type("bo's mill reading", "11")
    tab.type("Convert from oars", "35")
    if has_typed_end { tab.type("Your end, in herons", "56") }
    wait(5s)
    if is_abandoned {
      bo.send(Server.playing.abandon(id))
    } else {
      for _ in 2..=5 { play_round(ann, bo, id, 0, 0) }
    }

    wait(5s)
    expect tab.has_text(css("main header"), if is_abandoned { "abandoned" } else { "You missed" })
    expect tab.has_text(css("body"), lost_text) == has_typed_end
    expect tab.has_text(css("body"), "“56”") == has_typed_end
      and not tab.has_text(css("body"), "“35”")
  })
}

// Each way in which the converter can go while its builder does nothing.
type Removal = finished | abandoned | note_rubbed_out | notes_contradict

test "however the converter goes, and whatever is in it, nothing is said to be lost"
    with test_tabs {
  set_time_limit(2m)
  (removal, typed) = (each(Removal.all), each("35", "12345", "3.5"))
  play(() => {
    (ann, bo) = (joined("ann"), joined("bo"))
    id = begin_known_game(ann, bo)
    play_round(ann, bo, id, 0, 0)
    take_survey(ann, bo, id, :tower)
    tab = ann.open_tab("/games/{id}")
    tab.type("bo's mill reading", "11")
    tab.type("bo's tip in round 3", "35")
    tab.type("Convert from oars", typed)
    expect tab.is_visible("Enter a whole number from 1 to 9,999.") == (typed != "35")
    wait(5s)
    match removal {
      :finished => for _ in 3..=5 { play_round(ann, bo, id, 0, 0) }
      :abandoned => bo.send(Server.playing.abandon(id))
      :note_rubbed_out => ann.send(Server.notebook.write(:mill, id, none))
      :notes_contradict => ann.send(Server.notebook.write(:tower, id, 900))
    }

    // She may not have finished typing.
    expect becomes_true(1s, () => tab.count(css(".notebook input[inputmode]")) == 0)
    tab.press("7")
    wait(5s)
    expect not tab.has_text(css("body"), lost_text) and not tab.is_visible("Dismiss")
  })
}

test "the converter's number outlasts a round and a reload, and isn't carried into another game"
    with test_tabs {
  set_time_limit(2m)
  play(() => {
    (ann, bo) = (joined("ann"), joined("bo"))
    (id, other_id) = (begin_known_game(ann, bo), begin_known_game(ann, joined("cy")))
    for game_id in [copy id, copy other_id] { ann.send(Server.notebook.write(:mill, game_id, 11)) }
    tab = ann.open_tab("/games/{id}")
    tab.type("Convert from oars", "35")
    play_round(ann, bo, id, 0, 0)
    wait(5s)
    expect tab.value("Convert from oars") == "35"
    expect tab.texts(css(".answer b"))[1] == "between 46.66 and 54.10"
    tab.reload()
    wait(3s)
    expect tab.value("Convert from oars") == "35" and tab.count(css(".answer")) == 2

    tab.click("Meet in the Middle")
    tab.click(css("a[href='/games/{other_id}']"))
    expect tab.value("Convert from oars") == "" and tab.count(css(".answer")) == 1
  })
}

// ## Conversions

test "each builder's notebook lists the conversions that fit, with their own unit first"
    with test_tabs {
  play(() => {
    (ann, bo) = (joined("ann"), joined("bo"))
    id = begin_known_game(ann, bo)
    (host, guest) = (ann.open_tab("/games/{id}"), bo.open_tab("/games/{id}"))
    none_fits = "No conversion fits. Check the readings with bo."
    expect conversions(host).is_empty() and not host.is_visible(none_fits)

    host.type("bo's mill reading", "11")
    expect conversions(host) == ["7 herons = 5 oars", "3 herons = 2 oars"]
    expect host.texts(css(".conversions li")) == conversions(host)
    expect host.texts(css(".answer b")) == ["between 1.33 and 1.55"]
    guest.type("ann's mill reading", "16")
    expect conversions(guest) == ["2 oars = 3 herons", "5 oars = 7 herons"]

    host.type("bo's mill reading", "8")
    expect conversions(host) == ["9 herons = 5 oars", "2 herons = 1 oar"]
    host.type("bo's mill reading", "16")
    expect conversions(host).is_empty() and host.is_visible(none_fits)
  })
}

// ## The partner's tip

test "a noted tip is one builder's, in one game, and lasts until the round is built" {
  play(() => {
    (ann, bo) = (joined("ann"), joined("bo"))
    (id, other_id) = (begin(ann, bo), begin(ann, bo))
    ann.send(Server.notebook.write_tip(id, 1, 35))
    bo.send(Server.notebook.write_tip(id, 1, none))
    ann.send(Server.playing.place(id, 1, 0))
    kill()
    start([])
    expect ann.send(Server.notebook.tip(id)) == 35
    expect bo.send(Server.notebook.tip(id)) is none
    expect ann.send(Server.notebook.tip(other_id)) is none
    expect joined("mal").send(Server.notebook.write_tip(id, 1, 1)) fails e and e.kind is :not_found

    bo.send(Server.playing.place(id, 1, 0))
    expect ann.send(Server.notebook.tip(id)) is none
    ann.send(Server.notebook.write_tip(id, 2, 37))
    for late in [Server.notebook.write_tip(id, 1, 35), Server.notebook.write_tip(id, 1, none)] {
      expect ann.send(late) fails e and e.message.contains("That round is over")
    }

    expect ann.send(Server.notebook.tip(id)) == 37
    ann.send(Server.notebook.write_tip(id, 2, none))
    expect ann.send(Server.notebook.tip(id)) is none
  })
}

test "the tip's field is blank in a new round, whatever was typed or is still on its way"
    with test_tabs {
  (typed, is_late) = each(("35", false), ("35", true), ("12345", false))
  play(() => {
    (ann, bo) = (joined("ann"), joined("bo"))
    id = begin(ann, bo)
    tab = ann.open_tab("/games/{id}")
    if is_late {
      tab.set_network(:late_request(10s), only: "/_calls/notebook/write_tip")
    }

    tab.type("bo's tip in round 1", typed)
    play_round(ann, bo, id, 0, 2)
    expect becomes_true(20s, () => tab.is_visible("Round 2 of 3"))
    expect tab.value("bo's tip in round 2") == ""
    wait(1m)
    tab.reload()
    expect tab.value("bo's tip in round 2") == "" and ann.send(Server.notebook.tip(id)) is none
  })
}

// ## Endings

test "with a noted tip, each conversion has an ending until the round is built" with test_tabs {
  play(() => {
    (ann, bo) = (joined("ann"), joined("bo"))
    id = begin_known_game(ann, bo)
    (host, guest) = (ann.open_tab("/games/{id}"), bo.open_tab("/games/{id}"))
    (first, second) = ("End at 56 herons and 40 oars: exact", "End at 57 herons and 38 oars: exact")
    host.type("bo's mill reading", "11")
    host.type("bo's tip in round 2", "35")
    guest.type("ann's mill reading", "16")
    guest.type("ann's tip in round 2", "62")
    expect endings(host) == [first, second] and endings(guest) == [second, first]

    host.click("Lower by 2")
    host.click("Place span 2")
    expect endings(host) == [first, second]
    kill()
    start([])
    host.reload()
    expect endings(host) == [first, second] and host.value("bo's tip in round 2") == "35"

    bo.send(Server.playing.place(id, 2, 2))
    expect becomes_true(
      1m,
      () => host.is_visible("Round 3 of 5") and guest.is_visible("Round 3 of 5"),
    )
    expect host.value("bo's tip in round 3") == "" and guest.value("ann's tip in round 3") == ""
    for tab in [copy host, copy guest] {
      expect conversions(tab).size == 2 and endings(tab).is_empty()
    }

    take_survey(bo, ann, id, :tower)
    expect becomes_true(5s, () => host.texts(css(".surveys b")) == ["16 herons", "27 herons"])
    host.type("bo's tower reading", "19")
    host.type("bo's tip in round 3", "37")
    expect conversions(host) == ["7 herons = 5 oars"] and endings(host) == [first]
  })
}

test "when no exact meeting is in reach, the ending is the nearest miss" with test_tabs {
  play(() => {
    (ann, bo) = (joined("ann"), joined("bo"))
    id = begin_known_game(ann, bo)
    for _ in 2..5 { play_round(ann, bo, id, 0, 0) }
    tab = ann.open_tab("/games/{id}")
    tab.type("bo's mill reading", "11")
    tab.type("bo's tip in round 5", "35")
    nearest = "End at 59 herons and 38 oars: not exact"
    expect endings(tab) == [nearest, nearest]

    // The last span can still be taken back.
    tab.click("Raise by 3")
    tab.click("Place the last span")
    expect endings(tab) == [nearest, nearest]
  })
}

test "each ending is shown in full, clear of its button, on a phone and on a desktop"
    with test_tabs {
  set_time_limit(2m)
  (west, east) = each((UnitName.heron, UnitName.oar), (:barrel, :fiddle))
  play(() => {
    (ann, bo) = (joined("ann"), joined("bo"))
    id = begin_known_game(ann, bo, west: west, east: east)
    say(bo, id, ["I make the mill 11 {east.many}."])
    for _ in 2..5 { play_round(ann, bo, id, 0, 0) }
    say(bo, id, ["My tip is at 35 {east.many}."])
    tab = ann.open_tab("/games/{id}")
    tab.click(fill_in_bos)
    wait(1s)
    nearest = "End at 59 {west.many} and 38 {east.many}: not exact"
    for width in [360, 390, 1_280] {
      tab.resize(width, 800)
      expect endings(tab) == [nearest, nearest]
      expect not tab.overflows_horizontally(
        css("html, .conversions, .conversions :is(li, div, small)")
      )

      // The last words are inside the ending's box, so it isn't cut off at the bottom either.
      boxes = tab.bounding_boxes(css(".ending"))
      last_words = tab.bounding_boxes(css(".ending span"))
      buttons = tab.bounding_boxes(css(".conversions button"))
      for row in 0..2 {
        (box, words) = (boxes[row], last_words[row])
        expect words.x + words.width <= box.x + box.width <= buttons[row].x
        expect words.y + words.height <= box.y + box.height
      }
    }
  })
}

// ## Filling in

test "a number that the partner hasn't sent isn't filled in, and its note stays" {
  play(() => {
    (ann, bo) = (joined("ann"), joined("bo"))
    id = begin_known_game(ann, bo)
    expect ann.send(Server.notebook.fill_in(id, 2)) == [:tip, :reading(:mill)]
    expect saved_notes(ann, id).is_empty()

    // Neither her own words count, nor his in another game or another unit.
    say(ann, id, ["My tip is at 35 oars.", "I make the mill 11 oars."])
    _ = begin_with_numbers_sent(ann, bo)
    say(bo, id, ["I make the mill 16 herons.", "About 35"])
    ann.send(Server.notebook.write(:mill, id, 8))
    ann.send(Server.notebook.write_tip(id, 2, 53))
    expect ann.send(Server.notebook.fill_in(id, 2)) == [:tip, :reading(:mill)]
    expect saved_notes(ann, id) == ["mill 8", "tip 53"]

    say(bo, id, ["My tip is at 35 oars."])
    expect ann.send(Server.notebook.fill_in(id, 2)) == [:reading(:mill)]
    expect saved_notes(ann, id) == ["mill 8", "tip 35"]
  })
}

test "a tip from an earlier round isn't filled in, nor a reading from before its survey" {
  play(() => {
    (ann, bo) = (joined("ann"), joined("bo"))
    id = begin_with_numbers_sent(ann, bo)
    say(bo, id, ["I make the tower 20 oars."])
    expect ann.send(Server.notebook.fill_in(id, 2)).is_empty()
    expect saved_notes(ann, id) == ["mill 11", "tip 35"]

    play_round(ann, bo, id, -2, 2)
    take_survey(ann, bo, id, :tower)
    ann.send(Server.notebook.write(:mill, id, none))
    expect ann.send(Server.notebook.fill_in(id, 3)) == [:tip, :reading(:tower)]
    expect saved_notes(ann, id) == ["mill 11"]
  })
}

test "what the partner said last is filled in, true or not" {
  play(() => {
    (ann, bo) = (joined("ann"), joined("bo"))
    id = begin_with_numbers_sent(ann, bo)
    say(bo, id, ["My tip is at 99 oars.", "I make the mill 1 oar.", "My tip is at 0 oars."])
    expect ann.send(Server.notebook.fill_in(id, 2)).is_empty()
    expect saved_notes(ann, id) == ["mill 1", "tip 99"] and saved_notes(bo, id).is_empty()
  })
}

type Ending = round_built | finished | abandoned

test "filling in is refused once its round is built or the game is over, and changes no note" {
  ending = each(Ending.all)
  play(() => {
    (ann, bo) = (joined("ann"), joined("bo"))
    id = begin_with_numbers_sent(ann, bo)
    (round, why) = match ending {
      :round_built => {
        play_round(ann, bo, id, -2, 2)
        (2, "That round is over")
      }
      :finished => {
        for _ in 2..=5 { play_round(ann, bo, id, 0, 0) }
        (6, "already finished")
      }
      :abandoned => {
        bo.send(Server.playing.abandon(id))
        (2, "has been abandoned")
      }
    }

    for asked in [2, round] {
      expect ann.send(Server.notebook.fill_in(id, asked)) fails e and e.message.contains(why)
    }

    expect saved_notes(ann, id).is_empty()
  })
}

test "a stranger or an admin can't fill in, and nor can a host who has no partner" {
  play(() => {
    ann = joined("ann")
    id = begin_with_numbers_sent(ann, joined("bo"))
    for stranger in [joined("mal"), signed_in("admin")] {
      expect stranger.send(Server.notebook.fill_in(id, 2)) fails e and e.kind is :not_found
    }

    alone = Server.notebook.fill_in(ann.send(Server.lobby.host(3)), 1)
    expect ann.send(alone) fails e and e.message.contains("Wait for a partner")
  })
}

test "filling in while the round is being built notes all or nothing, and no tip outlasts it" {
  play(() => {
    simulate(only: [], () => {
      (ann, bo) = (joined("ann"), joined("bo"))
      id = begin_with_numbers_sent(ann, bo)
      ann.send(Server.playing.place(id, 2, -2))
      replies = tasks.map_index(3, i => match i {
        0 => ann.post_call(Server.notebook.fill_in(id, 2))
        1 => bo.post_call(Server.notebook.fill_in(id, 2))
        else => bo.post_call(Server.playing.place(id, 2, 2))
      })

      expect sight_of(ann, id).round() == 3
      expect saved_notes(ann, id) == if replies[0].status() == 200 { ["mill 11"] } else { [] }
      expect saved_notes(bo, id) == if replies[1].status() == 200 { ["mill 16"] } else { [] }
    })
  })
}

// ## The button that fills in

test "one press fills in the partner's numbers, round after round, and they see nothing of it"
    with test_tabs {
  set_time_limit(2m)
  play(() => {
    (ann, bo) = (joined("ann"), joined("bo"))
    id = begin_known_game(ann, bo)
    (host, guest) = (ann.open_tab("/games/{id}"), bo.open_tab("/games/{id}"))
    for tab in [copy host, copy guest] {
      tab.click("Send my height")
      tab.click("Send mill reading")
    }

    wait(5s)
    expect fields(host, "bo", [:mill], 2) == ["", ""] and conversions(host).is_empty()
    before = guest.screen()
    host.click(fill_in_bos)
    wait(1s)
    (first, second) = ("End at 56 herons and 40 oars: exact", "End at 57 herons and 38 oars: exact")
    expect fields(host, "bo", [:mill], 2) == ["11", "35"] and host.count(css(".toast")) == 0
    expect conversions(host) == ["7 herons = 5 oars", "3 herons = 2 oars"]
    expect endings(host) == [first, second]
    wait(5s)
    expect guest.screen() == before and fields(guest, "ann", [:mill], 2) == ["", ""]

    guest.click("Fill in ann's numbers")
    wait(1s)
    expect fields(guest, "ann", [:mill], 2) == ["16", "62"] and endings(guest) == [second, first]

    play_round(ann, bo, id, -2, 2)
    wait(5s)
    expect fields(host, "bo", [:mill], 3) == ["11", ""]
    take_survey(ann, bo, id, :tower)
    wait(5s)
    guest.click("Send my height")
    guest.click("Send tower reading")
    wait(5s)
    host.click(fill_in_bos)
    wait(1s)
    expect fields(host, "bo", [:mill, :tower], 3) == ["11", "19", "37"]
    expect conversions(host) == ["7 herons = 5 oars"] and endings(host) == [first]
  })
}

test "a press replaces what was typed, even if that's still being saved, and leaves ordinary notes"
    with test_tabs {
  set_time_limit(2m)
  (typed, is_late) = each(("53", false), ("53", true), ("12345", false))
  play(() => {
    ann = joined("ann")
    id = begin_with_numbers_sent(ann, joined("bo"))
    tab = ann.open_tab("/games/{id}")
    tab.type("bo's mill reading", "8")
    if is_late {
      tab.set_network(:late_request(10s), only: "/_calls/notebook/write_tip")
    }

    tab.type("bo's tip in round 2", typed)
    for _ in 0..2 {
      tab.click(fill_in_bos)
      wait(20s)
      expect fields(tab, "bo", [:mill], 2) == ["11", "35"]
    }

    tab.reload()
    expect fields(tab, "bo", [:mill], 2) == ["11", "35"]
    tab.type("bo's tip in round 2", "36")
    wait(20s)
    tab.reload()
    expect fields(tab, "bo", [:mill], 2) == ["11", "36"]
    kill()
    start([])
    tab.reload()
    expect fields(tab, "bo", [:mill], 2) == ["11", "36"]
    tab.type("bo's mill reading", "")
    wait(20s)
    expect saved_notes(ann, id) == ["tip 36"]
  })
}

test "the button is there before a survey, and says what the partner hasn't sent" with test_tabs {
  play(() => {
    (ann, bo) = (joined("ann"), joined("bo"))
    id = begin(ann, bo)
    (host, guest) = (ann.open_tab("/games/{id}"), bo.open_tab("/games/{id}"))
    host.click(fill_in_bos)
    expect becomes_true(1s, () => host.is_visible("bo hasn't sent this round's height yet."))
    expect fields(host, "bo", [], 1) == [""]

    guest.click("Send my height")
    wait(1s)
    host.click(fill_in_bos)
    wait(1s)
    expect fields(host, "bo", [], 1) == ["{sight_of(bo, id).half.bank}"]

    take_survey(ann, bo, id, :mill)
    play_round(ann, bo, id, 0, 0)
    wait(10s)
    host.click(fill_in_bos)
    missing = "bo hasn't sent this round's height or their mill reading yet."
    expect becomes_true(1s, () => host.is_visible(missing))
    expect fields(host, "bo", [:mill], 2) == ["", ""]
  })
}

test "a press that arrives too late is refused, and the button goes when the game is over"
    with test_tabs {
  set_time_limit(2m)
  ending = each(Ending.all)
  play(() => {
    (ann, bo) = (joined("ann"), joined("bo"))
    id = begin_with_numbers_sent(ann, bo)
    ann.send(Server.playing.place(id, 2, -2))
    tab = ann.open_tab("/games/{id}")
    tab.set_network(:late_request(10s), only: "/_calls/notebook/fill_in")
    tab.click(fill_in_bos)
    bo.send(Server.playing.place(id, 2, 2))
    why = match ending {
      :round_built => "That round is over, so your partner's tip may have moved."
      :finished => {
        for _ in 3..=5 { play_round(ann, bo, id, 0, 0) }
        "This bridge is already finished."
      }
      :abandoned => {
        bo.send(Server.playing.abandon(id))
        "This game has been abandoned."
      }
    }

    expect becomes_true(20s, () => tab.is_visible(why))
    wait(20s)
    expect saved_notes(ann, id).is_empty()
    expect tab.is_visible(fill_in_bos) == (ending is :round_built)
    if ending is :round_built { expect fields(tab, "bo", [:mill], 3) == ["", ""] }
  })
}

test "on a phone, the button has room for a long name" with test_tabs {
  play(() => {
    // The address that `joined` makes can't be longer.
    (ann, name) = (joined("ann"), "w".repeat(64))
    tab = ann.open_tab("/games/{begin(ann, joined(name))}")
    tab.resize(360, 800)
    expect tab.is_visible("Fill in {name}'s numbers")
    expect not tab.overflows_horizontally(css("html, .notebook, .notebook button"))
  })
}

// ## Heights that arrive late

const round_is_over = "That round is over, so your height wasn't sent."

test "a height that arrives after its round is refused at no cost, and can be sent afresh"
    with test_tabs {
  set_time_limit(2m)
  play(() => {
    (ann, bo) = (joined("ann"), joined("bo"))
    id = begin_known_game(ann, bo)
    play_round(ann, bo, id, 0, 0)
    take_survey(ann, bo, id, :tower)
    say(bo, id, ["I make the mill 11 oars.", "I make the tower 19 oars."])
    play_round(ann, bo, id, 0, 0)
    bo.send(Server.playing.place(id, 4, 3))
    (host, guest) = (ann.open_tab("/games/{id}"), bo.open_tab("/games/{id}"))
    spent = stored_rows("spending").map(row => row.value)

    guest.set_network(:late_request(2s))
    guest.click("Send my height")
    ann.send(Server.playing.place(id, 4, -3))
    wait(5s)
    expect chat_log(ann, id).size == 2 and guest.is_visible(round_is_over)
    expect stored_rows("spending").map(row => row.value) == spent
    host.click(fill_in_bos)
    expect becomes_true(1s, () => host.is_visible("bo hasn't sent this round's height yet."))
    expect fields(host, "bo", [:mill, :tower], 5) == ["11", "19", ""]

    guest.click("Send my height")
    wait(2s)
    expect chat_log(ann, id)[2..] == ["round 5: My tip is at 38 oars."]
    expect not guest.is_visible(round_is_over)
    host.click(fill_in_bos)
    wait(1s)
    expect fields(host, "bo", [:mill, :tower], 5) == ["11", "19", "38"]
    expect endings(host) == ["End at 56 herons and 40 oars: exact"]
  })
}

test "a height is refused if its sender's own span has just built the round, or the bridge"
    with test_tabs {
  set_time_limit(2m)
  (round, button) = each((4, "Place span 4"), (5, "Place the last span"))
  play(() => {
    (ann, bo) = (joined("ann"), joined("bo"))
    id = begin_known_game(ann, bo)
    for _ in 2..round { play_round(ann, bo, id, 0, 0) }
    ann.send(Server.playing.place(id, round, -3))
    tab = bo.open_tab("/games/{id}")
    tab.click("Raise by 3")
    tab.set_network(:late_request(1s))
    tab.click(button)
    tab.click("Send my height")
    wait(5s)
    expect sight_of(bo, id).half.tip() == 38
    expect chat_log(ann, id).is_empty() and tab.is_visible(round_is_over)
  })
}

test "a height that arrives in its round is there once, even if its reply is lost" with test_tabs {
  play(() => {
    (ann, bo) = (joined("ann"), joined("bo"))
    id = begin_known_game(ann, bo)
    tab = bo.open_tab("/games/{id}")
    tab.set_network(:lost_reply(1))
    tab.click("Send my height")
    play_round(ann, bo, id, -3, 3)
    wait(45s)
    expect chat_log(ann, id) == ["round 2: My tip is at 35 oars."]
    expect not tab.is_visible(round_is_over)
  })
}

test "a reading or a typed message is never refused for being late" with test_tabs {
  set_time_limit(2m)
  play(() => {
    (ann, bo) = (joined("ann"), joined("bo"))
    id = begin_known_game(ann, bo)
    tab = bo.open_tab("/games/{id}")
    tab.set_network(:late_request(2s))
    tab.click("Send mill reading")
    play_round(ann, bo, id, 0, 0)
    wait(5s)
    _ = ann.send(Server.notebook.fill_in(id, 3))
    expect saved_notes(ann, id) == ["mill 11"]

    for text in ["nearly there", "My tip is at 35 oars.", "nearly there"] {
      tab.type("Message", text)
      tab.set_network(:late_request(2s))
      tab.click("Send")
      play_round(ann, bo, id, 0, 1)
      wait(5s)
    }

    expect sight_of(ann, id).is_finished()
      and chat_log(ann, id) == [
        "round 3: I make the mill 11 oars.",
        "round 4: nearly there",
        "round 5: My tip is at 35 oars.",
        "round 6: nearly there",
      ]
  })
}

// What happens to a press of "Send my height". If it's `behind`, it's made on a screen that hasn't
// heard that the round is built.
type Press = on_time | reply_lost | repeated | late | lost | behind

// In each round, Bo presses the button once, and his span is built with this rise.
data Turn { press: Press, rise: Rise }

test "a partner who only uses the button is never noted at a wrong tip, whatever the network does" (
  first: Turn,
  second: Turn,
  third: Turn,
) with test_tabs {
  set_time_limit(5m)
  play(() => {
    (ann, bo) = (joined("ann"), joined("bo"))
    id = begin_known_game(ann, bo)
    tab = bo.open_tab("/games/{id}")
    var true_tip = 35
    for turn in [first, second, third] {
      tab.set_network(match turn.press {
        :on_time => :ok
        :reply_lost => :lost_reply(1)
        :repeated => :repeat(1s)
        :late => :late_request(1s)
        :lost => :lost_request(1)
        :behind => :offline
      })

      if turn.press is not :behind { tab.click("Send my height") }
      has_arrived = turn.press is :on_time | :reply_lost | :repeated
      expect filled_in_tip(ann, id) == if has_arrived { some(true_tip) } else { none }

      play_round(ann, bo, id, 0, turn.rise)
      true_tip += turn.rise
      if turn.press is :behind { tab.click("Send my height") }
      tab.set_network(:ok)
      wait(10s)
      expect filled_in_tip(ann, id) is none
    }
  })
}

fn filled_in_tip(builder: TestClient, id: Str) -> Int? {
  _ = builder.send(Server.notebook.fill_in(id, sight_of(builder, id).round()))
  builder.send(Server.notebook.tip(id)).map(height => Int(height))
}
