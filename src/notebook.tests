// Noting a partner's readings and tip. The rest of the notebook is in converter.tests,
// conversions.tests and filling_in.tests.
import test_tabs { css }
import server/scenarios { TestClient, becomes_true, kill, start, wait }
import ../share/conversion { Pair }
import ./account { joined }
import ./main { play }
import ./playing
import ./scenes/games { begin, begin_known_game, play_round, saved_notes, sight_of, take_survey }

with scenarios

// ## The partner's readings

test "the notebook converts by what was typed in it, and keeps that" with test_tabs {
  play(() => {
    (ann, bo) = (joined("ann"), joined("bo"))
    id = begin(ann, bo)
    take_survey(ann, bo, id, :mill)
    play_round(ann, bo, id, 0, 0)
    take_survey(ann, bo, id, :tower)
    (tab, sight) = (ann.open_tab("/games/{id}"), sight_of(ann, id))
    expect tab.count(css(".answer")) == 0

    // If Bo read 4, the mill is from 4 to 5 of his units, which gives round numbers to check.
    (mill, mine) = (F64(sight.readings[0].height), sight.half.unit_name.many)
    tab.type("bo's mill reading", "4")
    tab.type("Convert from {sight.partner_unit_name.many}", "20")
    expect tab.texts(css(".answer")) == [
      "1 {sight.partner_unit_name.one} is {between(mill / 5.0, (mill + 1.0) / 4.0)} {mine}.",
      "That's {between(mill * 4.0, (mill + 1.0) * 5.0)} {mine}.",
    ]

    tab.type("bo's tower reading", "900")
    expect tab.is_visible("Those two readings can't both be right. Check them with bo.")
    tab.type("bo's tower reading", "")
    wait(1s)
    phone = ann.open_tab("/games/{id}", browser: "phone")
    expect phone.value("bo's mill reading") == "4" and phone.value("bo's tower reading") == ""
  })
}

fn between(low: F64, high: F64) -> Text { "between {low.to_fixed(2)} and {high.to_fixed(2)}" }

test "a note belongs to one builder, in one game" {
  play(() => {
    (ann, bo) = (joined("ann"), joined("bo"))
    (id, other_id) = (begin(ann, bo), begin(ann, bo))
    ann.send(Server.notebook.write(:mill, id, 12))
    bo.send(Server.notebook.write(:mill, id, none))
    expect ann.send(Server.notebook.notes(id)) == [Note { landmark: :mill, heard: 12 }]
    expect bo.send(Server.notebook.notes(id)).is_empty()
    expect ann.send(Server.notebook.notes(other_id)).is_empty()
    expect joined("mal").send(Server.notebook.write(:mill, id, 1)) fails e and e.kind is :not_found
  })
}

// Returns the id of a game that these two have begun by surveying the mill.
fn begin_with_mill(ann: TestClient, bo: TestClient) -> Text {
  id = begin(ann, bo)
  take_survey(ann, bo, id, :mill)
  id
}

test "a note that's corrected on another device is corrected on this one" with test_tabs {
  play(() => {
    ann = joined("ann")
    id = begin_with_mill(ann, joined("bo"))
    tab = ann.open_tab("/games/{id}")
    tab.type("bo's mill reading", "21")
    wait(5s)
    ann.send(Server.notebook.write(:mill, id, 12))
    wait(5s)
    expect tab.value("bo's mill reading") == "12"
  })
}

test "a note that couldn't be saved doesn't stay in its field" with test_tabs {
  play(() => {
    ann = joined("ann")
    id = begin_with_mill(ann, joined("bo"))
    ann.send(Server.notebook.write(:mill, id, 21))
    tab = ann.open_tab("/games/{id}")
    tab.set_network(:offline)
    tab.type("bo's mill reading", "12")
    wait(1m)
    tab.set_network(:ok)
    wait(1m)
    expect ann.send(Server.notebook.notes(id)) == [Note { landmark: :mill, heard: 21 }]
    expect tab.value("bo's mill reading") == "21"
  })
}

test "a note that's still on its way doesn't show in another game" with test_tabs {
  play(() => {
    (ann, bo) = (joined("ann"), joined("bo"))
    (id, other_id) = (begin_known_game(ann, bo), begin_known_game(ann, bo))
    ann.send(Server.notebook.write(:mill, other_id, 12))
    tab = ann.open_tab("/games/{id}")
    tab.set_network(:late_request(10s), only: "/_calls/notebook/write")
    tab.type("bo's mill reading", "8")
    tab.click("Meet in the Middle")
    tab.click(css("a[href='/games/{other_id}']"))
    expect tab.value("bo's mill reading") == "12"
    wait(30s)
    expect tab.value("bo's mill reading") == "12"
    expect saved_notes(ann, id) == ["mill 8"] and saved_notes(ann, other_id) == ["mill 12"]
  })
}

type Jotting = here | elsewhere | in_an_outage | rubbed_out | rubbed_out_elsewhere | mistyped

test "whatever happens to a note, the range is worked out from what its field shows"
    with test_tabs {
  set_time_limit(5m)
  jottings = [each(Jotting.all), each(Jotting.all)]
  play(() => {
    ann = joined("ann")
    id = begin_with_mill(ann, joined("bo"))
    ann.send(Server.notebook.write(:mill, id, 4))
    (tab, field) = (ann.open_tab("/games/{id}"), "bo's mill reading")
    mine = UnitCount.of(sight_of(ann, id).readings[0].height) else panic("no mill is that high")
    for index, jotting in jottings {
      heard: UnitCount = if index == 0 { 12 } else { 21 }
      match jotting {
        :here => tab.type(field, "{heard}")
        :elsewhere => ann.send(Server.notebook.write(:mill, id, heard))
        :in_an_outage => {
          tab.set_network(:offline)
          tab.type(field, "{heard}")
          wait(1m)
          tab.set_network(:ok)
        }
        :rubbed_out => tab.type(field, "")
        :rubbed_out_elsewhere => ann.send(Server.notebook.write(:mill, id, none))
        :mistyped => tab.type(field, "12345")
      }

      wait(1m)
      shown = noted(tab.value(field))
      expect ann.send(Server.notebook.notes(id)).first()?.heard == shown
      expect tab.texts(css(".answer b")) == match shown {
        some(theirs) => [Pair { mine, theirs }.convert(1).text()]
        none => []
      }

      if jotting is :here | :elsewhere { expect shown == heard }
    }
  })
}

fn noted(typed: Str) -> UnitCount? { UnitCount.of(try typed.to_int()) }

// ## The partner's tip

test "a noted tip is one builder's, in one game, and lasts until the round is built" {
  play(() => {
    (ann, bo) = (joined("ann"), joined("bo"))
    (id, other_id) = (begin(ann, bo), begin(ann, bo))
    ann.send(Server.notebook.write_tip(id, 1, 35))
    bo.send(Server.notebook.write_tip(id, 1, none))
    ann.send(Server.playing.place(id, 1, 0))
    kill()
    start([])
    expect ann.send(Server.notebook.tip(id)) == 35
    expect bo.send(Server.notebook.tip(id)) is none
    expect ann.send(Server.notebook.tip(other_id)) is none
    expect joined("mal").send(Server.notebook.write_tip(id, 1, 1)) fails e and e.kind is :not_found

    bo.send(Server.playing.place(id, 1, 0))
    expect ann.send(Server.notebook.tip(id)) is none
    ann.send(Server.notebook.write_tip(id, 2, 37))
    for late in [Server.notebook.write_tip(id, 1, 35), Server.notebook.write_tip(id, 1, none)] {
      expect ann.send(late) fails e and e.message.contains("That round is over")
    }

    expect ann.send(Server.notebook.tip(id)) == 37
    ann.send(Server.notebook.write_tip(id, 2, none))
    expect ann.send(Server.notebook.tip(id)) is none
  })
}

test "the tip's field is blank in a new round, whatever was typed or is still on its way"
    with test_tabs {
  (typed, is_late) = each(("35", false), ("35", true), ("12345", false))
  play(() => {
    (ann, bo) = (joined("ann"), joined("bo"))
    id = begin(ann, bo)
    tab = ann.open_tab("/games/{id}")
    if is_late {
      tab.set_network(:late_request(10s), only: "/_calls/notebook/write_tip")
    }

    tab.type("bo's tip in round 1", typed)
    play_round(ann, bo, id, 0, 2)
    expect becomes_true(20s, () => tab.is_visible("Round 2 of 3"))
    expect tab.value("bo's tip in round 2") == ""
    wait(1m)
    tab.reload()
    expect tab.value("bo's tip in round 2") == "" and ann.send(Server.notebook.tip(id)) is none
  })
}
