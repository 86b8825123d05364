// The notebook's field that converts a number of the partner's units.
import test_tabs { css }
import server/scenarios { becomes_true, wait }
import ./account { joined }
import ./main { play }
import ./notebook
import ./playing
import ./scenes/games { begin_known_game, play_round, take_survey }

with scenarios

test "the converter takes a whole number from 1 to 9,999, and explains any other" with test_tabs {
  play(() => {
    ann = joined("ann")
    tab = ann.open_tab("/games/{begin_known_game(ann, joined("bo"))}")
    tab.type("bo's mill reading", "11")
    tab.type("Convert from oars", "9999")
    expect tab.is_visible("That's between 13332.00 and 15453.00 herons.")
    tab.type("Convert from oars", " 35 ")
    expect tab.is_visible("That's between 46.66 and 54.10 herons.")
    for typed in ["0", ""] {
      tab.type("Convert from oars", typed)
      expect tab.count(css(".answer")) == 1
      expect tab.is_visible("Enter a whole number from 1 to 9,999.") == (typed == "0")
    }
  })
}

test "the converter's number is still there once a mistyped reading is mended" with test_tabs {
  play(() => {
    (ann, bo) = (joined("ann"), joined("bo"))
    id = begin_known_game(ann, bo)
    play_round(ann, bo, id, 0, 0)
    take_survey(ann, bo, id, :tower)
    tab = ann.open_tab("/games/{id}")
    tab.type("bo's mill reading", "11")
    tab.type("Convert from oars", "35")
    tab.type("bo's tower reading", "91")
    expect tab.count(css(".answer")) == 0
    tab.type("bo's tower reading", "19")
    expect tab.value("Convert from oars") == "35" and tab.count(css(".answer")) == 2
  })
}

const lost_text = "may not have been saved"

test "when the partner ends the game, a builder is warned of an unsent end, and not of the converter"
    with test_tabs {
  set_time_limit(2m)
  (is_abandoned, has_typed_end) = each((false, false), (true, false), (false, true))
  play(() => {
    (ann, bo) = (joined("ann"), joined("bo"))
    id = begin_known_game(ann, bo)
    tab = ann.open_tab("/games/{id}")
    tab.type("bo's mill reading", "11")
    tab.type("Convert from oars", "35")
    if has_typed_end { tab.type("Your end, in herons", "56") }
    wait(5s)
    if is_abandoned {
      bo.send(Server.playing.abandon(id))
    } else {
      for _ in 2..=5 { play_round(ann, bo, id, 0, 0) }
    }

    wait(5s)
    expect tab.has_text(css("main header"), if is_abandoned { "abandoned" } else { "You missed" })
    expect tab.has_text(css("body"), lost_text) == has_typed_end
    expect tab.has_text(css("body"), "“56”") == has_typed_end
      and not tab.has_text(css("body"), "“35”")
  })
}

// Each way in which the converter can go while its builder does nothing.
type Removal = finished | abandoned | note_rubbed_out | notes_contradict

test "however the converter goes, and whatever is in it, nothing is said to be lost"
    with test_tabs {
  set_time_limit(2m)
  (removal, typed) = (each(Removal.all), each("35", "12345", "3.5"))
  play(() => {
    (ann, bo) = (joined("ann"), joined("bo"))
    id = begin_known_game(ann, bo)
    play_round(ann, bo, id, 0, 0)
    take_survey(ann, bo, id, :tower)
    tab = ann.open_tab("/games/{id}")
    tab.type("bo's mill reading", "11")
    tab.type("bo's tip in round 3", "35")
    tab.type("Convert from oars", typed)
    expect tab.is_visible("Enter a whole number from 1 to 9,999.") == (typed != "35")
    wait(5s)
    match removal {
      :finished => for _ in 3..=5 { play_round(ann, bo, id, 0, 0) }
      :abandoned => bo.send(Server.playing.abandon(id))
      :note_rubbed_out => ann.send(Server.notebook.write(:mill, id, none))
      :notes_contradict => ann.send(Server.notebook.write(:tower, id, 900))
    }

    // She may not have finished typing.
    expect becomes_true(1s, () => tab.count(css(".notebook input[inputmode]")) == 0)
    tab.press("7")
    wait(5s)
    expect not tab.has_text(css("body"), lost_text) and not tab.is_visible("Dismiss")
  })
}

test "the converter's number outlasts a round and a reload, and isn't carried into another game"
    with test_tabs {
  set_time_limit(2m)
  play(() => {
    (ann, bo) = (joined("ann"), joined("bo"))
    (id, other_id) = (begin_known_game(ann, bo), begin_known_game(ann, joined("cy")))
    for game_id in [copy id, copy other_id] { ann.send(Server.notebook.write(:mill, game_id, 11)) }
    tab = ann.open_tab("/games/{id}")
    tab.type("Convert from oars", "35")
    play_round(ann, bo, id, 0, 0)
    wait(5s)
    expect tab.value("Convert from oars") == "35"
    expect tab.texts(css(".answer b"))[1] == "between 46.66 and 54.10"
    tab.reload()
    wait(3s)
    expect tab.value("Convert from oars") == "35" and tab.count(css(".answer")) == 2

    tab.click("Meet in the Middle")
    tab.click(css("a[href='/games/{other_id}']"))
    expect tab.value("Convert from oars") == "" and tab.count(css(".answer")) == 1
  })
}
