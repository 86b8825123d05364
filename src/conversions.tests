// The notebook's list of the conversions that fit, and the best ending for each.
import test_tabs { css }
import server/scenarios { becomes_true, kill, start, wait }
import ../share/terms { UnitName }
import ./account { joined }
import ./main { play }
import ./playing
import ./scenes/games { begin_known_game, play_round, say, take_survey }
import ./scenes/screens { conversions, endings, fill_in_bos }

with scenarios

test "each builder's notebook lists the conversions that fit, with their own unit first"
    with test_tabs {
  play(() => {
    (ann, bo) = (joined("ann"), joined("bo"))
    id = begin_known_game(ann, bo)
    (host, guest) = (ann.open_tab("/games/{id}"), bo.open_tab("/games/{id}"))
    none_fits = "No conversion fits. Check the readings with bo."
    expect conversions(host).is_empty() and not host.is_visible(none_fits)

    host.type("bo's mill reading", "11")
    expect conversions(host) == ["7 herons = 5 oars", "3 herons = 2 oars"]
    expect host.texts(css(".conversions li")) == conversions(host)
    expect host.texts(css(".answer b")) == ["between 1.33 and 1.55"]
    guest.type("ann's mill reading", "16")
    expect conversions(guest) == ["2 oars = 3 herons", "5 oars = 7 herons"]

    host.type("bo's mill reading", "8")
    expect conversions(host) == ["9 herons = 5 oars", "2 herons = 1 oar"]
    host.type("bo's mill reading", "16")
    expect conversions(host).is_empty() and host.is_visible(none_fits)
  })
}

// ## Endings

test "with a noted tip, each conversion has an ending until the round is built" with test_tabs {
  play(() => {
    (ann, bo) = (joined("ann"), joined("bo"))
    id = begin_known_game(ann, bo)
    (host, guest) = (ann.open_tab("/games/{id}"), bo.open_tab("/games/{id}"))
    (first, second) = ("End at 56 herons and 40 oars: exact", "End at 57 herons and 38 oars: exact")
    host.type("bo's mill reading", "11")
    host.type("bo's tip in round 2", "35")
    guest.type("ann's mill reading", "16")
    guest.type("ann's tip in round 2", "62")
    expect endings(host) == [first, second] and endings(guest) == [second, first]

    host.click("Lower by 2")
    host.click("Place span 2")
    expect endings(host) == [first, second]
    kill()
    start([])
    host.reload()
    expect endings(host) == [first, second] and host.value("bo's tip in round 2") == "35"

    bo.send(Server.playing.place(id, 2, 2))
    expect becomes_true(
      1m,
      () => host.is_visible("Round 3 of 5") and guest.is_visible("Round 3 of 5"),
    )
    expect host.value("bo's tip in round 3") == "" and guest.value("ann's tip in round 3") == ""
    for tab in [copy host, copy guest] {
      expect conversions(tab).size == 2 and endings(tab).is_empty()
    }

    take_survey(bo, ann, id, :tower)
    expect becomes_true(5s, () => host.texts(css(".surveys b")) == ["16 herons", "27 herons"])
    host.type("bo's tower reading", "19")
    host.type("bo's tip in round 3", "37")
    expect conversions(host) == ["7 herons = 5 oars"] and endings(host) == [first]
  })
}

test "when no exact meeting is in reach, the ending is the nearest miss" with test_tabs {
  play(() => {
    (ann, bo) = (joined("ann"), joined("bo"))
    id = begin_known_game(ann, bo)
    for _ in 2..5 { play_round(ann, bo, id, 0, 0) }
    tab = ann.open_tab("/games/{id}")
    tab.type("bo's mill reading", "11")
    tab.type("bo's tip in round 5", "35")
    nearest = "End at 59 herons and 38 oars: not exact"
    expect endings(tab) == [nearest, nearest]

    // The last span can still be taken back.
    tab.click("Raise by 3")
    tab.click("Place the last span")
    expect endings(tab) == [nearest, nearest]
  })
}

test "a last survey of the crag leaves one conversion, too late for an exact meeting"
    with test_tabs {
  play(() => {
    (ann, bo) = (joined("ann"), joined("bo"))
    id = begin_known_game(ann, bo)
    say(bo, id, ["I make the mill 11 oars."])
    for _ in 2..5 { play_round(ann, bo, id, 0, 0) }
    take_survey(ann, bo, id, :crag)
    say(bo, id, ["I make the crag 57 oars.", "My tip is at 35 oars."])
    tab = ann.open_tab("/games/{id}")
    expect tab.texts(css(".surveys b")) == ["16 herons", "80 herons"]
    expect tab.is_visible("0 of 2 left")
    for title in ["Willow", "Tower"] {
      expect tab.has_text(css("li[aria-label={title}]"), "No surveys left")
    }

    tab.click(fill_in_bos)
    wait(1s)
    expect tab.texts(css(".answer")) == ["1 oar is between 1.37 and 1.43 herons."]
    expect conversions(tab) == ["7 herons = 5 oars"]
    expect endings(tab) == ["End at 59 herons and 38 oars: not exact"]
  })
}

test "each ending is shown in full, clear of its button, on a phone and on a desktop"
    with test_tabs {
  set_time_limit(2m)
  (west, east) = each((UnitName.heron, UnitName.oar), (:barrel, :fiddle))
  play(() => {
    (ann, bo) = (joined("ann"), joined("bo"))
    id = begin_known_game(ann, bo, west: west, east: east)
    say(bo, id, ["I make the mill 11 {east.many}."])
    for _ in 2..5 { play_round(ann, bo, id, 0, 0) }
    say(bo, id, ["My tip is at 35 {east.many}."])
    tab = ann.open_tab("/games/{id}")
    tab.click(fill_in_bos)
    wait(1s)
    nearest = "End at 59 {west.many} and 38 {east.many}: not exact"
    for width in [360, 390, 1_280] {
      tab.resize(width, 800)
      expect endings(tab) == [nearest, nearest]
      expect not tab.overflows_horizontally(
        css("html, .conversions, .conversions :is(li, div, small)")
      )

      // The last words are inside the ending's box, so it isn't cut off at the bottom either.
      boxes = tab.bounding_boxes(css(".ending"))
      last_words = tab.bounding_boxes(css(".ending span"))
      buttons = tab.bounding_boxes(css(".conversions button"))
      for row in 0..2 {
        (box, words) = (boxes[row], last_words[row])
        expect words.x + words.width <= box.x + box.width <= buttons[row].x
        expect words.y + words.height <= box.y + box.height
      }
    }
  })
}
