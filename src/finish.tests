// The screen at the finish. These scenes read the deal from the server's disk, as no builder can,
// and work out from it what each figure should be.
import test_tabs { BrowserTab, css }
import server/scenarios { TestClient, becomes_true, stored_rows }
import ./account { joined }
import ./main { play }
import ./planning
import ./playing
import ./scenes/games {
  SavedDeal, agree_on, begin, begin_known_game, ends_at, finish, play_round, saved_deal,
  take_survey,
}
import ./scenes/screens { coordinate, expect_true_levels, joints }

with scenarios, test_tabs

test "both builders are shown the miss, and what had been secret" {
  play(() => {
    (ann, bo) = (joined("ann"), joined("bo"))
    id = begin(ann, bo)
    SavedDeal { west, east, skyline } = saved_deal(id)
    mill = skyline.get("mill") else panic("there's a mill")
    readings = ["{mill / west.unit} {west.unit_name}s", "{mill / east.unit} {east.unit_name}s"]
    take_survey(ann, bo, id, :mill)
    tabs = [ann.open_tab("/games/{id}"), bo.open_tab("/games/{id}")]
    for index, tab in tabs {
      expect tab.texts(css(".surveys b")) == [readings[index]]
      expect not tab.has_text(css("main"), "pebble")
    }

    // Each ends one of their own units too high, so they miss by the difference between the units.
    finish(ann, bo, id, 1)
    (meeting, miss) = (west.meeting * west.unit, (west.unit - east.unit).abs())
    (higher, higher_name) = if west.unit > east.unit { (0, "ann") } else { (1, "bo") }
    for index, tab in tabs {
      expect becomes_true(5s, () => tab.count(css(".pebble")) == miss)
      whose: Text = if index == higher { "Your" } else { "{higher_name}'s" }
      expect tab.is_visible(
        "You missed by {miss.with_noun("pebble", "pebbles")}. {whose} half ended higher."
      )
      expect tab.texts(css("h1"))
        == [if miss <= 2 { "A bump in the road" } else { "Mind the step" }]
      drop = coordinate(tab, ".close-up .east .deck", "y1")
        - coordinate(tab, ".close-up .west .deck", "y1")
      pebble = 2.0 * coordinate(tab, ".pebble:first-of-type", "ry")
      expect (drop / pebble - F64(west.unit - east.unit)).abs() < 0.01
      expect tab.texts(css(".legend b")) == ["ann", "bo"]
      expect tab.has_text(css(".legend .west"), "1 {west.unit_name} was {west.unit} pebbles")
      expect tab.has_text(css(".legend .east"), "1 {east.unit_name} was {east.unit} pebbles")
      expect tab.texts(css(".close-up text")) == [
        "{west.meeting + 1} {west.unit_name}s",
        "{meeting + west.unit} pebbles",
        "{east.meeting + 1} {east.unit_name}s",
        "{meeting + east.unit} pebbles",
      ]
      expect tab.texts(css("dd")) == [
        "{east.unit} {west.unit_name}s = {west.unit} {east.unit_name}s",
        "{meeting} pebbles: {west.meeting} {west.unit_name}s, {east.meeting} {east.unit_name}s",
        "{mill} pebbles: {readings[0]}, {readings[1]}",
      ]
    }
  })
}

test "both halves are drawn at one true scale" {
  play(() => {
    (ann, bo) = (joined("ann"), joined("bo"))
    id = begin(ann, bo)
    SavedDeal { west, east, .. } = saved_deal(id)
    play_round(ann, bo, id, 3, -1)
    play_round(ann, bo, id, -1, 0)
    play_round(ann, bo, id, 2, -2)
    true_heights = [0, 3, 2, 4].map(rise => (west.height + rise) * west.unit)
      + [0, -1, -1, -3].map(rise => (east.height + rise) * east.unit)

    tab = bo.open_tab("/games/{id}")
    drawn = joints(tab, "west") + joints(tab, "east")
    per_pebble = (drawn[0] - drawn[1]) / F64(3 * west.unit)
    expect per_pebble > 0.5 and drawn.size == 8
    for index, y in drawn {
      expect ((drawn[0] - y) / per_pebble - F64(true_heights[index] - true_heights[0])).abs() < 0.01
    }

    expect_true_levels(tab, true_heights[0], drawn[0], per_pebble)
    expect tab.texts(css("text.figure"))
      == [0, 4, 3, 7].map(joint => "{true_heights[joint]}")
        + ["Miss: {(true_heights[3] - true_heights[7]).abs()}"]

    // Both tips are in the middle, and the miss is marked from one to the other.
    expect true_heights[3] != true_heights[7]
    for side in ["west", "east"] {
      expect coordinate(tab, ".half.{side} circle:nth-of-type(4)", "cx") == 400.0
    }

    expect ["x1", "y1", "x2", "y2"].map(name => coordinate(tab, "line.miss", name))
      == [400.0, drawn[3], 400.0, drawn[7]]
  })
}

test "an exact meeting is celebrated" {
  play(() => {
    (ann, bo) = (joined("ann"), joined("bo"))
    id = begin(ann, bo)
    finish(ann, bo, id, 0)
    (tab, west) = (bo.open_tab("/games/{id}"), saved_deal(id).west)
    expect tab.is_visible("A perfect meeting")
    expect tab.is_visible(
      "You and ann met exactly, {west.meeting * west.unit} pebbles above the river."
    )
    expect joints(tab, "west")[3] == joints(tab, "east")[3]
    expect tab.count(css(".pebble")) == 0 and tab.count(css(".flag")) == 1
    expect tab.texts(css(".miss-label")) == ["Miss: 0"]
    expect tab.is_visible("You built it without a single survey.")
  })
}

test "builders who stay level are shown a wide miss, and can still talk it over" {
  play(() => {
    (ann, bo) = (joined("ann"), joined("bo"))
    id = begin_known_game(ann, bo)
    for _ in 2..=5 { play_round(ann, bo, id, 0, 0) }
    for (builder, whose) in [(ann, "Your"), (bo, "ann's")] {
      tab = builder.open_tab("/games/{id}")
      expect tab.texts(css("h1")) == ["Two fine diving boards"]
      expect tab.is_visible("You missed by 65 pebbles. {whose} half ended higher.")
      expect tab.texts(css("dt"))[1] == "The nearest exact meeting"
      expect tab.texts(css("dd"))[1] == "280 pebbles: 56 herons, 40 oars"
      expect tab.is_visible("The bridge is finished, but you can still talk it over.")
    }
  })
}

// Builds the known game to 57 herons and 38 oars, which are 285 and 266 pebbles.
fn miss_by_19(host: TestClient, guest: TestClient, id: Str) {
  play_round(host, guest, id, -2, 0)
  for _ in 3..=5 { play_round(host, guest, id, -1, 1) }
}

test "the target's true heights show whether the plan or the building missed" {
  is_sound = each(false, true)
  play(() => {
    (ann, bo) = (joined("ann"), joined("bo"))
    id = begin_known_game(ann, bo)
    agree_on(ann, bo, id, if is_sound { ends_at(56, 40) } else { ends_at(57, 38) })
    miss_by_19(ann, bo, id)
    for tab in [ann.open_tab("/games/{id}"), bo.open_tab("/games/{id}")] {
      expect tab.has_text(css(".outcome"), "You missed by 19 pebbles.")
      if is_sound {
        expect tab.is_visible("Your target, which was an exact meeting")
        expect tab.texts(css(".target dd")) == ["56 herons, 280 pebbles", "40 oars, 280 pebbles"]
      } else {
        expect tab.is_visible("Your target, whose ends were 19 pebbles apart")
        expect tab.texts(css(".target dd")) == ["57 herons, 285 pebbles", "38 oars, 266 pebbles"]
      }

      expect not tab.is_visible("Propose") and not tab.is_visible("Drop the target")
    }
  })
}

test "a proposal that wasn't agreed isn't shown as a target" {
  play(() => {
    (ann, bo) = (joined("ann"), joined("bo"))
    id = begin_known_game(ann, bo)
    ann.send(Server.planning.propose(id, ends_at(57, 38)))
    miss_by_19(ann, bo, id)
    expect not bo.open_tab("/games/{id}").has_text(css("main"), "target")
  })
}

test "an abandoned game shows its target with no true height" {
  play(() => {
    (ann, bo) = (joined("ann"), joined("bo"))
    id = begin_known_game(ann, bo)
    agree_on(ann, bo, id, ends_at(57, 38))
    bo.send(Server.playing.abandon(id))
    tab = ann.open_tab("/games/{id}")
    expect tab.is_visible("Your target was 57 herons and 38 oars.")
    expect ["285", "266", "pebble"].all(secret => not tab.has_text(css("main"), secret))
    expect tab.count(css("main button")) == 0
  })
}

test "the main picture labels both tips and the miss, and on a phone no button covers it" {
  play(() => {
    (ann, bo) = (joined("ann"), joined("bo"))
    id = begin_known_game(ann, bo)
    miss_by_19(ann, bo, id)
    for tab in [ann.open_tab("/games/{id}"), bo.open_tab("/games/{id}")] {
      tab.resize(390, 800)
      labels = css(".tip text, .miss-label text")
      expect tab.texts(labels) == ["285", "266", "Miss: 19"]
      boxes = tab.bounding_boxes(labels)
      expect boxes.all(one => boxes.count(other => one.overlaps(other)) == 1)

      (picture, buttons) =
        (tab.bounding_box(css(".gorge")), tab.bounding_boxes(css(".scene button")))
      expect buttons.size == 3 and buttons.all(button => not button.overlaps(picture))
      tab.click("Zoom in")
      expect becomes_true(5s, () => tab.bounding_box(css(".gorge")).width > 1.9 * picture.width)
    }
  })
}
