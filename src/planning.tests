import tasks
import test_tabs { BrowserTab, css }
import server/scenarios { TestClient, becomes_true, kill, start, stored_rows, wait }
import ../share/terms { Side }
import ./account { joined, signed_in }
import ./lobby
import ./main { play }
import ./notebook
import ./plan { Plan, Proposal }
import ./playing
import ./scenes/games { agree_on, begin, begin_known_game, ends_at, play_round }
import ./scenes/screens { coordinate, expect_true_levels, joints }

with scenarios

fn plan_of(builder: TestClient, id: Str) -> Plan { builder.send(Server.playing.board(id)).plan }

test "a proposal becomes the target only when the other builder agrees to those numbers" {
  play(() => {
    (ann, bo) = (joined("ann"), joined("bo"))
    (id, first, second) = (begin_known_game(ann, bo), ends_at(56, 40), ends_at(57, 38))
    ann.send(Server.planning.propose(id, first))
    expect ann.send(Server.planning.agree(id, first)) fails e
      and e.message.contains("Only your partner")
    ann.send(Server.planning.propose(id, second))
    for stale in [first, ends_at(57, 40), ends_at(56, 38)] {
      expect bo.send(Server.planning.agree(id, stale)) fails e and e.message.contains("no longer")
    }

    play_round(ann, bo, id, 0, 0)
    expect plan_of(bo, id) == Plan { proposal: Proposal { side: :west, ends: second } }
    bo.send(Server.planning.agree(id, second))
    expect plan_of(ann, id) == Plan { target: second }

    bo.send(Server.planning.propose(id, first))
    kill()
    start([])
    expect plan_of(ann, id)
      == Plan { proposal: Proposal { side: :east, ends: first }, target: second }
    ann.send(Server.planning.agree(id, first))
    expect plan_of(bo, id) == Plan { target: first }
    bo.send(Server.planning.drop_target(id, first))
    expect plan_of(ann, id) == Plan {} and plan_of(bo, id) == Plan {}
  })
}

test "only its proposer withdraws a proposal, and nobody withdraws or drops what they haven't seen" {
  play(() => {
    (ann, bo) = (joined("ann"), joined("bo"))
    (id, target, proposed) = (begin(ann, bo), ends_at(56, 40), ends_at(57, 38))
    agree_on(ann, bo, id, target)
    expect ann.send(Server.planning.withdraw(id, target)) fails e
      and e.message.contains("no longer")
    for builder in [copy ann, copy bo] { builder.send(Server.planning.propose(id, proposed)) }
    expect ann.send(Server.planning.withdraw(id, proposed)) fails e
      and e.message.contains("Only your partner")
    expect ann.send(Server.planning.drop_target(id, proposed)) fails e
      and e.message.contains("has changed")
    bo.send(Server.planning.withdraw(id, proposed))
    expect plan_of(ann, id) == Plan { target }

    bo.send(Server.planning.propose(id, proposed))
    for builder in [copy ann, copy bo] { builder.send(Server.planning.drop_target(id, target)) }
    expect plan_of(ann, id) == Plan { proposal: Proposal { side: :east, ends: proposed } }
  })
}

test "any whole ends from 1 to 9,999 can be agreed, at no cost" {
  play(() => {
    (ann, bo) = (joined("ann"), joined("bo"))
    id = begin(ann, bo)
    spent = stored_rows("spending").map(row => row.value)
    for end in ["0", "10000", "5.5", "5"] {
      for ends in ["\"west\":{end},\"east\":40", "\"west\":56,\"east\":{end}"] {
        reply = ann.post("/_calls/planning/propose", "\{\"id\":\"{id}\",\"ends\":\{{ends}\}\}")
        expect reply.status() == if end == "5" { 200 } else { 400 }
      }
    }

    agree_on(ann, bo, id, ends_at(9_999, 1))
    expect plan_of(ann, id) == Plan { target: ends_at(9_999, 1) }
    expect stored_rows("spending").map(row => row.value) == spent
  })
}

// Each of these would work for one builder or the other, with 57 and 38 agreed and 56 and 40
// proposed.
fn expect_no_step(caller: TestClient, id: Str, reason: Str) {
  for call in [
    Server.planning.propose(id, ends_at(1, 1)),
    Server.planning.agree(id, ends_at(56, 40)),
    Server.planning.withdraw(id, ends_at(56, 40)),
    Server.planning.drop_target(id, ends_at(57, 38)),
  ] {
    expect caller.send(call) fails e and e.message.contains(reason)
  }
}

test "only its builders change a plan, and only while their game is under way" {
  is_finished = each(true, false)
  play(() => {
    (ann, bo) = (joined("ann"), joined("bo"))
    expect_no_step(ann, ann.send(Server.lobby.host(3)), "Wait for a partner")
    id = begin(ann, bo)
    agree_on(ann, bo, id, ends_at(57, 38))
    ann.send(Server.planning.propose(id, ends_at(56, 40)))
    earlier = plan_of(ann, id)
    for stranger in [joined("mal"), signed_in("admin")] {
      expect_no_step(stranger, id, "You have no such game.")
      expect plan_of(stranger, id) fails e and e.kind is :not_found
    }

    if is_finished {
      for _ in 0..3 { play_round(ann, bo, id, 0, 0) }
      expect plan_of(ann, bo.send(Server.lobby.rematch(id, 3))) == Plan {}
    } else {
      bo.send(Server.playing.abandon(id))
    }

    for builder in [copy ann, copy bo] {
      expect_no_step(builder, id, if is_finished { "finished" } else { "abandoned" })
      expect plan_of(builder, id) == earlier
    }
  })
}

test "agreeing as the proposal is replaced never makes the new numbers the target" {
  play(() => {
    simulate(only: [], () => {
      (ann, bo) = (joined("ann"), joined("bo"))
      (id, first, second) = (begin(ann, bo), ends_at(56, 40), ends_at(57, 38))
      ann.send(Server.planning.propose(id, first))
      replies = tasks.map_index(2, i => match i {
        0 => bo.post_call(Server.planning.agree(id, first))
        else => ann.post_call(Server.planning.propose(id, second))
      })

      expect plan_of(bo, id) == Plan {
        proposal: Proposal { side: :west, ends: second },
        target: if replies[0].status() == 200 { first } else { none },
      }
    })
  })
}

// ## Through the page

test "builders type a target, agree to it, replace it and drop it" with test_tabs {
  play(() => {
    (ann, bo) = (joined("ann"), joined("bo"))
    id = begin_known_game(ann, bo)
    (host, guest) = (ann.open_tab("/games/{id}"), bo.open_tab("/games/{id}"))
    host.type("Your end, in herons", "57")

    // A round that's built doesn't interrupt her.
    play_round(ann, bo, id, 0, 0)
    expect becomes_true(5s, () => host.is_visible("Round 3 of 5"))
    host.type("bo's end, in oars", "38")
    host.click("Propose")
    expect host.is_visible("You propose 57 herons and 38 oars. It's up to bo to agree.")
    expect becomes_true(5s, () => guest.is_visible("ann proposes 57 herons and 38 oars."))
    expect not host.is_visible("Agree") and not guest.is_visible("Withdraw")
    expect host.is_visible("You have no target.")
    guest.click("Agree")

    guest.type("ann's end, in herons", "56")
    guest.type("Your end, in oars", "40")
    guest.click("Propose")
    expect becomes_true(5s, () => host.is_visible("bo proposes 56 herons and 40 oars."))
    for tab in [copy host, copy guest] {
      expect tab.is_visible("Your target is 57 herons and 38 oars.")
    }

    guest.click("Withdraw")
    guest.click("Drop the target")
    for tab in [copy host, copy guest] {
      expect becomes_true(5s, () => tab.texts(css(".plan .lines")) == ["You have no target."])
    }
  })
}

test "an end that isn't a whole number from 1 to 9,999 isn't proposed" with test_tabs {
  play(() => {
    ann = joined("ann")
    id = begin_known_game(ann, joined("bo"))
    tab = ann.open_tab("/games/{id}")
    tab.type("bo's end, in oars", "1")
    for end in ["0", "10000", "10,000", "5.5", ""] {
      tab.type("Your end, in herons", end)
      tab.click("Propose")
      expect tab.attribute("Your end, in herons", "aria-invalid") == "true"
      expect plan_of(ann, id) == Plan {}
    }

    tab.type("Your end, in herons", "9,999")
    tab.click("Propose")
    expect tab.texts(css(".proposal b")) == ["9,999 herons and 1 oar"]
  })
}

test "either builder proposes an ending with one press" with test_tabs {
  side = each(Side.all)
  play(() => {
    builders = [joined("ann"), joined("bo")]
    (id, builder) = (begin_known_game(builders[0], builders[1]), builders[Int(side)])
    builder.send(Server.notebook.write(:mill, id, if side is :west { 11 } else { 16 }))
    builder.send(Server.notebook.write_tip(id, 2, if side is :west { 35 } else { 62 }))
    builder.open_tab("/games/{id}").click("Propose 56 herons and 40 oars")
    expect plan_of(builder, id) == Plan { proposal: Proposal { side, ends: ends_at(56, 40) } }
  })
}

test "agreeing on a screen that's out of date is refused" with test_tabs {
  play(() => {
    (ann, bo) = (joined("ann"), joined("bo"))
    id = begin_known_game(ann, bo)
    ann.send(Server.planning.propose(id, ends_at(56, 40)))
    tab = bo.open_tab("/games/{id}")
    tab.set_network(:late_request(2s))
    tab.click("Agree")
    ann.send(Server.planning.propose(id, ends_at(57, 38)))
    expect becomes_true(
      10s,
      () => tab.has_text(css("body"), "Those numbers are no longer proposed."),
    )
    expect becomes_true(10s, () => tab.is_visible("ann proposes 57 herons and 38 oars."))
    expect plan_of(ann, id).target is none
  })
}

// ## Building toward it

fn warnings(tab: BrowserTab) -> List<Text> { tab.texts(css(".controls .warning")) }

test "a builder's picture marks their end, and they alone are warned about their reach"
    with test_tabs {
  play(() => {
    (ann, bo) = (joined("ann"), joined("bo"))
    id = begin_known_game(ann, bo)
    agree_on(ann, bo, id, ends_at(56, 40))
    for _ in 2..4 { play_round(ann, bo, id, 0, 0) }
    (host, guest) = (ann.open_tab("/games/{id}"), bo.open_tab("/games/{id}"))
    expect host.texts(css(".target text")) == ["56", "6 herons to go down"]
    expect guest.texts(css(".target text")) == ["40", "5 oars to go up"]
    expect host.name_of(css(".gorge")).ends_with("Target 56: 6 herons to go down")
    ring_y = coordinate(host, ".target circle", "cy")
    expect_true_levels(host, 56, ring_y, (ring_y - joints(host, "west")[0]) / 6.0)

    host.click("Lower by 3")
    expect warnings(host).is_empty()
    host.click("Place span 4")
    wait(5s)
    had_she_kept_to_it = guest.screen()
    host.click("Take it back")
    host.click("Lower by 2")
    expect warnings(host) == ["This span would put the target out of your reach."]
    host.click("Place span 4")
    host.reload()
    expect warnings(host) == ["This span would put the target out of your reach."]
    wait(5s)
    expect guest.screen() == had_she_kept_to_it

    bo.send(Server.playing.place(id, 4, 2))
    expect becomes_true(5s, () => warnings(host) == ["The target is out of your reach."])
    expect host.texts(css(".target text")) == ["56", "4 herons to go down"]
    expect becomes_true(5s, () => guest.is_visible("Round 5 of 5")) and warnings(guest).is_empty()
  })
}

test "a placed span is drawn as unbuilt after a reload, until it's taken back" with test_tabs {
  play(() => {
    (ann, bo) = (joined("ann"), joined("bo"))
    id = begin_known_game(ann, bo)
    agree_on(ann, bo, id, ends_at(56, 40))
    tab = bo.open_tab("/games/{id}")
    tab.click("Raise by 2")
    tab.click("Place span 2")
    tab.reload()
    expect tab.count(css(".planned")) == 1 and tab.texts(css("text.figure")) == ["37", "35", "35"]
    expect tab.texts(css(".target text")) == ["40", "5 oars to go up"]
    tab.click("Take it back")
    expect tab.count(css(".planned")) == 0 and tab.texts(css("text.figure")) == ["35", "35"]
  })
}

test "a target that's far off is marked at the picture's edge, and leaves its scale alone"
    with test_tabs {
  play(() => {
    (ann, bo) = (joined("ann"), joined("bo"))
    id = begin_known_game(ann, bo)
    (host, guest) = (ann.open_tab("/games/{id}"), bo.open_tab("/games/{id}"))
    levels = host.texts(css(".level-label"))
    ann.send(Server.planning.propose(id, ends_at(9_999, 1)))
    wait(5s)
    expect host.count(css(".target")) == 0 and warnings(host).is_empty()

    bo.send(Server.planning.agree(id, ends_at(9_999, 1)))
    wait(5s)
    expect host.texts(css(".target text")) == ["9,999", "9,937 herons to go up"]
    expect guest.texts(css(".target text")) == ["1", "34 oars to go down"]
    expect host.count(css(".target .above")) == 1 and guest.count(css(".target .below")) == 1
    expect host.texts(css(".level-label")) == levels
    expect warnings(host) == ["The target is out of your reach."]
      and warnings(guest) == warnings(host)

    agree_on(ann, bo, id, ends_at(62, 47))
    wait(5s)
    expect host.texts(css(".target text")) == ["62", "You're level with the target"]
    expect guest.count(css(".target circle")) == 1 and warnings(guest).is_empty()
  })
}
