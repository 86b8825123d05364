// These tests break each rule in `State.rules` on purpose. The mutations never do, so nothing else
// would notice if a rule were weakened or removed.

import time
import ../share/ends { Ends }
import ./bridge { built }
import ./plan { Proposal }

fn anns_game(guest_id: Text? = none, code: Str = "A") -> Game {
  Game { host_id: "ann", guest_id, spans: 3, invitation_code: code, hosted_at: Moment.epoch() }
}

fn message_from(side: Side, id: Str = "full") -> Private<Message> {
  Private(id, Message { side, round: 1, text: "Hi" })
}

fn todays(amount: Size) -> Spending { Spending { day: time.date(Moment.epoch()), amount } }

// Returns whether the rules let `user_id` make this edit, starting from a State in which Ann has
// hosted the game "open", which has a free seat, and "full", which she plays with Bo. They've
// also finished the game "done", and she has abandoned "left". She has spent 500 today, and the
// user spends `paid` more, which by default is plenty.
fn is_allowed(user_id: Str, role: Int = 0, paid: Size = 10_000, make_edit: fn(edit State)) -> Bool {
  var before = State {}
  before.games.insert("open", anns_game(none, "A"))
  before.games.insert("full", anns_game("bo", "B"))
  before.games.insert("done", anns_game("bo", "D"))
  before.games.insert("left", Game { ..anns_game("bo", "L"), abandoned_by: :west })
  for id in ["open", "full", "left"] { before.bridges.insert(id, Private(id, built([]))) }
  before.bridges.insert("done", Private("done", built([(0, 0), (0, 0), (0, 0)])))
  before.messages.insert(("full", 0), message_from(:west))
  before.spending.insert("ann", todays(500))
  var after = copy before, tx = saved_state.fake_tx(user_id, Moment.epoch(), role)
  if paid > 0 {
    after.spending.put(user_id, todays(paid + if user_id == "ann" { 500 } else { 0 }))
  }

  make_edit(edit after)
  saved_state.run_rules(before, after, edit tx)
  tx.broken_rule is none  // It's an Error, whose text() is the rule's message, or else its name.
}

test "only staff can set someone else's name" {
  expect is_allowed("ann", current => current.names.put("ann", "Ann"))
  expect not is_allowed("bo", current => current.names.put("ann", "Ann"))
  expect is_allowed("bo", Role.staff.rank(), current => current.names.put("ann", "Ann"))
}

test "nobody hosts a game in someone else's name, or seats a stranger in it" {
  expect is_allowed("ann", current => current.games.put("new", anns_game(none, "C")))
  expect not is_allowed("bo", current => current.games.put("new", anns_game(none, "C")))
  expect not is_allowed("ann", current => current.games.put("new", anns_game("cy", "C")))
  expect not is_allowed("ann", current => current.games.put("open", anns_game("cy", "A")))
}

test "a rematch seats only the partner from the earlier game" {
  (guest_id, earlier_id) = (each("bo", "cy"), each("full", "open"))
  rematch = Game { ..anns_game(guest_id, "C"), rematch_of: earlier_id }
  expect is_allowed("ann", current => current.games.put("new", rematch))
    == (guest_id == "bo" and earlier_id == "full")
}

test "people take only free seats, and keep them" {
  expect is_allowed("cy", current => current.games.put("open", anns_game("cy", "A")))
  expect not is_allowed("cy", current => current.games.put("full", anns_game("cy", "B")))
  expect not is_allowed("ann", current => current.games.put("full", anns_game(none, "B")))
  longer = Game { ..anns_game("bo", "B"), spans: 4 }
  expect not is_allowed("ann", current => current.games.put("full", longer))
}

test "nobody takes the host's seat, or changes a game's invitation or its past" {
  changed = each(Game { ..anns_game("cy", "A"), host_id: "di" }, anns_game("cy", "C"), Game {
    ..anns_game("cy", "A"),
    rematch_of: "done",
  })

  expect not is_allowed("cy", current => current.games.put("open", changed))
}

test "a finished game isn't abandoned" {
  abandoned = Game { ..anns_game("bo", "D"), abandoned_by: :west }
  expect not is_allowed("ann", current => current.games.put("done", abandoned))
}

test "a builder abandons a game only in their own name, and then nobody moves" {
  abandoned = Game { ..anns_game("bo", "B"), abandoned_by: :west }
  expect is_allowed("ann", current => current.games.put("full", abandoned))
  expect not is_allowed(each("bo", "cy"), current => current.games.put("full", abandoned))
  expect not State {}.may_change_game("ann", abandoned, anns_game("bo", "B"))

  var moved = built([])
  moved.place(:east, 1, 2)
  expect not may_change_bridge("bo", abandoned, built([]), moved)
}

test "only its host cancels a game, and only while the seat is free" {
  expect is_allowed("ann", current => current.games.remove("open"))
  expect not is_allowed("bo", current => current.games.remove("open"))
  expect not is_allowed(each("ann", "bo"), current => current.games.remove("full"))
}

test "a bridge changes only by one builder's legal move" {
  var moved = built([])
  moved.place(:west, 1, 2)
  expect is_allowed("ann", current => current.bridges.put("full", Private("full", moved)))
  expect not is_allowed(
    each("bo", "cy"),
    current => current.bridges.put("full", Private("full", moved)),
  )
  expect not is_allowed("ann", current => current.bridges.put("open", Private("open", moved)))
  expect not is_allowed("ann", current => current.bridges.put("full", Private("open", moved)))
  expect not is_allowed("ann", current => current.bridges.remove("full"))
}

test "a new game's bridge has no moves in it" {
  is_started = each(false, true)
  is_saved = is_allowed("ann", current => {
    current.games.put("new", anns_game(none, "C"))
    current.bridges.put("new", Private("new", if is_started { built([(1, 1)]) } else { built([]) }))
  })

  expect is_saved == not is_started
}

test "a message is its writer's own, and stays" {
  expect is_allowed("bo", current => current.messages.put(("full", 1), message_from(:east)))
  expect not is_allowed(
    each("ann", "cy"),
    current => current.messages.put(("full", 1), message_from(:east)),
  )
  expect not is_allowed("bo", current => current.messages.put(("full", 0), message_from(:east)))
  expect not is_allowed("ann", current => current.messages.remove(("full", 0)))
}

test "a message needs a partner, and a game that hasn't been abandoned" {
  id = each("open", "full", "done", "left")
  expect is_allowed("ann", current => current.messages.put((id, 1), message_from(:west, id: id)))
    == (id == "full" or id == "done")
}

const low = Ends { west: 56, east: 40 }
const high = Ends { west: 63, east: 45 }

test "only a builder proposes, in their own name, and in a game that's under way" {
  (user_id, id) = (each("ann", "bo", "cy"), each("open", "full", "done", "left", "unknown"))
  proposed = Private(id, Plan { proposal: Proposal { side: :west, ends: low } })
  expect is_allowed(user_id, current => current.plans.put(id, proposed))
    == (user_id == "ann" and id == "full")
}

test "a target is what one builder proposed and the other agreed to" {
  (game, proposed) = (anns_game("bo"), Plan { proposal: Proposal { side: :west, ends: low } })
  expect may_change_plan("bo", game, proposed, Plan { target: low })
  expect not may_change_plan("ann", game, proposed, Plan { target: low })
  expect not may_change_plan("bo", game, proposed, Plan { target: high })
  expect not may_change_plan("bo", game, Plan { target: low }, Plan { target: high })
  expect not is_allowed("bo", current => current.plans.put("full", Private("full", Plan {
    target: low,
  })))

  // Nor can he withdraw her proposal.
  expect may_change_plan("ann", game, proposed, Plan {})
  expect not may_change_plan("bo", game, proposed, each(some(Plan {}), none))
}

test "only its owner writes in a notebook" {
  key: (Text, Text, Text) = ("ann", "full", "mill")
  expect is_allowed("ann", current => current.notes.put(key, Private("ann", 12)))
  expect not is_allowed("ann", current => current.notes.put(key, Private("bo", 12)))
  expect not is_allowed("bo", current => current.notes.put(key, Private(each("ann", "bo"), 12)))
}

test "only its owner notes a tip in a notebook" {
  (writer, owner) = (each("ann", "bo"), each("ann", "bo"))
  note = Private(owner, TipNote { round: 1, heard: 12 })
  expect is_allowed(writer, current => current.tip_notes.put(("ann", "full"), note))
    == (writer == "ann" and owner == "ann")
}

test "games and messages come out of the day's allowance" {
  short = each(0, 1)
  expect is_allowed(
    "ann",
    paid: 2_000 - short,
    current => current.games.put("new", anns_game(none, "C")),
  ) == (short == 0)
  are_both_saved = is_allowed("ann", paid: 2 * 102 - short, current => {
    for number in 1..=2 { current.messages.put(("full", number), message_from(:west)) }
  })

  expect are_both_saved == (short == 0)
}

test "nobody overspends, wins back what they've spent, or spends another's allowance" {
  expect is_allowed("ann", paid: 999_500, _ => {}) and not is_allowed("ann", paid: 999_501, _ => {})
  expect not is_allowed("ann", paid: 0, current => current.spending.remove("ann"))
  expect not is_allowed("ann", paid: 0, current => current.spending.put("ann", todays(499)))
  expect not is_allowed("bo", current => current.spending.put("ann", todays(501)))
}
