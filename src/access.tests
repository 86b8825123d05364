import server/access_test { Customer }
import server/request_search
import server/scenarios { TestClient, anonymous }
import server/two_worlds
import ./account { joined, signed_in }
import ./main { play }
import ./notebook
import ./people { invited }
import ./planning
import ./playing
import ./chat
import ./scenes/every_route { leave_games_at_each_stage, try_everything }
import ./scenes/games {
  agree_on, begin, begin_known_game, begin_with_numbers_sent, ends_at, play_round,
}

// This fails if a user can see or change what's another's, or use what's only for staff. It finds
// each export by itself.
test "each route keeps users apart" with scenarios {
  set_time_limit(5m)
  access_test.run(play, set_up_users, [
    :shared("/_calls/account/join"),
    :shared("/_calls/reset/*"),

    // An invitation works for whoever has its code.
    :shared_input("/_calls/lobby/invitation", "code"),
    :shared_input("/_calls/lobby/join", "code"),
    :grants_access("/_calls/lobby/join"),
  ])
}

// The test above lets a `:shared` route send anything. This one plays a scene twice, changing only
// a secret, and fails if any route then sends an outsider something different.
test "only staff can tell what a member's email address is" with scenarios {
  set_time_limit(5m)
  two_worlds.run(play, worlds => {
    (admin, (bo, _)) = (signed_in("admin"), invited("bo"))
    _ = try_everything(admin, bo)
    _ = worlds.secretly_either(
      owner: admin,
      outsiders: [bo, anonymous()],
      () => admin.post_call(Server.people.invite("Ann", "ann@example.com", :member)),
      () => admin.post_call(Server.people.invite("Ann", "amy@example.com", :member)),
    )
  })
}

test "a builder can't tell what span their partner placed, or what they noted" with scenarios {
  set_time_limit(5m)
  is_span = each(true, false)
  two_worlds.run(play, worlds => {
    (ann, bo) = (joined("ann"), invited("bo").0)
    id = try_everything(ann, bo)
    _ = worlds.secretly_either(
      owner: ann,
      outsiders: [copy bo, anonymous()],
      () => ann.post_call(
        if is_span { Server.playing.place(id, 2, 3) } else { Server.notebook.write(:mill, id, 7) }
      ),
      () => ann.post_call(
        if is_span { Server.playing.place(id, 2, -1) } else { Server.notebook.write(:mill, id, 8) }
      ),
    )

    // Building the round mustn't tell him either.
    bo.send(Server.playing.place(id, 2, 0))
  })
}

test "a builder can't tell that their partner has put the target out of reach" with scenarios {
  set_time_limit(5m)
  two_worlds.run(play, worlds => {
    (ann, bo) = (joined("ann"), invited("bo").0)
    (_, id) = (try_everything(ann, bo), begin_known_game(ann, bo))
    agree_on(ann, bo, id, ends_at(56, 40))
    for _ in 2..4 { play_round(ann, bo, id, 0, 0) }
    _ = worlds.secretly_either(
      owner: ann,
      outsiders: [copy bo],
      () => ann.post_call(Server.playing.place(id, 4, -3)),
      () => ann.post_call(Server.playing.place(id, 4, -2)),
    )

    bo.send(Server.playing.place(id, 4, 2))
  })
}

test "a builder can't tell what their partner noted as their tip" with scenarios {
  set_time_limit(5m)
  two_worlds.run(play, worlds => {
    (ann, bo) = (joined("ann"), invited("bo").0)
    id = try_everything(ann, bo)
    _ = worlds.secretly_either(
      owner: ann,
      outsiders: [bo, anonymous()],
      () => ann.post_call(Server.notebook.write_tip(id, 2, 7)),
      () => ann.post_call(Server.notebook.write_tip(id, 2, 8)),
    )
  })
}

test "a builder can't tell whether their partner has filled in their numbers" with scenarios {
  set_time_limit(5m)
  two_worlds.run(play, worlds => {
    (ann, bo) = (joined("ann"), invited("bo").0)
    (_, id) = (try_everything(ann, bo), begin_with_numbers_sent(ann, bo))
    _ = worlds.secretly(
      owner: ann,
      outsiders: [bo, anonymous()],
      () => ann.post_call(Server.notebook.fill_in(id, 2)),
    )
  })
}

test "not even an admin can tell what two builders say" with scenarios {
  set_time_limit(5m)
  two_worlds.run(play, worlds => {
    (ann, admin) = (joined("ann"), signed_in("admin"))
    (id, _) = (begin(ann, invited("bo").0), try_everything(ann, admin))
    _ = worlds.secretly(
      owner: ann,
      outsiders: [admin],
      () => ann.post_call(Server.chat.send(id, "Psst")),
    )
  })
}

test "not even an admin can tell what two builders propose" with scenarios {
  set_time_limit(5m)
  two_worlds.run(play, worlds => {
    (ann, bo, admin) = (joined("ann"), invited("bo").0, signed_in("admin"))
    (id, _) = (begin(ann, bo), try_everything(ann, admin))
    _ = worlds.secretly_either(
      owner: ann,
      outsiders: [admin],
      () => ann.post_call(Server.planning.propose(id, ends_at(56, 40))),
      () => ann.post_call(Server.planning.propose(id, ends_at(57, 38))),
    )
  })
}

// This sends thousands of generated calls as those users, with restarts between them, and fails if
// one gets a 500, as it would for a panic or a broken rule.
test "no call breaks a rule" (seed: request_search.Seed) with scenarios {
  set_time_limit(10m)
  request_search.run(play, seed, set_up_users)
}

// List what a lower role may use after `except`, so that a route that's added later is refused too.
const only_for_admins = """
  /_calls/people/* except /_calls/people/list /_calls/people/invite /_calls/people/withdraw
  /_calls/people/set_disabled
  """

// This is called for each of two users, on one server. If the test can't make an export work, it
// prints a line to add, here or in scenes/every_route.tests, and a release waits for that.
fn set_up_users(name: Str) -> Customer {
  (user, signed_out, admin) = (joined(name), joined("old-{name}"), signed_in("admin"))
  expect signed_out.post("/_calls/sign_out", "").status() == 204
  ((clerk, _), (leaver, leaver_id)) =
    (invited("clerk-{name}", :staff), invited("left-{name}", :staff))
  leave_games_at_each_stage(leaver, user, "Hello from {name}")
  Customer {
    people: [user],
    staff: [copy admin, copy clerk],  // They may see every user's data.
    staff_only: ["/_calls/people/*"],
    refused: [(signed_out, "/_calls/account/my_name"), (clerk, only_for_admins)],
    leavers: [(leaver, admin.new_call(Server.people.set_disabled(leaver_id, true)))],
  }
}
