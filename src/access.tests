import server/access_test { Customer }
import server/scenarios { TestClient, anonymous, move_clock }
import server/two_worlds
import ./account { joined, signed_in }
import ./compensation { publish_scale, publishing }
import ./dates { february, march }
import ./force {
  accept, assign, cancel, confirm_taken, correct_announcement, correct_report, correcting,
  hand_back, owed, record_taken, reject, release, reopen, report, reverse, send_back, take_back,
  withdraw,
}
import ./main { play }
import ./people { id_of, invited }
import ./reporting
import ./calendar
import ./hours

// This fails if a user can see or change what's another's, or use what's only for staff. It finds
// each export by itself.
test "each route keeps users apart" with scenarios {
  set_time_limit(5m)
  access_test.run(play_with_scale, set_up_users, [
    :shared("/_calls/account/join"),
    :shared("/_calls/reset/*"),
    :shared("/_calls/compensation/current"),
  ])
}

// Each user's set-up has to find the same scales, so these come before either.
fn play_with_scale(scene: fn()) {
  play(() => {
    admin = signed_in("admin")
    for day in [february(1), march(1), march(30), march(31)] { publish_scale(admin, day, [(0, 8)]) }
    scene()
  })
}

// The test above lets a `:shared` route send anything. This one plays a scene twice, changing only
// a secret, and fails if any route then sends an outsider something different.
test "only staff can tell what a member's email address is" with scenarios {
  set_time_limit(5m)
  two_worlds.run(play, worlds => {
    (admin, (bo, _)) = (signed_in("admin"), invited("bo"))
    _ = worlds.secretly_either(
      owner: admin,
      outsiders: [bo, anonymous()],
      () => admin.post_call(Server.people.invite("Ann", "ann@example.com", :officer)),
      () => admin.post_call(Server.people.invite("Ann", "amy@example.com", :officer)),
    )

    // A scale's inputs have to agree with what's saved, so the test can't make one up.
    _ = bo.post_call(publishing(admin, :all_so_far, [(0, 8)]))
  })
}

// List what a lower role may use after `except`, so that a route that's added later is refused too.
const only_for_admins = """
  /_calls/people/* except /_calls/people/list /_calls/people/invite /_calls/people/withdraw
  /_calls/people/set_disabled
  """

// This is called for each of two users, on one server. If the test can't make an export work, it
// prints a line to add here, and a release waits for that.
fn set_up_users(name: Str) -> Customer {
  (user, signed_out, admin) = (joined(name), joined("old-{name}"), signed_in("admin"))
  expect signed_out.post("/_calls/sign_out", "").status() == 204
  ((clerk, _), (leaver, leaver_id)) =
    (invited("clerk-{name}", :planner), invited("left-{name}", :planner))
  _ = admin.send(publishing(admin, :all_so_far, [(0, 8)]))
  publish_scale(admin, march(1), [(0, 8)])
  take_every_step(user, clerk, admin, name)
  release(clerk, booked_last_week(user, clerk), february(22))
  _ = report(leaver, march(2), march(1), "Left behind by {name}")
  _ = clerk.send(Server.calendar.month(march(1).year_month()))
  _ = clerk.send(Server.hours.payroll(march(1).year_month()))
  clerk.send(Server.people.invite("New {name}", "new-{name}@example.com", :officer))
  clerk.send(Server.people.withdraw(id_of(clerk, "new-{name}")))
  Customer {
    people: [user],
    staff: [copy admin, copy clerk],  // They may see every user's data.
    staff_only: [
      "/_calls/people/*", "/_calls/planning/*", "/_calls/calendar/*", "/_calls/desk/rows",
      "/_calls/hours/*", "/_calls/waits/*", "/_calls/compensation/proposal",
      "/_calls/compensation/publish", "/_calls/mistakes/*",
    ],
    refused: [
      (signed_out, "/_calls/account/me"),
      (clerk, only_for_admins),
      (clerk, "/_calls/mistakes/* except /_calls/mistakes/take_back"),
      (clerk, "/_calls/compensation/* except /_calls/compensation/current"),
    ],
    leavers: [(leaver, admin.new_call(Server.people.set_disabled(leaver_id, true)))],
  }
}

// This leaves the clock as it was, so that each user's set-up starts on the same day.
fn booked_last_week(officer: TestClient, planner: TestClient) -> Text {
  move_clock(-168h)
  id = owed(officer, planner, february(7))
  assign(planner, id, february(22))
  move_clock(168h)
  id
}

// Each route gets a request that works, which the test then has the wrong people send.
fn take_every_step(officer: TestClient, planner: TestClient, admin: TestClient, name: Str) {
  id = report(officer, february(20), february(19), "The {name} inquiry")
  send_back(planner, id, "Ask {name}'s sergeant")
  accept(planner, id)
  assign(planner, id, march(20))
  _ = report(officer, march(20), march(1), "The {name} match")
  reject(planner, id, "The {name} match is off")
  cancel(planner, id, "The {name} trial")
  reverse(admin, id, "The {name} trial is off")
  cancel(planner, id, "The {name} retrial")
  assign(planner, id, march(22))
  take_back(planner, id, march(22))
  assign(planner, id, march(21))
  hand_back(officer, id)
  assign(planner, id, march(1))
  confirm_taken(officer, id)
  reopen(officer, id)
  correct_announcement(admin, id, february(20), february(18))
  record_taken(planner, owed(officer, planner, february(6)), february(17), "Agreed with {name}")
  slip = report(officer, february(23), february(19), "The {name} rally")
  correct_report(officer, slip, february(24), february(19))
  withdraw(officer, slip)

  // The search ends some of these claims, and still needs an open one.
  for day in 25..=28 {
    _ = report(officer, february(day), february(19), "The {name} parade")
  }
}

test "an officer can't tell that another has a claim, or what has become of it" with scenarios {
  set_time_limit(5m)
  two_worlds.run(play, worlds => {
    (admin, (ann, _), (bo, _)) = (signed_in("admin"), invited("ann"), invited("bo"))
    publish_scale(admin, march(1), [(0, 8)])
    _ = report(bo, february(21), february(19))
    _ = worlds.secretly(owner: ann, outsiders: [bo, anonymous()], () => {
      take_every_step(ann, admin, admin, "ann")
      ann.post_call(Server.reporting.report(march(6), march(1), "Derby"))
    })

    // A correction's inputs have to agree, so the test can't make one up.
    _ = bo.post_call(correcting(bo, report(bo, march(6), march(1)), february(20), february(17)))
  })
}
