// A force puts its mistakes right over March and April, and payroll is told of each.
import calls { ExportCall, Seen }
import csv
import tasks
import test_tabs { css }
import server/scenarios { TestClient, becomes_true, move_clock }
import ./account { signed_in }
import ./compensation { publish_scale }
import ./dates { april, february, january, march }
import ./desk
import ./figures { days_off, earners, paid, totals }
import ./force {
  accept, assign, cancel, confirm_taken, correct_announcement, Force, look, owed, report, reverse,
  reversing, set_up, take_back, withdraw,
}
import ./hours
import ./main { play }
import ./people { invited }
import ./waits

with scenarios, test_tabs

// Returns Ann's claim. This starts on Monday 1 March, and ends on the 2nd.
fn take_back_and_reverse_for_ann(force: Force) -> Text {
  Force { admin, pat, ann, .. } = force
  id = report(ann, february(6), february(5))
  accept(pat, id)
  assign(pat, id, march(3))
  take_back(pat, id, march(3))
  expect look(ann, id).status is :needs_day and totals(ann) == (1, "8")
  other = report(ann, march(3), march(1))
  expect other != id
  withdraw(ann, other)
  assign(pat, id, march(10))
  move_clock(24h)
  expect not look(pat, id).actions.has(:take_back)
  expect take_back(pat, id, march(10)) fails e and e.message.contains("day that it was assigned")

  cancel(pat, id)
  expect totals(ann) == (1, "12.5")
  assign(pat, id, march(12))
  reverse(admin, id)
  expect days_off(pat, march(1)) == [march(10)]
  expect totals(ann) == (1, "8") and look(ann, id).days_waited == 24
  expect take_back(pat, id, march(10)) fails e and e.message.contains("day that it was assigned")
  expect report(ann, march(12), march(2)) fails e and e.message.contains("released")
  expect report(ann, march(10), march(1)) == id
  expect reverse(admin, id) fails e and e.message.contains("waiting for a planner")
  accept(pat, id)
  expect totals(ann) == (1, "12.5")
  assign(pat, id, march(15))
  id
}

// Returns Ann's claim and Bo's. This ends on Thursday 1 April.
fn play_march(force: Force) -> (Text, Text) {
  Force { pat, ann, bo, .. } = force
  anns = take_back_and_reverse_for_ann(force)
  bos = report(bo, february(20), february(19))
  accept(pat, bos)
  assign(pat, bos, march(19))
  cancel(pat, bos)
  assign(pat, bos, april(9))
  move_clock(24h * 13)
  confirm_taken(ann, anns)
  expect paid(pat, march(1)) == ["Ann 8", "Ann 4.5", "Ann -4.5", "Ann 4.5", "Bo 8", "Bo 0"]
  expect earners(pat, march(1)) == ["Ann 12.5 for 3", "Bo 8 for 2"]
  move_clock(24h * 17)
  (anns, bos)
}

fn correct_for_ann(admin: TestClient, ann: TestClient, id: Str) {
  expect reverse(admin, id) fails e and e.message == "This day has been taken."
  tab = admin.open_tab("/claims/{id}")
  tab.click("Correct the announcement for Sat 6 Feb 2027")
  tab.type("Announced on", "2027-01-30")
  expect tab.has_text(css("dialog"), "This takes off 3.5 hours.")
  tab.type("Why is it corrected?", "See the order")
  tab.click("Correct it")
  expect totals(ann) == (0, "9")
  for (day, announced_on, why) in [
    (february(6), january(30), "neither the date nor the hours"),
    (march(10), february(28), "only assigned on"),
    (march(10), march(3), "was accepted on"),
  ] {
    expect correct_announcement(admin, id, day, announced_on) fails e and e.message.contains(why)
  }

  correct_announcement(admin, id, march(10), march(2))
  expect look(ann, id).status is :taken and look(ann, id).days_waited == 37
}

// Returns Bo's new claim.
fn reverse_for_bo(admin: TestClient, bo: TestClient, id: Str) -> Text {
  reverse(admin, id)
  expect admin.send(Server.desk.rows()).map(it => (it.status, it.day)) == [(:to_confirm, march(19))]
  expect days_off(admin, april(1)).is_empty() and totals(bo) == (1, "8")
  reverse(admin, id, "Not a rest day")
  expect look(bo, id).status is :reversed and look(bo, id).days_waited == 0
  expect totals(bo) == (0, "0") and days_off(admin, march(1)) == [march(15)]
  expect admin.send(Server.desk.rows()).is_empty() and admin.send(Server.waits.longest()).is_empty()
  for day in [march(19), april(9)] {
    expect report(bo, day, march(10)) fails e and e.message.contains("released")
  }

  again = report(bo, february(20), february(10))
  expect again != id
  again
}

fn expect_aprils_sheet(pat: TestClient) {
  expect paid(pat, april(1)) == ["Ann -3.5", "Ann 0", "Bo -8", "Bo 0"]
  expect earners(pat, april(1)) == ["Ann -3.5 for 0", "Bo -8 for 0"]
  tab = pat.open_tab("/hours")
  expect tab.texts(css(".stats dd")) == ["-11.5", "0", "2"]
  tab.click("Download for payroll")
  expect csv.rows(tab.downloads()[0].text(), ',')[1..].map(row => row.join(",")) == [
    "Ann,2027-02-06,2027-02-06,2027-01-30,7,2027-04-01,-3.5,ann@example.com,Correction,See the order",
    "Ann,2027-02-06,2027-03-10,2027-03-02,8,2027-04-01,0,ann@example.com,Correction,Wrong date",
    "Bo,2027-02-20,2027-02-20,2027-02-19,1,2027-04-01,-8,bo@example.com,Reversal,Not a rest day",
    "Bo,2027-02-20,2027-03-19,2027-03-02,17,2027-04-01,0,bo@example.com,Reversal,Wrong officer",
  ]
}

test "mistakes are put right in March and April, and March's payroll stays as it was" {
  set_time_limit(3m)
  play(() => {
    (anns, bos) = play_march(set_up())
    (admin, pat, ann, bo) =
      (signed_in("admin"), signed_in("pat"), signed_in("ann"), signed_in("bo"))
    in_march = pat.send(Server.hours.payroll(march(1).year_month()))
    correct_for_ann(admin, ann, anns)
    again = reverse_for_bo(admin, bo, bos)
    expect pat.send(Server.hours.payroll(march(1).year_month())) == in_march
    expect in_march.lines[0].announced_on == february(5)
    expect_aprils_sheet(pat)

    // A backdated scale changes nothing until the same date is given again.
    accept(pat, again)
    publish_scale(admin, january(1), [(0, 8), (5, 6), (15, 0)])
    expect totals(ann) == (0, "9") and totals(bo) == (1, "4.5")
    correct_announcement(admin, anns, february(6), january(30))
    expect totals(ann) == (0, "10.5") and earners(pat, april(1))[0] == "Ann -2 for 0"

    // Two admins reverse at once.
    (admins, request) = ([copy admin, invited("Al", :admin).0], reversing(admin, again))
    replies = tasks.map_index(2, i => admins[i].post_call(request))
    expect replies.count(reply => reply.status() == 200) == 1
    expect paid(pat, april(1))[3..] == ["Bo -8", "Bo 4.5", "Bo -4.5", "Bo 0"]
  })
}

test "applying a backdated scale is stopped if another admin changes its band, and only then" {
  play(() => {
    Force { admin, pat, ann, .. } = set_up()
    id = report(ann, february(6), january(30))
    accept(pat, id)
    publish_scale(admin, january(1), [(0, 8), (5, 6), (15, 0)])
    tab = admin.open_tab("/claims/{id}")
    tab.click("Correct the announcement for Sat 6 Feb 2027")
    tab.type("Why is it corrected?", "Back pay")
    expect tab.has_text(css("dialog"), "This adds 1.5 hours.")

    is_this_band = each(true, false)
    publish_scale(invited("Al", :admin).0, january(1), [
      (0, 9),
      (5, if is_this_band { 7 } else { 6 }),
    ])
    if is_this_band {
      expect becomes_true(5s, () => tab.has_text(css("dialog"), "This adds 2.5 hours."))
    } else {
      scenarios.wait(5s)
    }

    tab.click("Correct it")
    expect tab.has_text(css("body"), "changed since") == is_this_band
    expect totals(ann).1 == if is_this_band { "4.5" } else { "6" }
  })
}

// Each of these would work on a claim for 6 February that was given 10 March today.
fn three_steps(version: Version) -> List<ExportCall<()>> {
  (seen, quote) = (Seen.of(version), Seen.of(Quote { hours: 8 }))
  [
    Server.mistakes.take_back(seen, march(10), "Why"),
    Server.mistakes.correct_announcement(seen, quote, february(6), february(5), "Why"),
    Server.mistakes.reverse(seen, february(6), "Why"),
  ]
}

fn refusals(person: TestClient, version: Version) -> List<Text> {
  three_steps(version).map(call => {
    person.send(call) catch e { return e.message }
    ""
  })
}

test "only an admin corrects or reverses, and nobody puts their own claim right" {
  play(() => {
    Force { admin, pat, ann, bo, .. } = set_up()
    (admins, bos) = (owed(admin, pat, february(6)), owed(bo, pat, february(6)))
    for id in [admins, bos] { assign(pat, id, march(10)) }
    expect look(admin, admins).actions == [:report, :hand_back]
    expect refusals(admin, look(admin, admins).version) == [
      "Another planner has to handle your own claim.",
      "Another admin has to handle your own claim.",
      "Another admin has to handle your own claim.",
    ]

    version = look(bo, bos).version
    for asked in [copy version, Version { ..version, id: "no-such-claim" }] {
      expect refusals(ann, asked) == List.filled(3, Text("There's no such claim."))
    }

    only_admin = "Only an admin can do that."
    expect refusals(bo, version) == ["Only a duty planner can do that.", only_admin, only_admin]
    expect look(admin, bos).actions == [:cancel, :take_back, :correct_announcement, :reverse]
    expect look(pat, bos).actions == [:cancel, :take_back]
    for call in three_steps(version)[1..] {
      expect pat.send(call) fails e and e.message == only_admin
    }
  })
}
