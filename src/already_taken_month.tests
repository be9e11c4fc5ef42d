// A force records days that were already taken through March, and payroll is none the wiser.
import calls { Edit }
import tasks
import test_tabs { css }
import server/scenarios { TestClient, move_clock }
import ./account { signed_in }
import ./dates { april, february, march }
import ./desk
import ./figures { days_off, earners, paid, totals }
import ./force {
  accept, assign, cancel, confirm_taken, Force, look, record_taken, reopen, report, seen, set_up,
  withdraw,
}
import ./history
import ./main { play }
import ./people
import ./planning
import ./screens { fill_in_already_taken }
import ./waits

with scenarios, test_tabs

// It's Monday 1 March. Returns Ann's claim.
fn record_anns_first(force: Force) -> Text {
  Force { pat, ann, .. } = force
  id = report(ann, february(6), february(5))
  accept(pat, id)
  expect look(ann, id).days_waited == 23
  record_taken(pat, id, february(17), "Agreed with her sergeant")
  expect ann.open_tab("/claims/{id}").has_text(css(".alert"), "Agreed with her sergeant")
  expect look(ann, id).status is :taken and look(ann, id).days_waited == 11
  expect totals(ann) == (0, "8") and paid(pat, march(1)) == ["Ann 8"]
  expect pat.send(Server.desk.rows()).is_empty() and pat.send(Server.waits.longest()).is_empty()
  expect days_off(pat, february(1)) == [february(17)]
  expect pat.open_tab("/calendar?month=2027-02").texts(css("a.day-off.taken")) == ["Ann"]
  id
}

fn record_anns_second(force: Force) {
  Force { pat, ann, .. } = force
  id = report(ann, february(13), february(10))
  expect record_taken(pat, id, february(10)) fails e and e.message.contains("waiting for a planner")
  accept(pat, id)
  expect record_taken(pat, id, february(9)) fails e and e.message.contains("only announced on")
  expect record_taken(pat, id, march(2)) fails e and e.message.contains("hasn't come yet")
  tab = pat.open_tab("/claims/{id}")
  fill_in_already_taken(tab, february(10), " ")
  tab.click("Record it")
  expect tab.is_visible("Say why, in up to 300 characters.") and look(ann, id).is_owed
  record_taken(pat, id, february(10))
  expect look(ann, id).status is :taken and look(ann, id).days_waited == 0
  expect totals(ann) == (0, "16")
}

// It's Tuesday 2 March.
fn undo_anns_first(force: Force, id: Str) {
  Force { pat, ann, .. } = force
  reopen(ann, id)
  expect look(ann, id).status is :needs_day and look(ann, id).days_waited == 24
  expect totals(ann) == (1, "16") and days_off(pat, february(1)) == [february(10)]
  expect ann.send(Server.history.of_claim(id))[..2].map(it => it.what)
    == ["Said that the day wasn't taken", "Recorded Wed 17 Feb 2027 as already taken"]
  other = report(ann, february(17), february(16))
  expect other != id
  withdraw(ann, other)
}

// This ends on Monday 8 March.
fn cancel_and_record_again(force: Force, id: Str) {
  Force { pat, ann, .. } = force
  assign(pat, id, march(10))
  expect not pat.open_tab("/claims/{id}").is_visible("Already taken")
  expect record_taken(pat, id, march(1)) fails e and e.message.contains("already has a replacement")
  cancel(pat, id)
  expect totals(ann) == (1, "20.5")
  move_clock(24h * 6)
  expect record_taken(pat, id, march(1)) fails e and e.message.contains("only announced on")
  record_taken(pat, id, march(4))
  expect look(ann, id).hours == 12.5 and look(ann, id).days_waited == 26
}

// Returns Bo's claim.
fn race_to_record_bos(force: Force) -> Text {
  Force { pat, quinn, bo, .. } = force
  id = report(bo, february(20), february(19))
  accept(pat, id)
  expect not bo.open_tab("/claims/{id}").is_visible("Already taken")
  expect record_taken(bo, id, february(24)) fails e and e.kind is :forbidden
  planners = [copy pat, copy quinn]
  requests = [24, 25].map(day => Server.planning.record_taken(seen(pat, id), february(day), "Why"))
  replies = tasks.map_index(2, i => planners[i].post_call(requests[i]))
  winner = replies.find_where(it => it.status() == 200) else panic("neither went through")
  expect replies[1 - winner].contains("This claim has changed")
  expect look(bo, id).replacement == february(24 + winner)
  id
}

fn book_bos_instead(force: Force, id: Str) {
  Force { pat, bo, .. } = force
  reopen(pat, id)
  expect look(bo, id).status is :needs_day
  expect assign(pat, id, march(5)) fails e and e.message == "That day has already passed."
  assign(pat, id, march(8))
  confirm_taken(bo, id)
  reopen(bo, id)
  expect look(bo, id).status is :booked and look(bo, id).replacement == march(8)
  expect totals(bo) == (1, "8")
}

test "days are recorded and undone in March, and payroll only follows a corrected name" {
  set_time_limit(3m)
  play(() => {
    force = set_up()
    anns = record_anns_first(force)
    record_anns_second(force)
    move_clock(24h)
    undo_anns_first(force, anns)
    cancel_and_record_again(force, anns)
    book_bos_instead(force, race_to_record_bos(force))

    // It's Thursday 1 April.
    move_clock(24h * 24)
    (admin, pat) = (signed_in("admin"), signed_in("pat"))
    _ = admin.send(Server.people.rename(look(pat, anns).officer_id, Edit.of("Ann", "Ann Lee")))
    expect paid(pat, march(1)) == ["Ann Lee 8", "Ann Lee 8", "Ann Lee 4.5", "Bo 8"]
    expect earners(pat, march(1)) == ["Ann Lee 20.5 for 3", "Bo 8 for 1"]
    expect paid(pat, april(1)).is_empty()
  })
}
