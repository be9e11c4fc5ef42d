import random
import test_tabs { css }
import server/scenarios { TestClient, move_clock }
import ./dates { february, march }
import ./desk
import ./force {
  accept, assign, cancel, confirm_taken, correct_report, Force, look, owed, report, send_back,
  set_up, withdraw,
}
import ./main { play }
import ./officers
import ./people
import ./screens { table_rows, texts_at }
import ./wandering { act }

with scenarios, test_tabs

test "a wait runs from the oldest day that's still owed, and equal waits share a place" {
  play(() => {
    Force { admin, pat, quinn, ann, bo } = set_up()

    // Ann's oldest days don't count, since one has been taken and one hasn't been accepted.
    taken = owed(ann, pat, february(1))
    assign(pat, taken, march(1))
    confirm_taken(ann, taken)
    _ = report(ann, february(2), february(2))
    _ = owed(ann, pat, february(19))
    _ = owed(quinn, pat, february(19))

    // Bo's oldest is claimed last, and has just been moved.
    _ = owed(bo, pat, february(27))
    moved = owed(bo, pat, february(9))
    assign(pat, moved, march(5))
    cancel(pat, moved)
    assign(pat, moved, march(9))
    accept(pat, report(admin, march(20), march(1)))

    tab = pat.open_tab("/waits")
    expect tab.texts(css(".stats dd")) == ["4", "5", "4", "20 days"]
    expect table_rows(tab) == [
      "1 Bo | 20 days | Tue 9 Feb 2027 | Tue 9 Mar 2027 | 2",
      "2 Ann | 10 days | Fri 19 Feb 2027 | None yet | 1",
      "2 Quinn | 10 days | Fri 19 Feb 2027 | None yet | 1",
      "4 Admin | 0 days | Sat 20 Mar 2027 | None yet | 1",
    ]
    expect tab.attribute(test_tabs.in_row("Ann", css(".bar")), "style") == "width: 50%;"
    tab.click("Bo")
    expect tab.texts(css("h3")) == ["Tue 9 Feb 2027", "Sat 27 Feb 2027"]
  })
}

test "a replacement that's reported as canceled is still owed, and counts as having none" {
  play(() => {
    Force { pat, ann, .. } = set_up()
    assign(pat, owed(ann, pat, february(19)), march(9))
    _ = report(ann, march(9), march(1))
    expect pat.open_tab("/waits").texts(css(".stats dd")) == ["1", "1", "1", "10 days"]
  })
}

test "someone who has left is still waiting, and still on the desk" {
  play(() => {
    Force { admin, pat, ann, .. } = set_up()
    id = owed(ann, pat, february(19))
    _ = admin.send(Server.people.set_disabled(look(pat, id).officer_id, true))
    expect pat.send(Server.waits.longest()).map(it => "{it.officer} {it.days_waited}") == ["Ann 10"]
    expect waits_on_desk(pat, "assign") == ["Ann: 10 days"]
  })
}

test "the list starts empty, and is only for planners" {
  play(() => {
    Force { pat, ann, .. } = set_up()
    expect pat.open_tab("/waits").is_visible("Nobody is owed a day.")
    expect ann.send(Server.waits.longest()) fails e and e.kind is :forbidden
  })
}

fn wait_on_claim(officer: TestClient, id: Str) -> Text {
  texts_at(officer, "/claims/{id}", ".stats dd")[3]
}

// Returns each row of one of the desk's trays, as its officer and its wait.
fn waits_on_desk(planner: TestClient, tray: Str) -> List<Text> {
  texts_at(planner, "/desk?tray={tray}", "tbody td:first-child, tbody td:last-child")
    .chunks(2)
    .map(cells => cells.join(": "))
}

// These two are for when Ann's is the only open claim.
fn expect_no_wait(force: Force, id: Str, tray: Str) {
  expect wait_on_claim(force.ann, id) == "0"
  expect waits_on_desk(force.pat, tray) == ["Ann: 0 days"]
  expect texts_at(force.ann, "/", ".stats dd")[2] == "None"
  expect texts_at(force.pat, "/waits", ".stats dd") == ["0", "0", "0", "0 days"]
}

fn expect_wait(force: Force, id: Str, tray: Str, days: Int) {
  expect wait_on_claim(force.ann, id) == "{days}"
  expect waits_on_desk(force.pat, tray) == ["Ann: {days} days"]
  expect texts_at(force.ann, "/", ".stats dd")[2] == "{days} days"
  expect texts_at(force.ann, "/", ".summary p") == ["Waiting {days} days · 8 hours earned"]
  expect texts_at(force.pat, "/waits", ".wait strong") == ["{days} days"]
}

test "a wait counts only once the day is accepted, and is the same on every screen" {
  set_time_limit(2m)
  play(() => {
    force = set_up()
    Force { pat, ann, bo, .. } = force

    // It's Monday 1 March.
    id = report(ann, february(6), february(5))
    expect_no_wait(force, id, "decide")
    send_back(pat, id, "Wasn't it the Sunday?")
    expect_no_wait(force, id, "returned")
    correct_report(ann, id, february(7), february(5))
    expect_no_wait(force, id, "decide")

    withdrawn = report(bo, february(13), february(13))
    expect waits_on_desk(pat, "decide") == ["Ann: 0 days", "Bo: 0 days"]
    withdraw(bo, withdrawn)
    expect look(bo, withdrawn).days_waited == 0

    // On the 4th, the wait runs from 7 February and not from the acceptance.
    move_clock(72h)
    accept(pat, id)
    expect_wait(force, id, "assign", days: 25)
    assign(pat, id, march(10))

    // On the 8th, a report about the replacement neither stops it nor restarts it.
    move_clock(96h)
    expect report(ann, march(10), march(8)) == id
    expect_wait(force, id, "decide", days: 29)
    send_back(pat, id, "It's still on the roster.")
    expect_wait(force, id, "returned", days: 29)
    withdraw(ann, id)
    expect_wait(force, id, "booked", days: 29)

    // On the 12th, it ends with the day that was taken.
    move_clock(96h)
    confirm_taken(ann, id)
    for _ in 0..3 {
      expect wait_on_claim(ann, id) == "31"
      expect texts_at(ann, "/", ".summary p") == ["Waited 31 days · 8 hours earned"]
      expect look(bo, withdrawn).days_waited == 0
      move_clock(48h)
    }
  })
}

fn expect_one_wait(force: Force, id: Str) {
  Force { pat, ann, .. } = force
  shown = look(ann, id)
  (wait, is_open) =
    (shown.days_waited, shown.status is not :taken | :withdrawn | :rejected | :reversed)
  expect look(pat, id).days_waited == wait
  expect pat.send(Server.desk.rows()).map(it => it.days_waited) == [wait].filter(_ => is_open)

  // These two leave out a day that isn't owed, which for an open claim says that it has no wait.
  statement = ann.send(Server.officers.mine())
  ranked = pat.send(Server.waits.longest()).first()?.days_waited
  expect statement.claims.map(it => it.days_waited) == [wait]
  expect statement.totals.longest_wait == ranked
  expect (ranked else 0) == if is_open { wait } else { 0 }
}

test "wherever a claim has got to, every query gives it the same wait" (seed: u8) {
  set_time_limit(2m)
  play(() => {
    var rng = random.new(seed)
    force = set_up()
    original = if rng.below(4) == 0 { march(2) } else { february(1 + rng.below(28)) }
    id = report(force.ann, original, february(1))
    for date in 1..=20 {
      expect_one_wait(force, id)
      shown = look(force.ann, id)
      offered = shown.actions + look(force.admin, id).actions
      if offered.is_empty() { break }
      free_day = march(date + 1 + rng.below(2))
      act(force, shown, offered[rng.below(offered.size)], march(date), free_day)
      expect_one_wait(force, id)
      move_clock(24h)
    }
  })
}
