// A planner rejects a report for good.
import calls { Seen }
import test_tabs { BrowserTab, css }
import server/scenarios { becomes_true, move_clock }
import ./account { signed_in }
import ./calendar
import ./claims { Version }
import ./dates { february, march }
import ./desk
import ./force {
  accept, assign, correct_report, Force, look, reject, report, seen, send_back, set_up,
}
import ./hours
import ./main { play }
import ./people
import ./planning
import ./reporting
import ./screens { table_rows }

with scenarios, test_tabs

// Ann lost 6 February and then its replacement, which earned 12.5 hours. This ends on 4 March.
fn twice_canceled(force: Force) -> Text {
  Force { pat, ann, .. } = force
  id = report(ann, february(6), february(5))
  accept(pat, id)
  move_clock(72h)
  assign(pat, id, march(10))
  accept(pat, report(ann, march(10), march(4)))
  id
}

fn reject_on(tab: BrowserTab, why: Str) {
  tab.click("Reject")
  tab.type("Why is it rejected?", why)
  tab.click("Reject it")
}

test "a replacement whose report is rejected stays booked, and can be confirmed as taken" {
  play(() => {
    force = set_up()
    Force { pat, ann, .. } = force
    id = twice_canceled(force)
    assign(pat, id, march(12))
    expect report(ann, march(12), march(4)) == id
    send_back(pat, id, "It's still on the roster.")

    // It's Monday 15 March, and Ann hasn't answered.
    move_clock(24h * 11)
    tab = pat.open_tab("/claims/{id}")
    reject_on(tab, "The day stood")
    expect tab.texts(css(".stats dd")) == ["1", "2", "12.5", "37"]
    expect table_rows(pat.open_tab("/desk?tray=confirm"))
      == ["Ann | Sat 6 Feb 2027 | Fri 12 Mar 2027 | 2 | 37 days"]
    expect pat.send(Server.calendar.month(none)).days_off.map(it => it.day) == [march(12)]

    phone = ann.open_tab("/")
    expect phone.is_visible("The report was rejected: The day stood")
    phone.click("Sat 6 Feb 2027")
    expect phone.texts(css(".alert")) == ["The report was rejected: The day stood"]
    expect phone.texts(css(".history li:first-child > *"))
      == ["Rejected the report", "The day stood", "Pat · Mon 15 Mar 2027"]

    tab.click("It was taken")
    expect tab.texts(css(".stats dd")) == ["0", "2", "12.5", "34"]
  })
}

test "a leaver's returned report is rejected, and leaves the desk with nothing owed" {
  play(() => {
    force = set_up()
    Force { pat, bo, .. } = force
    anns = twice_canceled(force)
    id = report(bo, march(10), march(3))
    move_clock(24h * 11)
    send_back(pat, id, "Wasn't that a working day?")
    _ = pat.send(Server.people.set_disabled(look(pat, id).officer_id, true))

    tab = pat.open_tab("/claims/{id}")
    reject_on(tab, " ")
    expect tab.is_visible("Say why, in up to 300 characters.") and look(pat, id).status is :returned
    tab.type("Why is it rejected?", "Not a rest day")
    tab.click("Reject it")
    expect tab.texts(css("main .badge")) == ["Rejected"]
    shown = look(pat, id)
    expect not shown.is_owed and shown.hours == 0 and shown.days_waited == 0
    expect pat.send(Server.desk.rows()).map(it => it.id) == [anns]
    expect accept(pat, id) fails e and e.message == "This claim has been rejected."
    expect pat.send(Server.hours.payroll(none)).lines.map(it => it.officer) == ["Ann", "Ann"]
  })
}

test "an officer sees why a claim was rejected, and can only report its date afresh" {
  play(() => {
    Force { admin, pat, bo: leaver, .. } = set_up()
    move_clock(24h * 14)
    id = report(leaver, march(10), march(3))
    bo_id = look(pat, id).officer_id
    _ = pat.send(Server.people.set_disabled(bo_id, true))
    reject(pat, id, "Not a rest day")
    _ = admin.send(Server.people.set_disabled(bo_id, false))

    bo = signed_in("bo")
    tab = bo.open_tab("/")
    expect tab.texts(css("[aria-label=Settled] .summary > *"))
      == ["Wed 10 Mar 2027", "Rejected", "The report was rejected: Not a rest day"]
    tab.click("Wed 10 Mar 2027")
    expect tab.texts(css(".alert")) == ["The report was rejected: Not a rest day"]
    expect tab.count(css("main button")) == 0
    for call in [
      Server.reporting.correct(seen(bo, id), march(10), march(4), ""),
      Server.reporting.withdraw(seen(bo, id)),
    ] {
      expect bo.send(call) fails e and e.message == "This claim has been rejected."
    }

    again = report(bo, march(10), march(3))
    expect again != id and look(bo, again).status is :to_decide
  })
}

test "Reject is refused once if the report changed, before its dialog was opened or after" {
  play(() => {
    Force { pat, bo, .. } = set_up()
    move_clock(24h * 14)
    id = report(bo, march(10), march(3))
    (tab, is_dialog_first) = (pat.open_tab("/claims/{id}"), each(true, false))
    if is_dialog_first { tab.click("Reject") }
    correct_report(bo, id, march(10), march(8))
    expect becomes_true(5s, () => tab.has_text(css(".facts"), "Mon 8 Mar 2027"))
    if not is_dialog_first { tab.click("Reject") }
    tab.type("Why is it rejected?", "Not a rest day")
    tab.click("Reject it")
    expect look(bo, id).status is :to_decide and tab.has_text(css("dialog"), "has changed since")
    tab.click("Reject it")
    expect look(bo, id).status is :rejected
  })
}

test "nobody rejects their own report, and an officer isn't told that a colleague's exists" {
  play(() => {
    Force { pat, ann, bo, .. } = set_up()
    move_clock(24h * 14)
    (anns, pats) = (report(ann, march(20), march(15)), report(pat, march(21), march(15)))
    expect reject(ann, anns, "No.") fails e and e.message == "Only a duty planner can do that."
    expect reject(pat, pats, "No.") fails e
      and e.message == "Another planner has to handle your own claim."

    bos = look(bo, report(bo, march(10), march(8))).version
    for version in [copy bos, Version { ..bos, id: "no-such-claim" }] {
      expect ann.send(Server.planning.reject(Seen.of(version), "No.")) fails e
        and e.kind is :not_found
        and e.message == "There's no such claim."
    }
  })
}
