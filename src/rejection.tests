// A planner rejects a report for good.
import test_tabs { BrowserTab, css }
import server/scenarios { move_clock }
import ./calendar
import ./dates { february, march }
import ./desk { table_rows }
import ./force { accept, assign, Force, look, report, seen, set_up }
import ./hours
import ./main { play }
import ./people
import ./planning

with scenarios, test_tabs

// Ann lost 6 February and then its replacement, which earned 12.5 hours. This ends on 4 March.
fn twice_canceled(force: Force) -> Text {
  Force { pat, ann, .. } = force
  id = report(ann, february(6), february(5))
  accept(pat, id)
  move_clock(72h)
  assign(pat, id, march(10))
  accept(pat, report(ann, march(10), march(4)))
  id
}

fn reject_on(tab: BrowserTab, why: Str) {
  tab.click("Reject")
  tab.type("Why is it rejected?", why)
  tab.click("Reject it")
}

test "a replacement whose report is rejected stays booked, and can be confirmed as taken" {
  play(() => {
    force = set_up()
    Force { pat, ann, .. } = force
    id = twice_canceled(force)
    assign(pat, id, march(12))
    expect report(ann, march(12), march(4)) == id
    pat.send(Server.planning.send_back(seen(pat, id), "It's still on the roster."))

    // It's Monday 15 March, and Ann hasn't answered.
    move_clock(24h * 11)
    tab = pat.open_tab("/claims/{id}")
    reject_on(tab, "The day stood")
    expect tab.texts(css(".stats dd")) == ["1", "2", "12.5", "37"]
    expect table_rows(pat.open_tab("/desk?tray=confirm"))
      == ["Ann | Sat 6 Feb 2027 | Fri 12 Mar 2027 | 2 | 37 days"]
    expect pat.send(Server.calendar.month(none)).days_off.map(it => it.day) == [march(12)]

    phone = ann.open_tab("/")
    expect phone.is_visible("The report was rejected: The day stood")
    phone.click("Sat 6 Feb 2027")
    expect phone.texts(css(".alert")) == ["The report was rejected: The day stood"]
    expect phone.texts(css(".history li:first-child > *"))
      == ["Rejected the report", "The day stood", "Pat · Mon 15 Mar 2027"]

    tab.click("It was taken")
    expect tab.texts(css(".stats dd")) == ["0", "2", "12.5", "34"]
  })
}

test "a leaver's returned report is rejected, and leaves the desk with nothing owed" {
  play(() => {
    force = set_up()
    Force { pat, bo, .. } = force
    anns = twice_canceled(force)
    id = report(bo, march(10), march(3))
    move_clock(24h * 11)
    pat.send(Server.planning.send_back(seen(pat, id), "Wasn't that a working day?"))
    pat.send(Server.people.set_disabled(look(pat, id).officer_id, true))

    tab = pat.open_tab("/claims/{id}")
    reject_on(tab, " ")
    expect tab.is_visible("Say why, in up to 300 characters.") and look(pat, id).status is :returned
    tab.type("Why is it rejected?", "Not a rest day")
    tab.click("Reject it")
    expect tab.texts(css("main .badge")) == ["Rejected"]
    shown = look(pat, id)
    expect not shown.is_owed and shown.hours == 0 and shown.days_waited == 0
    expect pat.send(Server.desk.rows()).map(it => it.id) == [anns]
    expect accept(pat, id) fails e and e.message == "This claim has been rejected."
    expect pat.send(Server.hours.payroll(none)).lines.map(it => it.officer) == ["Ann", "Ann"]
  })
}
