// A planner releases a booked day that has passed unused.
import test_tabs { css }
import server/scenarios { move_clock }
import ./calendar
import ./dates { february, march }
import ./desk
import ./force { accept, assign, Force, look, record_taken, report, set_up }
import ./hours
import ./main { play }
import ./mistakes { totals }

with scenarios, test_tabs

// Bo is owed 20 February, which earned 8 hours, and is booked for Friday 5 March.
fn booked_for_bo(force: Force) -> Text {
  id = report(force.bo, february(20), february(19))
  accept(force.pat, id)
  assign(force.pat, id, march(5))
  id
}

test "an officer who was off sick on a booked day can get another, and earns nothing by it" {
  play(() => {
    force = set_up()
    Force { pat, bo, .. } = force
    id = booked_for_bo(force)
    move_clock(24h * 7)
    tab = pat.open_tab("/claims/{id}")
    tab.click("Release this day")
    expect tab.texts(css("dialog h2, dialog p")) == [
      "Release Fri 5 Mar 2027?",
      "This earns no extra hours, and the claim will need a day again. If the force canceled the day, Bo should report that instead.",
    ]
    tab.type("Why is it released?", " ")
    tab.click("Release it")
    expect tab.is_visible("Say why, in up to 300 characters.")
    expect look(pat, id).status is :to_confirm
    tab.type("Why is it released?", "Off sick")
    tab.click("Release it")
    expect tab.count(css("dialog")) == 0 and not tab.has_text(css("body"), "has changed")
    expect tab.texts(css(".stats dd")) == ["1", "1", "8", "16"]

    phone = bo.open_tab("/")
    expect phone.is_visible("Fri 5 Mar 2027 was released: Off sick")
    phone.click("Sat 20 Feb 2027")
    expect phone.texts(css(".alert")) == ["Fri 5 Mar 2027 was released: Off sick"]
    expect phone.texts(css(".history li:first-child > *"))
      == ["Released Fri 5 Mar 2027", "Off sick", "Pat · Mon 8 Mar 2027"]

    expect pat.send(Server.desk.rows()).map(it => (it.status, it.days_waited)) == [(:needs_day, 16)]
    expect totals(bo) == (1, "8") and pat.send(Server.calendar.month(none)).days_off.is_empty()
    expect pat.send(Server.hours.payroll(none)).lines.size == 1
    expect report(bo, march(5), march(4)) fails e
      and e.message
        == "Fri 5 Mar 2027 was a replacement for Sat 20 Feb 2027, and has been released."

    record_taken(pat, id, march(4))
    expect look(bo, id).days_waited == 12 and not look(bo, id).is_owed
    phone.reload()
    expect not phone.has_text(css("[aria-label='Next step']"), "Off sick")
  })
}
