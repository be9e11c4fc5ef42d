// A planner releases a booked day that has passed unused.
import tasks
import test_tabs { css }
import server/scenarios { becomes_true, move_clock }
import ./calendar
import ./dates { february, march }
import ./desk
import ./figures { paid, totals }
import ./force {
  accept, assign, cancel, confirm_taken, Force, look, owed, record_taken, release, reopen, report,
  reverse, seen, set_up,
}
import ./history
import ./hours
import ./main { play }
import ./planning
import ./reporting

with scenarios, test_tabs

// Bo is owed 20 February, which earned 8 hours, and is booked for Friday 5 March.
fn booked_for_bo(force: Force) -> Text {
  id = report(force.bo, february(20), february(19))
  accept(force.pat, id)
  assign(force.pat, id, march(5))
  id
}

test "an officer who was off sick on a booked day can get another, and earns nothing by it" {
  play(() => {
    force = set_up()
    Force { pat, bo, .. } = force
    id = booked_for_bo(force)
    move_clock(24h * 7)
    tab = pat.open_tab("/claims/{id}")
    tab.click("Release this day")
    expect tab.texts(css("dialog h2, dialog p")) == [
      "Release Fri 5 Mar 2027?",
      "This earns no extra hours, and the claim will need a day again. If the force canceled the day, Bo should report that instead.",
    ]
    tab.type("Why is it released?", " ")
    tab.click("Release it")
    expect tab.is_visible("Say why, in up to 300 characters.")
    expect look(pat, id).status is :to_confirm
    tab.type("Why is it released?", "Off sick")
    tab.click("Release it")
    expect tab.count(css("dialog")) == 0 and not tab.has_text(css("body"), "has changed")
    expect tab.texts(css(".stats dd")) == ["1", "1", "8", "16"]

    phone = bo.open_tab("/")
    expect phone.is_visible("Fri 5 Mar 2027 was released: Off sick")
    phone.click("Sat 20 Feb 2027")
    expect phone.texts(css(".alert")) == ["Fri 5 Mar 2027 was released: Off sick"]
    expect phone.texts(css(".history li:first-child > *"))
      == ["Released Fri 5 Mar 2027", "Off sick", "Pat · Mon 8 Mar 2027"]

    expect pat.send(Server.desk.rows()).map(it => (it.status, it.days_waited)) == [(:needs_day, 16)]
    expect totals(bo) == (1, "8") and pat.send(Server.calendar.month(none)).days_off.is_empty()
    expect pat.send(Server.hours.payroll(none)).lines.size == 1
    expect report(bo, march(5), march(4)) fails e
      and e.message
        == "Fri 5 Mar 2027 was a replacement for Sat 20 Feb 2027, and has been released."

    record_taken(pat, id, march(4))
    expect look(bo, id).days_waited == 12 and not look(bo, id).is_owed
    phone.reload()
    expect not phone.has_text(css("[aria-label='Next step']"), "Off sick")
  })
}

test "a day is only released once it has passed, and never on one's own claim" {
  play(() => {
    force = set_up()
    Force { admin, pat, quinn, bo, .. } = force
    (bos, pats) = (booked_for_bo(force), owed(pat, quinn, february(20)))
    assign(quinn, pats, march(5))
    move_clock(24h * 4)
    expect not pat.open_tab("/claims/{bos}").is_visible("Release this day")
    expect release(pat, bos, march(5)) fails e
      and e.message == "A day can only be released once it has passed."

    move_clock(24h)
    expect release(pat, bos, march(4)) fails e
      and e.message == "That isn't this claim's replacement day."
    for (person, id) in [(bo, bos), (pat, copy pats)] {
      expect not person.open_tab("/claims/{id}").is_visible("Release this day")
      expect release(person, id, march(5)) fails e and e.kind is :forbidden
    }

    release(if each(true, false) { quinn } else { admin }, pats, march(5))
  })
}

test "a released date can be recorded as taken after all, like one that was handed back" {
  play(() => {
    force = set_up()
    id = booked_for_bo(force)
    move_clock(24h * 7)
    release(force.pat, id, march(5))
    record_taken(force.pat, id, march(5))
    expect look(force.bo, id).days_waited == 13
  })
}

test "a planner whose dialog is open is warned when the officer reports the day as canceled" {
  play(() => {
    force = set_up()
    Force { pat, bo, .. } = force
    id = booked_for_bo(force)
    move_clock(24h * 7)
    tab = pat.open_tab("/claims/{id}")
    tab.click("Release this day")
    tab.type("Why is it released?", "Off sick")
    if each(true, false) {
      tab.set_network(:late_request(2s))
      tab.click("Release it")
    }

    expect report(bo, march(5), march(4)) == id
    expect becomes_true(15s, () => tab.has_text(css("dialog"), "has changed since"))
    scenarios.wait(15s)
    expect tab.texts(css("dialog form button")) == ["Back"] and look(bo, id).status is :to_decide
    accept(pat, id)
    expect totals(bo) == (1, "16")
  })
}

test "releasing is stopped once if the claim has changed, and is booked again" {
  play(() => {
    force = set_up()
    Force { pat, bo, .. } = force
    id = booked_for_bo(force)
    move_clock(24h * 7)
    tab = pat.open_tab("/claims/{id}")
    tab.click("Release this day")
    confirm_taken(bo, id)
    reopen(bo, id)
    scenarios.wait(5s)
    tab.type("Why is it released?", "Off sick")
    tab.click("Release it")
    expect tab.has_text(css("dialog"), "has changed since") and look(bo, id).status is :to_confirm
    tab.click("Release it")
    expect look(bo, id).status is :needs_day
  })
}

test "a day is released, reported and confirmed at once, and just one of those happens" {
  play(() => {
    force = set_up()
    Force { pat, quinn, bo, .. } = force
    id = booked_for_bo(force)
    move_clock(24h * 7)
    version = seen(pat, id)
    simulate(only: [], () => {
      won = tasks
        .map_index(3, i => match i {
          0 => pat.post_call(Server.planning.release(version, march(5), "Off sick"))
          1 => bo.post_call(Server.reporting.report(march(5), march(4), ""))
          else => quinn.post_call(Server.reporting.confirm_taken(version))
        })
        .map(it => it.status() == 200)
      status = look(bo, id).status
      expect won == [status is :needs_day, status is :to_decide, status is :taken]
      expect won.count(it => it) == 1 and totals(bo) == (if won[2] { 0 } else { 1 }, "8")
    })
  })
}

test "a day that a reversal has booked again, and that has passed, can be released" {
  play(() => {
    Force { admin, pat, ann, .. } = set_up()
    id = report(ann, february(6), february(5))
    accept(pat, id)
    assign(pat, id, march(3))
    move_clock(24h)
    cancel(pat, id)
    expect totals(ann) == (1, "16")

    // It's Monday 8 March.
    move_clock(24h * 6)
    reverse(admin, id)
    expect ann.open_tab("/claims/{id}").texts(css("main .badge")) == ["Was it taken?"]
    release(pat, id, march(3))
    expect look(ann, id).status is :needs_day and look(ann, id).days_waited == 30
    expect totals(ann) == (1, "8") and paid(pat, march(1)) == ["Ann 8", "Ann 8", "Ann -8"]
    expect report(ann, march(3), march(2)) fails e
      and e.message == "Wed 3 Mar 2027 was a replacement for Sat 6 Feb 2027, and has been released."
  })
}

test "a reversal after a release books the canceled day again, and leaves the other released" {
  play(() => {
    Force { admin, pat, ann, .. } = set_up()
    id = report(ann, february(6), february(5))
    accept(pat, id)
    assign(pat, id, march(12))
    cancel(pat, id)
    assign(pat, id, march(5))
    expect totals(ann) == (1, "12.5")

    // It's Monday 8 March.
    move_clock(24h * 7)
    release(pat, id, march(5))
    reverse(admin, id)
    expect look(ann, id).status is :booked and look(ann, id).replacement == march(12)
    expect totals(ann) == (1, "8")
    expect ann.send(Server.history.of_claim(id))[0].changes
      .has("Replacement: none → Fri 12 Mar 2027")
    expect report(ann, march(5), march(4)) fails e
      and e.message == "Fri 5 Mar 2027 was a replacement for Sat 6 Feb 2027, and has been released."
  })
}
