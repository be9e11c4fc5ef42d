import test_tabs { css }
import time { Date }
import server/scenarios { move_clock }
import ./dates { february, march }
import ./force { assign, cancel, confirm_taken, Force, look, owed, report, set_up }
import ./main { play }

with scenarios, test_tabs

test "the calendar has each replacement on its day, and none that's been canceled" {
  play(() => {
    Force { pat, ann, bo, .. } = set_up()
    (taken, canceled) = (owed(ann, pat, february(1)), owed(ann, pat, february(2)))
    assign(pat, taken, march(1))
    confirm_taken(ann, taken)
    assign(pat, canceled, march(9))
    cancel(pat, canceled)
    assign(pat, canceled, Date.of(2027, 4, 1) else never)
    assign(pat, owed(bo, pat, february(3)), march(31))
    assign(pat, owed(ann, pat, february(4)), march(31))

    tab = pat.open_tab("/calendar")
    expect tab.is_visible("3 replacement days in March 2027.")
    expect tab.texts(css(".month li:first-child .taken")) == ["Ann"]
    expect tab.texts(css(".month li:nth-child(31) a")) == ["Ann", "Bo"]
    expect tab.count(css(".month a")) == 3
    tab.click("Next month")
    expect tab.is_visible("1 replacement day in April 2027.")

    // April starts on a Thursday.
    expect tab.attribute(css(".month li:has(a)"), "style") == "grid-column: 4;"
    tab.click("Ann")
    expect tab.address() == "/claims/{canceled}"
    expect ann.send(Server.calendar.month(none)) fails e and e.kind is :forbidden
  })
}

test "the calendar marks a day that has passed unconfirmed" {
  play(() => {
    Force { pat, ann, bo, .. } = set_up()
    assign(pat, owed(ann, pat, february(1)), march(1))
    assign(pat, owed(bo, pat, february(1)), march(2))
    move_clock(24h)
    expect pat.open_tab("/calendar").texts(css(".month .passed")) == ["Ann"]
  })
}

test "the picker offers only the officer's free days, and counts who else is off" {
  play(() => {
    Force { pat, quinn, ann, bo, .. } = set_up()
    id = owed(ann, pat, february(1))
    assign(pat, id, march(9))
    cancel(pat, id)
    assign(pat, owed(ann, pat, february(2)), march(10))
    _ = report(ann, march(11), march(1))
    for officer in [bo, quinn] { assign(pat, owed(officer, pat, february(3)), march(12)) }

    tab = pat.open_tab("/claims/{id}")
    expect tab.texts(css(".month button:disabled span")) == ["9", "10", "11"]
    expect tab.texts(css(".month small")) == ["On duty", "Booked", "On duty", "2 off"]
    tab.click("Assign a day")
    expect tab.is_visible("Choose a day on the calendar first.")
    tab.click("Previous month")
    expect tab.count(css(".month button:disabled")) == 28
    tab.click("Next month")
    tab.click("Next month")
    tab.click("Fri 2 Apr 2027")
    tab.click("Assign Fri 2 Apr 2027")
    expect look(ann, id).replacement == Date.of(2027, 4, 2)
  })
}
