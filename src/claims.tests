// A claim's own screen, as an officer and a planner use it together.
import test_tabs { BrowserTab, css }
import server/scenarios { becomes_true, move_clock }
import ./dates { february, march }
import ./figures { totals }
import ./force { accept, assign, correct_report, Force, hand_back, look, owed, report, set_up }
import ./main { play }
import ./screens { assign_on, sees }

with scenarios, test_tabs

test "a day is followed through a return and two cancellations, until it's taken" {
  play(() => {
    Force { pat, ann, .. } = set_up()
    address = "/claims/{report(ann, february(20), february(19), "Derby")}"
    (desk, phone) = (pat.open_tab(address), ann.open_tab(address))
    expect desk.texts(css(".facts dd"))
      == ["Sat 20 Feb 2027", "Fri 19 Feb 2027, with 1 day's notice", "Derby", "8 hours"]
    desk.click("Return")
    desk.type("What needs to change?", "The order went out on the 12th.")
    desk.click("Return it")

    expect sees(phone, "Returned to the officer")
    expect phone.texts(css(".alert")) == ["The order went out on the 12th."]
    expect ann.open_tab("/").texts(css("q")) == ["The order went out on the 12th."]
    phone.click("Correct the report")
    phone.type("Announced on", "2027-02-12")
    phone.click("Send to the planners")

    expect sees(desk, "4.5 hours if accepted")
    desk.reload()
    desk.click("Accept")
    assign_on(desk, march(20))
    desk.click("Cancel this replacement")
    expect desk.is_visible("That's 19 days' notice, which earns 0 hours.")
    desk.click("Cancel the day")
    assign_on(desk, march(2))

    phone.reload()
    phone.click("It was canceled")
    phone.type("Announced on", "2027-03-01")
    phone.click("Send to the planners")
    desk.reload()
    desk.click("Accept")
    assign_on(desk, march(3))
    expect desk.texts(css(".stats dd")) == ["1", "3", "12.5", "9"]

    move_clock(96h)
    phone.visit(address)
    phone.click("It was taken")
    expect phone.texts(css(".stats dd")) == ["0", "3", "12.5", "11"]
    expect phone.texts(css(".chain strong"))
      == ["Canceled", "Canceled again", "Canceled again", "Taken"]
    expect phone.texts(css(".history q")) == ["Derby", "The order went out on the 12th.", "Derby"]
    expect phone.texts(css(".history small"))[..2]
      == ["Ann · Fri 5 Mar 2027", "Pat · Mon 1 Mar 2027"]
    expect phone.texts(css(".history p")).reversed() == [
      "Reported Sat 20 Feb 2027 as canceled on Fri 19 Feb 2027",
      "Returned the report",
      "Corrected the report to Sat 20 Feb 2027 as canceled on Fri 12 Feb 2027",
      "Accepted the report",
      "Assigned Sat 20 Mar 2027",
      "Canceled the replacement",
      "Assigned Tue 2 Mar 2027",
      "Reported Tue 2 Mar 2027 as canceled on Mon 1 Mar 2027",
      "Accepted the report",
      "Assigned Wed 3 Mar 2027",
      "Confirmed that the day was taken",
    ]

    phone.click("It wasn't taken after all")
    expect phone.is_visible("Was the day taken?") and phone.texts(css(".stats dd"))[0] == "1"
  })
}

test "an officer withdraws one claim, and hands back another's replacement" {
  play(() => {
    Force { pat, ann, .. } = set_up()
    tab = ann.open_tab("/claims/{report(ann, march(6), march(1))}")
    tab.click("Withdraw")
    tab.click("Withdraw it")
    expect tab.is_visible("The officer withdrew this claim")

    id = owed(ann, pat, february(20))
    assign(pat, id, march(10))
    tab.visit("/claims/{id}")
    tab.click("Ask for another day")
    tab.click("Hand it back")
    expect tab.is_visible("Still owed") and tab.texts(css(".stats dd")) == ["1", "1", "8", "9"]
  })
}

test "Accept is refused once if the report has changed under the planner's eyes" {
  play(() => {
    Force { pat, ann, .. } = set_up()
    id = report(ann, march(20), march(1))
    tab = pat.open_tab("/claims/{id}")
    tab.hide()
    correct_report(ann, id, march(2), march(1))
    tab.show()
    tab.click("Accept")
    expect tab.has_text(css("body"), "has changed since") and not look(ann, id).is_owed
    tab.click("Accept")
    expect look(ann, id).hours == 8
  })
}

test "Return is refused once if the report changed before its dialog was opened" {
  play(() => {
    Force { pat, ann, .. } = set_up()
    id = report(ann, march(6), march(1))
    tab = pat.open_tab("/claims/{id}")
    correct_report(ann, id, march(7), march(1))
    expect becomes_true(5s, () => tab.has_text(css("h1"), "Sun 7 Mar 2027"))
    tab.click("Return")
    tab.type("What needs to change?", "You mean the 7th.")
    tab.click("Return it")
    expect look(ann, id).status is :to_decide and tab.has_text(css("dialog"), "has changed since")
    tab.click("Return it")
    expect look(ann, id).status is :returned
  })
}

test "of two planners who choose one date for different debts, the slower is told why not" {
  play(() => {
    Force { pat, quinn, ann, .. } = set_up()
    (first, second) = (owed(ann, pat, february(20)), owed(ann, pat, february(21)))
    slower = quinn.open_tab("/claims/{second}")
    slower.set_network(:late_request(2s))
    assign_on(slower, march(10))
    assign(pat, first, march(10))
    expect sees(slower, "Wed 10 Mar 2027 is already the replacement for Sat 20 Feb 2027.")
    expect look(ann, second).status is :needs_day
  })
}

test "another officer can't open the claim" {
  play(() => {
    Force { ann, bo, .. } = set_up()
    tab = bo.open_tab("/claims/{report(ann, march(6), march(1))}")
    expect tab.is_visible("There's no such claim.")
  })
}

test "a correction can't move a report onto or off a replacement day" {
  play(() => {
    Force { pat, ann, .. } = set_up()
    id = owed(ann, pat, february(20))
    assign(pat, id, march(10))
    tab = ann.open_tab("/claims/{report(ann, march(6), march(1))}")
    tab.click("Correct the report")
    tab.type("Rest day that was canceled", "2027-03-10")
    expect not tab.has_text(css("dialog"), "the report goes on that claim")
    tab.click("Send to the planners")
    expect tab.is_visible("Wed 10 Mar 2027 is already the replacement for Sat 20 Feb 2027.")

    tab.visit("/claims/{report(ann, march(10), march(1))}")
    tab.click("Correct the report")
    expect tab.count(css("input[name=day][readonly]")) == 1
    expect correct_report(ann, id, march(11), march(1)) fails e
      and e.message == "That isn't this claim's replacement day."
  })
}

test "when a claim moves on, its next step's dialog closes, and another step's stays to say so" {
  play(() => {
    Force { pat, quinn, ann, .. } = set_up()
    id = report(ann, february(6), february(5))
    tab = pat.open_tab("/claims/{id}")
    tab.click("Reject")
    expect tab.count(css("dialog")) == 1
    accept(quinn, id)
    expect sees(tab, "Waiting for a replacement day") and tab.count(css("dialog")) == 0

    tab.click("Already taken")
    assign(quinn, id, march(10))
    expect sees(tab, "That can't be done now") and tab.texts(css("dialog button")) == ["Back"]
    tab.click("Back")

    tab.click("Cancel this replacement")
    expect tab.texts(css("dialog h2")) == ["Cancel Wed 10 Mar 2027?"]
    hand_back(ann, id)
    expect sees(tab, "Waiting for a replacement day") and tab.count(css("dialog")) == 0
    expect totals(ann) == (1, "8")
  })
}
