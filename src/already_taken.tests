// A planner records a day off that an officer has already had.
import test_tabs { BrowserTab, css }
import time { Date }
import server/scenarios { TestClient, becomes_true, move_clock }
import ./dates { february, march }
import ./force {
  accept, assign, cancel, confirm_taken, correct_announcement, Force, hand_back, look, owed,
  record_taken, reopen, report, set_up, take_back,
}
import ./history
import ./main { play }
import ./screens { fill_in_already_taken }

with scenarios, test_tabs

test "a recorded day is taken in one step, and the history says who, when and why" {
  play(() => {
    Force { pat, ann, .. } = set_up()
    id = owed(ann, pat, february(6))
    record_taken(pat, id, february(17))
    shown = look(ann, id)
    expect shown.status is :taken and shown.replacement == february(17) and not shown.is_owed
    expect shown.hours == 8 and shown.days_waited == 11
    expect shown.put_right == "Wed 17 Feb 2027 was recorded as already taken: Agreed locally"
    events = ann.send(Server.history.of_claim(id))
    expect events.size == 3 and events[0].what == "Recorded Wed 17 Feb 2027 as already taken"
    expect (events[0].by, events[0].on, events[0].note) == ("Pat", march(1), "Agreed locally")
  })
}

test "the date runs from the last cancellation's announcement to today" {
  play(() => {
    Force { pat, ann, .. } = set_up()
    id = owed(ann, pat, february(6))
    assign(pat, id, march(10))
    move_clock(24h)
    cancel(pat, id)
    move_clock(48h)
    for (day, why) in [
      (march(1), "only announced on Tue 2 Mar 2027"),
      (march(5), "hasn't come yet"),
      (Date.of(2007, 3, 3) else never, "Check the year"),
    ] {
      expect record_taken(pat, id, day) fails e and e.message.contains(why) and e.field == "day"
    }

    record_taken(pat, id, march(each(2, 4)))
  })
}

test "a recorded date belongs to one claim, like any replacement" {
  play(() => {
    Force { pat, ann, bo, .. } = set_up()
    (first, second) = (owed(ann, pat, february(6)), owed(ann, pat, february(7)))
    assign(pat, first, march(1))
    expect record_taken(pat, second, march(1)) fails e
      and e.message.contains("is already the replacement")
    cancel(pat, first)
    expect record_taken(pat, first, march(1)) fails e and e.message.contains("has been canceled")
    _ = report(ann, february(8), february(8))
    for day in [february(7), february(8)] {
      expect record_taken(pat, second, day) fails e and e.message.contains("already been claimed")
    }

    third = owed(ann, pat, february(9))
    record_taken(pat, second, february(17))
    refusal = "Wed 17 Feb 2027 is recorded as taken, in place of Sun 7 Feb 2027."
    expect record_taken(pat, third, february(17)) fails e and e.message == refusal
    expect report(ann, february(17), february(16)) fails e and e.message == refusal
    record_taken(pat, owed(bo, pat, february(6)), february(17))
  })
}

test "undoing a recorded day leaves it needing a day, even after its announcement is corrected" {
  play(() => {
    Force { admin, pat, ann, .. } = set_up()
    id = report(ann, february(13), february(9))
    accept(pat, id)
    record_taken(pat, id, february(10))
    if each(true, false) {
      correct_announcement(admin, id, february(13), february(12))
      shown = look(ann, id)
      expect shown.status is :taken and shown.replacement == february(10)
      expect shown.put_right == "The announcement for Sat 13 Feb 2027 was corrected: Wrong date"
    }

    reopen(if each(true, false) { ann } else { pat }, id)
    undone = look(ann, id)
    expect undone.status is :needs_day and undone.replacement is none and undone.is_owed
    expect undone.hours == 8 and undone.days_waited == 16 and undone.put_right is none
  })
}

test "each undo goes by how the day was last taken, even if it's always the same date" {
  play(() => {
    Force { pat, ann, .. } = set_up()
    id = owed(ann, pat, february(6))
    for _ in 0..2 {
      record_taken(pat, id, march(1))
      reopen(ann, id)
      expect look(ann, id).status is :needs_day
      assign(pat, id, march(1))
      confirm_taken(ann, id)
      reopen(ann, id)
      expect look(ann, id).status is :booked
      take_back(pat, id, march(1))
    }

    expect report(ann, march(1), march(1)) != id
  })
}

test "a date that was handed back can be recorded, and stays barred when that's undone" {
  play(() => {
    Force { pat, ann, .. } = set_up()
    id = owed(ann, pat, february(6))
    assign(pat, id, march(2))
    hand_back(ann, id)
    move_clock(48h)
    record_taken(pat, id, march(2))
    reopen(ann, id)
    expect look(ann, id).status is :needs_day
    expect report(ann, march(2), march(1)) fails e and e.message.contains("has been handed back")
  })
}

test "a planner gives the date and a reason, and the officer sees that until they undo it" {
  play(() => {
    Force { pat, ann, .. } = set_up()
    id = owed(ann, pat, february(6))
    tab = pat.open_tab("/claims/{id}")
    fill_in_already_taken(tab, march(2), " ")
    expect tab.has_text(css("dialog"), "From Sat 6 Feb 2027, when the last cancellation")
    tab.click("Record it")
    expect tab.is_visible("Say why, in up to 300 characters.")
    tab.type("Why wasn't it booked?", "Agreed with her sergeant")
    tab.click("Record it")
    expect tab.is_visible("That day hasn't come yet.") and look(pat, id).status is :needs_day
    tab.type("Taken on", "2027-02-17")
    tab.click("Record it")
    expect tab.count(css("dialog")) == 0 and not tab.is_visible("Already taken")
    expect not tab.has_text(css("body"), "has changed")
    expect tab.texts(css(".stats dd")) == ["0", "1", "8", "11"]
    expect tab.texts(css(".chain strong")) == ["Canceled", "Taken"]

    said = "Wed 17 Feb 2027 was recorded as already taken: Agreed with her sergeant"
    phone = ann.open_tab("/")
    expect phone.texts(css("[aria-label=Settled] .summary p"))
      == ["Waited 11 days · 8 hours earned", said]
    phone.click("Sat 6 Feb 2027")
    expect phone.is_visible("The day has been taken") and phone.texts(css(".alert")) == [said]
    expect phone.texts(css(".history li:first-child > *")) == [
      "Recorded Wed 17 Feb 2027 as already taken",
      "Agreed with her sergeant",
      "Pat · Mon 1 Mar 2027",
    ]

    phone.click("It wasn't taken after all")
    expect phone.texts(css(".stats dd")) == ["1", "1", "8", "23"]
      and phone.count(css(".alert")) == 0
    expect phone.is_visible("Still owed") and not phone.is_visible("Already taken")
  })
}

test "a planner whose dialog is open is warned when another records a day first" {
  play(() => {
    Force { pat, quinn, ann, .. } = set_up()
    id = owed(ann, pat, february(20))
    tab = pat.open_tab("/claims/{id}")
    fill_in_already_taken(tab, february(24), "Agreed")
    is_in_flight = each(true, false)
    if is_in_flight {
      tab.set_network(:late_request(2s))
      tab.click("Record it")
    }

    record_taken(quinn, id, february(25))
    expect becomes_true(15s, () => tab.has_text(css("dialog"), "has changed since"))
    scenarios.wait(15s)
    expect tab.texts(css("dialog form button")) == ["Back"]
      and look(ann, id).replacement == february(25)
  })
}

test "recording is stopped once if the claim has changed, and still needs a day" {
  play(() => {
    Force { admin, pat, ann, .. } = set_up()
    id = owed(ann, pat, february(20))
    tab = pat.open_tab("/claims/{id}")
    fill_in_already_taken(tab, february(24), "Agreed")
    correct_announcement(admin, id, february(20), february(18))
    expect becomes_true(5s, () => tab.has_text(css("dialog"), "From Thu 18 Feb 2027"))
    tab.click("Record it")
    expect tab.has_text(css("dialog"), "has changed since") and look(ann, id).is_owed
    tab.click("Record it")
    expect look(ann, id).replacement == february(24)
  })
}

test "a planner who has just accepted a report records its day with no warning" {
  play(() => {
    Force { pat, ann, .. } = set_up()
    id = report(ann, february(6), february(5))
    tab = pat.open_tab("/claims/{id}")
    expect not tab.is_visible("Already taken")
    tab.click("Accept")
    fill_in_already_taken(tab, february(17), "Agreed")
    tab.click("Record it")
    expect look(ann, id).status is :taken
  })
}
