// An admin corrects the date on which a cancellation was announced.
import test_tabs { BrowserTab, css }
import time { Date }
import server/scenarios { becomes_true, move_clock }
import ./compensation { publish_scale }
import ./dates { february, march }
import ./force {
  accept, assign, cancel, correct_announcement, correcting, Force, look, owed, report, send_back,
  set_up,
}
import ./history
import ./hours
import ./main { play }
import ./people { invited }

with scenarios, test_tabs

test "a planner's cancellation is corrected only to a day between its assignment and acceptance" {
  play(() => {
    Force { admin, pat, ann, .. } = set_up()
    id = owed(ann, pat, february(6))
    assign(pat, id, march(10))
    move_clock(24h * 5)
    cancel(pat, id)
    move_clock(24h)
    assign(pat, id, march(20))
    for (announced_on, why) in [
      (february(28), "only assigned on Mon 1 Mar 2027"),
      (march(7), "accepted on Sat 6 Mar 2027"),
      (march(11), "after the rest day"),
      (march(6), "neither the date nor the hours"),
    ] {
      expect correct_announcement(admin, id, march(10), announced_on) fails e
        and e.message.contains(why)
    }

    expect correct_announcement(admin, id, march(20), march(7)) fails e
      and e.message.contains("isn't a cancellation")
    correct_announcement(admin, id, march(10), march(1))
    shown = look(ann, id)
    expect shown.hours == 12.5 and shown.canceled.map(it => it.notice) == [0, 9]
    expect shown.put_right == "The announcement for Wed 10 Mar 2027 was corrected: Wrong date"
    expect ann.send(Server.history.of_claim(id))[0].changes == [
      "Announced: Sat 6 Mar 2027 → Mon 1 Mar 2027",
      "Hours for this cancellation: 8 → 4.5",
      "Extra hours on the claim: 16 → 12.5",
    ]
    expect pat.send(Server.hours.payroll(none)).lines
        .map(it => (it.kind.label, it.notice, it.hours.units))
      == [("Cancellation", 0, 800), ("Cancellation", 4, 800), ("Correction", 9, -350)]
  })
}

test "an announcement is corrected to ten years back, and no further" {
  play(() => {
    Force { admin, pat, ann, .. } = set_up()
    id = owed(ann, pat, february(6))
    expect correct_announcement(admin, id, february(6), Date.of(2017, 2, 27) else never) fails e
      and e.message.contains("over ten years ago")
    correct_announcement(admin, id, february(6), Date.of(2017, 3, 1) else never)
    expect look(ann, id).hours == 0
  })
}

test "a correction earns on the scale for its new date, unless that has changed unseen" {
  play(() => {
    Force { admin, pat, ann, .. } = set_up()
    publish_scale(admin, february(1), [(0, 3)])
    publish_scale(admin, february(20), [(0, 7)])
    id = owed(ann, pat, february(21))
    stale = correcting(admin, id, february(21), february(19))
    publish_scale(admin, february(10), [(0, 2)])
    publish_scale(admin, february(20), [(0, 7)])
    expect admin.send(stale) fails e and e.code == "changed_elsewhere"
    correct_announcement(admin, id, february(21), february(19))
    expect look(ann, id).hours == 2
  })
}

test "a returned report stays returned after a correction, and still says why" {
  play(() => {
    Force { admin, pat, ann, .. } = set_up()
    id = report(ann, february(6), february(5))
    expect not look(admin, id).actions.has(:correct_announcement)
    accept(pat, id)
    assign(pat, id, march(10))
    send_back(pat, report(ann, march(10), march(1)), "Are you sure?")
    correct_announcement(admin, id, february(6), february(4))
    shown = look(ann, id)
    expect shown.status is :returned and shown.returned_because == "Are you sure?"
  })
}

fn preview(tab: BrowserTab) -> List<Text> { tab.texts(css("dialog [role=status]")) }

test "an admin is shown what each date would do, and has to say why" {
  play(() => {
    Force { admin, pat, ann, .. } = set_up()
    id = owed(ann, pat, february(6))
    expect pat.open_tab("/claims/{id}").count(css("main .list button")) == 0
    tab = admin.open_tab("/claims/{id}")
    tab.click("Correct the announcement for Sat 6 Feb 2027")
    expect preview(tab)
      == ["That's 0 days' notice, which earns 8 hours. This leaves the hours as they are."]
    tab.type("Why is it corrected?", " ")
    tab.type("Announced on", "2027-01-01")
    tab.click("Correct it")
    expect tab.is_visible("Say why, in up to 300 characters.")
    tab.type("Why is it corrected?", "See the order")
    tab.type("Announced on", "2027-02-07")
    tab.click("Correct it")
    expect tab.has_text(css("dialog"), "can't have been announced after the rest day")
    tab.type("Announced on", "2027-01-30")
    expect preview(tab)
      == ["That's 7 days' notice, which earns 4.5 hours. This takes off 3.5 hours."]
    tab.press_in("Announced on", "enter")
    expect tab.count(css("dialog")) == 0 and tab.texts(css(".stats dd")) == ["1", "1", "4.5", "23"]
    expect ann.open_tab("/")
      .is_visible("The announcement for Sat 6 Feb 2027 was corrected: See the order")
  })
}

test "a correction is stopped once if its hours or its claim change, whether or not that shows" {
  play(() => {
    Force { admin, pat, ann, .. } = set_up()
    second_admin = invited("Al", :admin).0
    id = owed(ann, pat, february(6))
    assign(pat, id, march(10))
    tab = admin.open_tab("/claims/{id}")
    tab.click("Correct the announcement for Sat 6 Feb 2027")
    tab.type("Announced on", "2027-02-05")
    tab.type("Why is it corrected?", "See the order")
    (change, is_hidden) = (each(0..3), each(true, false))
    if is_hidden { tab.hide() }
    match change {
      0 => publish_scale(second_admin, february(1), [(0, 9), (5, 4.5)])
      // A cancellation would earn more too.
      1 => publish_scale(second_admin, february(1), [(0, 9)])
      else => correct_announcement(second_admin, id, february(6), february(1))
    }

    if is_hidden {
      tab.show()
    } else {
      expect becomes_true(5s, () => tab.has_text(css("dialog"), "This adds"))
    }

    tab.click("Correct it")
    expect tab.has_text(css("dialog"), "changed since") and look(ann, id).canceled[0].notice != 1
    tab.click("Correct it")
    expect look(ann, id).canceled[0].notice == 1
      and look(ann, id).hours == if change < 2 { 9 } else { 8 }
  })
}
