// A planner takes back a date that was assigned by mistake.
import test_tabs { css }
import server/scenarios { becomes_true, move_clock }
import ./dates { february, march }
import ./force { accept, assign, Force, hand_back, look, owed, report, set_up, take_back }
import ./history
import ./main { play }

with scenarios, test_tabs

test "a date that's taken back earns nothing, and can be assigned again or start a claim" {
  play(() => {
    Force { pat, quinn, ann, .. } = set_up()
    id = owed(ann, pat, february(6))
    for planner in [copy pat, quinn] {
      assign(pat, id, march(3))
      take_back(planner, id, march(3))
    }

    shown = look(ann, id)
    expect shown.status is :needs_day and shown.is_owed and shown.hours == 8
    expect shown.put_right == "Wed 3 Mar 2027 was taken back: Wrong week"
    latest = copy ann.send(Server.history.of_claim(id))[0]
    expect latest.what == "Took back Wed 3 Mar 2027" and latest.by == "Quinn"
    expect latest.changes
      == ["Replacement: Wed 3 Mar 2027 → none", "Extra hours on the claim: 8 → 8"]
    expect report(ann, march(3), march(1)) != id

    assign(pat, id, march(10))
    expect look(ann, id).put_right is none
  })
}

test "only the booked date is taken back, and only on the day that it was assigned" {
  play(() => {
    Force { pat, ann, .. } = set_up()
    id = owed(ann, pat, february(6))
    assign(pat, id, march(10))
    expect take_back(pat, id, march(11)) fails e
      and e.message == "That isn't this claim's replacement day."
    move_clock(24h)
    expect not look(pat, id).actions.has(:take_back)
    expect take_back(pat, id, march(10)) fails e
      and e.message == "A date can only be taken back on the day that it was assigned."
  })
}

test "a date that was handed back stays barred when a later assignment of it is taken back" {
  play(() => {
    Force { pat, ann, .. } = set_up()
    (first, second) = (owed(ann, pat, february(6)), owed(ann, pat, february(7)))
    assign(pat, first, march(10))
    hand_back(ann, first)
    again = each(first, second)
    assign(pat, again, march(10))
    take_back(pat, again, march(10))
    expect report(ann, march(10), march(1)) fails e and e.message.contains("has been handed back")
  })
}

test "a planner is told what taking back does and has to say why, and the officer sees that" {
  play(() => {
    Force { pat, ann, .. } = set_up()
    id = owed(ann, pat, february(6))
    assign(pat, id, march(3))
    tab = pat.open_tab("/claims/{id}")
    tab.click("Take back Wed 3 Mar 2027")
    expect tab.has_text(css("dialog"), "earns no extra hours, and the claim will need a day again")
    tab.type("Why is it taken back?", " ")
    tab.click("Take it back")
    expect tab.is_visible("Say why, in up to 300 characters.") and look(pat, id).status is :booked
    tab.type("Why is it taken back?", "Wrong week")
    tab.click("Take it back")
    expect tab.count(css("dialog")) == 0 and tab.texts(css(".stats dd")) == ["1", "1", "8", "23"]

    phone = ann.open_tab("/")
    expect phone.is_visible("Wed 3 Mar 2027 was taken back: Wrong week")
    phone.click("Sat 6 Feb 2027")
    expect phone.texts(css(".alert")) == ["Wed 3 Mar 2027 was taken back: Wrong week"]
    expect phone.texts(css(".history li:first-child > *")) == [
      "Took back Wed 3 Mar 2027", "Replacement: Wed 3 Mar 2027 → none",
      "Extra hours on the claim: 8 → 8", "Wrong week", "Pat · Mon 1 Mar 2027",
    ]
  })
}

test "a planner who is taking back a date is warned if it's swapped for another meanwhile" {
  play(() => {
    Force { pat, quinn, ann, .. } = set_up()
    id = owed(ann, pat, february(6))
    assign(pat, id, march(3))
    tab = pat.open_tab("/claims/{id}")
    tab.click("Take back Wed 3 Mar 2027")
    take_back(quinn, id, march(3))
    assign(quinn, id, march(4))
    expect becomes_true(5s, () => tab.has_text(css("dialog"), "has changed since"))
    expect tab.texts(css("dialog button")) == ["Back"]
  })
}

test "keeping the day forgets the reason, and one that's too long stays in its box" {
  play(() => {
    Force { pat, ann, .. } = set_up()
    id = report(ann, february(6), february(5))
    accept(pat, id)
    assign(pat, id, march(10))
    tab = pat.open_tab("/claims/{id}")
    tab.click("Take back Wed 10 Mar 2027")
    tab.type("Why is it taken back?", "Wrong week")
    tab.click("Keep the day")
    expect tab.count(css("dialog")) == 0 and tab.count(css(".history li")) == 3
    expect look(ann, id).status is :booked and look(ann, id).replacement == march(10)

    tab.click("Take back Wed 10 Mar 2027")
    expect tab.value("Why is it taken back?") == ""
    too_long = "W".repeat(301)
    tab.type("Why is it taken back?", too_long)
    tab.click("Take it back")
    expect tab.is_visible("Say why, in up to 300 characters.") and look(ann, id).status is :booked
    expect tab.value("Why is it taken back?") == too_long
  })
}
