// A planner takes back a date that was assigned by mistake.
import server/scenarios { move_clock }
import ./dates { february, march }
import ./force { assign, Force, look, owed, report, seen, set_up, take_back }
import ./history
import ./main { play }
import ./reporting

with scenarios

test "a date that's taken back earns nothing, and can be assigned again or start a claim" {
  play(() => {
    Force { pat, quinn, ann, .. } = set_up()
    id = owed(ann, pat, february(6))
    for planner in [copy pat, quinn] {
      assign(pat, id, march(3))
      take_back(planner, id, march(3))
    }

    shown = look(ann, id)
    expect shown.status is :needs_day and shown.is_owed and shown.hours == 8
    expect shown.put_right == "Wed 3 Mar 2027 was taken back: Wrong week"
    latest = copy ann.send(Server.history.of_claim(id))[0]
    expect latest.what == "Took back Wed 3 Mar 2027" and latest.by == "Quinn"
    expect latest.changes
      == ["Replacement: Wed 3 Mar 2027 → none", "Extra hours on the claim: 8 → 8"]
    expect report(ann, march(3), march(1)) != id

    assign(pat, id, march(10))
    expect look(ann, id).put_right is none
  })
}

test "only the booked date is taken back, and only on the day that it was assigned" {
  play(() => {
    Force { pat, ann, .. } = set_up()
    id = owed(ann, pat, february(6))
    assign(pat, id, march(10))
    expect take_back(pat, id, march(11)) fails e
      and e.message == "That isn't this claim's replacement day."
    move_clock(24h)
    expect not look(pat, id).actions.has(:take_back)
    expect take_back(pat, id, march(10)) fails e
      and e.message == "A date can only be taken back on the day that it was assigned."
  })
}

test "a date that was handed back stays barred when a later assignment of it is taken back" {
  play(() => {
    Force { pat, ann, .. } = set_up()
    (first, second) = (owed(ann, pat, february(6)), owed(ann, pat, february(7)))
    assign(pat, first, march(10))
    ann.send(Server.reporting.hand_back(seen(ann, first)))
    again = each(first, second)
    assign(pat, again, march(10))
    take_back(pat, again, march(10))
    expect report(ann, march(10), march(1)) fails e and e.message.contains("has been handed back")
  })
}
