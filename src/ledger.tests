import tasks
import zone { Zone }
import server/saved_state
import server/scenarios
import ./dates { february, march }
import ./force {
  accept, assign, cancel, correct_report, Force, hand_back, look, owed, report, seen, set_up,
  withdraw,
}
import ./main { play }
import ./reporting
import ./planning
import ./officers
import ./steps { debt_after, report_of, usual_scales }

with scenarios

test "a canceled replacement goes on its chain, and never becomes a second debt" {
  play(() => {
    Force { pat, ann, .. } = set_up()
    id = owed(ann, pat, february(20))
    assign(pat, id, march(10))
    expect report(ann, march(10), march(1)) == id
    expect report(ann, march(10), march(1)) fails e and e.message.contains("reported as canceled")
    accept(pat, id)
    expect report(ann, march(10), march(1)) fails e
      and e.message
        == "Wed 10 Mar 2027 was a replacement for Sat 20 Feb 2027, and has been canceled."
    expect look(ann, id).hours == 12.5 and ann.send(Server.officers.mine()).claims.size == 1
  })
}

test "a day can't be claimed twice, unless the first claim is withdrawn" {
  play(() => {
    Force { ann, bo, .. } = set_up()
    (first, second) = (report(ann, march(6), march(1)), report(ann, march(7), march(1)))
    _ = report(bo, march(6), march(1))
    expect report(ann, march(6), february(1)) fails e and e.message.contains("already been claimed")
    correcting = Server.reporting.correct(seen(ann, second), march(6), march(1), "")
    expect ann.send(correcting) fails e and e.message.contains("already been claimed")
    withdraw(ann, first)
    ann.send(correcting)
  })
}

test "a replacement isn't a date that the officer has for any claim, even this one" {
  play(() => {
    Force { pat, quinn, ann, bo, .. } = set_up()
    (first, second) = (owed(ann, pat, february(20)), owed(ann, pat, march(1)))
    assign(pat, first, march(10))
    assign(pat, owed(bo, pat, february(20)), march(10))
    expect assign(quinn, second, march(10)) fails e
      and e.message == "Wed 10 Mar 2027 is already the replacement for Sat 20 Feb 2027."
    cancel(pat, first)
    for id in [first, second] {
      expect assign(quinn, id, march(10)) fails e and e.message.contains("has been canceled")
      expect assign(quinn, id, march(1)) fails e and e.message.contains("already been claimed")
    }
  })
}

test "a day that's handed back is free for another debt" {
  play(() => {
    Force { pat, ann, .. } = set_up()
    (first, second) = (owed(ann, pat, february(20)), owed(ann, pat, february(21)))
    assign(pat, first, march(10))
    hand_back(ann, first)
    assign(pat, second, march(10))
  })
}

test "a replacement that's canceled, and then handed back, doesn't become a second debt" {
  play(() => {
    Force { pat, ann, .. } = set_up()
    id = owed(ann, pat, february(20))
    assign(pat, id, march(4))
    hand_back(ann, id)
    expect report(ann, march(4), march(1)) fails e
      and e.message
        == "Thu 4 Mar 2027 was a replacement for Sat 20 Feb 2027, and has been handed back."

    // Nor does another report become one by being corrected.
    other = report(ann, march(5), march(1))
    expect correct_report(ann, other, march(4), march(1)) fails e
      and e.message.contains("has been handed back")
  })
}

test "a date that was handed back starts no claim, but can be a replacement again" {
  play(() => {
    Force { pat, ann, bo, .. } = set_up()
    id = report(ann, february(6), february(5))
    accept(pat, id)
    assign(pat, id, march(10))
    scenarios.move_clock(24h)
    hand_back(ann, id)

    // It's Thursday 4 March.
    scenarios.move_clock(48h)
    refusal = "Wed 10 Mar 2027 was a replacement for Sat 6 Feb 2027, and has been handed back."
    for announced_on in [march(3), february(28), march(1)] {
      expect report(ann, march(10), announced_on) fails e and e.message == refusal
    }

    statement = ann.send(Server.officers.mine())
    expect statement.claims.size == 1
    expect statement.totals.days_owed == 1 and statement.totals.hours == 8

    other = report(ann, march(11), march(3))
    expect correct_report(ann, other, march(10), march(3)) fails e and e.message == refusal
    withdraw(ann, other)
    expect look(pat, report(bo, march(10), march(3))).status is :to_decide

    assign(pat, id, march(10))
    expect report(ann, march(10), march(4)) == id
    accept(pat, id)
    totals = ann.send(Server.officers.mine()).totals
    expect totals.days_owed == 1 and totals.hours == 12.5
  })
}

test "a claim that an earlier release saved for a handed-back date can still be settled" {
  var db = State { scales: usual_scales() }
  first = debt_after([(1, :accept), (1, :assign(march(10))), (2, :hand_back)])
  db.debts.insert("1", Private("ann", first))
  db.debts.insert("2", Private("ann", Debt(report_of(10, 3), "ann", march(4))))
  (now, utc) = (march(5).start_of_day(), Zone.new_utc())
  take_step(edit db, saved_state.fake_tx("ann", now), utc, "2", :correct(report_of(10, 4)))
  take_step(edit db, saved_state.fake_tx("pat", now, 1), utc, "2", :accept)
}

test "three planners race to give one date for three debts, and one succeeds" {
  play(() => {
    Force { admin, pat, quinn, ann, .. } = set_up()
    ids = [18, 19, 20].map(day => owed(ann, pat, february(day)))
    requests = ids.map(id => Server.planning.assign(seen(pat, id), march(10)))
    planners = [admin, pat, quinn]
    simulate(only: [], () => {
      replies = tasks.map_index(3, i => planners[i].post_call(requests[i]))
      expect replies.count(reply => reply.status() == 200) == 1
      expect replies.count(reply => reply.contains("is already the replacement")) == 2
      expect ids.count(id => look(ann, id).replacement == march(10)) == 1
    })
  })
}

test "one date is recorded for two debts and assigned to a third at once, and goes to one" {
  play(() => {
    Force { admin, pat, quinn, ann, .. } = set_up()
    ids = [18, 19, 20].map(day => owed(ann, pat, february(day)))
    requests = [
      Server.planning.record_taken(seen(pat, ids[0]), march(1), "Agreed"),
      Server.planning.record_taken(seen(pat, ids[1]), march(1), "Agreed"),
      Server.planning.assign(seen(pat, ids[2]), march(1)),
    ]
    planners = [admin, pat, quinn]
    simulate(only: [], () => {
      won = tasks.map_index(3, i => planners[i].post_call(requests[i]).status() == 200)
      expect won.count(it => it) == 1
      expect ids.map(id => look(ann, id).replacement == march(1)) == won
      expect ann.send(Server.officers.mine()).totals.days_owed == if won[2] { 3 } else { 2 }
    })
  })
}

test "two planners accept at once, and the hours are earned once" {
  play(() => {
    Force { pat, quinn, ann, .. } = set_up()
    id = report(ann, march(2), march(1))
    (planners, accepting) = ([copy pat, quinn], Server.planning.accept(seen(pat, id)))
    simulate(only: [], () => {
      replies = tasks.map_index(2, i => planners[i].post_call(accepting))
      expect replies.count(reply => reply.status() == 200) == 1
      expect look(ann, id).hours == 8
    })
  })
}

test "a report is accepted and rejected at once, and earns only if the acceptance won" {
  play(() => {
    Force { pat, quinn, ann, .. } = set_up()
    id = report(ann, march(2), march(1))
    planners = [copy pat, quinn]
    requests = [Server.planning.accept(seen(pat, id)), Server.planning.reject(seen(pat, id), "No.")]
    simulate(only: [], () => {
      won = tasks.map_index(2, i => planners[i].post_call(requests[i]).status() == 200)
      expect won[0] != won[1]
      shown = look(ann, id)
      expect shown.is_owed == won[0] and shown.hours == if won[0] { 8 } else { 0 }
    })
  })
}

test "a day is handed back as it's canceled, and earns only if the cancellation won" {
  play(() => {
    Force { pat, ann, .. } = set_up()
    id = owed(ann, pat, february(20))
    assign(pat, id, march(3))
    people = [copy pat, copy ann]
    requests = [
      Server.planning.cancel(seen(pat, id), ""),
      Server.reporting.hand_back(seen(ann, id)),
    ]
    simulate(only: [], () => {
      won = tasks.map_index(2, i => people[i].post_call(requests[i]).status() == 200)
      expect won[0] != won[1]
      shown = look(ann, id)
      expect shown.status is :needs_day and shown.hours == if won[0] { 16 } else { 8 }
    })
  })
}

test "a date is assigned as its officer claims it, and it's still in just one claim" {
  play(() => {
    Force { pat, ann, .. } = set_up()
    id = owed(ann, pat, february(20))
    assigning = Server.planning.assign(seen(pat, id), march(3))
    reporting = Server.reporting.report(march(3), march(1), "")
    simulate(only: [], () => {
      replies = tasks.map_index(2, i => if i == 0 {
        pat.post_call(assigning)
      } else {
        ann.post_call(reporting)
      })

      // If the planner came first, the report is about the new replacement.
      is_assigned = replies[0].status() == 200
      expect replies[1].status() == 200
      expect is_assigned or replies[0].contains("already been claimed")
      all = ann.send(Server.officers.mine()).claims
      expect all.filter(it => it.reported?.day == march(3)).map(it => it.id == id) == [is_assigned]
      expect all.all(it => it.replacement is none)
    })
  })
}

test "a cancellation is saved once, even if the server crashes or its disk fails" {
  play(() => {
    Force { pat, ann, .. } = set_up()
    id = owed(ann, pat, february(20))
    assign(pat, id, march(10))
    same_call = pat.with_header("idempotency-key", "cancel")
    canceling = Server.planning.cancel(seen(pat, id), "")
    _ = simulate(() => same_call.post_call(canceling))
    same_call.send(canceling)
    expect look(ann, id).hours == 12.5 and look(ann, id).canceled.size == 2
  })
}
