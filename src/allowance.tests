import server/scenarios { move_clock }
import ./dates { february, march }
import ./force { accept, correct_report, Force, owed, report, seen, set_up }
import ./main { play }
import ./reporting

test "an officer who corrects a report without end is stopped, but only for the day"
    with scenarios {
  set_time_limit(2m)
  play(() => {
    Force { pat, ann, bo, .. } = set_up()
    id = report(ann, march(6), march(1))
    for _ in 0..199 { correct_report(ann, id, march(6), march(1)) }

    once_more = Server.reporting.correct(seen(ann, id), march(6), march(1), "")
    expect ann.send(once_more) fails e
      and e.message == "You've made 200 changes to your claims today. Carry on tomorrow."
    expect report(ann, march(7), march(1)) fails e and e.message.contains("200 changes")

    // Nobody else is held up, even on her claim.
    _ = owed(bo, pat, february(20))
    accept(pat, id)
    move_clock(24h)
    _ = report(ann, march(7), march(1))
  })
}
