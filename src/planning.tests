// Who may take which step, tried by calling the server directly.
import calls { ExportCall }
import time
import server/scenarios { anonymous, kill, move_clock, start }
import ../share/actions { Action }
import ./account { signed_in }
import ./compensation { publish_scale }
import ./dates { february, march }
import ./force { accept, assign, correct_report, Force, look, owed, report, seen, set_up }
import ./main { play }
import ./mistakes { Quote }
import ./people { invited }
import ./reporting

with scenarios

// Every action but :report, which takes a date in place of a claim.
fn request(action: Action, seen: Seen<Version>) -> ExportCall<()> {
  match action {
    :correct | :report => Server.reporting.correct(seen, march(1), march(1), "")
    :withdraw => Server.reporting.withdraw(seen)
    :accept => Server.planning.accept(seen)
    :send_back => Server.planning.send_back(seen, "Why?")
    :reject => Server.planning.reject(seen, "No.")
    :assign => Server.planning.assign(seen, march(25))
    :record_taken => Server.planning.record_taken(seen, february(25), "Agreed")
    :cancel => Server.planning.cancel(seen, "")
    :hand_back => Server.reporting.hand_back(seen)
    :confirm_taken => Server.reporting.confirm_taken(seen)
    :release => Server.planning.release(seen, march(1), "Off sick")
    :reopen => Server.reporting.reopen(seen)
    :take_back => Server.mistakes.take_back(seen, march(10), "Wrong week")
    :reverse => Server.mistakes.reverse(seen, february(20), "Wrong officer")
    :correct_announcement => Server.mistakes.correct_announcement(
      seen,
      Seen.of(Quote { hours: 8 }),
      february(20),
      february(18),
      "Wrong date",
    )
  }
}

// Checks what the page offers each person, and that the server refuses them everything else.
fn expect_offers(force: Force, id: Str, to_officer: [Action], to_planner: [Action]) {
  (version, own) = (seen(force.pat, id), look(force.pat, id))
  expect own.actions == to_officer and look(force.quinn, id).actions == to_planner
  for action in Action.all.filter(it => it is not :report) {
    call = request(action, version)
    if not to_officer.has(action) { expect force.pat.send(call) fails _ }
    if not to_planner.has(action) { expect force.quinn.send(call) fails _ }
    expect force.bo.send(call) fails e and e.kind is :not_found
    expect anonymous().send(call) fails e and e.kind is :signed_out
  }

  expect look(force.pat, id) == own
}

test "at each stage, whatever isn't offered is refused, even on a planner's own claim" {
  play(() => {
    force = set_up()
    Force { pat, quinn, .. } = force
    id = report(pat, february(20), february(19))
    expect_offers(force, id, [:correct, :withdraw], [:accept, :send_back, :reject])
    quinn.send(request(:send_back, seen(quinn, id)))
    expect_offers(force, id, [:correct, :withdraw], [:accept, :reject])
    accept(quinn, id)
    expect_offers(force, id, [], [:assign, :record_taken])
    assign(quinn, id, march(10))
    expect_offers(force, id, [:report, :hand_back], [:cancel, :take_back])
    pat.send(request(:hand_back, seen(pat, id)))
    assign(quinn, id, march(1))
    expect_offers(force, id, [:report, :confirm_taken], [:cancel, :confirm_taken, :take_back])
    quinn.send(request(:confirm_taken, seen(quinn, id)))
    expect_offers(force, id, [:reopen], [:reopen])
    pat.send(request(:reopen, seen(pat, id)))
    move_clock(24h)
    expect_offers(force, id, [:report, :confirm_taken], [:confirm_taken, :release])

    rejected = report(pat, february(21), february(19))
    quinn.send(request(:reject, seen(quinn, rejected)))
    expect_offers(force, rejected, [], [])
  })
}

test "a refusal says whose job it is" {
  play(() => {
    Force { admin, pat, ann, .. } = set_up()
    (anns, admins) = (report(ann, march(6), march(1)), report(admin, march(6), march(1)))
    expect accept(ann, anns) fails e and e.message == "Only a duty planner can do that."
    expect accept(admin, admins) fails e
      and e.message == "Another planner has to handle your own claim."
    expect pat.send(request(:withdraw, seen(pat, anns))) fails e
      and e.message == "Only its officer can do that."
  })
}

test "a report isn't accepted if it, or what it would earn, has changed unseen" {
  play(() => {
    Force { admin, pat, ann, .. } = set_up()
    id = report(ann, march(3), march(1))
    before_correction = seen(pat, id)
    correct_report(ann, id, march(4), march(1))
    expect pat.send(request(:accept, before_correction)) fails e and e.code == "changed_elsewhere"
    before_new_scale = seen(pat, id)
    publish_scale(admin, march(1), [(0, 50)])
    expect pat.send(request(:accept, before_new_scale)) fails e and e.code == "changed_elsewhere"
  })
}

test "a replacement isn't canceled if what that would earn has changed unseen" {
  play(() => {
    Force { admin, pat, ann, .. } = set_up()
    id = owed(ann, pat, february(20))
    assign(pat, id, march(16))

    // With 15 days' notice it earns nothing, and with 14 it earns 4.5 hours.
    before = seen(pat, id)
    if each(true, false) { move_clock(24h) } else { publish_scale(admin, march(1), [(0, 50)]) }
    expect pat.send(request(:cancel, before)) fails e and e.code == "changed_elsewhere"
    pat.send(request(:cancel, seen(pat, id)))
  })
}

test "hours go by the scale on the day of the announcement, and outlast it and a restart" {
  play(() => {
    Force { admin, pat, ann, .. } = set_up()
    publish_scale(admin, february(1), [(0, 3)])
    publish_scale(admin, february(20), [(0, 7)])
    early = report(ann, february(25), february(19))
    accept(pat, early)
    late = owed(ann, pat, february(20))
    publish_scale(admin, february(1), [(0, 0)])
    kill()
    start([])
    expect look(ann, early).hours == 3 and look(ann, late).hours == 7
    expect report(ann, february(20), february(20)) fails e
      and e.message.contains("already been claimed")
  })
}

test "nothing is accepted until the force has a scale" {
  play(() => {
    id = report(invited("ann").0, march(6), march(1))
    expect accept(signed_in("admin"), id) fails e
      and e.message == "An admin has to set the force's compensation first."
  })
}

test "a replacement isn't put off for years by a slip" {
  play(() => {
    Force { pat, ann, .. } = set_up()
    id = owed(ann, pat, february(20))
    expect assign(pat, id, time.Date.of(2072, 3, 10) else never) fails e
      and e.message.contains("over two years away")
  })
}
