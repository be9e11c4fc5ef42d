// Takes whichever steps a claim offers, for the tests that choose them at random.
import time { Date }
import server/scenarios { TestClient }
import ../share/actions { Action }
import ./claims { Claim }
import ./force {
  accept, assign, cancel, correct_announcement, Force, record_taken, release, report, reversing,
  seen, take_back,
}
import ./officers
import ./planning
import ./reporting

// Does something that the claim's screen offers. `free_day` is ahead, and in no claim yet.
pub fn act(force: Force, shown: Claim, action: Action, today: Date, free_day: Date) {
  Force { pat, ann, .. } = force
  version = seen(ann, shown.id)
  day = shown.reported?.day else shown.replacement else free_day
  match action {
    :report => _ = report(ann, day, min(day, today))
    :correct => ann.send(Server.reporting.correct(version, day, min(day, today), ""))
    :withdraw => ann.send(Server.reporting.withdraw(version))
    :hand_back => ann.send(Server.reporting.hand_back(version))
    :confirm_taken => ann.send(Server.reporting.confirm_taken(version))
    :reopen => ann.send(Server.reporting.reopen(version))
    :accept => accept(pat, shown.id)
    :send_back => pat.send(Server.planning.send_back(version, "Why?"))
    :reject => pat.send(Server.planning.reject(version, "No."))
    :assign => assign(pat, shown.id, free_day)
    :record_taken => {
      if latest_free_day(ann, shown, today) is some(taken) { record_taken(pat, shown.id, taken) }
    }
    :cancel => cancel(pat, shown.id)
    :release => release(pat, shown.id, day)
    :take_back => take_back(pat, shown.id, day)
    :reverse => force.admin.send(reversing(force.admin, shown.id))
    :correct_announcement => {
      original = shown.canceled[0]
      earlier = original.announced_on.plus_days(-3) else never
      correct_announcement(force.admin, shown.id, original.day, earlier)
    }
  }
}

// The officer's claims may have every date since the last cancellation was announced.
fn latest_free_day(officer: TestClient, shown: Claim, today: Date) -> Date? {
  held = officer.send(Server.officers.mine()).claims.flat_map(it => {
    it.canceled.map(link => link.day) + [it.reported?.day else it.replacement else it.original_day]
  })

  (try shown.canceled.last()).announced_on.through(today).last_where(it => not held.has(it))
}
