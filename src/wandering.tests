// Takes whichever steps a claim offers, for the tests that choose them at random.
import time { Date }
import server/scenarios { TestClient }
import ../share/actions { Action }
import ./claims { Claim }
import ./force {
  accept, assign, cancel, confirm_taken, correct_announcement, correct_report, Force, hand_back,
  record_taken, reject, release, reopen, report, reverse, send_back, take_back, withdraw,
}
import ./officers

// Does something that the claim's screen offers. `free_day` is ahead, and in no claim yet.
pub fn act(force: Force, shown: Claim, action: Action, today: Date, free_day: Date) {
  Force { pat, ann, .. } = force
  day = shown.reported?.day else shown.replacement else free_day
  match action {
    :report => _ = report(ann, day, min(day, today))
    :correct => correct_report(ann, shown.id, day, min(day, today))
    :withdraw => withdraw(ann, shown.id)
    :hand_back => hand_back(ann, shown.id)
    :confirm_taken => confirm_taken(ann, shown.id)
    :reopen => reopen(ann, shown.id)
    :accept => accept(pat, shown.id)
    :send_back => send_back(pat, shown.id, "Why?")
    :reject => reject(pat, shown.id, "No.")
    :assign => assign(pat, shown.id, free_day)
    :record_taken => {
      if latest_free_day(ann, shown, today) is some(taken) { record_taken(pat, shown.id, taken) }
    }
    :cancel => cancel(pat, shown.id)
    :release => release(pat, shown.id, day)
    :take_back => take_back(pat, shown.id, day)
    :reverse => reverse(force.admin, shown.id)
    :correct_announcement => {
      original = shown.canceled[0]
      earlier = original.announced_on.plus_days(-3) else never
      correct_announcement(force.admin, shown.id, original.day, earlier)
    }
  }
}

// The officer's claims may have every date since the last cancellation was announced.
fn latest_free_day(officer: TestClient, shown: Claim, today: Date) -> Date? {
  held = officer.send(Server.officers.mine()).claims.flat_map(it => {
    it.canceled.map(link => link.day) + [it.reported?.day else it.replacement else it.original_day]
  })

  (try shown.canceled.last()).announced_on.through(today).last_where(it => not held.has(it))
}
