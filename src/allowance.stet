// How much an officer may do to their own claims in one day. Each step saves a claim with its whole
// history, so without a limit, a few thousand requests would fill the disk.
import calls
import time { Date }
import ./access { Viewer }
import ./state { State }

// This is enough to report years of lost days at one sitting.
const most_steps_a_day = 200

pub fn is_used_up(db: State, officer: Viewer, today: Date) -> Bool {
  own = access.debts_of(db, officer, officer.id)
  own.sum(it => it.debt.history.count(entry => entry.by == officer.id and entry.on == today))
    >= most_steps_a_day
}

pub fn check_is_left(db: State, officer: Viewer, today: Date) {
  if is_used_up(db, officer, today) {
    fail calls.invalid(
      "You've made {most_steps_a_day} changes to your claims today. Carry on tomorrow."
    )
  }
}
