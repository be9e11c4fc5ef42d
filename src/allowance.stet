// How much an officer may do to their own claims in one day. Each step saves a claim with its whole
// history, so without a limit, a few thousand requests would fill the disk.
import calls
import time { Date }
import ./access { Found }

// This is enough to report years of lost days at one sitting.
const most_steps_a_day = 200

// `own` is all of one officer's debts.
pub fn is_used_up(own: [Found], today: Date) -> Bool {
  own.sum(it => it.debt.history.count(entry => entry.by == it.officer_id and entry.on == today))
    >= most_steps_a_day
}

pub fn check_is_left(own: [Found], today: Date) {
  if is_used_up(own, today) {
    fail calls.invalid(
      "You've made {most_steps_a_day} changes to your claims today. Carry on tomorrow."
    )
  }
}
