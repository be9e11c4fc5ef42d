// No claim ever gets stuck. Each test lets Ann's claims wander, and then has Pat find a way on.
import random
import server/scenarios { move_clock }
import ./dates { february, march }
import ./desk
import ./force { Force, look, owed, report, set_up }
import ./main { play }
import ./officers
import ./wandering { act }

with scenarios

type Seed = Int where 0 <= it < 64

// Takes a random step on one of these claims each day. This ends on 21 March.
fn wander(force: Force, ids: [Text], seed: Seed) {
  var rng = random.new(seed)
  for date in 1..=20 {
    shown = look(force.ann, ids[rng.below(ids.size)])
    offered = shown.actions + look(force.admin, shown.id).actions
    if not offered.is_empty() {
      act(force, shown, offered[rng.below(offered.size)], march(date), march(date + 1))
    }

    move_clock(24h)
  }
}

test "wherever an officer leaves a claim, a planner can settle it without paying" (seed: Seed) {
  set_time_limit(3m)
  play(() => {
    force = set_up()
    Force { pat, ann, .. } = force
    ids = [1, 2, 3, 4, 5].map(day => report(ann, february(day), february(1)))
    wander(force, ids, seed)

    // Ann does nothing from here on. Pat grants nothing, and undoes nothing.
    earned = ann.send(Server.officers.mine()).totals.hours
    for i, id in ids {
      move_clock(24h)
      today = march(22 + i)
      for _ in 0..3 {
        shown = look(pat, id)
        action = shown.actions.first_where(it => it is not :accept | :cancel | :reopen) else break
        act(force, shown, action, today, free_day: today)
      }
    }

    expect pat.send(Server.desk.rows()).map(it => it.status) == []
    totals = ann.send(Server.officers.mine()).totals
    expect totals.days_owed == 0 and totals.hours == earned
  })
}

test "wherever a day that's owed has got to, a planner can give another without paying" (
  seed: Seed,
) {
  set_time_limit(3m)
  play(() => {
    force = set_up()
    Force { pat, ann, .. } = force
    ids = [1, 2, 3].map(day => owed(ann, pat, february(day)))
    wander(force, ids, seed)

    // Every booked day has now passed, and Ann had none of them off. So Pat doesn't say that one
    // was taken, or that the force canceled it.
    move_clock(24h)
    earned = ann.send(Server.officers.mine()).totals.hours
    for i, id in ids {
      if look(pat, id).canceled.is_empty() { continue }  // It was reversed.

      // The longest way is to return a report, reject it, release its day and assign another.
      for _ in 0..4 {
        shown = look(pat, id)
        action = shown.actions.first_where(
          it => it is not :confirm_taken | :record_taken | :accept | :cancel
        ) else break
        act(force, shown, action, march(22), free_day: march(25 + i))
        if action is :assign { break }
      }

      expect look(ann, id).replacement == march(25 + i)
    }

    expect ann.send(Server.officers.mine()).totals.hours == earned
  })
}
