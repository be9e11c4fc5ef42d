// The steps that put a mistake right on someone else's claim. access.stet says who may take each.
import calls { Seen }
import time { Date }
import server/backend { ServerZone, Tx }
import ../share/days
import ../share/scale { Award }
import ./claims { Version }
import ./dates
import ./debt { Explanation }
import ./ledger_specs { is_recorded_today, keeps_owed_waits_and_stages, now_earns }
import ./state { State }

export mutation take_back(
  edit db: State,
  edit tx: Tx,
  zone: ServerZone,
  seen: Seen<Version>,
  day: Date,
  why: Explanation,
) {
  claim if succeeds {
    is_recorded_today(db.debts, seen.value.id, :take_back(day, why), zone, tx)
  }

  claims.take_seen_step(edit db, tx, zone, seen, :take_back(day, why))
}

// What the admin was shown that a cancellation would earn, with the date that they've typed.
pub data Quote { hours: Award? }

export mutation correct_announcement(
  edit db: State,
  edit tx: Tx,
  zone: ServerZone,
  seen: Seen<Version>,
  quote: Seen<Quote>,
  day: Date,
  announced_on: Date,
  why: Explanation,
) {
  claim if succeeds {
    is_recorded_today(
      db.debts,
      seen.value.id,
      :correct_announcement(day, announced_on, why),
      zone,
      tx,
    )
  }

  claim if succeeds { now_earns(db.debts, seen.value.id, day, quote.value.hours) }
  claim if succeeds { keeps_owed_waits_and_stages(old db.debts, db.debts) }

  dates.check_is_plausible(announced_on, dates.today(zone, tx.now), "announced_on")
  quote.check_unchanged(
    Quote { hours: scale.earned(db.scales, announced_on, days.notice_days(announced_on, day)) },
    message: "The compensation has changed since you saw it. Look at the hours again before you go on.",
  )
  claims.take_seen_step(edit db, tx, zone, seen, :correct_announcement(day, announced_on, why))
}

// `day` is the one that the last cancellation in the chain canceled.
export mutation reverse(
  edit db: State,
  edit tx: Tx,
  zone: ServerZone,
  seen: Seen<Version>,
  day: Date,
  why: Explanation,
) {
  claim if succeeds {
    is_recorded_today(db.debts, seen.value.id, :reverse(day, why), zone, tx)
  }

  claims.take_seen_step(edit db, tx, zone, seen, :reverse(day, why))
}
