// What a duty planner does about other people's claims. access.stet refuses anyone else.
import calls { Seen }
import time { Date }
import server/backend { ServerZone, Tx }
import ./claims { Version }
import ./dates
import ./debt { Explanation, Note }
import ./ledger_specs { flips_owed_and_keeps_pay, is_recorded_today, keeps_owed_waits_and_pay }
import ./state { State }

export mutation accept(edit db: State, edit tx: Tx, zone: ServerZone, seen: Seen<Version>) {
  claim if succeeds {
    is_recorded_today(db.debts, seen.value.id, :accept, zone, tx)
  }

  claims.take_seen_step(edit db, tx, zone, seen, :accept)
}

export mutation send_back(
  edit db: State,
  edit tx: Tx,
  zone: ServerZone,
  seen: Seen<Version>,
  why: Explanation,
) {
  claim if succeeds {
    is_recorded_today(db.debts, seen.value.id, :send_back(why), zone, tx)
  }

  claims.take_seen_step(edit db, tx, zone, seen, :send_back(why))
}

export mutation reject(
  edit db: State,
  edit tx: Tx,
  zone: ServerZone,
  seen: Seen<Version>,
  why: Explanation,
) {
  claim if succeeds {
    is_recorded_today(db.debts, seen.value.id, :reject(why), zone, tx)
  }

  // Nobody gains or loses by a rejection, and nobody rejects on their own claim.
  claim if succeeds { keeps_owed_waits_and_pay(old db.debts, db.debts) }
  claim if succeeds {
    db.debts.row(seen.value.id) is some(row) and row.owner != tx.user_id
  }

  claims.take_seen_step(edit db, tx, zone, seen, :reject(why))
}

export mutation assign(
  edit db: State,
  edit tx: Tx,
  zone: ServerZone,
  seen: Seen<Version>,
  day: Date,
) {
  claim if succeeds {
    is_recorded_today(db.debts, seen.value.id, :assign(day), zone, tx)
  }

  dates.check_is_plausible(day, dates.today(zone, tx.now), "day")
  claims.take_seen_step(edit db, tx, zone, seen, :assign(day))
}

// Settles a claim with a day off that the officer has had, though nobody booked it.
export mutation record_taken(
  edit db: State,
  edit tx: Tx,
  zone: ServerZone,
  seen: Seen<Version>,
  day: Date,
  why: Explanation,
) {
  claim if succeeds {
    is_recorded_today(db.debts, seen.value.id, :record_taken(day, why), zone, tx)
  }

  claim if succeeds {
    flips_owed_and_keeps_pay(old db.debts, db.debts, seen.value.id, is_owed: false)
  }

  dates.check_is_plausible(day, dates.today(zone, tx.now), "day")
  claims.take_seen_step(edit db, tx, zone, seen, :record_taken(day, why))
}

export mutation cancel(
  edit db: State,
  edit tx: Tx,
  zone: ServerZone,
  seen: Seen<Version>,
  reason: Note,
) {
  claim if succeeds {
    is_recorded_today(db.debts, seen.value.id, :cancel(reason), zone, tx)
  }

  claims.take_seen_step(edit db, tx, zone, seen, :cancel(reason))
}

// Gives up a booked day that has passed unused, so that the claim needs another.
export mutation release(
  edit db: State,
  edit tx: Tx,
  zone: ServerZone,
  seen: Seen<Version>,
  day: Date,
  why: Explanation,
) {
  claim if succeeds {
    is_recorded_today(db.debts, seen.value.id, :release(day, why), zone, tx)
  }

  claim if succeeds { keeps_owed_waits_and_pay(old db.debts, db.debts) }

  claims.take_seen_step(edit db, tx, zone, seen, :release(day, why))
}
