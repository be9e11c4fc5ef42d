// What an officer does about their own rest days. A planner may confirm and reopen them too.
import calls { Seen }
import time { Date }
import server/backend { ServerZone, Tx }
import ./access
import ./claims { Version }
import ./dates
import ./debt { Note, Report }
import ./ledger
import ./ledger_specs { flips_owed_and_keeps_pay, is_recorded_today }
import ./state { State }

// Returns the claim's id. If the day is a replacement, the report goes on that day's chain, since a
// new claim would turn one lost day into two.
export mutation report(
  edit db: State,
  edit tx: Tx,
  zone: ServerZone,
  day: Date,
  announced_on: Date,
  reason: Note,
) -> Text {
  claim if succeeds {
    announced_on <= day
      and is_recorded_today(
        db.debts,
        result,
        :report(Report { day, announced_on, reason }),
        zone,
        tx,
      )
  }

  report = dates.checked_report(day, announced_on, reason, dates.today(zone, tx.now))
  holder = ledger.holder_of(db, access.author(tx), tx.user_id, day)
  if holder is some(found) and found.debt.stage == :booked(day) {
    ledger.take_step(edit db, tx, zone, found.id, :report(report))
    return found.id
  }

  ledger.open(edit db, edit tx, zone, report)
}

export mutation correct(
  edit db: State,
  edit tx: Tx,
  zone: ServerZone,
  seen: Seen<Version>,
  day: Date,
  announced_on: Date,
  reason: Note,
) {
  claim if succeeds {
    announced_on <= day
      and is_recorded_today(
        db.debts,
        seen.value.id,
        :correct(Report { day, announced_on, reason }),
        zone,
        tx,
      )
  }

  report = dates.checked_report(day, announced_on, reason, dates.today(zone, tx.now))
  claims.take_seen_step(edit db, tx, zone, seen, :correct(report))
}

export mutation withdraw(edit db: State, edit tx: Tx, zone: ServerZone, seen: Seen<Version>) {
  claim if succeeds {
    is_recorded_today(db.debts, seen.value.id, :withdraw, zone, tx)
  }

  claims.take_seen_step(edit db, tx, zone, seen, :withdraw)
}

export mutation hand_back(edit db: State, edit tx: Tx, zone: ServerZone, seen: Seen<Version>) {
  claim if succeeds {
    is_recorded_today(db.debts, seen.value.id, :hand_back, zone, tx)
  }

  claims.take_seen_step(edit db, tx, zone, seen, :hand_back)
}

export mutation confirm_taken(edit db: State, edit tx: Tx, zone: ServerZone, seen: Seen<Version>) {
  claim if succeeds {
    is_recorded_today(db.debts, seen.value.id, :confirm_taken, zone, tx)
  }

  claims.take_seen_step(edit db, tx, zone, seen, :confirm_taken)
}

export mutation reopen(edit db: State, edit tx: Tx, zone: ServerZone, seen: Seen<Version>) {
  claim if succeeds {
    is_recorded_today(db.debts, seen.value.id, :reopen, zone, tx)
  }

  claim if succeeds {
    flips_owed_and_keeps_pay(old db.debts, db.debts, seen.value.id, is_owed: true)
  }

  claims.take_seen_step(edit db, tx, zone, seen, :reopen)
}
