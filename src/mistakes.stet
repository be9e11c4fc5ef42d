// The steps that put a mistake right on someone else's claim. access.stet says who may take each.
import calls { Seen }
import time { Date }
import server/backend { ServerZone, Tx }
import ./claims { Version }
import ./debt { Explanation }
import ./ledger_specs { is_recorded_today }
import ./state { State }

export mutation take_back(
  edit db: State,
  edit tx: Tx,
  zone: ServerZone,
  seen: Seen<Version>,
  day: Date,
  why: Explanation,
) {
  claim if succeeds {
    is_recorded_today(db.debts, seen.value.id, :take_back(day, why), zone, tx)
  }

  claims.decide(edit db, tx, zone, seen, :take_back(day, why))
}
