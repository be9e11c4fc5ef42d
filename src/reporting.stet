// What an officer does about their own rest days.
import time { Date }
import server/backend { ServerZone, Tx, User }
import server/private_rows { Private }
import ./access
import ./dates
import ./debt { Debt, Note }
import ./state { State }

export query mine(user: User, db: State) -> List<Date> {
  access.debts_of(db, user, user.id).map(found => found.debt.original_day())
}

// Returns the claim's id.
export mutation report(
  edit db: State,
  edit tx: Tx,
  zone: ServerZone,
  day: Date,
  announced_on: Date,
  reason: Note,
) -> Text {
  today = dates.today(zone, tx.now)
  report = dates.checked_report(day, announced_on, reason, today)
  id = tx.new_id()
  db.debts.insert(id, Private(tx.user_id, Debt(report, tx.user_id, today)))
  id
}
