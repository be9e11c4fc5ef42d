// Saves debts. Every mutation that changes one comes through here.
import calls
import time { Date }
import server/backend { Tx }
import server/private_rows { Private }
import ../share/days
import ./access { Found, Viewer }
import ./debt { Debt, Entry, Report, Step }
import ./debt_rules
import ./state { State }
import ./steps

// Starts a debt for the transaction's user, and returns its id.
pub fn open(edit db: State, edit tx: Tx, report: Report, today: Date) -> Text {
  check_is_free(db, access.author(tx), tx.user_id, report.day)
  id = tx.new_id()
  db.debts.insert(id, Private(tx.user_id, Debt(report, tx.user_id, today)))
  id
}

pub fn take_step(edit db: State, tx: Tx, id: Str, step: Step, today: Date) {
  // Proving `State.rules` once here saves the prover from doing it again for each mutation.
  claim if succeeds { db.debts.differs_only_at(old db.debts, id) }
  claim if succeeds {
    old db.debts.row(id) is some(was_row)
      and db.debts.row(id) is some(row)
      and row.owner == was_row.owner
      and was_row.read(private_rows.read_as(row.owner)) is some(was)
      and row.read(private_rows.read_as(row.owner)) is some(now)
      and debt_rules.stays_owed(was, now)
      and debt_rules.keeps_chain(was, now)
      and debt_rules.pays_by_notice(was, now, old db.scales)
      and debt_rules.adds_to_history(was, now, tx.user_id)
      and (if row.owner == tx.user_id { not debt_rules.is_decision(was, now) } else { tx.role > 0 })
  }

  author = access.author(tx)
  Found { officer_id, debt, .. } = access.debt(db, author, id)
  if access.refusal(author, officer_id, steps.action_of(step)) is some(why) {
    fail calls.forbidden(why)
  }

  next = steps.after(debt, Entry { on: today, by: author.id, step }, db.scales)
  if next.stage.day() is some(day) and debt.stage.day() != day {
    check_is_free(db, author, officer_id, day)
  }

  db.debts.put(id, Private(officer_id, next))
}

// Finds the debt that has this date of the officer's anywhere in its chain.
pub fn holder_of(db: State, viewer: Viewer, officer_id: Str, day: Date) -> Found? {
  (id, _) = try db.debts.find(it => it.date, (officer_id, day))
  access.debt(db, viewer, id)
}

// The store would refuse a date's second use anyway. This says what the first one is.
fn check_is_free(db: State, viewer: Viewer, officer_id: Str, day: Date) {
  holder = holder_of(db, viewer, officer_id, day) else return
  fail calls.invalid("{days.long(day)} {use_of(holder.debt, day)}.", field: "day")
}

fn use_of(debt: Debt, day: Date) -> Text {
  original = days.long(debt.original_day())
  if day == debt.original_day() { return "has already been claimed as a canceled rest day" }
  if debt.stage.day() != day {
    return "was a replacement for {original}, and has been canceled"
  }

  match debt.stage {
    :booked(_) => "is already the replacement for {original}"
    :taken(_) => "is recorded as taken, in place of {original}"
    else => "is the replacement for {original}, and has been reported as canceled"
  }
}
