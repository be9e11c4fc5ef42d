// Saves debts. Every mutation that changes one comes through here.
import calls
import time { Date }
import server/backend { ServerZone, Tx }
import server/private_rows { Private }
import ../share/days
import ./access { Found, Viewer }
import ./allowance
import ./dates
import ./debt { Debt, Entry, Report, Step }
import ./debt_rules
import ./ledger_specs {
  has_date, has_used_allowance, is_allowed, is_free, is_fair_start, is_fair_step, is_recorded_today,
  is_saved, reports_no_future, shares_no_new_date, was_replacement,
}
import ./state { State }
import ./steps

// Starts a debt for the transaction's user, and returns its id.
pub fn open(edit db: State, edit tx: Tx, zone: ServerZone, report: Report) -> Text {
  proved require report.announced_on <= dates.today(zone, tx.now)
  claim succeeds
    == (is_free(old db.debts, old tx.user_id, report.day)
      and not was_replacement(old db.debts, old tx.user_id, report.day)
      and not has_used_allowance(old db, old tx, dates.today(zone, old tx.now)))
  claim if succeeds {
    db.debts.differs_only_at(old db.debts, result) and old db.debts.row(result) is none
  }

  claim if succeeds { is_fair_start(db.debts, result, tx.user_id) }
  claim if succeeds {
    is_recorded_today(db.debts, result, :report(report), zone, tx)
  }

  (author, today) = (access.author(tx), dates.today(zone, tx.now))
  own = access.debts_of(db, author, author.id)
  allowance.check_is_left(own, today)
  check_is_free(db, author, tx.user_id, report.day)
  check_is_new_loss(own, report.day)
  id = tx.new_id()
  debt = Debt(report, tx.user_id, today)
  spec first = debt
  db.debts.insert(id, Private(tx.user_id, debt))

  // These steps only keep the proof quick.
  prove is_saved(db.debts, id, tx.user_id, first)
  prove db.debts.count_by(it => it.date, (tx.user_id, report.day)) <= 1
  prove debt_rules.keeps_to_calendar(none, first) and debt_rules.begins_history(first, tx.user_id)
  id
}

pub fn take_step(edit db: State, tx: Tx, zone: ServerZone, id: Str, step: Step) {
  proved require reports_no_future(step, dates.today(zone, tx.now))
  claim succeeds == is_allowed(old db, tx, id, step, dates.today(zone, tx.now))
  claim if succeeds { db.debts.differs_only_at(old db.debts, id) }
  claim if succeeds { is_fair_step(old db.debts, db.debts, id, old db.scales, tx) }
  claim if succeeds { shares_no_new_date(old db.debts, db.debts, id) }
  claim if succeeds { is_recorded_today(db.debts, id, step, zone, tx) }

  author = access.author(tx)
  Found { officer_id, debt, .. } = access.debt(db, author, id)
  if access.refusal(author, officer_id, steps.action_of(step)) is some(why) {
    fail calls.forbidden(why)
  }

  entry = Entry { on: dates.today(zone, tx.now), by: author.id, step }
  if officer_id == author.id {
    allowance.check_is_left(access.debts_of(db, author, author.id), entry.on)
  }

  next = steps.after(debt, entry, db.scales)

  // A reversal goes back to a date that the debt already has.
  if step is not :reverse(_, _) and next.stage.day() is some(day) and debt.stage.day() != day {
    check_is_free(db, author, officer_id, day)
    prove not has_date(db.debts, id, officer_id, day)
    prove not debt.has_date(day)
    if not debt.is_accepted() {
      check_is_new_loss(access.debts_of(db, author, author.id), day)
    }
  }

  prove debt_rules.leaves_canceled_dates(debt, next)
  save(edit db, id, officer_id, next)
}

fn save(edit db: State, id: Str, officer_id: Str, take debt: Debt) {
  claim is_saved(db.debts, id, officer_id, old debt)

  db.debts.put(id, Private(officer_id, debt))
}

// Finds the debt that has this date of the officer's anywhere in its chain.
pub fn holder_of(db: State, viewer: Viewer, officer_id: Str, day: Date) -> Found? {
  claim if viewer.may_see(officer_id) { succeeds }
  claim if succeeds and result is some(found) {
    found.officer_id == officer_id
      and is_saved(db.debts, found.id, officer_id, found.debt)
      and has_date(db.debts, found.id, officer_id, day)
  }

  claim every id: Text {
    if succeeds and has_date(db.debts, id, officer_id, day) {
      result is some(found) and found.id == id
    }
  }

  (id, _) = try db.debts.find(it => it.date, (officer_id, day))
  access.debt(db, viewer, id)
}

// The store would refuse a date's second use anyway. This says what the first one is.
fn check_is_free(db: State, viewer: Viewer, officer_id: Str, day: Date) {
  claim if succeeds { db.debts.count_by(it => it.date, (officer_id, day)) == 0 }
  claim succeeds == is_free(db.debts, officer_id, day)

  holder = holder_of(db, viewer, officer_id, day) else return
  fail calls.invalid("{days.long(day)} {use_of(holder.debt, day)}.", field: "day")
}

// This is for a date that's free, so if it was ever a replacement, it has been handed back or
// released. The day that it stood for is accounted for on its own claim.
fn check_is_new_loss(own: [Found], day: Date) {
  earlier = own.first_where(it => it.debt.was_given(day)) else return
  original = days.long(earlier.debt.original_day())
  fail calls.invalid(
    "{days.long(day)} was a replacement for {original}, and has been {fate_of(earlier.debt, day)}.",
    field: "day",
  )
}

fn fate_of(debt: Debt, day: Date) -> Literal {
  if debt.was_released_by_planner(day) { return "released" }
  if debt.was_released_by_reversal(day) { "released by a reversal" } else { "handed back" }
}

fn use_of(debt: Debt, day: Date) -> Text {
  original = days.long(debt.original_day())
  if day == debt.original_day() { return "has already been claimed as a canceled rest day" }
  if debt.stage.day() != day {
    return "was a replacement for {original}, and has been canceled"
  }

  match debt.stage {
    :booked(_) => "is already the replacement for {original}"
    :taken(_) => "is recorded as taken, in place of {original}"
    else => "is the replacement for {original}, and has been reported as canceled"
  }
}
