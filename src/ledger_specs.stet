// What ledger.stet is proved to do with the one debt that it saves. Most of this is what
// `State.rules` asks, and proving it there, once, spares the prover from following each mutation
// all the way down. None of it is ever run.
import time { Date }
import zone { Zone }
import server/backend { Tx }
import server/private_rows { read_as }
import ../share/scale { Hours, Scale }
import ./access
import ./allowance
import ./debt { Debt, Report, Step }
import ./debt_rules
import ./roles { Role }
import ./state { Debts, State }

// Whether the row with this id is that officer's, and has exactly this in it.
pub spec fn is_saved(debts: Debts, id: Str, officer_id: Str, debt: Debt) -> Bool {
  debts.row(id) is some(row)
    and row.owner == officer_id
    and row.read(read_as(row.owner)) is some(saved)
    and identical(saved, debt)
}

pub spec fn is_fair_start(debts: Debts, id: Str, user_id: Str) -> Bool {
  debts.row(id) is some(row)
    and row.owner == user_id
    and row.read(read_as(row.owner)) is some(debt)
    and debt_rules.is_only_a_report(debt)
    and debt_rules.keeps_to_calendar(none, debt)
    and debt_rules.begins_history(debt, user_id)
    and debt.stage.day() is some(day)
    and debts.count_by(it => it.date, (row.owner, day)) <= 1
}

pub spec fn is_fair_step(before: Debts, after: Debts, id: Str, scales: [Scale], tx: Tx) -> Bool {
  before.row(id) is some(old_row)
    and after.row(id) is some(row)
    and row.owner == old_row.owner
    and old_row.read(read_as(row.owner)) is some(was)
    and row.read(read_as(row.owner)) is some(now)
    and debt_rules.stays_owed(was, now)
    and debt_rules.keeps_chain(was, now)
    and debt_rules.moves_in_order(was, now)
    and debt_rules.pays_by_notice(was, now, scales)
    and debt_rules.dates_link_truly(was, now)
    and debt_rules.corrects_announcement_truly(was, now, scales)
    and debt_rules.reverses_truly(was, now)
    and debt_rules.leaves_canceled_dates(was, now)
    and debt_rules.keeps_to_calendar(was.stage, now)
    and debt_rules.does_what_history_says(was, now)
    and debt_rules.adds_to_history(was, now, tx.user_id)
    and debt_rules.records_before_and_after(was, now)
    and debt_rules.keeps_pay_lines(was, now)
    and debt_rules.pays_the_difference(was, now)
    and debt_rules.tells_payroll(was, now)
    and debt_rules.accounts_for_lost_day(was, now, by_officer: row.owner == tx.user_id)
    and debt_rules.leaves_reports_to_officer(was, now, by_officer: row.owner == tx.user_id)
    and (if row.owner == tx.user_id { not debt_rules.is_decision(was, now) } else { tx.role > 0 })
    and (not debt_rules.needs_admin(was, now)
      or (tx.role >= Role.admin.rank() and row.owner != tx.user_id))
}

pub spec fn shares_no_new_date(before: Debts, after: Debts, id: Str) -> Bool {
  if before.row(id) is some(old_row)
      and after.row(id) is some(row)
      and old_row.read(read_as(row.owner)) is some(was)
      and row.read(read_as(row.owner)) is some(now)
      and now.stage.day() is some(day)
      and was.stage.day() != day
      and was.link_on(day) is none {
    after.count_by(it => it.date, (row.owner, day)) <= 1
  } else {
    true
  }
}

// Whether the cancellation that this debt has gained, if any, earned just these hours.
pub spec fn earns_only(before: Debts, after: Debts, id: Str, hours: Hours?) -> Bool {
  (some(old_row), some(row)) = (before.row(id), after.row(id)) else return false
  was = old_row.read(read_as(row.owner)) else return false
  now = row.read(read_as(row.owner)) else return false
  added = now.cancellations.get(was.cancellations.size) else return true
  hours?.units == added.hours.units
}

// Whether the debt's cancellation of this day now earns just these hours.
pub spec fn now_earns(debts: Debts, id: Str, day: Date, hours: Hours?) -> Bool {
  debts.row(id) is some(row)
    and row.read(read_as(row.owner)) is some(debt)
    and debt.link_on(day) is some(link)
    and hours?.units == link.hours.units
}

// Whether every debt is at the stage that it was, and owes and has waited the same, on any date.
pub spec fn keeps_days(before: Debts, after: Debts) -> Bool {
  every id: Text {
    if before.row(id) is some(old_row) {
      old_row.read(read_as(old_row.owner)) is some(was)
        and after.row(id) is some(row)
        and row.read(read_as(old_row.owner)) is some(now)
        and now.stage == was.stage
        and now.is_owed() == was.is_owed()
        and every today: Date { now.days_waited(today) == was.days_waited(today) }
    } else {
      after.row(id) is none
    }
  }
}

// Whether every debt owes, has earned and has waited just what it did before, on any date, and has
// the same payroll lines.
pub spec fn keeps_figures(before: Debts, after: Debts) -> Bool {
  every id: Text {
    if before.row(id) is some(old_row) {
      old_row.read(read_as(old_row.owner)) is some(was)
        and after.row(id) is some(row)
        and row.read(read_as(old_row.owner)) is some(now)
        and now.is_owed() == was.is_owed()
        and now.cancellations == was.cancellations
        and now.pay_lines == was.pay_lines
        and every today: Date { now.days_waited(today) == was.days_waited(today) }
    } else {
      after.row(id) is none
    }
  }
}

// Whether this debt has become owed, or has stopped being owed, with the same hours and payroll
// lines as before, and no other debt has changed.
pub spec fn changes_one_day(before: Debts, after: Debts, id: Str, is_owed: Bool) -> Bool {
  after.differs_only_at(before, id)
    and before.row(id) is some(old_row)
    and old_row.read(read_as(old_row.owner)) is some(was)
    and after.row(id) is some(row)
    and row.read(read_as(old_row.owner)) is some(now)
    and was.is_owed() != is_owed
    and now.is_owed() == is_owed
    and now.cancellations == was.cancellations
    and now.pay_lines == was.pay_lines
}

// Whether the debt's latest entry is this step, under the date that the force's calendar shows.
pub spec fn is_recorded_today(debts: Debts, id: Str, step: Step, zone: Zone, tx: Tx) -> Bool {
  debts.row(id) is some(row)
    and row.read(read_as(row.owner)) is some(debt)
    and debt.history.last() is some(entry)
    and identical(entry.step, step)
    and entry.on == zone.to_local(tx.now).date
}

// The mutations check a report's dates before it becomes a step.
pub spec fn reports_no_future(step: Step, today: Date) -> Bool {
  if step is :report(report) | :correct(report) { report.announced_on <= today } else { true }
}

// Whether this is a debt of that officer's, and has the date anywhere in its chain.
pub spec fn has_date(debts: Debts, id: Str, officer_id: Str, day: Date) -> Bool {
  debts.row(id) is some(row) and row.read(read_as(officer_id)) is some(debt) and debt.has_date(day)
}

pub spec fn is_free(debts: Debts, officer_id: Str, day: Date) -> Bool {
  every id: Text { not has_date(debts, id, officer_id, day) }
}

// Whether the officer has ever been given this date as a replacement, whatever has become of it,
// unless each such assignment was taken back. As the original day of a claim, it would make one
// lost day into two.
pub spec fn was_replacement(debts: Debts, officer_id: Str, day: Date) -> Bool {
  any id: Text {
    debts.row(id) is some(row)
      and row.read(read_as(officer_id)) is some(debt)
      and debt.history.count(entry => entry.step == :assign(day))
        > debt.history.count(entry => entry.step is :take_back(taken_back, _) and taken_back == day)
  }
}

pub spec fn has_used_allowance(db: State, tx: Tx, today: Date) -> Bool {
  allowance.is_used_up(access.debts_of(db, access.author(tx), tx.user_id), today)
}

// Just which steps NOTES.md and README.md allow. A ledger that refused everything would keep every
// rule, but not this.
pub spec fn is_allowed(db: State, tx: Tx, id: Str, step: Step, today: Date) -> Bool {
  row = db.debts.row(id) else return false
  debt = row.read(read_as(row.owner)) else return false
  by_officer = row.owner == tx.user_id
  by_planner = tx.role > 0 and not by_officer
  by_admin = tx.role >= Role.admin.rank() and not by_officer
  if by_officer and has_used_allowance(db, tx, today) { return false }
  match (step, debt.stage) {
    (:report(report), :booked(day)) => by_officer and is_about_replacement(report, debt, day)
    (:correct(report), :reported(earlier) | :returned(earlier)) => by_officer
      and if debt.cancellations.is_empty() {
        report.day == earlier.day
          or (is_free(db.debts, row.owner, report.day)
            and not was_replacement(db.debts, row.owner, report.day))
      } else {
        is_about_replacement(report, debt, earlier.day)
      }
    (:withdraw, :reported(_) | :returned(_)) => by_officer
    (:accept, :reported(_) | :returned(_)) => by_planner and db.scales.size > 0
    (:send_back(_), :reported(_)) => by_planner
    (:reject(_), :reported(_) | :returned(_)) => by_planner
    (:assign(day), :unassigned) => by_planner and day >= today and is_free(db.debts, row.owner, day)
    (:record_taken(day, _), :unassigned) => by_planner
      and debt.cancellations.last() is some(last)
      and last.report.announced_on <= day <= today
      and is_free(db.debts, row.owner, day)
    (:cancel(_), :booked(day)) => by_planner and day >= today and db.scales.size > 0
    (:hand_back, :booked(day)) => by_officer and day > today
    (:confirm_taken, :booked(day)) => (by_officer or by_planner) and day <= today
    (:release(day, _), :booked(booked)) => by_planner and day == booked and day < today
    (:reopen, :taken(_)) => by_officer or by_planner
    (:take_back(day, _), :booked(booked)) =>
      by_planner and day == booked and debt.assigned_on(day) == today
    (:reverse(day, _), :unassigned | :booked(_)) =>
      by_admin and debt.cancellations.last()?.report.day == day
    (:correct_announcement(day, announced_on, _), _) =>
      by_admin and may_correct_announcement(debt, day, announced_on, db.scales)
    else => false
  }
}

spec fn is_about_replacement(report: Report, debt: Debt, replacement: Date) -> Bool {
  is_too_early =
    debt.assigned_on(replacement) is some(assigned_on) and report.announced_on < assigned_on
  report.day == replacement and not is_too_early
}

spec fn may_correct_announcement(
  debt: Debt,
  day: Date,
  announced_on: Date,
  scales: [Scale],
) -> Bool {
  link = debt.link_on(day) else return false
  in_force = scale.in_force(scales, announced_on) else return false
  hours = in_force.hours_for(day.day_number() - announced_on.day_number())
  is_too_early = debt.assigned_on(day) is some(assigned_on) and announced_on < assigned_on
  announced_on <= day
    and announced_on <= link.accepted_on
    and not is_too_early
    and (announced_on != link.report.announced_on or hours != link.hours)
}
