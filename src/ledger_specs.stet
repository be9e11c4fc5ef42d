// What ledger.stet is proved to do with the one debt that it saves. Most of this is what
// `State.rules` asks, and proving it there, once, spares the prover from following each mutation
// all the way down. None of it is ever run.
import time { Date }
import zone { Zone }
import server/backend { Tx }
import server/private_rows { read_as }
import ../share/scale { Hours, Scale }
import ./access
import ./allowance
import ./debt { Debt, Report, Step }
import ./debt_rules
import ./roles { Role }
import ./state { Debts, State }

// ## Reading a row

spec fn owner_of(debts: Debts, id: Str) -> Text? { debts.row(id)?.owner }

spec fn debt_at(debts: Debts, id: Str) -> Debt? {
  row = try debts.row(id)
  row.read(read_as(row.owner))
}

// This is none if the debt is another officer's.
spec fn own_debt_at(debts: Debts, id: Str, officer_id: Str) -> Debt? {
  (try debts.row(id)).read(read_as(officer_id))
}

// A debt as it was and as it is now, or none unless it's there both times with the same officer.
spec fn was_and_now(before: Debts, after: Debts, id: Str) -> (Debt, Debt)? {
  (try debt_at(before, id), try own_debt_at(after, id, try owner_of(before, id)))
}

// ## What's saved

// Whether the row with this id is that officer's, and has exactly this in it.
pub spec fn is_saved(debts: Debts, id: Str, officer_id: Str, debt: Debt) -> Bool {
  own_debt_at(debts, id, officer_id) is some(saved) and identical(saved, debt)
}

pub spec fn is_fair_start(debts: Debts, id: Str, user_id: Str) -> Bool {
  own_debt_at(debts, id, user_id) is some(debt)
    and debt_rules.is_only_a_report(debt)
    and debt_rules.keeps_to_calendar(none, debt)
    and debt_rules.begins_history(debt, user_id)
    and debt.stage.day() is some(day)
    and debts.count_by(it => it.date, (user_id, day)) <= 1
}

pub spec fn is_fair_step(before: Debts, after: Debts, id: Str, scales: [Scale], tx: Tx) -> Bool {
  (was, now) = was_and_now(before, after, id) else return false
  by_officer = owner_of(after, id) == tx.user_id
  debt_rules.stays_owed(was, now)
    and debt_rules.keeps_chain(was, now)
    and debt_rules.moves_in_order(was, now)
    and debt_rules.pays_by_notice(was, now, scales)
    and debt_rules.dates_link_truly(was, now)
    and debt_rules.corrects_announcement_truly(was, now, scales)
    and debt_rules.reverses_truly(was, now)
    and debt_rules.leaves_canceled_dates(was, now)
    and debt_rules.keeps_to_calendar(was.stage, now)
    and debt_rules.does_what_history_says(was, now)
    and debt_rules.adds_to_history(was, now, tx.user_id)
    and debt_rules.records_before_and_after(was, now)
    and debt_rules.keeps_pay_lines(was, now)
    and debt_rules.pays_the_difference(was, now)
    and debt_rules.tells_payroll(was, now)
    and debt_rules.accounts_for_lost_day(was, now, by_officer: by_officer)
    and debt_rules.leaves_reports_to_officer(was, now, by_officer: by_officer)
    and (if by_officer { not debt_rules.is_decision(was, now) } else { tx.role > 0 })
    and (not debt_rules.needs_admin(was, now) or (tx.role >= Role.admin.rank() and not by_officer))
}

pub spec fn shares_no_new_date(before: Debts, after: Debts, id: Str) -> Bool {
  (was, now) = was_and_now(before, after, id) else return true
  (some(owner), some(day)) = (owner_of(after, id), now.stage.day()) else return true
  was.stage.day() == day
    or was.link_on(day) is not none
    or after.count_by(it => it.date, (owner, day)) <= 1
}

// Whether the cancellation that this debt has gained, if any, earned just these hours.
pub spec fn earns_only(before: Debts, after: Debts, id: Str, hours: Hours?) -> Bool {
  (was, now) = was_and_now(before, after, id) else return false
  added = now.cancellations.get(was.cancellations.size) else return true
  hours?.units == added.hours.units
}

// Whether the debt's cancellation of this day now earns just these hours.
pub spec fn now_earns(debts: Debts, id: Str, day: Date, hours: Hours?) -> Bool {
  debt_at(debts, id)?.link_on(day) is some(link) and hours?.units == link.hours.units
}

// Whether the debt's latest entry is this step, under the date that the force's calendar shows.
pub spec fn is_recorded_today(debts: Debts, id: Str, step: Step, zone: Zone, tx: Tx) -> Bool {
  debt_at(debts, id)?.history.last() is some(entry)
    and identical(entry.step, step)
    and entry.on == zone.to_local(tx.now).date
}

// ## What a step leaves alone

// A corrected announcement may change the pay, but no stage.
pub spec fn keeps_owed_waits_and_stages(before: Debts, after: Debts) -> Bool {
  keeps_owed_waits_and(before, after, (was, now) => now.stage == was.stage)
}

// A rejection or a release may change a stage, but no pay.
pub spec fn keeps_owed_waits_and_pay(before: Debts, after: Debts) -> Bool {
  keeps_owed_waits_and(before, after, has_same_pay)
}

// Whether this debt has become owed, or has stopped being owed, with the same pay as before, and no
// other debt has changed.
pub spec fn flips_owed_and_keeps_pay(before: Debts, after: Debts, id: Str, is_owed: Bool) -> Bool {
  (was, now) = was_and_now(before, after, id) else return false
  after.differs_only_at(before, id)
    and was.is_owed() != is_owed
    and now.is_owed() == is_owed
    and has_same_pay(was, now)
}

// Whether no debt has come or gone, and each owes and has waited what it did, on any date.
spec fn keeps_owed_waits_and(before: Debts, after: Debts, also: fn(Debt, Debt) -> Bool) -> Bool {
  every id: Text {
    if was_and_now(before, after, id) is some((was, now)) {
      now.is_owed() == was.is_owed()
        and (every today: Date { now.days_waited(today) == was.days_waited(today) })
        and also(was, now)
    } else {
      before.row(id) is none and after.row(id) is none
    }
  }
}

// A debt's pay is the hours that its chain has earned, and its payroll lines.
spec fn has_same_pay(was: Debt, now: Debt) -> Bool {
  now.cancellations == was.cancellations and now.pay_lines == was.pay_lines
}

// ## What's allowed

// The mutations check a report's dates before it becomes a step.
pub spec fn reports_no_future(step: Step, today: Date) -> Bool {
  if step is :report(report) | :correct(report) { report.announced_on <= today } else { true }
}

// Whether this is a debt of that officer's, and has the date anywhere in its chain.
pub spec fn has_date(debts: Debts, id: Str, officer_id: Str, day: Date) -> Bool {
  own_debt_at(debts, id, officer_id) is some(debt) and debt.has_date(day)
}

pub spec fn is_free(debts: Debts, officer_id: Str, day: Date) -> Bool {
  every id: Text { not has_date(debts, id, officer_id, day) }
}

// Whether the officer has ever been given this date as a replacement, whatever has become of it,
// unless each such assignment was taken back. As the original day of a claim, it would make one
// lost day into two.
pub spec fn was_replacement(debts: Debts, officer_id: Str, day: Date) -> Bool {
  any id: Text {
    own_debt_at(debts, id, officer_id) is some(debt)
      and debt.history.count(entry => entry.step == :assign(day))
        > debt.history.count(entry => entry.step is :take_back(taken_back, _) and taken_back == day)
  }
}

pub spec fn has_used_allowance(db: State, tx: Tx, today: Date) -> Bool {
  allowance.is_used_up(access.debts_of(db, access.author(tx), tx.user_id), today)
}

// Just which steps NOTES.md and README.md allow. A ledger that refused everything would keep every
// rule, but not this.
pub spec fn is_allowed(db: State, tx: Tx, id: Str, step: Step, today: Date) -> Bool {
  (some(owner), some(debt)) = (owner_of(db.debts, id), debt_at(db.debts, id)) else return false
  by_officer = owner == tx.user_id
  by_planner = tx.role > 0 and not by_officer
  by_admin = tx.role >= Role.admin.rank() and not by_officer
  if by_officer and has_used_allowance(db, tx, today) { return false }
  match (step, debt.stage) {
    (:report(report), :booked(day)) => by_officer and is_about_replacement(report, debt, day)
    (:correct(report), :reported(earlier) | :returned(earlier)) => by_officer
      and if debt.cancellations.is_empty() {
        report.day == earlier.day
          or (is_free(db.debts, owner, report.day)
            and not was_replacement(db.debts, owner, report.day))
      } else {
        is_about_replacement(report, debt, earlier.day)
      }
    (:withdraw, :reported(_) | :returned(_)) => by_officer
    (:accept, :reported(_) | :returned(_)) => by_planner and db.scales.size > 0
    (:send_back(_), :reported(_)) => by_planner
    (:reject(_), :reported(_) | :returned(_)) => by_planner
    (:assign(day), :unassigned) => by_planner and day >= today and is_free(db.debts, owner, day)
    (:record_taken(day, _), :unassigned) => by_planner
      and debt.cancellations.last() is some(last)
      and last.report.announced_on <= day <= today
      and is_free(db.debts, owner, day)
    (:cancel(_), :booked(day)) => by_planner and day >= today and db.scales.size > 0
    (:hand_back, :booked(day)) => by_officer and day > today
    (:confirm_taken, :booked(day)) => (by_officer or by_planner) and day <= today
    (:release(day, _), :booked(booked)) => by_planner and day == booked and day < today
    (:reopen, :taken(_)) => by_officer or by_planner
    (:take_back(day, _), :booked(booked)) =>
      by_planner and day == booked and debt.assigned_on(day) == today
    (:reverse(day, _), :unassigned | :booked(_)) =>
      by_admin and debt.cancellations.last()?.report.day == day
    (:correct_announcement(day, announced_on, _), _) =>
      by_admin and may_correct_announcement(debt, day, announced_on, db.scales)
    else => false
  }
}

spec fn is_about_replacement(report: Report, debt: Debt, replacement: Date) -> Bool {
  is_too_early =
    debt.assigned_on(replacement) is some(assigned_on) and report.announced_on < assigned_on
  report.day == replacement and not is_too_early
}

spec fn may_correct_announcement(
  debt: Debt,
  day: Date,
  announced_on: Date,
  scales: [Scale],
) -> Bool {
  link = debt.link_on(day) else return false
  in_force = scale.in_force(scales, announced_on) else return false
  hours = in_force.hours_for(day.day_number() - announced_on.day_number())
  is_too_early = debt.assigned_on(day) is some(assigned_on) and announced_on < assigned_on
  announced_on <= day
    and announced_on <= link.accepted_on
    and not is_too_early
    and (announced_on != link.report.announced_on or hours != link.hours)
}
