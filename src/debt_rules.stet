// What any change to a saved debt has to keep true, for `State.rules`. These compare a debt before
// and after. They don't call steps.stet or access.stet, so that a slip there can't be in them too.
import time { Date }
import ../share/scale { Scale }
import ./debt { Debt, Stage, Standing }

// The day of the change that left a debt like this. The ledger is proved to date each step today.
fn changed_on(debt: Debt) -> Date? { debt.history.last()?.on }

// Withdrawing and rejecting leave a replacement at the same stage, so this goes by the history.
fn is_rejection(now: Debt) -> Bool { now.history.last()?.step is some(:reject(_)) }

fn is_taking_back(now: Debt) -> Bool { now.history.last()?.step is some(:take_back(_, _)) }

fn is_release(now: Debt) -> Bool { now.history.last()?.step is some(:release(_, _)) }

fn is_recording(now: Debt) -> Bool { now.history.last()?.step is some(:record_taken(_, _)) }

fn is_announcement_correction(now: Debt) -> Bool {
  now.history.last()?.step is some(:correct_announcement(_, _, _))
}

fn is_reversal(now: Debt) -> Bool { now.history.last()?.step is some(:reverse(_, _)) }

// A new claim is only a report, so it can't bring a day or any hours with it.
pub fn is_only_a_report(debt: Debt) -> Bool {
  debt.cancellations.is_empty() and debt.pay_lines.is_empty() and debt.stage is :reported(_)
}

// A day that's owed stays owed until its replacement is taken, it's recorded as already taken, or
// its original cancellation is reversed.
pub fn stays_owed(was: Debt, now: Debt) -> Bool {
  if was.cancellations.is_empty() {
    return now.stage is not :taken(_) | :booked(_) | :reversed(_)
  }

  if now.stage is :reversed(_) { return is_reversal(now) and was.cancellations.size == 1 }
  if now.stage is :taken(day) and now.stage != was.stage {
    was.stage == :booked(day) or (was.stage is :unassigned and is_recording(now))
  } else {
    now.cancellations.size > 0
  }
}

// The chain keeps every link that it has, and gains at most one. That's for the day that was at its
// end, which then needs replacing. Corrections and reversals have rules of their own.
pub fn keeps_chain(was: Debt, now: Debt) -> Bool {
  if now.cancellations == was.cancellations or is_announcement_correction(now) or is_reversal(now) {
    return true
  }

  count = was.cancellations.size
  now.cancellations.size == count + 1
    and now.cancellations[..count] == was.cancellations
    and was.stage.day() == now.cancellations[count].report.day
    and now.stage is :unassigned
}

// A replacement is never swapped for another in place, which would skip its compensation, unless
// by a reversal. A claim that has ended has given up its date, so it's never brought back either.
pub fn moves_in_order(was: Debt, now: Debt) -> Bool {
  if was.stage is :withdrawn(_) | :rejected(_) | :reversed(_) { return false }
  day = now.stage.day() else return true
  was.cancellations.is_empty()
    or was.stage.day() == day
    or is_reversal(now)
    or (was.stage is :unassigned and now.stage is :booked(_) | :taken(_))
}

// Within one chain, a date that was canceled isn't given again, unless that's reversed. The index
// of dates can't see this, since it only keeps one debt from another.
pub fn leaves_canceled_dates(was: Debt, now: Debt) -> Bool {
  day = now.stage.day() else return true
  was.stage.day() == day
    or is_reversal(now)
    or now.cancellations.all(link => link.report.day != day)
}

pub fn pays_by_notice(was: Debt, now: Debt, scales: [Scale]) -> Bool {
  added = now.cancellations.get(was.cancellations.size) else return true
  (day, announced_on) = (added.report.day, added.report.announced_on)
  in_force = scale.in_force(scales, announced_on) else return false
  added.hours == in_force.hours_for(day.day_number() - announced_on.day_number())
}

// A cancellation is saved as its officer reported it, or else is a planner's and is announced there
// and then. Either way it's accepted on the day of the step, which picks its payroll month.
pub fn dates_link_truly(was: Debt, now: Debt) -> Bool {
  added = now.cancellations.get(was.cancellations.size) else return true
  today = changed_on(now) else return false
  added.accepted_on == today and match was.stage {
    :reported(report) | :returned(report) => added.report == report
    :booked(day) => added.report.day == day and added.report.announced_on == today
    else => false
  }
}

// An admin's correction changes one cancellation's announcement or hours, and nothing else. It then
// earns by its new notice.
pub fn corrects_announcement_truly(was: Debt, now: Debt, scales: [Scale]) -> Bool {
  some(:correct_announcement(day, announced_on, _)) = now.history.last()?.step else return true
  at = was.position_of(day) else return false
  in_force = scale.in_force(scales, announced_on) else return false
  (earlier, count) = (was.cancellations[at], was.cancellations.size)
  now.stage == was.stage
    and now.cancellations.size == count
    and (every i in 0..count { (now.cancellations[i] == was.cancellations[i]) == (i != at) })
    and now.cancellations[at].report.day == day
    and now.cancellations[at].report.announced_on == announced_on
    and now.cancellations[at].report.reason == earlier.report.reason
    and now.cancellations[at].accepted_on == earlier.accepted_on
    and now.cancellations[at].hours
      == in_force.hours_for(day.day_number() - announced_on.day_number())
    and announced_on <= earlier.accepted_on
    and (was.assigned_on(day) else announced_on) <= announced_on
}

// A reversal takes the last link off the chain. That day is booked again if it was a replacement,
// and otherwise the claim ends.
pub fn reverses_truly(was: Debt, now: Debt) -> Bool {
  some(:reverse(day, _)) = now.history.last()?.step else return true
  last = was.cancellations.last() else return false
  last.report.day == day
    and now.cancellations == was.cancellations[..was.cancellations.size - 1]
    and now.stage
      == if now.cancellations.is_empty() { Stage.reversed(last.report) } else { :booked(day) }
}

// Whether this touches a cancellation that had been accepted, or the history says that it does.
pub fn needs_admin(was: Debt, now: Debt) -> Bool {
  count = was.cancellations.size
  now.cancellations.size < count
    or now.cancellations[..count] != was.cancellations
    or is_announcement_correction(now)
}

// Nothing is taken or announced before its day has come, and no replacement is given for the past.
// One that a reversal books again was given earlier. A day that's recorded as already taken doesn't
// come before the last cancellation was announced.
pub fn keeps_to_calendar(was: Stage?, now: Debt) -> Bool {
  today = changed_on(now) else return false
  was == now.stage or match now.stage {
    :taken(day) if was is some(:unassigned) =>
      now.cancellations.last() is some(last) and last.report.announced_on <= day <= today
    :taken(day) => day <= today
    :reported(report) => report.announced_on <= today
    :booked(day) if was is some(:unassigned) => day >= today or is_reversal(now)
    else => true
  }
}

// Losing a replacement earns hours, unless:
// - its own officer hands it back before the day
// - it's taken back on the day that it was assigned
// - it's released after the day
// - it was recorded as taken without ever being booked, and that's undone.
pub fn accounts_for_lost_day(was: Debt, now: Debt, by_officer: Bool) -> Bool {
  has_lost_day = now.stage is :unassigned and was.stage is not :unassigned
  if not has_lost_day or now.cancellations.size > was.cancellations.size { return true }
  if was.stage is :taken(_) { return was.was_taken_unbooked() }
  (:booked(day), some(today)) = (was.stage, changed_on(now)) else return false
  if is_release(now) { return day < today }
  if is_taking_back(now) { was.assigned_on(day) == today } else { by_officer and today < day }
}

// Nobody else makes, alters or withdraws a report. A planner returns or rejects one just as it
// came.
pub fn leaves_reports_to_officer(was: Debt, now: Debt, by_officer: Bool) -> Bool {
  by_officer or now.stage == was.stage or match now.stage {
    :reported(_) | :withdrawn(_) => false
    :returned(report) => was.stage == :reported(report)
    :rejected(report) => was.stage == :reported(report) or was.stage == :returned(report)
    :booked(_) => was.stage is not :reported(_) | :returned(_) or is_rejection(now)
    :unassigned | :taken(_) | :reversed(_) => true
  }
}

// Whether this accepts, returns, rejects, assigns, records a day as taken, cancels, releases or
// puts a mistake right.
pub fn is_decision(was: Debt, now: Debt) -> Bool {
  now.cancellations.size != was.cancellations.size
    or now.stage is :returned(_)
    or is_rejection(now)
    or is_taking_back(now)
    or is_release(now)
    or is_announcement_correction(now)
    or (now.stage is :booked(day) | :taken(day) and was.stage.day() != day)
}

pub fn adds_to_history(was: Debt, now: Debt, user_id: Str) -> Bool {
  count = was.history.size
  now.history.size == count + 1
    and now.history[..count] == was.history
    and now.history[count].by == user_id
}

// A new claim's history is just its report, under its officer's name.
pub fn begins_history(debt: Debt, user_id: Str) -> Bool {
  [entry] = debt.history else return false
  entry.by == user_id and entry.step is :report(report) and debt.stage == :reported(report)
}

// The entry that a change adds says what it did, since people settle disputes by the history.
pub fn does_what_history_says(was: Debt, now: Debt) -> Bool {
  step = now.history.last()?.step else return false
  has_earned = now.cancellations.size > was.cancellations.size
  match (step, was.stage) {
    (:report(report), :booked(_)) | (:correct(report), :reported(_) | :returned(_)) =>
      now.stage == :reported(report)
    (:withdraw, :reported(report) | :returned(report)) =>
      now.stage == :withdrawn(report) or now.stage == :booked(report.day)
    (:accept, :reported(_) | :returned(_)) | (:cancel(_), :booked(_)) => has_earned
    (:send_back(_), :reported(report)) => now.stage == :returned(report)
    (:reject(_), :reported(report) | :returned(report)) =>
      now.stage == :rejected(report) or now.stage == :booked(report.day)
    (:reopen, :taken(_)) if was.was_taken_unbooked() => now.stage is :unassigned and not has_earned
    (:assign(day), :unassigned) | (:reopen, :taken(day)) => now.stage == :booked(day)
    (:hand_back, :booked(_)) => now.stage is :unassigned and not has_earned
    (:confirm_taken, :booked(day)) | (:record_taken(day, _), :unassigned) =>
      now.stage == :taken(day)
    (:correct_announcement(_, _, _), stage) => now.stage == stage and not has_earned
    (:reverse(_, _), :unassigned | :booked(_)) => now.cancellations.size < was.cancellations.size
    (:take_back(day, _) | :release(day, _), :booked(booked)) =>
      day == booked and now.stage is :unassigned and not has_earned
    else => false
  }
}

// The entry for a step that puts a mistake right keeps the dates and the hours, before and after.
pub fn records_before_and_after(was: Debt, now: Debt) -> Bool {
  entry = now.history.last() else return false
  day = match entry.step {
    :take_back(named, _) | :correct_announcement(named, _, _) | :reverse(named, _) => named
    else => return entry.change is none
  }

  entry.change is some(change)
    and stood_as(was, day, change.before)
    and stood_as(now, day, change.after)
}

fn stood_as(debt: Debt, day: Date, standing: Standing) -> Bool {
  standing.link == debt.link_on(day)
    and standing.replacement == debt.replacement()
    and standing.hours == debt.hours()
}

// Each line is shown with its claim's original day, so that has to stay too.
pub fn keeps_pay_lines(was: Debt, now: Debt) -> Bool {
  count = was.pay_lines.size
  now.pay_lines.size >= count
    and now.pay_lines[..count] == was.pay_lines
    and (was.cancellations.is_empty() or now.original_day() == was.original_day())
}

// A debt starts with no hours and no lines, so this keeps the two totals equal.
pub fn pays_the_difference(was: Debt, now: Debt) -> Bool {
  now.pay_lines.sum(line => line.hours.units) - was.pay_lines.sum(line => line.hours.units)
    == now.cancellations.sum(link => link.hours.units)
      - was.cancellations.sum(link => link.hours.units)
}

// Each cancellation, correction or reversal adds one line, under the day of the step. Nothing else
// adds any.
pub fn tells_payroll(was: Debt, now: Debt) -> Bool {
  (entry, count) = (now.history.last() else return false, was.pay_lines.size)
  if entry.step is not :accept | :cancel(_) | :correct_announcement(_, _, _) | :reverse(_, _) {
    return now.pay_lines.size == count
  }

  line = now.pay_lines.get(count) else return false
  said = (line.kind, line.day, line.announced_on, line.reason)
  now.pay_lines.size == count + 1 and line.made_on == entry.on and match entry.step {
    :correct_announcement(day, announced_on, why) => said == (:correction, day, announced_on, why)
    :reverse(day, why) => was.cancellations.last() is some(last)
      and said == (:reversal, day, last.report.announced_on, why)
    else => now.cancellations.last() is some(added)
      and said == (:cancellation, added.report.day, added.report.announced_on, "")
  }
}
