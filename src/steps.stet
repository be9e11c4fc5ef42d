// How a debt moves on, one step at a time. Who may take a step is up to access.stet.
import calls
import time { Date }
import ../share/actions { Action }
import ../share/days
import ../share/scale { Award, Hours, Scale }
import ./debt { Cancellation, Change, Debt, Entry, Note, PayLine, Report, Stage, Step }
import ./debt_rules
import ./ledger_specs { reports_no_future }

pub table action_of(step: Step) -> Action {
  :report(_)                     => :report
  :correct(_)                    => :correct
  :withdraw                      => :withdraw
  :accept                        => :accept
  :send_back(_)                  => :send_back
  :reject(_)                     => :reject
  :assign(_)                     => :assign
  :record_taken(_, _)            => :record_taken
  :cancel(_)                     => :cancel
  :hand_back                     => :hand_back
  :confirm_taken                 => :confirm_taken
  :release(_, _)                 => :release
  :reopen                        => :reopen
  :take_back(_, _)               => :take_back
  :correct_announcement(_, _, _) => :correct_announcement
  :reverse(_, _)                 => :reverse
}

// Returns why this can't be done at this stage, or none if it can. The page offers just the actions
// that get none.
pub fn refusal(debt: Debt, action: Action, today: Date) -> Str? {
  match (debt.stage, action) {
    (_, :correct_announcement) if debt.is_accepted() => none
    (:unassigned | :booked(_), :reverse) => none
    (:reported(_) | :returned(_), :correct | :withdraw | :accept | :reject) => none
    (:reported(_), :send_back) | (:unassigned, :assign | :record_taken) | (:taken(_), :reopen) =>
      none
    (:booked(day), :cancel) if day < today =>
      "That day has passed. If it was canceled, the officer can report that."
    (:booked(day), :hand_back) if day <= today => "A day can only be handed back before it comes."
    (:booked(day), :confirm_taken) if day > today => "That day hasn't come yet."
    (:booked(day), :release) if day >= today => "A day can only be released once it has passed."
    (:booked(day), :take_back) if debt.assigned_on(day) != today =>
      "A date can only be taken back on the day that it was assigned."
    (:booked(_), :report | :cancel | :hand_back | :confirm_taken | :release | :take_back) => none
    else => wrong_stage(debt.stage)
  }
}

table wrong_stage(stage: Stage) -> Str {
  :reported(_)  => "This claim is waiting for a planner's decision."
  :returned(_)  => "This claim has been returned to its officer."
  :withdrawn(_) => "This claim has been withdrawn."
  :rejected(_)  => "This claim has been rejected."
  :unassigned   => "This claim has been accepted, and needs a replacement day."
  :booked(_)    => "This claim already has a replacement day."
  :taken(_)     => "This day has been taken."
  :reversed(_)  => "This claim has been reversed."
}

// Returns the debt as it is after one more step.
pub fn after(debt: Debt, entry: Entry, scales: [Scale]) -> Debt {
  // A day that's owed stays owed, whatever the step, until a replacement that has come is taken, or
  // its original cancellation is reversed.
  claim if succeeds and debt.is_owed() and not result.is_owed() {
    (debt.stage is :booked(day) and result.stage == :taken(day) and day <= entry.on)
      or (entry.step is :record_taken(day, _) and result.stage == :taken(day) and day <= entry.on)
      or (entry.step is :reverse(_, _) and debt.cancellations.size == 1)
  }

  // Accepting and canceling each leave the day owed, and add one link to the chain. Only an admin's
  // steps touch the links otherwise, or the hours that they've earned.
  claim if succeeds {
    if entry.step is :accept | :cancel(_) {
      result.is_owed()
        and result.cancellations.size == debt.cancellations.size + 1
        and result.cancellations[..debt.cancellations.size] == debt.cancellations
        and some(result.cancellations[debt.cancellations.size].report.day) == debt.stage.day()
    } else if entry.step is not :correct_announcement(_, _, _) | :reverse(_, _) {
      result.cancellations == debt.cancellations
    }
  }

  // An undo goes by `was_taken_unbooked`. That says whether the debt needed a day just before it
  // was taken, whatever has been done to it since.
  claim if succeeds and result.stage is :taken(_) {
    result.was_taken_unbooked()
      == if debt.stage is :taken(_) { debt.was_taken_unbooked() } else { debt.stage is :unassigned }
  }

  // Recording a day, undoing that and releasing one neither bar a date nor lift a bar.
  claim if succeeds and entry.step is :record_taken(_, _) | :reopen | :release(_, _) {
    every day: Date { result.was_given(day) == debt.was_given(day) }
  }

  // These are what `State.rules` asks of every step.
  claim if succeeds { debt_rules.stays_owed(debt, result) }
  claim if succeeds { debt_rules.keeps_chain(debt, result) }
  claim if succeeds { debt_rules.moves_in_order(debt, result) }
  claim if succeeds { debt_rules.pays_by_notice(debt, result, scales) }
  claim if succeeds { debt_rules.dates_link_truly(debt, result) }
  claim if succeeds { debt_rules.corrects_announcement_truly(debt, result, scales) }
  claim if succeeds { debt_rules.reverses_truly(debt, result) }
  claim if succeeds {
    result.history.last() is some(last) and identical(last.step, entry.step) and last.on == entry.on
  }

  claim if succeeds { debt_rules.does_what_history_says(debt, result) }
  claim if succeeds { debt_rules.adds_to_history(debt, result, entry.by) }
  claim if succeeds { debt_rules.records_before_and_after(debt, result) }
  claim if succeeds { debt_rules.keeps_pay_lines(debt, result) }
  claim if succeeds { debt_rules.pays_the_difference(debt, result) }
  claim if succeeds { debt_rules.tells_payroll(debt, result) }
  claim if succeeds and reports_no_future(entry.step, entry.on) {
    debt_rules.keeps_to_calendar(debt.stage, result)
  }

  claim if succeeds {
    debt_rules.accounts_for_lost_day(debt, result, by_officer: entry.step is :hand_back)
  }

  claim if succeeds and entry.step is not :report(_) | :correct(_) | :withdraw {
    debt_rules.leaves_reports_to_officer(debt, result, by_officer: false)
  }

  claim if succeeds and debt_rules.is_decision(debt, result) {
    entry.step is :accept | :send_back(_) | :reject(_) | :assign(_) | :cancel(_)
      or entry.step is :record_taken(_, _) | :release(_, _)
      or entry.step.mistaken_day() is not none
  }

  claim if succeeds and debt_rules.needs_admin(debt, result) {
    entry.step is :correct_announcement(_, _, _) | :reverse(_, _)
  }

  // A reversal goes back to a date that the debt already has.
  claim if succeeds and entry.step is :reverse(day, _) {
    result.stage.day() == day and debt.link_on(day) is not none
  }

  // Nobody is left with no way forward: a report can be accepted, and its day then replaced.
  claim if entry.step is :accept and debt.stage is :reported(_) and scales.size > 0 { succeeds }
  claim if entry.step is :assign(day) and debt.stage is :unassigned and day >= entry.on {
    succeeds and result.stage == :booked(day)
  }

  if refusal(debt, action_of(entry.step), entry.on) is some(why) { fail calls.invalid(why) }

  var next = match entry.step {
    :correct_announcement(day, announced_on, why) =>
      after_announcement_correction(debt, day, announced_on, why, entry.on, scales)
    :reverse(day, why) => after_reversal(debt, day, why, entry.on)
    else => moved_on(debt, entry, scales)
  }

  change = entry.step.mistaken_day()
    .map(day => Change { before: debt.standing(day), after: next.standing(day) })
  next.history.push(Entry { ..entry, change })
  next
}

// This and the next two functions leave the history to `after`.
fn moved_on(debt: Debt, entry: Entry, scales: [Scale]) -> Debt {
  claim if succeeds { debt_rules.pays_the_difference(debt, result) }

  var cancellations = copy debt.cancellations, pay_lines = copy debt.pay_lines
  if accepted_report(debt, entry) is some(report) {
    link = Cancellation { report, hours: award(report, scales), accepted_on: entry.on }
    pay_lines.push(link.pay_line())
    cancellations.push(link)
  }

  Debt { ..debt, cancellations, pay_lines, stage: next_stage(debt, entry) }
}

fn after_announcement_correction(
  debt: Debt,
  day: Date,
  announced_on: Date,
  reason: Note,
  made_on: Date,
  scales: [Scale],
) -> Debt {
  claim if succeeds { debt_rules.pays_the_difference(debt, result) }

  at = debt.position_of(day) else fail calls.invalid("That day isn't a cancellation on this claim.")
  link = with_announcement(debt, debt.cancellations[at], announced_on, scales)
  hours: Hours = link.hours - debt.cancellations[at].hours
  var next = copy debt
  next.cancellations[at] = link
  next.pay_lines.push(PayLine { kind: :correction, day, announced_on, made_on, hours, reason })
  next
}

fn after_reversal(debt: Debt, day: Date, reason: Note, made_on: Date) -> Debt {
  claim if succeeds { debt_rules.pays_the_difference(debt, result) }

  var cancellations = copy debt.cancellations, pay_lines = copy debt.pay_lines
  link = cancellations.pop() else panic("`refusal` has ruled this out")
  if link.report.day != day {
    fail calls.invalid("Only the last cancellation in a chain can be reversed.")
  }

  hours: Hours = 0 - link.hours
  announced_on = link.report.announced_on
  pay_lines.push(PayLine { kind: :reversal, day, announced_on, made_on, hours, reason })
  stage = if cancellations.is_empty() { Stage.reversed(link.report) } else { :booked(day) }
  Debt { ..debt, cancellations, pay_lines, stage }
}

// What a report earns if it's accepted, or none if the force has no scale yet.
pub fn hours_for(report: Report, scales: [Scale]) -> Award? {
  scale.earned(scales, report.announced_on, days.notice_days(report.announced_on, report.day))
}

fn award(report: Report, scales: [Scale]) -> Award {
  hours_for(report, scales)
    else fail calls.invalid("An admin has to set the force's compensation first.")
}

// Returns one of the debt's cancellations with another announcement, and what that earns now.
fn with_announcement(
  debt: Debt,
  link: Cancellation,
  announced_on: Date,
  scales: [Scale],
) -> Cancellation {
  if announced_on > link.report.day {
    fail calls.invalid("It can't have been announced after the rest day.", field: "announced_on")
  }

  if announced_on > link.accepted_on {
    fail calls.invalid(
      "It was accepted on {days.long(link.accepted_on)}, so it can't have been announced after that.",
      field: "announced_on",
    )
  }

  report = Report { ..link.report, announced_on }
  check_was_assigned_by(report, debt)
  hours = award(report, scales)
  if announced_on == link.report.announced_on and hours == link.hours {
    fail calls.invalid("That would change neither the date nor the hours.", field: "announced_on")
  }

  Cancellation { ..link, report, hours }
}

// A planner's own cancellation is announced there and then, so it can't be backdated to cost less.
fn accepted_report(debt: Debt, entry: Entry) -> Report? {
  match (entry.step, debt.stage) {
    (:accept, _) => debt.open_report()
    (:cancel(reason), :booked(day)) => Report { day, announced_on: entry.on, reason }
    else => none
  }
}

fn next_stage(debt: Debt, entry: Entry) -> Stage {
  match (entry.step, debt.stage) {
    (:report(report) | :correct(report), _) => {
      if debt.is_accepted() {
        check_is_replacement(report.day, debt)
        check_was_assigned_by(report, debt)
      }

      :reported(report)
    }
    (:withdraw | :reject(_), :reported(report) | :returned(report)) if debt.is_accepted() =>
      :booked(report.day)
    (:withdraw, :reported(report) | :returned(report)) => :withdrawn(report)
    (:reject(_), :reported(report) | :returned(report)) => :rejected(report)
    (:send_back(_), :reported(report)) => :returned(report)
    (:accept | :cancel(_) | :hand_back, _) => :unassigned
    (:assign(day), _) => {
      if day < entry.on {
        fail calls.invalid("That day has already passed.", field: "day")
      }

      :booked(day)
    }
    (:record_taken(day, _), _) => {
      check_could_be_taken(day, debt, entry.on)
      :taken(day)
    }
    (:confirm_taken, :booked(day)) => :taken(day)
    (:reopen, :taken(day)) => if debt.was_taken_unbooked() { :unassigned } else { :booked(day) }
    (:take_back(day, _) | :release(day, _), _) => {
      check_is_replacement(day, debt)
      :unassigned
    }
    else => panic("`refusal` has ruled this out")
  }
}

fn check_could_be_taken(day: Date, debt: Debt, today: Date) {
  if day > today {
    fail calls.invalid("That day hasn't come yet.", field: "day")
  }

  last = debt.cancellations.last() else panic("`refusal` has ruled this out")
  if day < last.report.announced_on {
    fail calls.invalid(
      "The last cancellation was only announced on {days.long(last.report.announced_on)}, so the day can't have been taken before then.",
      field: "day",
    )
  }
}

fn check_is_replacement(day: Date, debt: Debt) {
  if debt.stage.day() != day {
    fail calls.invalid("That isn't this claim's replacement day.", field: "day")
  }
}

fn check_was_assigned_by(report: Report, debt: Debt) {
  if debt.assigned_on(report.day) is some(assigned_on) and report.announced_on < assigned_on {
    fail calls.invalid(
      "That day was only assigned on {days.long(assigned_on)}, so it can't have been canceled before then.",
      field: "announced_on",
    )
  }
}
