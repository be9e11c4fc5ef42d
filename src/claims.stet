// Debts as the screens show them.
import calls { Seen }
import time { Date }
import server/backend { Now, ServerZone, Tx, User }
import ../share/actions { Action }
import ../share/days
import ../share/scale { Hours }
import ../share/status { Status }
import ./access { Found, Viewer }
import ./account
import ./dates
import ./debt { Debt, Report, Stage, Step }
import ./ledger
import ./ledger_specs { earns_only, reports_no_future }
import ./state { State }
import ./steps

// All that a step rests on. A mutation takes this back in place of an id, and refuses if the
// claim has moved on since, or a new scale or a new day has changed what accepting its report,
// or canceling its replacement, would earn.
pub data Version { id: Text, step_count: Int, hours_at_stake: Hours? }

// One canceled day in a chain. `hours` is none if it's only reported and the force has no scale.
pub data Link { day: Date, announced_on: Date, notice: Int, reason: Text, hours: Hours? }

pub data Claim {
  key id: Text,
  version: Version,
  officer_id: Text,
  officer: Text,
  status: Status,
  original_day: Date,
  canceled: List<Link>,  // These have been accepted.
  reported: Link?,       // This hasn't.
  returned_because: Text?,
  rejected_because: Text?,
  put_right: Text?,  // This says what the last step put right, released or recorded late, and why.
  replacement: Date?,
  is_owed: Bool,
  hours: Hours,
  days_waited: Int,
  actions: List<Action>,  // These are what the viewer can do now.
}

export query one(user: User, db: State, now: Now, zone: ServerZone, id: Text) -> Claim {
  viewer = access.viewer(user)
  shown(db, viewer, access.debt(db, viewer, id), dates.today(zone, now))
}

// Every screen gets a claim's wait from here.
pub fn shown(db: State, viewer: Viewer, found: Found, today: Date) -> Claim {
  // Nobody is said to have waited for a day that was never accepted.
  claim if found.debt.cancellations.is_empty() { result.days_waited == 0 }

  // An accepted day's wait runs from the first day that was canceled until the day is taken,
  // whatever else has become of its chain, and is never below 0.
  claim if found.debt.cancellations.first() is some(original) {
    end = if found.debt.stage is :taken(day) { day } else { today }
    result.days_waited == max(0, end.day_number() - original.report.day.day_number())
  }

  // The totals and the ranking are made from these.
  claim result.id == found.id and result.officer_id == found.officer_id
  claim result.is_owed == (found.debt.cancellations.size > 0 and found.debt.stage is not :taken(_))
  claim result.hours.units == found.debt.cancellations.sum(link => link.hours.units)
  claim (result.status is :booked) == (found.debt.stage is :booked(day) and day >= today)
  claim if found.debt.stage is :booked(day) | :taken(day) {
    result.replacement == day
  } else {
    result.replacement is none
  }

  Found { id, officer_id, debt } = found
  Claim {
    id,
    version: version_of(db, found, today),
    officer_id,
    officer: account.name_of(db, officer_id),
    status: status_of(debt.stage, today),
    original_day: debt.original_day(),
    canceled: debt.cancellations.map(it => link(it.report, it.hours)),
    reported: debt.open_report().map(it => link(it, steps.hours_for(it, db.scales))),
    returned_because: returned_because(debt),
    rejected_because: if debt.history.last()?.step is some(:reject(why)) { why } else { none },
    put_right: if debt.history.last() is some(entry) { put_right_by(entry.step) } else { none },
    replacement: debt.replacement(),
    is_owed: debt.is_owed(),
    hours: debt.hours(),
    days_waited: debt.days_waited(today),
    actions: Action.all.filter(action => {
      access.refusal(viewer, officer_id, action) is none
        and steps.refusal(debt, action, today) is none
    }),
  }
}

fn link(report: Report, hours: Hours?) -> Link {
  Report { day, announced_on, reason } = report
  Link { day, announced_on, notice: days.notice_days(announced_on, day), reason, hours }
}

// An announcement may have been corrected since, and the officer still has the report to answer
// for.
fn returned_because(debt: Debt) -> Text? {
  if debt.stage is not :returned(_) { return none }
  latest = try debt.history.last_where(it => it.step is :send_back(_))
  if latest.step is :send_back(why) { why } else { none }
}

table put_right_by(step: Step) -> Text? {
  :take_back(day, why)               => "{days.long(day)} was taken back: {why}"
  :correct_announcement(day, _, why) => "The announcement for {days.long(day)} was corrected: {why}"
  :reverse(day, why)                 => "The cancellation of {days.long(day)} was reversed: {why}"
  :record_taken(day, why)            => "{days.long(day)} was recorded as already taken: {why}"
  :release(day, why)                 => "{days.long(day)} was released: {why}"
  else                               => none
}

table status_of(stage: Stage, today: Date) -> Status {
  :reported(_)  | _ => :to_decide
  :returned(_)  | _ => :returned
  :withdrawn(_) | _ => :withdrawn
  :rejected(_)  | _ => :rejected
  :unassigned   | _ => :needs_day
  :booked(day)  | _ => if day < today { :to_confirm } else { :booked }
  :taken(_)     | _ => :taken
  :reversed(_)  | _ => :reversed
}

fn version_of(db: State, found: Found, today: Date) -> Version {
  // A planner who cancels a replacement announces that today.
  at_stake = match found.debt.stage {
    :reported(report) | :returned(report) => steps.hours_for(report, db.scales)
    :booked(day) if day >= today =>
      steps.hours_for(Report { day, announced_on: today, reason: "" }, db.scales)
    else => none
  }

  Version { id: found.id, step_count: found.debt.history.size, hours_at_stake: at_stake }
}

// Takes a step, unless the claim has changed since the person saw it.
pub fn take_seen_step(edit db: State, tx: Tx, zone: ServerZone, seen: Seen<Version>, step: Step) {
  proved require reports_no_future(step, dates.today(zone, tx.now))

  // Whichever step earns hours, they're the ones that the person was shown.
  claim if succeeds {
    earns_only(old db.debts, db.debts, seen.value.id, seen.value.hours_at_stake)
  }

  found = access.debt(db, access.author(tx), seen.value.id)
  seen.check_unchanged(
    version_of(db, found, dates.today(zone, tx.now)),
    message: "This claim has changed since you saw it. Look at it again before you go on.",
  )
  ledger.take_step(edit db, tx, zone, found.id, step)
}
