// The extra hours that were earned in a month, for payroll. Hours belong to the month in which they
// were accepted, so a month that has ended never changes.
import fields
import time { Date, YearMonth }
import server/backend { Now, ServerZone, Staff }
import ../share/days
import ../share/scale { Hours }
import ./access { Found }
import ./account
import ./dates
import ./debt { Cancellation, Report }
import ./state { State }

// Each line is one cancellation.
pub data Line {
  officer: Text,
  original_day: Date,
  day: Date,
  announced_on: Date,
  notice: Int,
  accepted_on: Date,
  hours: Hours,
}

pub data Earner { key officer_id: Text, officer: Text, cancellations: Int, hours: Hours }
pub Earner is fields.Fields

pub data Payroll { month: YearMonth, earners: List<Earner>, lines: List<Line> }

// With no month, this gives the current one.
export query payroll(
  staff: Staff,
  db: State,
  now: Now,
  zone: ServerZone,
  wanted: YearMonth?,
) -> Payroll {
  month = wanted else dates.today(zone, now).year_month()
  var earners = Map<Text, Earner>(), lines = List<Line>()
  for found in access.debts_accepted_in(db, access.planner(staff), month) {
    Found { officer_id, debt, .. } = found
    officer = account.name_of(db, officer_id)
    for canceled in debt.cancellations.filter(it => it.accepted_on.year_month() == month) {
      edit earner = earners.get_or_insert(officer_id, Earner {
        officer_id,
        officer,
        cancellations: 0,
        hours: 0,
      })

      earner.cancellations += 1
      earner.hours += canceled.hours
      lines.push(line_for(officer, debt.original_day(), canceled))
    }
  }

  lines.sort_by(line => (line.officer[..], line.day))
  Payroll { month, earners: earners.values(), lines }
}

fn line_for(officer: Str, original_day: Date, canceled: Cancellation) -> Line {
  Cancellation { report: Report { day, announced_on, .. }, hours, accepted_on } = canceled
  notice = days.notice_days(announced_on, day)
  Line { officer, original_day, day, announced_on, notice, accepted_on, hours }
}
