// The extra hours that were earned in a month, for payroll. Each line belongs to the month in which
// it was made, so a month that has ended never changes.
import fields
import time { Date, YearMonth }
import server/backend { Now, ServerZone, Staff }
import server/members { Members }
import ../share/days
import ../share/line_kind { LineKind }
import ../share/scale { Hours }
import ./access { Found, Viewer }
import ./account
import ./dates
import ./state { database, State }

// Two officers can share a name, but never an email address.
pub data Line {
  claim_id: Text,
  officer_id: Text,
  officer: Text,
  email: Text,
  original_day: Date,
  day: Date,
  announced_on: Date,
  notice: Int,
  accepted_on: Date,
  hours: Hours,
  kind: LineKind,
  reason: Text,
}

pub Line is fields.Fields

pub data Earner {
  key officer_id: Text,
  officer: Text,
  email: Text,
  cancellations: Int,
  hours: Hours,
}

pub Earner is fields.Fields

pub data Payroll { month: YearMonth, earners: List<Earner>, lines: List<Line> }

// With no month, this gives the current one.
export query payroll(staff: Staff, now: Now, zone: ServerZone, wanted: YearMonth?) -> Payroll {
  month = wanted else dates.today(zone, now).year_month()

  // The accounts are read second, so that they include every officer who has a claim.
  db = database.state()
  payroll_for(db, database.members(), access.planner(staff), month)
}

fn payroll_for(db: State, accounts: Members, viewer: Viewer, month: YearMonth) -> Payroll {
  // Each saved line comes once, in the month that it was made and in no other.
  spec saved = access.debts_paid_in(db, viewer, month)
  claim result.month == month
  claim is_permutation(result.lines, saved.flat_map(found => lines_in(db, accounts, found, month)))
  claim add_up(result.earners, result.lines)

  var lines =
    access.debts_paid_in(db, viewer, month).flat_map(found => lines_in(db, accounts, found, month))
  earners = earners_of(lines)
  lines.sort_by(line => (line.officer[..], line.email[..], line.day, line.accepted_on))
  Payroll { month, earners, lines }
}

fn lines_in(db: State, accounts: Members, found: Found, month: YearMonth) -> List<Line> {
  spec saved = found.debt.pay_lines.filter(
    it => it.made_on.year == month.year and it.made_on.month == month.month
  )
  claim result.size == saved.size
  claim every i, line in result {
    line.officer_id == found.officer_id
      and line.kind == saved[i].kind
      and line.hours == saved[i].hours
      and line.accepted_on == saved[i].made_on
      and line.day == saved[i].day
      and line.announced_on == saved[i].announced_on
      and line.notice == line.day.day_number() - line.announced_on.day_number()
      and line.reason == saved[i].reason
  }

  Found { id, officer_id, debt } = found
  (officer, original_day) = (account.name_of(db, officer_id), debt.original_day())
  email = accounts.get(officer_id)?.name else panic("an account that has a claim is never removed")
  debt.pay_lines.filter(it => it.made_on.year_month() == month).map(it => Line {
    claim_id: id,
    officer_id,
    officer,
    email,
    original_day,
    day: it.day,
    announced_on: it.announced_on,
    notice: days.notice_days(it.announced_on, it.day),
    accepted_on: it.made_on,
    hours: it.hours,
    kind: it.kind,
    reason: it.reason,
  })
}

// Whether each officer who has a line has one row, which adds up just their lines.
spec fn add_up(earners: [Earner], lines: [Line]) -> Bool {
  lines.all(line => earners.any(it => it.officer_id == line.officer_id))
    and every i, earner in earners {
      earner.cancellations
          == lines.count(it => it.officer_id == earner.officer_id and it.kind is :cancellation)
        and earner.hours.units
          == lines.sum(it => if it.officer_id == earner.officer_id { it.hours.units } else { 0 })
        and every j in 0..i { earners[j].officer_id != earner.officer_id }
    }
}

fn earners_of(lines: [Line]) -> List<Earner> {
  claim add_up(result, lines)

  var earners = Map<Text, Earner>()
  for at, line in lines {
    invariant every id, earner in earners { earner.officer_id == id }
    invariant lines[..at].all(it => earners.has(it.officer_id))
    invariant every id: Text {
      (earners.get(id)?.cancellations else 0)
          == lines[..at].count(it => it.officer_id == id and it.kind is :cancellation)
        and (earners.get(id)?.hours.units else 0)
          == lines[..at].sum(it => if it.officer_id == id { it.hours.units } else { 0 })
    }

    Line { officer_id, officer, email, hours, .. } = line
    edit earner = earners.get_or_insert(officer_id, Earner {
      officer_id,
      officer,
      email,
      cancellations: 0,
      hours: 0,
    })

    if line.kind is :cancellation { earner.cancellations += 1 }
    earner.hours += hours
  }

  earners.values()
}
