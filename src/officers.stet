// One officer's claims, and what they add up to.
import time { Date }
import server/backend { Now, ServerZone, User }
import ../share/scale { Hours }
import ./access { Viewer }
import ./claims { Claim }
import ./dates
import ./state { State }

pub data Totals { days_owed: Int, hours: Hours, longest_wait: Int?, next_day_off: Date? }

// The claims are in order of their original days.
pub data Statement { officer: Text, totals: Totals, claims: List<Claim> }

export query mine(user: User, db: State, now: Now, zone: ServerZone) -> Statement {
  statement_of(db, access.viewer(user), user.id, dates.today(zone, now))
}

export query statement(
  user: User,
  db: State,
  now: Now,
  zone: ServerZone,
  officer_id: Text,
) -> Statement {
  statement_of(db, access.viewer(user), officer_id, dates.today(zone, now))
}

fn statement_of(db: State, viewer: Viewer, officer_id: Str, today: Date) -> Statement {
  // The figures are those of the saved debts. Each counts as one day, however often it has moved.
  spec saved = access.debts_of(db, viewer, officer_id)
  claim if succeeds {
    result.totals.days_owed
      == saved.count(it => it.debt.cancellations.size > 0 and it.debt.stage is not :taken(_))
  }

  claim if succeeds {
    result.totals.hours.units
      == saved.sum(it => it.debt.cancellations.sum(link => link.hours.units))
  }

  claim if succeeds {
    is_permutation(result.claims, saved.map(it => claims.shown(db, viewer, it, today)))
  }

  claim if succeeds { result.totals == totals_of(result.claims) }

  officer = access.officer_name(db, viewer, officer_id)
  shown = access.debts_of(db, viewer, officer_id)
    .map(found => claims.shown(db, viewer, found, today))
    .sorted_by(it => it.original_day)
  Statement { officer, totals: totals_of(shown), claims: shown }
}

fn totals_of(shown: [Claim]) -> Totals {
  claim result.days_owed == shown.count(it => it.is_owed)
  claim result.hours.units == shown.sum(it => it.hours.units)

  // No day that's owed has waited longer, and one has waited this long.
  claim every it in shown {
    if it.is_owed {
      result.longest_wait is some(longest) and it.days_waited <= longest
    }
  }

  claim if result.longest_wait is some(longest) {
    shown.any(it => it.is_owed and it.days_waited == longest)
  }

  // No replacement that's still ahead comes sooner, and one is on this day.
  claim every it in shown {
    if it.status is :booked and it.replacement is some(day) {
      result.next_day_off is some(next) and next <= day
    }
  }

  claim if result.next_day_off is some(next) {
    shown.any(it => it.status is :booked and it.replacement == next)
  }

  owed = shown.filter(it => it.is_owed)
  Totals {
    days_owed: owed.size,
    hours: shown.sum(it => it.hours),
    longest_wait: owed.map(it => it.days_waited).max(),
    next_day_off: shown.filter(it => it.status is :booked).filter_map(it => it.replacement).min(),
  }
}
