// One officer's claims, and what they add up to.
import time { Date }
import server/backend { Now, ServerZone, User }
import ../share/scale { Hours }
import ./access { Viewer }
import ./claims { Claim }
import ./dates
import ./state { State }

pub data Totals { days_owed: Int, hours: Hours, longest_wait: Int?, next_day_off: Date? }

// The claims are in order of their original days.
pub data Statement { officer: Text, totals: Totals, claims: List<Claim> }

export query mine(user: User, db: State, now: Now, zone: ServerZone) -> Statement {
  statement_of(db, access.viewer(user), user.id, dates.today(zone, now))
}

export query statement(
  user: User,
  db: State,
  now: Now,
  zone: ServerZone,
  officer_id: Text,
) -> Statement {
  statement_of(db, access.viewer(user), officer_id, dates.today(zone, now))
}

fn statement_of(db: State, viewer: Viewer, officer_id: Str, today: Date) -> Statement {
  officer = access.officer_name(db, viewer, officer_id)
  shown = access.debts_of(db, viewer, officer_id)
    .map(found => claims.shown(db, viewer, found, today))
    .sorted_by(it => it.original_day)
  Statement { officer, totals: totals_of(shown), claims: shown }
}

fn totals_of(shown: [Claim]) -> Totals {
  owed = shown.filter(it => it.is_owed)
  Totals {
    days_owed: owed.size,
    hours: shown.sum(it => it.hours),
    longest_wait: owed.map(it => it.days_waited).max(),
    next_day_off: shown.filter(it => it.status is :booked).filter_map(it => it.replacement).min(),
  }
}
