// The officers who have waited longest since their original day.
import fields
import time { Date }
import server/backend { Now, ServerZone, Staff }
import ./access
import ./claims { Claim }
import ./dates
import ./state { State }

// One officer's wait is that of the oldest day that they're still owed. Equal waits share a place.
pub data Wait {
  key officer_id: Text,
  place: Int,
  officer: Text,
  since: Date,
  days_waited: Int,
  replacement: Date?,  // This is for their oldest day.
  days_owed: Int,
  days_unbooked: Int,
}

pub Wait is fields.Fields

export query longest(staff: Staff, db: State, now: Now, zone: ServerZone) -> List<Wait> {
  (viewer, today) = (access.planner(staff), dates.today(zone, now))
  ranked(access.unsettled_debts(db, viewer).map(found => claims.shown(db, viewer, found, today)))
}

// The claims have to be in order of their original days, so that each officer's first is their
// oldest.
fn ranked(oldest_first: [Claim]) -> List<Wait> {
  var by_officer = Map<Text, Wait>()
  for shown in oldest_first {
    if not shown.is_owed { continue }
    edit wait = by_officer.get_or_insert(shown.officer_id, first_wait(shown))
    wait.days_owed += 1
    if shown.replacement is none { wait.days_unbooked += 1 }
  }

  var waits = by_officer.values()
  for i in 0..waits.size {
    is_tied = i > 0 and waits[i - 1].days_waited == waits[i].days_waited
    waits[i].place = if is_tied { waits[i - 1].place } else { i + 1 }
  }

  waits
}

fn first_wait(oldest: Claim) -> Wait {
  Wait {
    officer_id: oldest.officer_id,
    place: 0,
    officer: oldest.officer,
    since: oldest.original_day,
    days_waited: oldest.days_waited,
    replacement: oldest.replacement,
    days_owed: 0,
    days_unbooked: 0,
  }
}
