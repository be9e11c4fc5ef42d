// The officers who have waited longest since their original day.
import fields
import time { Date }
import server/backend { Now, ServerZone, Staff }
import ./access
import ./claims { Claim }
import ./dates
import ./state { State }

// One officer's wait is that of the oldest day that they're still owed. Equal waits share a place.
pub data Wait {
  key officer_id: Text,
  place: Int,
  officer: Text,
  since: Date,
  days_waited: Int,
  replacement: Date?,  // This is for their oldest day.
  days_owed: Int,
  days_unbooked: Int,
}

pub Wait is fields.Fields

export query longest(staff: Staff, db: State, now: Now, zone: ServerZone) -> List<Wait> {
  (viewer, today) = (access.planner(staff), dates.today(zone, now))
  ranked(access.unsettled_debts(db, viewer).map(found => claims.shown(db, viewer, found, today)))
}

fn ranked(open: [Claim]) -> List<Wait> {
  claim are_waits_of(result, open)
  claim every i in 1..result.size { result[i - 1].days_waited >= result[i].days_waited }

  // An officer's place is one more than the number who have waited longer.
  claim every wait in result {
    wait.place == 1 + result.count(other => other.days_waited > wait.days_waited)
  }

  var waits = waits_of(open)
  waits.sort_by(wait => -wait.days_waited)
  give_places(edit waits)
  waits
}

// Whether each officer who is owed a day has one row, which shows their longest wait and counts
// their days.
spec fn are_waits_of(waits: [Wait], open: [Claim]) -> Bool {
  every shown in open {
    if shown.is_owed {
      waits.any(
        wait => wait.officer_id == shown.officer_id and wait.days_waited >= shown.days_waited
      )
    }
  }
    and every i, wait in waits {
      is_wait_from(wait, open) and every j in 0..i { waits[j].officer_id != wait.officer_id }
    }
}

spec fn is_wait_from(wait: Wait, open: [Claim]) -> Bool {
  wait.days_owed == open.count(it => it.is_owed and it.officer_id == wait.officer_id)
    and wait.days_unbooked == open.count(
      it => it.is_owed and it.officer_id == wait.officer_id and it.replacement is none
    )
    and open.any(
      it => it.is_owed
        and it.officer_id == wait.officer_id
        and it.days_waited == wait.days_waited
        and it.original_day == wait.since
        and it.replacement == wait.replacement
    )
}

fn waits_of(open: [Claim]) -> List<Wait> {
  claim are_waits_of(result, open)

  var by_officer = Map<Text, Wait>()
  for at, shown in open {
    invariant every id, wait in by_officer {
      wait.officer_id == id and is_wait_from(wait, open[..at])
    }

    invariant every done in open[..at] {
      if done.is_owed {
        by_officer.get(done.officer_id) is some(wait) and wait.days_waited >= done.days_waited
      }
    }

    if not shown.is_owed { continue }
    edit wait = by_officer.get_or_insert(shown.officer_id, first_wait(shown))
    if shown.days_waited > wait.days_waited {
      (wait.since, wait.days_waited, wait.replacement) =
        (shown.original_day, shown.days_waited, shown.replacement)
    }

    wait.days_owed += 1
    if shown.replacement is none { wait.days_unbooked += 1 }
  }

  by_officer.values()
}

fn give_places(edit waits: List<Wait>) {
  proved require every i in 0..waits.size {
    every j in 0..i { waits[j].days_waited >= waits[i].days_waited }
  }

  claim waits.size == old waits.size
  claim every i, wait in waits {
    identical(wait, Wait { ..(old waits)[i], place: wait.place })
  }

  claim every wait in waits {
    wait.place == 1 + waits.count(other => other.days_waited > wait.days_waited)
  }

  for i in 0..waits.size {
    is_tied = i > 0 and waits[i - 1].days_waited == waits[i].days_waited
    waits[i].place = if is_tied { waits[i - 1].place } else { i + 1 }
  }
}

fn first_wait(oldest: Claim) -> Wait {
  Wait {
    officer_id: oldest.officer_id,
    place: 0,
    officer: oldest.officer,
    since: oldest.original_day,
    days_waited: oldest.days_waited,
    replacement: oldest.replacement,
    days_owed: 0,
    days_unbooked: 0,
  }
}
