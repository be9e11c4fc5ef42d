// The planners' work: every claim that isn't settled.
import fields
import time { Date }
import server/backend { Now, ServerZone, Staff, User }
import ../share/scale { Hours }
import ../share/status { Status }
import ./access
import ./claims { Claim }
import ./dates
import ./state { State }

// `day` is the one in question: the day that's been reported, or else the replacement.
pub data DeskRow {
  key id: Text,
  officer: Text,
  is_own: Bool,
  status: Status,
  original_day: Date,
  day: Date?,
  notice: Int?,
  hours_at_stake: Hours?,
  times_canceled: Int,
  days_waited: Int,
}

pub DeskRow is fields.Fields

// The oldest original day comes first.
export query rows(staff: Staff, db: State, now: Now, zone: ServerZone) -> List<DeskRow> {
  (viewer, today) = (access.planner(staff), dates.today(zone, now))
  access.unsettled_debts(db, viewer).map(found => {
    row_of(claims.shown(db, viewer, found, today), is_own: found.officer_id == viewer.id)
  })
}

fn row_of(shown: Claim, is_own: Bool) -> DeskRow {
  DeskRow {
    id: shown.id,
    officer: shown.officer,
    is_own,
    status: shown.status,
    original_day: shown.original_day,
    day: shown.reported?.day else shown.replacement,
    notice: shown.reported?.notice,
    hours_at_stake: shown.reported?.hours,
    times_canceled: shown.canceled.size,
    days_waited: shown.days_waited,
  }
}

// How many claims this planner could decide or assign now. It's 0 for an officer.
export query to_do(user: User, db: State) -> Int { access.count_to_plan(db, access.viewer(user)) }
