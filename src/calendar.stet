// Who has a replacement day when.
import time { Date, YearMonth }
import server/backend { Now, ServerZone, Staff }
import ./access
import ./account
import ./dates
import ./state { State }

pub data DayOff { key id: Text, officer: Text, day: Date, is_taken: Bool }
pub data Month { today: Date, month: YearMonth, days_off: List<DayOff> }

// With no month, this gives the current one.
export query month(
  staff: Staff,
  db: State,
  now: Now,
  zone: ServerZone,
  wanted: YearMonth?,
) -> Month {
  today = dates.today(zone, now)
  month = wanted else today.year_month()
  days_off = access.debts_replaced_in(db, access.planner(staff), month).filter_map(found => DayOff {
    id: found.id,
    officer: account.name_of(db, found.officer_id),
    day: try found.debt.replacement(),
    is_taken: found.debt.stage is :taken(_),
  })

  Month { today, month, days_off: days_off.sorted_by(it => it.officer[..]) }
}
