// Which day it is for the force, and which dates make sense on that day.
import calls
import time { Date }
import server/backend { ServerZone }
import ./debt { Note, Report }

const most_days_back = 3_653
const most_days_ahead = 731

// Everyone goes by the server's calendar, wherever their phone thinks it is.
pub fn today(zone: ServerZone, now: Moment) -> Date { zone.to_local(now).date }

pub fn check_is_plausible(day: Date, today: Date, field: Str) {
  // Ten years back and two ahead, however the leap days fall.
  claim succeeds == (-3_653 <= day.day_number() - today.day_number() <= 731)

  distance = time.days_between(today, day)
  if distance < -most_days_back {
    fail calls.invalid("That's over ten years ago. Check the year.", field: field)
  }

  if distance > most_days_ahead {
    fail calls.invalid("That's over two years away. Check the year.", field: field)
  }
}

pub fn checked_report(day: Date, announced_on: Date, reason: Note, today: Date) -> Report {
  check_is_plausible(day, today, "day")
  check_is_plausible(announced_on, today, "announced_on")
  if announced_on > today {
    fail calls.invalid("That's in the future. Give the day you were told.", field: "announced_on")
  }

  if announced_on > day {
    fail calls.invalid("It can't have been announced after the rest day.", field: "announced_on")
  }

  Report { day, announced_on, reason }
}
