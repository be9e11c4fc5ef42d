// Counting and naming days, in the same way on the server and on the page.
import time { Date, YearMonth }
import zone

// How much warning a cancellation gave, in calendar days. One that's announced on the day gives 0.
pub fn notice_days(announced_on: Date, day: Date) -> Int { time.days_between(announced_on, day) }

// The month is a word, so that nobody can read 3/4 the wrong way round.
pub fn long(day: Date) -> Text { zone.format("%a %-d %b %Y", day.start_of_day()) }

pub fn short(day: Date) -> Text { zone.format("%a %-d %b", day.start_of_day()) }
pub fn weekday(day: Date) -> Text { zone.format("%a", day.start_of_day()) }
pub fn short_month(day: Date) -> Text { zone.format("%b %Y", day.start_of_day()) }
pub fn month(shown: YearMonth) -> Text { zone.format("%B %Y", shown.first_day().start_of_day()) }

pub fn count(number: Int) -> Text { number.with_noun("day", "days") }

pub fn notice(length: Int) -> Text {
  if length == 1 { "1 day's notice" } else { "{length} days' notice" }
}

test "notice is counted across the end of a month and a leap day" {
  (announced_on, day) = (Date.of(2028, 2, 27) else never, Date.of(2028, 3, 2) else never)
  expect notice_days(announced_on, day) == 4
  expect notice_days(day, day) == 0
  expect long(day) == "Thu 2 Mar 2028"
}
