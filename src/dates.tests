// A scene starts on Monday 1 March 2027.
pub fn march(day: Int) -> Date { Date.of(2027, 3, day) else panic("March has no such day") }
pub fn february(day: Int) -> Date { Date.of(2027, 2, day) else panic("February has no such day") }

test "a cancellation is announced by today, and by the day that it cancels" {
  expect checked_report(march(5), march(5), "", today: march(5)).day == march(5)
  expect checked_report(march(9), march(6), "", today: march(5)) fails e
    and e.message.contains("in the future")
  expect checked_report(march(3), march(4), "", today: march(5)) fails e
    and e.message.contains("after the rest day")
}

test "a mistyped year is refused" {
  slip = Date.of(each(27, 2007, 2072, 9999), 3, 5) else never
  expect checked_report(slip, march(1), "", today: march(5)) fails e and e.field == "day"
  expect checked_report(march(5), slip, "", today: march(5)) fails e and e.field == "announced_on"
}
