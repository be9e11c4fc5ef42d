import server/scenarios
import ./calendar
import ./compensation
import ./desk
import ./force { Force, look, owed, report, set_up }
import ./hours
import ./main { play_in }
import ./officers
import ./waits

// A scene starts on Monday 1 March 2027.
pub fn january(day: Int) -> Date { Date.of(2027, 1, day) else panic("January has no such day") }
pub fn february(day: Int) -> Date { Date.of(2027, 2, day) else panic("February has no such day") }
pub fn march(day: Int) -> Date { Date.of(2027, 3, day) else panic("March has no such day") }
pub fn april(day: Int) -> Date { Date.of(2027, 4, day) else panic("April has no such day") }

test "a cancellation is announced by today, and by the day that it cancels" {
  expect checked_report(march(5), march(5), "", today: march(5)).day == march(5)
  expect checked_report(march(9), march(6), "", today: march(5)) fails e
    and e.message.contains("in the future")
  expect checked_report(march(3), march(4), "", today: march(5)) fails e
    and e.message.contains("after the rest day")
}

test "a mistyped year is refused" {
  slip = Date.of(each(27, 2007, 2072, 9999), 3, 5) else never
  expect checked_report(slip, march(1), "", today: march(5)) fails e and e.field == "day"
  expect checked_report(march(5), slip, "", today: march(5)) fails e and e.field == "announced_on"
}

test "today is the force's day, and not UTC's" with scenarios {
  // Ten hours behind, it's still Sunday night.
  play_in("HST10", () => {
    ann = set_up().ann
    expect report(ann, march(6), march(1)) fails e and e.message.contains("in the future")
    _ = report(ann, march(6), february(28))
  })
}

test "every query goes by the force's day" with scenarios {
  // It's 28 February there, so a wait from the 20th is 8 days, where UTC would make it 9.
  play_in("HST10", () => {
    Force { pat, ann, .. } = set_up()
    shown = look(ann, owed(ann, pat, february(20)))
    expect shown.days_waited == 8
    expect ann.send(Server.officers.mine()).totals.longest_wait == 8
    expect pat.send(Server.officers.statement(shown.officer_id)).totals.longest_wait == 8
    expect pat.send(Server.desk.rows()).map(it => it.days_waited) == [8]
    expect pat.send(Server.waits.longest()).map(it => it.days_waited) == [8]
    expect pat.send(Server.calendar.month(none)).today == february(28)
    expect pat.send(Server.hours.payroll(none)).month == february(1).year_month()
    expect ann.send(Server.compensation.current()).today == february(28)
  })
}
