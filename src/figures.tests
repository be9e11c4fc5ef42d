// Figures that scenes read back from the server, in short forms that are easy to compare.
import time { Date }
import server/scenarios { TestClient }
import ../share/scale
import ./calendar
import ./hours
import ./officers

// An officer's days owed, and their hours.
pub fn totals(officer: TestClient) -> (Int, Text) {
  figures = officer.send(Server.officers.mine()).totals
  (figures.days_owed, scale.figure(figures.hours))
}

// These three are about the month that has `within` in it.
pub fn days_off(planner: TestClient, within: Date) -> List<Date> {
  planner.send(Server.calendar.month(within.year_month())).days_off.map(it => it.day)
}

pub fn paid(planner: TestClient, within: Date) -> List<Text> {
  planner.send(Server.hours.payroll(within.year_month())).lines
    .map(it => "{it.officer} {scale.figure(it.hours)}")
}

pub fn earners(planner: TestClient, within: Date) -> List<Text> {
  planner.send(Server.hours.payroll(within.year_month())).earners
    .map(it => "{it.officer} {scale.figure(it.hours)} for {it.cancellations}")
}
