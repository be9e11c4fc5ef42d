// The planners' screens find their claims through indexes, and an officer's statement is proved to
// have all of theirs. So this plays random weeks, and works each screen out from the statements.
import random
import time { Date, YearMonth }
import server/scenarios { move_clock }
import ./calendar
import ./claims { Claim }
import ./dates { april, february, march }
import ./desk
import ./force { Force, look, report, set_up }
import ./hours
import ./main { play }
import ./officers
import ./waits
import ./wandering { act }

with scenarios

type Seed = Int where 0 <= it < 64

// A change to a claim's hours, with the month in which the test saw it made.
data Earned { officer: Text, day: Date, units: Int, month: YearMonth }

fn every_claim(force: Force) -> List<Claim> {
  [force.ann, force.bo, force.quinn].flat_map(it => it.send(Server.officers.mine()).claims)
}

fn expect_desk(force: Force, all: [Claim]) {
  rows = force.pat.send(Server.desk.rows())
  open = all.filter(it => it.status is not :taken | :withdrawn | :rejected | :reversed)
  expect rows.map(it => it.id).sorted() == open.map(it => it.id).sorted()
  expect rows.map(it => it.original_day) == open.map(it => it.original_day).sorted()

  to_plan = all.filter(it => it.status is :to_decide | :needs_day)
  expect force.pat.send(Server.desk.to_do()) == to_plan.size
  expect force.quinn.send(Server.desk.to_do()) == to_plan.count(it => it.officer != "Quinn")
  expect force.ann.send(Server.desk.to_do()) == 0
}

fn expect_ranking(force: Force, all: [Claim]) {
  owed = all.filter(it => it.is_owed)
  ranking = force.pat.send(Server.waits.longest())
  expect ranking.size == Set.of(owed.map(it => it.officer)).size
  for wait in ranking {
    theirs = owed.filter(it => it.officer == wait.officer)
    oldest = theirs.min_by(it => it.original_day) else panic("they aren't owed a day")
    expect (wait.since, wait.days_waited) == (oldest.original_day, oldest.days_waited)
    expect (wait.replacement, wait.days_owed) == (oldest.replacement, theirs.size)
  }
}

fn expect_month(force: Force, all: [Claim], earned: [Earned], month: YearMonth) {
  off = force.pat.send(Server.calendar.month(month)).days_off
  expect off.map(it => (it.id, it.day, it.is_taken)).sorted()
    == all
      .filter_map(it => (it.id, try it.replacement, it.status is :taken))
      .filter(it => it.1.year_month() == month)
      .sorted()

  lines = force.pat.send(Server.hours.payroll(month)).lines
  expect lines.map(it => (it.officer, it.day, it.hours.units))
    == earned
      .filter(it => it.month == month)
      .map(it => (it.officer, it.day, it.units))
      .sorted_by(it => (it.0[..], it.1))
}

test "the desk, ranking, calendar and payroll agree with the statements" (seed: Seed) {
  set_time_limit(3m)
  play(() => {
    // The weeks run from 20 March into April.
    move_clock(24h * 19)
    var rng = random.new(seed), earned = List<Earned>(), used = List<Date>()
    force = set_up()
    officers = [force.ann, force.bo, force.quinn]
    ids = [0, 1, 2, 3, 4].map(
      i => report(officers[i % 3], february(5 + 4 * rng.below(3) + i / 3), february(1))
    )
    for today in march(20).through(april(12)) {
      for _ in 0..3 {
        at = rng.below(ids.size)
        (id, officer) = (ids[at], officers[at % 3])
        shown = look(officer, id)

        // Withdrawing, rejecting or reversing ends a new claim, so it's left until the chains have
        // grown.
        offered = (shown.actions + look(force.admin, id).actions).filter(
          it => it is not :withdraw | :reject | :reverse or today.month == 4
        )
        if offered.is_empty() { continue }
        free_day = today.through(Date.of(2027, 6, 30) else never)
            .first_where(it => not used.has(it))
          else never
        action = offered[rng.below(offered.size)]
        act(Force { ..force, ann: officer }, shown, action, today, free_day)
        after = look(officer, id)
        if after.replacement is some(day) { used.push(day) }
        touched = match action {
          :accept | :cancel => after.canceled.last()
          :correct_announcement => shown.canceled.first()
          :reverse => shown.canceled.last()
          else => none
        }

        if touched is some(link) {
          units = after.hours.units - shown.hours.units
          earned.push(Earned {
            officer: shown.officer,
            day: link.day,
            units,
            month: today.year_month(),
          })
        }
      }

      all = every_claim(force)
      expect_desk(force, all)
      expect_ranking(force, all)
      for month in 3..=4 {
        expect_month(force, all, earned, YearMonth { year: 2027, month })
      }

      move_clock(24h)
    }
  })
}
