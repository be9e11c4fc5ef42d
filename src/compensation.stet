// Reading and setting the force's compensation. Everyone may read it.
import calls { Edit }
import time { Date }
import server/backend { Now, ServerZone, Tx, User }
import ../share/scale { Award, Band, NoticeDays, Scale }
import ./access
import ./dates
import ./state { State }

// The scales are in order of date.
pub data Compensation { today: Date, scales: List<Scale> }

export query current(_user: User, db: State, now: Now, zone: ServerZone) -> Compensation {
  Compensation { today: dates.today(zone, now), scales: db.scales }
}

// A scale as the admin's form has it, with its bands in any order.
pub data Proposal { starts_on: Date, rows: List<Row> }
pub data Row { key id: Int, least_notice: NoticeDays, hours: Award }

const most_bands = 12

// The first form starts from these. They earn nobody anything until an admin has published them.
const suggested_bands: List<Band> = [
  Band { least_notice: 0, hours: 8 },
  Band { least_notice: 5, hours: 4 },
  Band { least_notice: 15, hours: 0 },
]

// What the admin's form starts from.
export query proposal(user: User, db: State, now: Now, zone: ServerZone) -> Proposal {
  // An admin who changes one band isn't given any others than those that the force pays today.
  spec today = dates.today(zone, now)
  claim if succeeds { result.starts_on == today }
  claim if succeeds and scale.in_force(db.scales, today) is some(in_force) {
    result.rows.size == in_force.bands.size and every i, band in in_force.bands {
      result.rows[i].least_notice == band.least_notice and result.rows[i].hours == band.hours
    }
  }

  access.check_sets_compensation(user.role)
  latest_as_proposal(db, dates.today(zone, now))
}

fn latest_as_proposal(db: State, today: Date) -> Proposal {
  latest = db.scales.last() else Scale { starts_on: today, bands: suggested_bands }
  Proposal {
    starts_on: if latest.starts_on > today { latest.starts_on } else { today },
    rows: latest.bands.map(band => Row {
      id: band.least_notice,
      least_notice: band.least_notice,
      hours: band.hours,
    }),
  }
}

// The new scale takes the place of any that starts on or after its date, which is how a mistake in
// one is put right. Hours that have already been earned stay as they are.
export mutation publish(
  edit db: State,
  edit tx: Tx,
  zone: ServerZone,
  change: Edit<Proposal>,
) -> Proposal {
  // Whatever is published, each planned change still comes on its day.
  claim every i, planned in old db.scales {
    if succeeds and i > 0 and planned.starts_on > dates.today(zone, tx.now) {
      db.scales.any(it => it.starts_on == planned.starts_on)
    }
  }

  access.check_sets_compensation(tx.role)
  today = dates.today(zone, tx.now)
  Proposal { starts_on, rows } = change.over(latest_as_proposal(db, today))
  dates.check_is_plausible(starts_on, today, "starts_on")
  replace_from(edit db.scales, Scale { starts_on, bands: checked_bands(rows) })
  latest_as_proposal(db, today)
}

fn replace_from(edit scales: List<Scale>, latest: Scale) {
  claim scales == (old scales).filter(it => it.starts_on < latest.starts_on) + [latest]
  claim if scale.are_in_order(old scales) { scale.are_in_order(scales) }

  scales.retain(earlier => earlier.starts_on < latest.starts_on)
  scales.push(latest)
}

fn checked_bands(rows: [Row]) -> List<Band> {
  if rows.size > most_bands {
    fail calls.invalid("A scale can have up to {most_bands} bands.")
  }

  bands = rows
    .sorted_by(row => row.least_notice)
    .map(row => Band { least_notice: row.least_notice, hours: row.hours })
  if bands.first()?.least_notice != 0 {
    fail calls.invalid("One band has to start at 0 days, so that every notice is covered.")
  }

  if not scale.covers_every_notice(bands) {
    fail calls.invalid("Two bands start at the same number of days.")
  }

  bands
}
