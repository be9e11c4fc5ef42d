// Reading and setting the force's compensation. Everyone may read it.
import calls { Edit, Seen }
import time { Date }
import server/backend { Now, ServerZone, Tx, User }
import ../share/scale { Award, Band, NoticeDays, Scale }
import ./access
import ./dates
import ./state { State }

// The scales are in order of date.
pub data Compensation { today: Date, scales: List<Scale> }

export query current(_user: User, db: State, now: Now, zone: ServerZone) -> Compensation {
  Compensation { today: dates.today(zone, now), scales: db.scales }
}

// A scale as the admin's form has it, with its bands in any order. No field shows `in_force`, which
// makes the form warn of another admin's scale, even one with the same bands.
pub data Proposal { covers: Coverage, rows: List<Row>, in_force: Scale? }
pub data Row { key id: Int, least_notice: NoticeDays, hours: Award }
pub type Coverage = announced_from(Date) | all_so_far

const most_bands = 12

// The first form starts from these. They earn nobody anything until an admin has published them.
const suggested_bands: List<Band> = [
  Band { least_notice: 0, hours: 8 },
  Band { least_notice: 5, hours: 4 },
  Band { least_notice: 15, hours: 0 },
]

// What the admin's form starts from.
export query proposal(user: User, db: State, now: Now, zone: ServerZone) -> Proposal {
  // An admin who changes one band isn't given any others than those that the force pays today.
  spec today = dates.today(zone, now)
  claim if succeeds { result.covers == :announced_from(today) }
  claim if succeeds and scale.in_force(db.scales, today) is some(in_force) {
    result.rows.size == in_force.bands.size and every i, band in in_force.bands {
      result.rows[i].least_notice == band.least_notice and result.rows[i].hours == band.hours
    }
  }

  access.check_sets_compensation(access.viewer(user))
  in_force_as_proposal(db, dates.today(zone, now))
}

fn in_force_as_proposal(db: State, today: Date) -> Proposal {
  in_force = scale.in_force(db.scales, today)
  Proposal {
    covers: :announced_from(today),
    in_force,
    rows: (in_force?.bands else suggested_bands).map(band => Row {
      id: band.least_notice,
      least_notice: band.least_notice,
      hours: band.hours,
    }),
  }
}

// The form edits the scale in force, and only lists the planned ones, so `seen` has those. Hours
// that have already been earned stay as they are.
// allow(mass-assignment): The scales that are sent are only compared.
export mutation publish(
  edit db: State,
  edit tx: Tx,
  zone: ServerZone,
  seen: Seen<List<Scale>>,
  change: Edit<Proposal>,
) -> Proposal {
  // Whatever is published, each planned change still comes on its day.
  claim every i, planned in old db.scales {
    if succeeds
        and i > 0
        and planned.starts_on is some(start)
        and start > dates.today(zone, tx.now) {
      db.scales.any(it => it.starts_on == start)
    }
  }

  access.check_sets_compensation(access.author(tx))
  today = dates.today(zone, tx.now)
  Proposal { covers, rows, .. } = change.over(in_force_as_proposal(db, today))
  seen.check_unchanged(
    scale.planned(db.scales, today),
    message: "The planned scales have changed since you saw them. Look again before you go on.",
  )
  db.scales = match covers {
    :announced_from(day) => {
      dates.check_is_plausible(day, today, "covers.announced_from")
      with_scale_from(db.scales, day, checked_bands(rows), today)
    }
    :all_so_far => with_first_scale(db.scales, checked_bands(rows), today)
  }

  in_force_as_proposal(db, today)
}

// The new scale takes the place of any that starts on its date, or between then and today, which is
// how a mistake in one is put right. The first has no date, so it always stays.
fn with_scale_from(scales: [Scale], day: Date, bands: List<Band>, today: Date) -> List<Scale> {
  proved require scale.covers_every_notice(bands)
  claim if scale.are_in_order(scales) { scale.are_in_order(result) }

  // An announcement from before its date earns what it would have, however short its notice.
  claim every earlier: Date {
    if scale.are_in_order(scales) and scales.size > 0 and earlier < day {
      scale.in_force(result, earlier)?.bands == scale.in_force(scales, earlier)?.bands
    }
  }

  // A planned scale stays as it is, unless it's for the same date.
  claim every i, planned in scales {
    if i > 0 and planned.starts_on is some(start) and start > today and start != day {
      result.has(planned)
    }
  }

  // The new bands apply from its date, up to today if that's later.
  claim every covered: Date {
    if scale.are_in_order(scales) and day <= covered <= max(day, today) {
      scale.in_force(result, covered)?.bands == bands
    }
  }

  first = scales.first() else return [Scale { starts_on: none, bands }]
  last_kept = scales.find_last_where(it => it.starts_before(day)) else 0
  next = [Scale { ..first, starts_on: none }]
    + scales[1..last_kept + 1]
    + [Scale { starts_on: day, bands }]
    + scale.planned(scales, max(day, today))

  // An earlier announcement finds its scale at the same position in both lists.
  prove every earlier: Date {
    if scale.are_in_order(scales) and earlier < day {
      at = scales.find_last_where(it => not it.starts_after(earlier)) else 0
      at <= last_kept and scale.in_force(next, earlier) == next[at]
    }
  }

  next
}

// This is how a mistake in the first scale is put right.
fn with_first_scale(scales: [Scale], bands: List<Band>, today: Date) -> List<Scale> {
  proved require scale.covers_every_notice(bands)
  claim if scale.are_in_order(scales) { scale.are_in_order(result) }
  claim every covered: Date {
    if covered <= today { scale.in_force(result, covered)?.bands == bands }
  }

  claim every i, planned in scales {
    if i > 0 and planned.starts_on is some(start) and start > today { result.has(planned) }
  }

  [Scale { starts_on: none, bands }] + scale.planned(scales, today)
}

fn checked_bands(rows: [Row]) -> List<Band> {
  if rows.size > most_bands {
    fail calls.invalid("A scale can have up to {most_bands} bands.")
  }

  bands = rows
    .sorted_by(row => row.least_notice)
    .map(row => Band { least_notice: row.least_notice, hours: row.hours })
  if bands.first()?.least_notice != 0 {
    fail calls.invalid("One band has to start at 0 days, so that every notice is covered.")
  }

  if not scale.covers_every_notice(bands) {
    fail calls.invalid("Two bands start at the same number of days.")
  }

  bands
}
