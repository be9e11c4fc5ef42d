// The force's compensation: how many extra hours a cancellation earns for each length of notice.
// The page uses this too, to show what a report would earn as it's typed.
import json { Json }
import time { Date }

pub type Hours = Decimal(2)

// What one cancellation earns.
pub type Award = Hours where 0 <= it <= 100, "Enter from 0 to 100 hours."

pub type NoticeDays = Int where 0 <= it <= 999, "Enter from 0 to 999 days."

// A band runs from its least notice up to the next band's.
pub data Band { least_notice: NoticeDays, hours: Award }

// A scale applies to the cancellations that are announced from `starts_on`, until the next one
// does. The first has no date. An earlier release gave it one, which means nothing.
pub data Scale { starts_on: Date?, bands: List<Band> } where covers_every_notice(bands)

// A scale is saved as it is, and all of it is meant for every officer to read.
pub Band is Json
pub Scale is Json

pub fn covers_every_notice(bands: [Band]) -> Bool {
  bands.size > 0 and bands[0].least_notice == 0 and every i in 0..bands.size {
    every j in 0..i { bands[j].least_notice < bands[i].least_notice }
  }
}

pub fn Scale.hours_for(self, notice: Int) -> Award {
  // Any notice earns the hours of the band that it falls in.
  claim every i, band in @bands {
    if band.least_notice <= notice
        and (i + 1 == @bands.size or notice < @bands[i + 1].least_notice) {
      result == band.hours
    }
  }

  at = @bands.find_last_where(band => band.least_notice <= notice) else 0
  @bands[at].hours
}

pub fn Scale.starts_before(self, day: Date) -> Bool {
  if @starts_on is some(start) { start < day } else { true }
}

pub fn Scale.starts_after(self, day: Date) -> Bool { @starts_on is some(start) and start > day }

pub fn are_in_order(scales: [Scale]) -> Bool {
  every i in 0..scales.size {
    every j in 0..i {
      scales[i].starts_on is some(start) and scales[j].starts_before(start)
    }
  }
}

// Finds the scale for an announcement, among scales that are in order of date. The first also
// covers the time before it, so that officers can claim for days that they lost before the app
// came.
pub fn in_force(scales: [Scale], announced_on: Date) -> Scale? {
  claim (result is none) == scales.is_empty()
  claim every i, scale in scales {
    has_started = i == 0 or (scale.starts_on else announced_on) <= announced_on
    is_replaced = any j in i + 1..scales.size {
      (scales[j].starts_on else announced_on) <= announced_on
    }

    if has_started and not is_replaced { result == scale }
  }

  // Going by the dates alone, no newer scale had started, and this one had unless it's the oldest.
  claim if are_in_order(scales) and result is some(found) {
    scales.has(found) and every other in scales {
      match (found.starts_on, other.starts_on) {
        (some(start), some(others)) =>
          not (start < others <= announced_on) and (start <= announced_on or start <= others)
        (some(start), none) => start <= announced_on
        (none, some(others)) => others > announced_on
        (none, none) => true
      }
    }
  }

  scales.get(scales.find_last_where(scale => not scale.starts_after(announced_on)) else 0)
}

// The scales that aren't yet in force.
pub fn planned(scales: [Scale], today: Date) -> List<Scale> {
  scales[min(1, scales.size)..].filter(it => it.starts_after(today))
}

// What a cancellation earns with this much notice, or none if the force has no scale yet.
pub fn earned(scales: [Scale], announced_on: Date, notice: Int) -> Award? {
  (try in_force(scales, announced_on)).hours_for(notice)
}

// Writes 4.50 as "4.5", and 8.00 as "8".
pub fn figure(hours: Hours) -> Text {
  exact = hours.text()
  exact.strip_suffix(".00") else exact.strip_suffix("0") else exact
}

pub fn with_unit(hours: Hours) -> Text {
  if hours == 1 { "1 hour" } else { "{figure(hours)} hours" }
}
