fn march(day: Int) -> Date { Date.of(2027, 3, day) else never }

fn flat(starts_on: Date, hours: Award) -> Scale {
  Scale { starts_on, bands: [Band { least_notice: 0, hours }] }
}

test "a band includes its first day, and not the next band's" {
  bands: List<Band> = [
    Band { least_notice: 0, hours: 8 },
    Band { least_notice: 5, hours: 4.5 },
    Band { least_notice: 15, hours: 0 },
  ]

  scale = Scale { starts_on: march(1), bands }
  earned = [0, 4, 5, 14, 15, 5_000].map(notice => figure(scale.hours_for(notice)))
  expect earned == ["8", "8", "4.5", "4.5", "0", "0"]
}

test "a scale applies from its first day, and the first covers all earlier days" {
  scales = [flat(march(10), 1), flat(march(20), 2)]
  earned = [1, 10, 19, 20, 31].map(day => in_force(scales, march(day))?.hours_for(3) else 0)
  expect earned.map(hours => figure(hours)) == ["1", "1", "1", "2", "2"]
  expect in_force([], march(1)) is none
}

test "hours are written without trailing zeros" {
  amounts: [Hours] = [0, 0.25, 1, 10, 10.5, 100]
  expect amounts.map(with_unit)
    == ["0 hours", "0.25 hours", "1 hour", "10 hours", "10.5 hours", "100 hours"]
}
