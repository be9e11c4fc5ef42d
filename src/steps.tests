import ../share/scale { Band }
import ./compensation { usual_bands }
import ./dates { march }

// The scale that `set_up` publishes, for the tests that have no server.
pub fn usual_scales() -> List<Scale> {
  bands = usual_bands.map(((least_notice, hours)) => Band { least_notice, hours })
  [Scale { starts_on: march(1), bands }]
}

pub fn report_of(day: Int, announced_on: Int) -> Report {
  Report { day: march(day), announced_on: march(announced_on), reason: "" }
}

// Starts from a report that 3 March was canceled on the 1st. Each step comes with its day in March.
pub fn debt_after(steps: [(Int, Step)]) -> Debt {
  var debt = Debt(report_of(3, 1), "ann", march(1))
  for (day, step) in steps {
    debt = after(debt, Entry { on: march(day), by: "pat", step }, usual_scales())
  }

  debt
}

fn refused(steps: [(Int, Step)]) -> Text {
  _ = debt_after(steps) catch e { return e.message }
  ""
}

test "each cancellation earns by its own notice, and one day is owed throughout" {
  steps: [(Int, Step)] = [
    (1, :accept),
    (1, :assign(march(10))),
    (9, :report(report_of(10, 4))),
    (12, :accept),
    (12, :assign(march(30))),
    (13, :cancel("Cup final")),
    (14, :assign(march(20))),
  ]

  for count in 1..=steps.size { expect debt_after(steps[..count]).is_owed() }
  debt = debt_after(steps)
  expect debt.cancellations.map(it => scale.figure(it.hours)) == ["8", "4.5", "0"]
  expect debt.hours() == 12.5 and debt.original_day() == march(3)
}

test "nothing is owed or earned until a report is accepted" {
  debt = debt_after([(1, :send_back("Wrong date?")), (2, :correct(report_of(9, 1)))])
  expect not debt.is_owed() and debt.hours() == 0 and debt.original_day() == march(9)
  expect refused([(1, :assign(march(9)))]).contains("waiting for a planner")
  expect refused([(1, :withdraw), (1, :accept)]).contains("withdrawn")
  expect refused([(1, :accept), (1, each(Step.accept, :withdraw))]).contains("has been accepted")
}

test "withdrawing a report about a replacement leaves it booked" {
  debt = debt_after([
    (1, :accept), (1, :assign(march(10))), (2, :report(report_of(10, 2))), (2, :withdraw),
  ])
  expect debt.stage == :booked(march(10)) and debt.hours() == 8
}

test "a replacement is handed back before its day, and taken on it or after" {
  booked: List<(Int, Step)> = [(1, :accept), (1, :assign(march(10)))]
  handed_back = debt_after(booked + [(9, :hand_back)])
  expect handed_back.stage is :unassigned and handed_back.hours() == 8
  expect refused(booked + [(10, :hand_back)]).contains("before it comes")
  expect refused(booked + [(9, :confirm_taken)]) == "That day hasn't come yet."
  expect not debt_after(booked + [(10, :confirm_taken)]).is_owed()
  expect debt_after(booked + [(10, :confirm_taken), (11, :reopen)]).is_owed()
}

test "a day that has passed can't be assigned, or canceled by a planner" {
  expect refused([(1, :accept), (8, :assign(march(7)))]) == "That day has already passed."
  expect debt_after([(1, :accept), (8, :assign(march(8))), (8, :cancel(""))]).hours() == 16
  expect refused([(1, :accept), (8, :assign(march(8))), (9, :cancel(""))]).contains("has passed")
}

test "a later report is about the replacement, and comes after it was assigned" {
  booked: List<(Int, Step)> = [(1, :accept), (5, :assign(march(10)))]
  expect refused(booked + [(6, :report(report_of(11, 6)))]).contains("isn't this claim's")
  expect refused(booked + [(6, :report(report_of(10, 4)))]).contains("assigned on Fri 5 Mar 2027")
  expect refused(booked + [(6, :report(report_of(10, 5)))]) == ""
}
