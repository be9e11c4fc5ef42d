// These tests break each rule in `State.rules` on purpose. The mutations never do, so nothing else
// would notice if a rule were weakened or removed.
import system
import ../share/scale { Award, Band }
import ./dates { february, march }
import ./debt { Cancellation, Entry, Stage, Step }
import ./steps
import ./steps { debt_after, report_of, usual_scales }

fn new_debt() -> Debt { Debt(report_of(6, 1), "ann", march(1)) }

// Ann lost 3 March, which earned 8 hours, and has been given the 10th instead.
fn booked_debt() -> Debt { debt_after([(1, :accept), (1, :assign(march(10)))]) }

// She has since reported the 10th as canceled.
fn reported_again() -> Debt {
  steps.after(booked_debt(), entry(2, "ann", :report(report_of(10, 2))), usual_scales())
}

// Returns the rule that someone would break by this edit, or "" if it's allowed.
fn broken_rule(user_id: Str, role: Role, make_edit: fn(edit State)) -> Text {
  broken_from(booked_debt(), user_id, role, make_edit)
}

fn broken_from(anns: Debt, user_id: Str, role: Role, make_edit: fn(edit State)) -> Text {
  var before = State { scales: usual_scales() }
  before.names.insert("cy", "Cy")
  before.debts.insert("1", Private("ann", anns))
  var after = copy before, tx = saved_state.fake_tx(user_id, Moment.epoch(), role.rank())
  make_edit(edit after)
  saved_state.run_rules(before, after, edit tx)
  if tx.broken_rule is some(broken) { "{broken.text()}" } else { "" }
}

fn is_allowed(user_id: Str, role: Role, make_edit: fn(edit State)) -> Bool {
  broken_rule(user_id, role, make_edit).is_empty()
}

// The same for a step that gives Ann's debt this stage and this chain, with none of the usual
// checks.
fn broken_by_step(
  user_id: Str,
  role: Role,
  stage: Stage,
  cancellations: List<Cancellation>,
) -> Text {
  step = if cancellations.size > 1 { Step.cancel("") } else { :hand_back }
  history = booked_debt().history + [entry(2, user_id, step)]
  broken_rule(user_id, role, db => db.debts.put("1", Private("ann", Debt {
    cancellations,
    stage,
    history,
    pay_lines: cancellations.map(it => it.pay_line()),
  })))
}

// The same for a real step on Ann's debt, whose outcome `slip` alters before it's saved. Ann is an
// officer, Al is an admin, and anyone else is a planner.
fn broken_by_slip(was: Debt, entry: Entry, slip: fn(edit Debt)) -> Text {
  var now = steps.after(was, entry, usual_scales())
  slip(edit now)
  role = if entry.by == "ann" { Role.officer } else if entry.by == "al" { :admin } else { :planner }
  broken_from(was, entry.by, role, db => db.debts.put("1", Private("ann", now)))
}

fn entry(day: Int, by: Str, step: Step) -> Entry { Entry { on: march(day), by, step } }

fn link(day: Int, announced_on: Int, hours: Award) -> Cancellation {
  Cancellation { report: report_of(day, announced_on), hours, accepted_on: march(announced_on) }
}

fn generous(starts_on: Date) -> Scale {
  Scale { starts_on, bands: [Band { least_notice: 0, hours: 99 }] }
}

fn first_link() -> Cancellation { link(3, 1, 8) }

test "only a planner can set someone else's name" {
  expect is_allowed("ann", :officer, db => db.names.put("ann", "Ann"))
  expect not is_allowed("bo", :officer, db => db.names.put("ann", "Ann"))
  expect is_allowed("bo", :planner, db => db.names.put("ann", "Ann"))
}

test "only an admin changes the name of someone who has joined" {
  expect is_allowed("bo", :admin, db => db.names.put("cy", "Si"))
  (user_id, role) = each(("cy", Role.officer), ("bo", Role.planner))
  expect broken_rule(user_id, role, db => db.names.put("cy", "Si")).contains("only an admin")
}

test "only an admin sets the compensation" {
  expect is_allowed("bo", :admin, db => db.scales.push(generous(march(2))))
  expect not is_allowed("bo", :planner, db => db.scales.push(generous(march(2))))
}

test "the scales stay in order of date" {
  misplaced = generous(each(march(1), february(28)))
  expect broken_rule("bo", :admin, db => db.scales.push(misplaced)).contains("stay in order")
}

test "nobody makes a claim in someone else's name" {
  by_bo = Debt(report_of(6, 1), "bo", march(1))
  expect is_allowed("bo", :officer, db => db.debts.put("2", Private("bo", by_bo)))
  expect broken_rule("bo", :admin, db => db.debts.put("2", Private("cy", by_bo)))
    .contains("own name")
}

test "a claim is never deleted, or moved to another officer" {
  expect broken_rule("ann", :admin, db => db.debts.remove("1")).contains("never deleted")
  expect broken_rule("bo", :admin, db => db.debts.put("1", Private("bo", new_debt())))
    .contains("moved")
}

test "a claim starts as a report" {
  expect broken_rule("bo", :admin, db => db.debts.put("2", Private("bo", booked_debt())))
    .contains("starts as a report")
}

test "a day stays owed until it's taken" {
  expect broken_by_slip(booked_debt(), entry(10, "pat", :confirm_taken), _ => {}) == ""
  expect broken_by_step("pat", :planner, :taken(march(9)), [first_link()]).contains("stays owed")
  expect broken_by_step("ann", :officer, :withdrawn(report_of(3, 1)), []).contains("stays owed")
}

test "a cancellation earns once, by its own notice, and keeps what it earned" {
  expect broken_by_step("pat", :planner, :unassigned, [first_link(), link(10, 2, 4.5)]) == ""
  expect broken_by_step("pat", :planner, :unassigned, [first_link(), link(10, 2, 8)])
    .contains("its own notice")
  expect broken_by_step("pat", :planner, :unassigned, [link(3, 1, 4)]).contains("earns once")
  expect broken_by_step("pat", :planner, :unassigned, [first_link(), first_link()])
    .contains("earns once")
  expect broken_by_step("pat", :planner, :booked(march(10)), [first_link(), link(10, 2, 4.5)])
    .contains("earns once")
}

test "a cancellation is saved as it was announced, on the day that it's accepted" {
  // Each slip stays in the same band, so the hours alone wouldn't give it away.
  (accepting, canceling) = (entry(2, "pat", :accept), entry(2, "pat", :cancel("")))
  for (was, step) in [(new_debt(), accepting), (booked_debt(), canceling)] {
    at = was.cancellations.size
    expect broken_by_slip(was, step, _ => {}) == ""
    expect broken_by_slip(was, step, now => now.cancellations[at].accepted_on = march(1))
      .contains("as announced")
    expect broken_by_slip(
      was,
      step,
      now => now.cancellations[at].report.announced_on = february(28),
    ).contains("as announced")
  }
}

test "a replacement is only given to a day that has none" {
  moved = each(Stage.booked(march(11)), :reported(report_of(11, 2)))
  expect broken_by_step("pat", :planner, moved, [first_link()]).contains("a day that has none")
  expect not debt_rules.moves_in_order(debt_after([(1, :withdraw)]), new_debt())
}

test "a claim never gets a date that the officer has for another" {
  report = report_of(each(3, 10), 1)
  (anns, bos) = (Debt(report, "ann", march(1)), Debt(report, "bo", march(1)))
  expect broken_rule("ann", :officer, db => db.debts.put("2", Private("ann", anns)))
    .contains("gets a date")
  expect is_allowed("bo", :officer, db => db.debts.put("2", Private("bo", bos)))
}

test "a canceled date never comes back, even in its own chain" {
  was = debt_after([(1, :accept), (1, :assign(march(10))), (2, :cancel(""))])
  expect broken_by_slip(was, entry(2, "pat", :assign(march(11))), _ => {}) == ""
  expect broken_by_slip(was, entry(2, "pat", :assign(march(each(3, 10)))), _ => {})
    .contains("never comes back")
}

test "nothing is taken or announced early, or assigned late" {
  (was, step, wrong_day) = each(
    (booked_debt(), Step.confirm_taken, 9),
    (booked_debt(), Step.report(report_of(10, 10)), 9),
    (debt_after([(1, :accept)]), Step.assign(march(10)), 11),
  )
  on_the_day = entry(10, if step is :assign(_) { "pat" } else { "ann" }, step)
  expect broken_by_slip(was, on_the_day, _ => {}) == ""
  expect broken_by_slip(was, on_the_day, now => now.history[was.history.size].on = march(wrong_day))
    .contains("assigned late")
}

test "a new claim isn't announced in the future" {
  early = Debt(report_of(6, 2), "bo", march(1))
  expect broken_rule("bo", :officer, db => db.debts.put("2", Private("bo", early)))
    .contains("announced early")
}

test "nobody decides their own claim, and only a planner touches another's" {
  expect broken_by_step("ann", :officer, :unassigned, [first_link()]) == ""
  expect broken_by_step("bo", :officer, :unassigned, [first_link()]).contains("only a planner")
  expect broken_by_step("ann", :admin, :unassigned, [first_link(), link(10, 2, 4.5)])
    .contains("their own")
  expect broken_by_step("ann", :admin, :returned(report_of(10, 2)), [first_link()])
    .contains("their own")
  (unassigned, booked) = (debt_after([(1, :accept)]), booked_debt())
  expect debt_rules.is_decision(unassigned, booked)
}

test "a lost day earns hours, unless its officer hands it back before it comes" {
  expect broken_by_slip(booked_debt(), entry(9, "ann", :hand_back), _ => {}) == ""
  expect broken_by_slip(booked_debt(), entry(9, "pat", :hand_back), _ => {})
    .contains("hands it back")
  expect broken_by_slip(
    booked_debt(),
    entry(9, "ann", :hand_back),
    now => now.history[3].on = march(10),
  ).contains("hands it back")
  expect broken_by_slip(
    reported_again(),
    entry(3, "pat", :accept),
    now => now.cancellations.truncate(1),
  ).contains("hands it back")
}

test "a date is only taken back on the day that it was assigned, and never by its officer" {
  taking_back = Step.take_back(march(10), "Wrong week")
  expect broken_by_slip(booked_debt(), entry(1, "pat", taking_back), _ => {}) == ""
  expect broken_by_slip(booked_debt(), entry(1, "ann", taking_back), _ => {}).contains("their own")
  expect broken_by_slip(
    booked_debt(),
    entry(1, "pat", taking_back),
    now => now.history[3].on = march(2),
  ).contains("taken back in time")
  expect broken_by_slip(
    booked_debt(),
    entry(1, "pat", taking_back),
    now => now.history[3].step = :take_back(march(11), "Why"),
  ).contains("says what was done")
  expect broken_by_slip(
    booked_debt(),
    entry(1, "pat", taking_back),
    now => now.history[3].change = none,
  ).contains("before and after")
}

test "a day is only released once it has passed, by another planner, and earns nothing" {
  (was, releasing) = (booked_debt(), entry(11, "pat", :release(march(10), "Off sick")))
  expect broken_by_slip(was, releasing, _ => {}) == ""
  expect broken_by_slip(was, Entry { ..releasing, by: "ann" }, _ => {}).contains("their own")
  expect broken_by_slip(was, releasing, now => now.history[3].on = march(10))
    .contains("released once past")
  expect broken_by_slip(was, releasing, now => now.history[3].step = :release(march(9), "Why"))
    .contains("says what was done")
  expect broken_by_slip(was, releasing, now => now.pay_lines.push(link(10, 1, 0).pay_line()))
    .contains("one line")
}

fn recording(by: Str) -> Entry { entry(9, by, :record_taken(march(5), "Agreed")) }

test "a day is only recorded as taken by another planner, in its time, on a claim that needs one" {
  was = debt_after([(1, :accept)])
  expect broken_by_slip(was, recording("pat"), _ => {}) == ""
  expect broken_by_slip(was, recording("ann"), _ => {}).contains("their own")
  for (day, rule) in [
    (march(10), "taken or announced early"),
    (february(28), "taken or announced early"),
    (march(3), "never comes back"),
    (march(6), "says what was done"),
  ] {
    expect broken_by_slip(was, recording("pat"), now => now.stage = :taken(day)).contains(rule)
  }

  expect broken_by_slip(was, recording("pat"), now => now.history[2].step = :confirm_taken)
    .contains("stays owed")
  expect broken_by_slip(was, recording("pat"), now => now.pay_lines.push(link(5, 1, 0).pay_line()))
    .contains("one line")
  recorded = steps.after(was, recording("pat"), usual_scales())
  expect broken_rule("pat", :planner, db => db.debts.put("1", Private("ann", recorded)))
    .contains("stays owed")
}

test "an undo leaves a booked day booked, and books no other" {
  recorded = steps.after(debt_after([(1, :accept)]), recording("pat"), usual_scales())
  confirmed = steps.after(booked_debt(), entry(10, "ann", :confirm_taken), usual_scales())
  undoing = entry(11, each("ann", "pat"), :reopen)
  for was in [copy recorded, copy confirmed] {
    expect broken_by_slip(was, undoing, _ => {}) == ""
  }

  expect broken_by_slip(recorded, undoing, now => now.stage = :booked(march(5)))
    .contains("says what was done")
  expect broken_by_slip(confirmed, undoing, now => now.stage = :unassigned)
    .contains("hands it back")
}

fn correcting(by: Str) -> Entry {
  entry(4, by, :correct_announcement(march(3), february(20), "Why"))
}

test "a correction changes one announcement, which earns by its new notice" {
  expect broken_by_slip(each(booked_debt(), reported_again()), correcting("al"), _ => {}) == ""
  slip = each(0..5)
  expect broken_by_slip(booked_debt(), correcting("al"), now => match slip {
    0 => now.cancellations[0].hours = 8
    1 => now.cancellations[0].accepted_on = march(4)
    2 => now.cancellations[0].report.announced_on = february(21)
    3 => now.cancellations[0].report.day = march(4)
    else => now.stage = :unassigned
  }).contains("changes one announcement")

  expect broken_by_slip(
    booked_debt(),
    correcting("al"),
    now => now.pay_lines[1].kind = :cancellation,
  ).contains("one line")
}

test "a reversal undoes just the last cancellation, and only the original's ends the day owed" {
  twice = debt_after([(1, :accept), (1, :assign(march(10))), (2, :cancel(""))])
  reversing = entry(20, "al", :reverse(march(10), "Why"))
  expect broken_by_slip(twice, reversing, _ => {}) == ""
  expect broken_by_slip(booked_debt(), entry(20, "al", :reverse(march(3), "Why")), _ => {}) == ""
  expect broken_by_slip(
    twice,
    reversing,
    now => now.stage = each(Stage.unassigned, :booked(march(21))),
  ).contains("just the last")
  expect broken_by_slip(twice, reversing, now => now.cancellations[0].hours = 4)
    .contains("just the last")
  expect broken_by_slip(twice, reversing, now => {
    now = Debt { ..now, cancellations: [], stage: :reversed(report_of(3, 1)) }
  }).contains("stays owed")

  expect broken_by_slip(twice, reversing, now => now.pay_lines.truncate(1))
    .contains("never changes")
  expect broken_by_slip(twice, Entry { ..reversing, by: "pat" }, _ => {}).contains("only an admin")
  expect not debt_rules.moves_in_order(
    debt_after([(1, :accept), (1, :reverse(march(3), "Why"))]),
    new_debt(),
  )
}

test "only an admin changes earned hours, and never their own" {
  expect broken_by_slip(booked_debt(), correcting("pat"), _ => {}).contains("only an admin")
  own = steps.after(booked_debt(), correcting("ann"), usual_scales())
  expect broken_rule("ann", :admin, db => db.debts.put("1", Private("ann", own)))
    .contains("their own")
}

test "only its officer makes, alters or withdraws a report" {
  (was, step) = each(
    (booked_debt(), Step.report(report_of(10, 2))),
    (new_debt(), Step.correct(report_of(7, 1))),
    (new_debt(), Step.withdraw),
    (reported_again(), Step.withdraw),
  )
  expect broken_by_slip(was, entry(3, "ann", step), _ => {}) == ""
  expect broken_by_slip(was, entry(3, "pat", step), _ => {}).contains("only its officer")
}

test "a planner returns a report just as it came" {
  returning = entry(3, "pat", :send_back("Why?"))
  expect broken_by_slip(new_debt(), returning, _ => {}) == ""
  expect broken_by_slip(new_debt(), returning, now => now.stage = :returned(report_of(6, 2)))
    .contains("only its officer")
}

test "nobody rejects their own report, though withdrawing it might end the same way" {
  was = each(new_debt(), reported_again())
  expect broken_by_slip(was, entry(3, "pat", :reject("No.")), _ => {}) == ""
  expect broken_by_slip(was, entry(3, "ann", :reject("No.")), _ => {}).contains("their own")
}

test "a rejection doesn't alter the report, pass for a withdrawal or pay, and isn't undone" {
  rejecting = entry(3, "pat", :reject("No."))
  for stage in [Stage.rejected(report_of(6, 2)), :withdrawn(report_of(6, 1))] {
    expect broken_by_slip(new_debt(), rejecting, now => now.stage = stage)
      .contains("only its officer")
  }

  expect broken_by_slip(new_debt(), entry(3, "pat", :accept), now => now.history[1] = rejecting)
    .contains("says what was done")
  expect not debt_rules.moves_in_order(debt_after([(1, :reject("No."))]), new_debt())
}

test "each step is added to the history, under its author" {
  canceling = entry(2, "pat", :cancel(""))
  expect broken_by_slip(booked_debt(), canceling, _ => {}) == ""
  expect broken_by_slip(booked_debt(), canceling, now => now.history[3].by = "quinn")
    .contains("added to the history")
  expect broken_by_slip(booked_debt(), canceling, now => now.history[1].by = "quinn")
    .contains("added to the history")
  expect broken_by_slip(booked_debt(), entry(2, "ann", :hand_back), now => now.history.truncate(3))
    .contains("added to the history")
}

test "the history says what was done" {
  (was, done, said) = each(
    (booked_debt(), entry(2, "pat", :cancel("")), Step.hand_back),
    (booked_debt(), entry(2, "pat", :cancel("")), Step.accept),
    (booked_debt(), entry(2, "ann", :hand_back), Step.cancel("")),
    (booked_debt(), entry(10, "ann", :confirm_taken), Step.reopen),
    (new_debt(), entry(2, "ann", :correct(report_of(7, 1))), Step.correct(report_of(7, 2))),
    (new_debt(), entry(2, "pat", :send_back("Why?")), Step.withdraw),
    (debt_after([(1, :accept)]), entry(2, "pat", :assign(march(10))), Step.assign(march(11))),
  )
  expect broken_by_slip(was, done, _ => {}) == ""
  expect broken_by_slip(was, done, now => now.history[was.history.size].step = said)
    .contains("says what was done")
}

test "a payroll line never changes or goes, and each says what was done" {
  canceling = entry(2, "pat", :cancel(""))
  expect broken_by_slip(booked_debt(), canceling, now => now.pay_lines[0].made_on = march(2))
    .contains("never changes")
  expect broken_by_slip(booked_debt(), canceling, now => now.pay_lines.clear())
    .contains("never changes")
  expect broken_by_slip(booked_debt(), canceling, now => now.pay_lines.truncate(1))
    .contains("add up")
  expect broken_by_slip(booked_debt(), canceling, now => now.pay_lines[1].hours = 8)
    .contains("add up")
  expect broken_by_slip(booked_debt(), canceling, now => now.pay_lines[1].made_on = february(28))
    .contains("one line")
  paid = Debt { ..Debt(report_of(6, 1), "bo", march(1)), pay_lines: [first_link().pay_line()] }
  expect broken_rule("bo", :officer, db => db.debts.put("2", Private("bo", paid)))
    .contains("starts as a report")
}

test "a new claim's history is just its report, in its officer's name" {
  history: List<Entry> = each(
    [entry(1, "ann", :report(report_of(6, 1)))],
    [entry(1, "bo", :report(report_of(7, 1)))],
    [entry(1, "bo", :report(report_of(6, 1))), entry(1, "pat", :accept)],
  )
  forged = Debt { ..new_debt(), history }
  expect broken_rule("bo", :officer, db => db.debts.put("2", Private("bo", forged)))
    .contains("says what was done")
}

test "scales that were saved out of order are refused" {
  var saved = State { scales: [generous(march(2)), generous(march(1))] }
  var tx = saved_state.fake_tx("bo", Moment.epoch(), Role.admin.rank())
  saved_state.run_rules(saved, saved, edit tx)
  expect tx.broken_rule is some(broken) and "{broken.text()}".contains("saved scales")
}

test "nobody joins on an invitation that its owner could no longer send" {
  (owners, given, is_disabled) = (each(Role.all), each(Role.all), each(true, false))
  var tx = saved_state.fake_tx("al", Moment.epoch(), Role.admin.rank())
  password = with Fs, Disk, FileInfo, FileControl = system.FakeDisk.new() {
    with saved_state.Store = database.open(store_options) {
      members.hash_password("a-password", database)
    }
  }

  eve = members.add_account(edit tx, "eve@example.com", password, database).id
  evan = members.add_account(edit tx, "evan@example.com", password, database).id
  members.set_role(edit tx, eve, owners.rank(), members.allowed_by_app(), database)
  members.set_role(edit tx, evan, given.rank(), members.allowed_by_app(), database)
  if is_disabled {
    members.disable(edit tx, eve, members.allowed_by_app(), database)
  }

  var before = State {}
  before.invitations.insert(evan, eve)
  saved_state.run_rules(before, State {}, edit tx)
  could_send = not is_disabled and (owners is :admin or (owners, given) is (:planner, :officer))
  expect (tx.broken_rule is none) == could_send
}
