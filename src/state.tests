// These tests break each rule in `State.rules` on purpose. The mutations never do, so nothing else
// would notice if a rule were weakened or removed.
import ../share/scale { Band }
import ./dates { march }
import ./steps { report_of }

fn new_debt() -> Debt { Debt(report_of(6, 1), "ann", march(1)) }

// Returns whether the rules let someone make this edit, starting from a State in which Ann has one
// claim.
fn is_allowed(user_id: Str, role: Role, make_edit: fn(edit State)) -> Bool {
  var before = State {}
  before.debts.insert("1", Private("ann", new_debt()))
  var after = copy before, tx = saved_state.fake_tx(user_id, Moment.epoch(), role.rank())
  make_edit(edit after)
  saved_state.run_rules(before, after, edit tx)
  tx.broken_rule is none
}

test "only a planner can set someone else's name" {
  expect is_allowed("ann", :officer, db => db.names.put("ann", "Ann"))
  expect not is_allowed("bo", :officer, db => db.names.put("ann", "Ann"))
  expect is_allowed("bo", :planner, db => db.names.put("ann", "Ann"))
}

test "only an admin sets the compensation" {
  generous = Scale { starts_on: march(1), bands: [Band { least_notice: 0, hours: 99 }] }
  expect is_allowed("bo", :admin, db => db.scales.push(generous))
  expect not is_allowed("bo", :planner, db => db.scales.push(generous))
}

test "nobody makes a claim in someone else's name" {
  expect is_allowed("bo", :officer, db => db.debts.put("2", Private("bo", new_debt())))
  expect not is_allowed("bo", :admin, db => db.debts.put("2", Private("cy", new_debt())))
}

test "a claim is never deleted, or moved to another officer" {
  expect not is_allowed("ann", :admin, db => db.debts.remove("1"))
  expect not is_allowed("bo", :admin, db => db.debts.put("1", Private("bo", new_debt())))
}
