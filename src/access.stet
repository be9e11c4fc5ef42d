// Who may see and do what. Queries and mutations get their debts from here, and don't test the user
// themselves.
import calls
import time { YearMonth }
import server/backend { Staff, Tx, User }
import server/members { Member }
import server/private_rows { Private }
import ../share/actions { Action }
import ./debt { Debt }
import ./ledger_specs { is_saved }
import ./roles { Role }
import ./state { State }

// Who is asking. Only this module can make one, so nobody can ask as someone else.
pub check Viewer { pub readonly id: Text, rank: Int }

pub fn viewer(user: User) -> Viewer { Viewer { id: user.id, rank: user.role } }
pub fn planner(staff: Staff) -> Viewer { Viewer { id: staff.id, rank: staff.role } }

// A mutation asks as its transaction's user, since that's who `State.rules` judges.
pub fn author(tx: Tx) -> Viewer { Viewer { id: tx.user_id, rank: tx.role } }

pub fn Viewer.is_planner(self) -> Bool { @rank >= Role.planner.rank() }
pub fn Viewer.is_admin(self) -> Bool { @rank >= Role.admin.rank() }

// ## Seeing

// An officer, whose rank is 0, sees only their own claims. Higher ranks see everyone's.
pub spec fn Viewer.may_see(self, officer_id: Str) -> Bool { officer_id == @id or @rank > 0 }

// This is the only way for an export to read a saved debt.
pub fn look_inside(viewer: Viewer, stored: Private<Debt>) -> read Debt? {
  from stored

  claim (result is not none) == viewer.may_see(stored.owner)

  stored.read(private_rows.read_as(if viewer.is_planner() { stored.owner } else { viewer.id }))
}

// A debt that the viewer may see.
pub data Found { id: Text, officer_id: Text, debt: Debt }

fn find(db: State, viewer: Viewer, id: Str) -> Found? {
  claim (result is not none) == (db.debts.row(id) is some(row) and viewer.may_see(row.owner))
  claim if result is some(found) {
    found.id == id and is_saved(db.debts, id, found.officer_id, found.debt)
  }

  stored = try db.debts.get(id)
  Found { id, officer_id: stored.owner, debt: try look_inside(viewer, stored) }
}

// Someone else's debt gets the same answer as one that doesn't exist.
pub fn debt(db: State, viewer: Viewer, id: Str) -> Found {
  claim if succeeds {
    result.id == id and is_saved(db.debts, id, result.officer_id, result.debt)
  }

  find(db, viewer, id) else fail calls.not_found("There's no such claim.")
}

// An officer can't look up a colleague, even to find that they have no claims.
pub fn officer_name(db: State, viewer: Viewer, officer_id: Str) -> Text {
  may_see = officer_id == viewer.id or viewer.is_planner()
  if may_see and db.names.get(officer_id) is some(name) { return name }
  fail calls.not_found("There's no such officer.")
}

// Whether each of these is a saved debt that the viewer may see, and none comes twice.
spec fn are_as_saved(db: State, viewer: Viewer, debts: [Found]) -> Bool {
  every i, found in debts {
    is_saved(db.debts, found.id, found.officer_id, found.debt)
      and viewer.may_see(found.officer_id)
      and every j in 0..i { debts[j].id != found.id }
  }
}

pub fn debts_of(db: State, viewer: Viewer, officer_id: Str) -> List<Found> {
  claim every i in 0..result.size {
    every j in 0..i { result[j].id < result[i].id }
  }

  claim are_as_saved(db, viewer, result)
  claim every id: Text {
    result.any(found => found.id == id)
      == (viewer.may_see(officer_id) and db.debts.row(id) is some(row) and row.owner == officer_id)
  }

  db.debts.all_with_key(it => it.officer, officer_id).keys().filter_map(id => find(db, viewer, id))
}

// These are in order of their original days.
pub fn unsettled_debts(db: State, viewer: Viewer) -> List<Found> {
  db.debts.all_by(it => it.unsettled).keys().filter_map(id => find(db, viewer, id))
}

pub fn debts_replaced_in(db: State, viewer: Viewer, month: YearMonth) -> List<Found> {
  db.debts.all_with_key(it => it.replacement, month).keys().filter_map(id => find(db, viewer, id))
}

pub fn debts_paid_in(db: State, viewer: Viewer, month: YearMonth) -> List<Found> {
  claim are_as_saved(db, viewer, result)
  claim every id: Text {
    result.any(found => found.id == id)
      == (db.debts.row(id) is some(row)
        and look_inside(viewer, row) is some(debt)
        and debt.has_line_in(month))
  }

  db.debts.all_with_key(it => it.paid, month).keys().filter_map(id => find(db, viewer, id))
}

// Counts other people's debts that are waiting for a planner. An officer can't learn even that.
pub fn count_to_plan(db: State, viewer: Viewer) -> Int {
  if not viewer.is_planner() { return 0 }
  db.debts.all_by(it => it.to_plan).count() - db.debts.count_by(it => it.to_plan, viewer.id)
}

// ## Taking a step on a claim

// Returns why the viewer may not do this to that officer's claim, or none if they may.
pub fn refusal(viewer: Viewer, officer_id: Str, action: Action) -> Str? {
  is_own = officer_id == viewer.id
  if action is :correct_announcement | :reverse {
    return who_may_overrule(is_own, is_admin: viewer.is_admin())
  }

  who_may(action, is_own, is_planner: viewer.is_planner())
}

// The first row that matches wins.
table who_may(action: Action, is_own: Bool, is_planner: Bool) -> Str? {
  _                         | false                      | false => "That isn't your claim."
  :confirm_taken or :reopen | _                          | _     => none
  :report or :correct or :withdraw or :hand_back | true  | _     => none
  :report or :correct or :withdraw or :hand_back | false | _     => "Only its officer can do that."
  _                         | _                          | false => "Only a duty planner can do that."
  _                         | true                       | _     => "Another planner has to handle your own claim."
  _                         | _                          | _     => none
}

table who_may_overrule(is_own: Bool, is_admin: Bool) -> Str? {
  _    | false => "Only an admin can do that."
  true | _     => "Another admin has to handle your own claim."
  _    | _     => none
}

// ## The compensation, and other people's accounts

const not_allowed = "You aren't allowed to do that."

pub fn check_is_admin(viewer: Viewer, why: Literal = not_allowed) {
  if not viewer.is_admin() { fail calls.forbidden(why) }
}

pub fn check_sets_compensation(viewer: Viewer) {
  check_is_admin(viewer, why: "Only an admin can set the compensation.")
}

pub fn check_may_invite(viewer: Viewer, role: Role) {
  if not roles.with_rank(viewer.rank).may_invite(role) { fail calls.forbidden(not_allowed) }
}

// This only says what the page offers. The change itself is refused by `check_is_admin`, or by the
// comparison of ranks that `members.as_staff` asks of Stet.
pub fn may_change_account(viewer: Viewer, member: Member) -> Bool {
  if viewer.is_admin() { return member.id != viewer.id }
  member.role < viewer.rank and not member.disabled
}
