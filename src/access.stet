// Who may see and do what. Queries and mutations get their debts from here, and don't test the user
// themselves.
import calls
import server/backend { User }
import server/private_rows { Private }
import ./debt { Debt }
import ./roles { Role }
import ./state { State }

// This is the only way into a saved debt. It gives none unless the user may see it.
pub fn look_inside(user: User, stored: Private<Debt>) -> read Debt? {
  from stored

  // An officer sees only their own claims, and a planner sees everyone's.
  claim (result is not none) == (stored.owner == user.id or user.role >= 1)

  is_planner = user.role >= Role.planner.rank()
  stored.read(private_rows.read_as(if is_planner { stored.owner } else { user.id }))
}

// A debt that the user may see.
pub data Found { id: Text, officer_id: Text, debt: Debt }

pub fn debts_of(db: State, user: User, officer_id: Str) -> List<Found> {
  db.debts.all_with_key(it => it.officer, officer_id).keys().filter_map(id => find(db, user, id))
}

fn find(db: State, user: User, id: Str) -> Found? {
  stored = try db.debts.get(id)
  Found { id, officer_id: stored.owner, debt: try look_inside(user, stored) }
}

pub fn check_sets_compensation(rank: Int) {
  if rank < Role.admin.rank() {
    fail calls.forbidden("Only an admin can set the compensation.")
  }
}
