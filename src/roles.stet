// Each account has one role, which is saved as its rank (`user.role`). An export that takes `Staff`
// in place of `User` refuses anyone whose rank is below the staff's.

pub type Role = officer | planner | admin

// The gap is for roles that you add later, since a saved rank can't change its meaning.
pub table Role.rank(self) -> Int {
  :officer => 0
  :planner => 1
  :admin   => 5
}

pub table Role.may_invite(self, role: Role) -> Bool {
  :admin   | _        => true
  :planner | :officer => true
  _        | _        => false
}

pub fn with_rank(rank: Int) -> Role {
  Role.all.filter(role => role.rank() <= rank).max_by(role => role.rank()) else :officer
}
