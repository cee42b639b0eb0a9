// Each account has one role, which is saved as its rank (`user.role`). A higher rank doesn't
// include a lower one: an admin may plan, but only a buyer may act for a department.

pub table Role | label: Str {
  buyer        | "Buyer"
  planner      | "Planner"
  admin        | "Admin"
}

// The gap is for roles that are added later, since a saved rank can't change its meaning.
pub table Role.rank(self) -> Int {
  :buyer   => 0
  :planner => 1
  :admin   => 5
}

pub fn may_plan(rank: Int) -> Bool { rank >= Role.planner.rank() }

pub fn with_rank(rank: Int) -> Role {
  claim every role: Role {
    if role.rank() == rank { result == role }
  }

  if rank >= Role.admin.rank() { return :admin }
  if rank >= Role.planner.rank() { :planner } else { :buyer }
}
