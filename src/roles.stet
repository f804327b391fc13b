// Each account has one role, which is saved as its rank (`user.role`). An export that takes `Staff`
// in place of `User` refuses anyone whose rank is below an agent's.

// An admin is an agent who also gives out roles and sets up the port.
pub table Role | label: Str {
  importer     | "Importer"
  agent        | "Agent"
  admin        | "Admin"
}

// Accounts are saved with these numbers, so they can't change.
pub table Role.rank(self) -> Int {
  :importer => 0
  :agent    => 1
  :admin    => 5
}

pub fn with_rank(rank: Int) -> Role {
  Role.all.filter(role => role.rank() <= rank).max_by(role => role.rank()) else :importer
}
