// The lab's roles. Each includes the ones before it.

// An account stores its role's rank, so a rank can't be given to another role later.
pub table Role | rank: Int {
  researcher   | 0
  technician   | 1
  curator      | 2
  admin        | 3
}

pub fn of_rank(rank: Int) -> Role {
  Role.all.first_where(role => role.rank == rank) else panic("accounts only get a Role's rank")
}
