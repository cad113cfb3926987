// Each account has one role, which is saved as its rank (`user.role`). A higher rank doesn't
// include a lower one: access.stet says what each role may do.

pub type Role = resident | liaison | coordinator

// The gap is for roles that are added later, since a saved rank can't change its meaning.
pub table Role.rank(self) -> Int {
  :resident    => 0
  :liaison     => 1
  :coordinator => 5
}

pub fn with_rank(rank: Int) -> Role {
  if rank >= Role.coordinator.rank() { return :coordinator }
  if rank >= Role.liaison.rank() { :liaison } else { :resident }
}

expect Role.all.all(role => with_rank(role.rank()) == role)
