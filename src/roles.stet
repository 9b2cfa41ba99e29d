// Each account has one role, which is saved as its rank (`user.role`). Parents and board members
// are both members. Who sits on the board is in the State, where the rule about chains can see it.

// Whoever joins starts at rank 0, and waits there for the clerk to let them in.
pub type Role = waiting | member | clerk

// The gap is for roles that are added later, since a saved rank can't change its meaning.
pub table Role.rank(self) -> Int {
  :waiting => 0
  :member  => 1
  :clerk   => 5
}

pub fn with_rank(rank: Int) -> Role {
  if rank >= Role.clerk.rank() { return :clerk }
  if rank >= Role.member.rank() { :member } else { :waiting }
}
