// Each account has one role, which is saved as its rank (`user.role`). Someone who joins by
// themselves waits for a leader to let them in. An export that takes `Staff` is for leaders.

pub type Role = waiting | member | leader

// The gap is for roles that are added later, since a saved rank can't change its meaning.
pub table Role.rank(self) -> Int {
  :waiting => 0
  :member  => 1
  :leader  => 5
}

pub fn with_rank(rank: Int) -> Role {
  Role.all.filter(role => role.rank() <= rank).max_by(role => role.rank()) else :waiting
}
