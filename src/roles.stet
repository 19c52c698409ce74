// Each account has one role, which is saved as its rank (`user.role`). An export that takes `Staff`
// in place of `User` refuses anyone but a steward.
pub type Role = tenant | steward

// The gap is for roles that are added later, since a saved rank can't change its meaning.
pub table Role.rank(self) -> Int {
  :tenant  => 0
  :steward => 5
}

pub fn with_rank(rank: Int) -> Role {
  if rank >= Role.steward.rank() { :steward } else { :tenant }
}
