// Each account has one role, which is saved as its rank (`user.role`). An export that takes `Staff`
// in place of `User` refuses anyone but an author.

pub type Role = reader | author

// The gap is for roles that may be added later, since a saved rank can't change its meaning.
pub table Role.rank(self) -> Int {
  :reader => 0
  :author => 5
}

pub fn with_rank(rank: Int) -> Role {
  if rank >= Role.author.rank() { :author } else { :reader }
}
