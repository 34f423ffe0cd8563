// Each account has one role, which is saved as its rank (`user.role`). An export that takes `Staff`
// in place of `User` lets in marketers and admins, who together are the firm's staff. access.stet
// says what each may do.

pub type Role = customer | marketer | admin

// The gap is for roles that you add later, since a saved rank can't change its meaning.
pub table Role.rank(self) -> Int {
  :customer => 0
  :marketer => 1
  :admin    => 5
}

pub fn with_rank(rank: Int) -> Role {
  Role.all.filter(role => role.rank() <= rank).max_by(role => role.rank()) else :customer
}
