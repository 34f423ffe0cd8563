// Each account has one role, which is saved as its rank (`user.role`). An export that takes `Staff`
// in place of `User` lets in marketers and admins, who together are the firm's staff. access.stet
// says what each may do.

pub type Role = customer | marketer | admin

// Saved accounts have these numbers, so none of them can change. 2 to 4 aren't used.
pub table Role.rank(self) -> Int {
  :customer => 0
  :marketer => 1
  :admin    => 5
}

pub fn with_rank(rank: Int) -> Role {
  Role.all.filter(role => role.rank() <= rank).max_by(role => role.rank()) else :customer
}
