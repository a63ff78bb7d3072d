// Each account has one role, which is saved as its rank (`user.role`). An export that takes `Staff`
// in place of `User` refuses everyone but a finance director.

pub type Role = employee | buyer | director

// The gaps are for roles that are added later, since a saved rank can't change its meaning.
pub table Role.rank(self) -> Int {
  :employee => 0
  :buyer    => 2
  :director => 5
}

pub fn with_rank(rank: Int) -> Role {
  Role.all.filter(role => role.rank() <= rank).max_by(role => role.rank()) else :employee
}

pub fn is_approver(rank: Int) -> Bool { rank >= Role.buyer.rank() }
pub fn is_director(rank: Int) -> Bool { rank >= Role.director.rank() }

// The rules and the code that they check both call those two, so only this would notice a slip in
// one.
claim every role: Role {
  is_approver(role.rank()) == (role is not :employee)
    and is_director(role.rank()) == (role is :director)
}
