// Each account has one role, which is saved as its rank (`user.role`). An export that takes `Staff`
// in place of `User` refuses anyone whose rank is below a lead's.
import calls

pub type Role = caller | lead | admin

// The gap is for roles that are added later, since a saved rank can't change its meaning.
pub table Role.rank(self) -> Int {
  :caller => 0
  :lead   => 1
  :admin  => 5
}

pub fn with_rank(rank: Int) -> Role {
  Role.all.filter(role => role.rank() <= rank).max_by(role => role.rank()) else :caller
}

// An admin is a lead too.
pub fn is_lead(rank: Int) -> Bool {
  // The rules and the exports both call this, so a mistake here wouldn't break a rule.
  claim every role: Role {
    if rank == role.rank() { result == (role is :lead | :admin) }
  }

  rank >= Role.lead.rank()
}

expect Role.all.filter(role => is_lead(role.rank())) == [:lead, :admin]

pub fn check_at_least(rank: Int, least: Role) {
  if rank < least.rank() { fail calls.forbidden("You aren't allowed to do that.") }
}
