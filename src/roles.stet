// Each account has one role, which is saved as its rank (`user.role`). A role may do all that the
// lower ones may. An export that takes `Staff` in place of `User` refuses anyone below a starter.
import calls

pub type Role = resident | starter | admin

// The gap is for roles that are added later, since a saved rank can't change its meaning.
pub table Role.rank(self) -> Int {
  :resident => 0
  :starter  => 1
  :admin    => 5
}

pub fn with_rank(rank: Int) -> Role {
  Role.all.filter(role => role.rank() <= rank).max_by(role => role.rank()) else :resident
}

// The mutations and the rules that check them both call this, so it has a claim of its own.
pub fn is_starter(rank: Int) -> Bool {
  claim result == (rank > Role.resident.rank())

  rank >= Role.starter.rank()
}

pub fn check_at_least(rank: Int, least: Role) {
  if rank < least.rank() { fail calls.forbidden("You aren't allowed to do that.") }
}
