// Each account has one role, which is saved as its rank (`user.role`). Authors and admins are head
// office, and an export that takes `Staff` in place of `User` refuses anyone else.
import calls

pub type Role = manager | author | admin

// The gap is for roles that are added later, since a saved rank can't change its meaning.
pub table Role.rank(self) -> Int {
  :manager => 0
  :author  => 1
  :admin   => 5
}

pub fn with_rank(rank: Int) -> Role {
  Role.all.filter(role => role.rank() <= rank).max_by(role => role.rank()) else :manager
}

pub fn is_head_office(rank: Int) -> Bool { rank >= Role.author.rank() }

pub fn check_at_least(rank: Int, least: Role) {
  if rank < least.rank() { fail calls.forbidden("You aren't allowed to do that.") }
}
