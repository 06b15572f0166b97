// Each account has one role, which is saved as its rank (`user.role`). An export that takes `Staff`
// in place of `User` refuses anyone whose rank is below a coordinator's.
import calls

// A translator isn't a role. It's anyone who has been assigned a language.
pub type Role = volunteer | coordinator | admin

// The gap is for roles that are added later, since a saved rank can't change its meaning.
pub table Role.rank(self) -> Int {
  :volunteer   => 0
  :coordinator => 1
  :admin       => 5
}

// A new account has rank 0, and every rule about roles relies on this order.
claim 0 == Role.volunteer.rank() and 0 < Role.coordinator.rank() < Role.admin.rank()

pub fn with_rank(rank: Int) -> Role {
  Role.all.filter(role => role.rank() <= rank).max_by(role => role.rank()) else :volunteer
}

pub fn check_is_admin(rank: Int) {
  if rank < Role.admin.rank() { fail calls.forbidden("Only an admin can give out roles.") }
}
