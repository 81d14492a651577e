// Each account has one role, which is saved as its rank (`user.role`). An export that takes `Staff`
// in place of `User` refuses anyone whose rank is below the staff's.
import calls

// Someone who joins by themselves waits for a director to let them in. Directors are the staff.
pub type Role = waiting | watcher | director | admin

// The gap is for roles that you add later, since a saved rank can't change its meaning.
pub table Role.rank(self) -> Int {
  :waiting  => 0
  :watcher  => 1
  :director => 2
  :admin    => 5
}

pub fn with_rank(rank: Int) -> Role {
  Role.all.filter(role => role.rank() <= rank).max_by(role => role.rank()) else :waiting
}

pub fn check_at_least(rank: Int, least: Role) {
  if rank < least.rank() { fail calls.forbidden("Your role doesn't allow that.") }
}

// The claims about who may do what compare ranks, so they'd all hold even if these were mixed up.
// A new account has rank 0.
pub proof fn ranks_go_up() {
  claim 0 == Role.waiting.rank() < Role.watcher.rank() < Role.director.rank() < Role.admin.rank()
}
