// Each account has one role, which is saved as its rank (`user.role`). An export that takes `Staff`
// in place of `User` refuses anyone whose rank is below an instructor's.
import calls

pub type Role = student | reception | instructor | admin

// The gaps are for roles that you add later, since a saved rank can't change its meaning.
pub table Role.rank(self) -> Int {
  :student    => 0
  :reception  => 1
  :instructor => 3
  :admin      => 5
}

// The rules tell the roles apart by comparing their ranks.
claim Role.student.rank() < Role.reception.rank() < Role.instructor.rank() < Role.admin.rank()

pub fn with_rank(rank: Int) -> Role {
  Role.all.filter(role => role.rank() <= rank).max_by(role => role.rank()) else :student
}

pub fn check_at_least(rank: Int, least: Role) {
  if rank < least.rank() { fail calls.forbidden("You aren't allowed to do that.") }
}
