// Each account has one role, which is saved as its rank (`user.role`). An export that takes `Staff`
// in place of `User` refuses anyone who isn't a host.

pub type Role = member | host

// The gap is for roles that are added later, since a saved rank can't change its meaning.
pub table Role.rank(self) -> Int {
  :member => 0
  :host   => 5
}

pub fn is_host(rank: Int) -> Bool {
  // The rules share this with the code. Every account starts at 0, and so does a visitor.
  claim if rank == 0 or rank == Role.member.rank() { not result }

  rank >= Role.host.rank()
}
