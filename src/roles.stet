// Each account has one role, which is saved as its rank (`user.role`). An export that takes `Staff`
// in place of `User` refuses anyone who isn't a host.

pub type Role = member | host

// The gap is for roles that are added later, since a saved rank can't change its meaning.
pub table Role.rank(self) -> Int {
  :member => 0
  :host   => 5
}

pub fn is_host(rank: Int) -> Bool { rank >= Role.host.rank() }
