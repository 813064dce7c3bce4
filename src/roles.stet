// Each account has one role, which is saved as its rank (`user.role`). An export that takes `Staff`
// in place of `User` is only for organizers.

// Everyone who joins by themselves starts out waiting.
pub type Role = waiting | member | organizer

// The gap is for roles that are added later, since a saved rank can't change its meaning.
pub table Role.rank(self) -> Int {
  :waiting   => 0
  :member    => 1
  :organizer => 5
}

// Someone who has just joined has rank 0, and it takes more than admission to be an organizer.
claim 0 < Role.member.rank() < Role.organizer.rank()

pub fn with_rank(rank: Int) -> Role {
  Role.all.filter(role => role.rank() <= rank).max_by(role => role.rank()) else :waiting
}
