// Each account has one role, which is saved as its rank (`user.role`). Producers are the staff, so
// an export that takes `Staff` in place of `User` refuses liaisons.

pub type Role = liaison | producer

// The gap leaves room for later roles, since a saved rank can't change its meaning.
pub table Role.rank(self) -> Int {
  :liaison  => 0
  :producer => 5
}

pub fn is_producer(rank: Int) -> Bool {
  // The rules and the code both call this, so only these claims would notice a mistake in it.
  claim if rank == Role.liaison.rank() { not result }
  claim if rank == Role.producer.rank() { result }

  rank >= Role.producer.rank()
}

pub fn with_rank(rank: Int) -> Role {
  if is_producer(rank) { :producer } else { :liaison }
}
