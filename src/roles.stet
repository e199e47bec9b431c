// Each account has one role, which is saved as its rank (`user.role`). An export that takes `Staff`
// in place of `User` refuses everyone but an owner.

pub type Role = seller | owner

// The gap is for roles that are added later, since a saved rank can't change its meaning.
pub table Role.rank(self) -> Int {
  :seller => 0
  :owner  => 5
}

pub fn is_owner(rank: Int) -> Bool { rank >= Role.owner.rank() }

// The rules and the mutations both ask `is_owner`, so only this would notice a mistake in it.
claim every role: Role { is_owner(role.rank()) == (role is :owner) }

pub fn with_rank(rank: Int) -> Role {
  if is_owner(rank) { :owner } else { :seller }
}
