// Each account has one role, which is saved as its rank (`user.role`). An export that takes `Staff`
// in place of `User` is only for heads.

pub table Role | rank: Int | label: Str {
  teacher      | 0         | "Teacher"
  head         | 5         | "Department head"  // The gap is for later roles, since a saved rank can't change.
}

pub fn is_head(rank: Int) -> Bool { rank >= Role.head.rank }

// The rules and the code both call is_head, so only this claim would notice a mistake in it.
claim every role: Role { is_head(role.rank) == (role is :head) }

pub fn with_rank(rank: Int) -> Role {
  if is_head(rank) { :head } else { :teacher }
}
