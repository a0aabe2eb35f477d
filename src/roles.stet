// Each account has one role, which is saved as its rank (`user.role`). An export that takes `Staff`
// in place of `User` is only for heads.

pub table Role | rank: Int | label: Str {
  teacher      | 0         | "Teacher"
  head         | 5         | "Department head"  // The gap is for later roles, since a saved rank can't change.
}

pub fn is_head(rank: Int) -> Bool { rank >= Role.head.rank }

pub fn with_rank(rank: Int) -> Role {
  if is_head(rank) { :head } else { :teacher }
}
