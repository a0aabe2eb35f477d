// Whether people can create their own accounts. Every account can read the right answers, so this
// would let students in. A head invites each teacher instead.
pub const anyone_may_join = false
