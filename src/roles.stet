// An account's rank, which is `user.role` in an export and `tx.role` in the rules, only says who is
// a coordinator. Whether someone is a member is kept in the State, where the rules can guard it.
pub const ordinary = 0
pub const coordinator = 5
