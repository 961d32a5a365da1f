// Whether people can create their own accounts. They then wait for a leader to let them in. If not,
// a leader has to invite each of them.
pub const anyone_may_join = true
