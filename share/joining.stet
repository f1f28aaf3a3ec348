// Whether people can create their own accounts, and ask to be let in. If not, a host has to invite
// each of them.
pub const anyone_may_join = true
