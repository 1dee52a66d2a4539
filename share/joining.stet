// Whether people can create their own accounts. Any caller can draw names and phone numbers from an
// open campaign, so a lead has to invite each of them.
pub const anyone_may_join = false
