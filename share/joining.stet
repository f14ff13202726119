// Anyone with an account sees the broadcasters' answers, so a producer has to invite each person.
pub const anyone_may_join = false
