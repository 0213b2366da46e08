// Profiles how many different keys pass between repeat uses of the same key.

pub module
