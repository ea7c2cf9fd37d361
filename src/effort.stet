// How a search spends its tries. Changing any of these changes the round that a seed gives.

pub const default_tries = 2000

// A try begins with this many random moves, to get away from the round that the last one ended on.
pub const moves_per_shake = 3

// A shake stops after this many draws, since a tight round may have no valid move at all.
pub const draws_per_shake = 100

// Valid moves can't always reach every valid round, so now and then a try begins with a new one.
pub const tries_per_restart = 32

// A search of this many tries or more ends on a round that's as quick as any, or with a clock, on
// one that's back as soon as any. README.md and `plan` promise both for 32.
pub const tries_for_quickest = 32

// With a clock, it's the first restart that finds such a round. The two needn't be equal.
claim tries_per_restart <= tries_for_quickest
