// Steers a consensus group from its current voters to a desired set.

pub module
