// Exact ratios of polynomials in one variable, which remember the holes that canceling leaves.

pub module
