// Exact ratios of polynomials in one variable, which remember the holes that canceling leaves.

pub module

import ./algebra/fraction

pub type Fraction = fraction.Fraction
pub type DivisionByZero = fraction.DivisionByZero
pub type NotANumber = fraction.NotANumber
