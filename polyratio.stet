// Exact ratios of polynomials in one variable, which remember the holes that canceling leaves.

pub module

import ./algebra/fraction
import ./algebra/polynomial

pub type Fraction = fraction.Fraction
pub type Polynomial = polynomial.Polynomial
pub type DivisionByZero = fraction.DivisionByZero
pub type NotANumber = fraction.NotANumber
