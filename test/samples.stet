// The numbers and ratios that more than one script in this folder needs.
import polyratio { Fraction, Polynomial, Ratio }
import random

// Returns the sum of some terms, each of which is a coefficient and a power of z.
pub fn sparse(terms: [(Str, Int)]) -> Polynomial {
  var coefficients = List<Fraction>()
  for (coefficient, power) in terms {
    coefficients.grow_to(power + 1, Fraction.from_int(0))
    coefficients[power] = Fraction.parse(coefficient)
  }

  Polynomial.new(coefficients.reversed())
}

pub fn delay(samples: Size) -> Ratio { Ratio.variable().pow(samples).reciprocal() }

pub fn moving_average(taps: Size) -> Ratio {
  Ratio(Polynomial.from_ints(List.filled(taps, 1)), sparse([("{taps}", taps - 1)]))
}

// Returns a number that's written as `start` and then random digits.
pub fn drawn(edit rng: random.Rng, start: Str, digits: Size) -> Fraction {
  var number = copy start
  for _ in 0..digits { number.add_int(rng.below(9) + 1) }
  Fraction.parse(number)
}

// Returns the impedance of coils and capacitors that end in a resistor. The poles of each stage are
// holes of the next, and they're all on the left if each value is positive.
pub fn ladder(values: [Fraction]) -> Ratio {
  var total = Ratio.from_int(1)
  for value in values {
    total = total.add(Ratio.constant(value).mul(Ratio.variable())).reciprocal()
  }

  total
}
