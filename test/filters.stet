// The sampled filters that the scripts in this folder time.
import polyratio { Fraction, Polynomial, Ratio }
import random

// Returns the sum of some terms, each of which is a coefficient and a power of z.
pub fn sparse(terms: [(Str, Int)]) -> Polynomial {
  var coefficients = List<Fraction>()
  for (coefficient, power) in terms {
    coefficients.grow_to(power + 1, Fraction.from_int(0))
    coefficients[power] = Fraction.parse(coefficient)
  }

  Polynomial.new(coefficients.reversed())
}

pub fn delay(samples: Size) -> Ratio { Ratio.variable().pow(samples).reciprocal() }

pub fn moving_average(taps: Size) -> Ratio {
  Ratio(Polynomial.from_ints(List.filled(taps, 1)), sparse([("{taps}", taps - 1)]))
}

// Returns a number that's written as `start` and then random digits.
pub fn drawn(edit rng: random.Rng, start: Str, digits: Size) -> Fraction {
  var number = copy start
  for _ in 0..digits { number.add_int(rng.below(9) + 1) }
  Fraction.parse(number)
}
