// The numbers and ratios that more than one script in this folder needs.
import polyratio { Fraction, Polynomial, Ratio }
import random

// Returns the sum of some terms, each of which is a coefficient and a power of z.
pub fn sparse(terms: [(Str, Int)]) -> Polynomial {
  var coefficients = List<Fraction>()
  for (coefficient, power) in terms {
    coefficients.grow_to(power + 1, Fraction.from_int(0))
    coefficients[power] = Fraction.parse(coefficient)
  }

  Polynomial.new(coefficients.reversed())
}

pub fn delay(samples: Size) -> Ratio { Ratio.variable().pow(samples).reciprocal() }

pub fn moving_average(taps: Size) -> Ratio {
  Ratio(Polynomial.from_ints(List.filled(taps, 1)), sparse([("{taps}", taps - 1)]))
}

// Returns a number that's written as `start` and then random digits.
pub fn drawn(edit rng: random.Rng, start: Str, digits: Size) -> Fraction {
  var number = copy start
  for _ in 0..digits { number.add_int(rng.below(9) + 1) }
  Fraction.parse(number)
}

// Returns the impedance of coils and capacitors that end in a resistor. The poles of each stage are
// holes of the next, and they're all on the left if each value is positive.
pub fn ladder(values: [Fraction]) -> Ratio {
  var total = Ratio.from_int(1)
  for value in values {
    total = total.add(Ratio.constant(value).mul(Ratio.variable())).reciprocal()
  }

  total
}

// Returns a polynomial whose coefficients have up to nine digits.
pub fn dense(degree: Size, seed: u64) -> Ratio {
  var rng = random.new(seed)
  coefficients = List.filled_by(degree + 1, _ => rng.below(999_999_999) + 1)
  Ratio.from_polynomial(Polynomial.from_ints(coefficients))
}

// Returns a filter with no feedback, whose taps are positive. All but one in every `gap` are 0.
pub fn drawn_taps(edit rng: random.Rng, count: Size, digits: Size, gap: Size = 1) -> Polynomial {
  Polynomial.new(List.filled_by(count, at => {
    if at % gap == 0 or at == count - 1 {
      drawn(edit rng, "0.", digits)
    } else {
      Fraction.from_int(0)
    }
  }))
}

// The filter `taps / z^order`.
pub data LongFilter { name: Text, taps: Polynomial, order: Size }

pub fn LongFilter.ratio(self) -> Ratio { Ratio.from_polynomial(@taps).mul(delay(@order)) }

// No call may take a pass over one of these for each of its poles at 0, whatever the taps are, and
// even if half of them look ahead.
pub fn long_filters() -> List<LongFilter> {
  var rng = random.new(1), filters = List<LongFilter>()
  for (digits, gap, order) in [(3, 1, 44_099), (16, 1, 44_099), (6, 441, 44_099), (6, 1, 22_049)] {
    name = "44,100 taps of {digits} digits, {gap} apart, over z^{order}"
    filters.push(LongFilter { name, taps: drawn_taps(edit rng, 44_100, digits, gap), order })
  }

  filters
}
