// Splits a ratio into simpler ones, over the square-free factors of its denominator.
part of polyratio

// `numerator / factor^power`. The numerator isn't zero, and has a lower degree than the factor. The
// factor is square-free, and has whole coefficients with no common divisor.
pub type Term {
  pub readonly numerator: Polynomial,
  pub readonly factor: Polynomial,
  pub readonly power: Size,
}

pub Term is Equal

// The ratio is `polynomial` plus all the `terms`, except at the roots of `holes`. Terms with the
// same factor are together, and the highest power comes first.
pub type PartialFractions {
  pub readonly polynomial: Polynomial,
  pub readonly terms: List<Term>,
  pub readonly holes: Polynomial,
}

pub PartialFractions is Equal

// Poles of the same order share one factor, so 1/(x^2 - 1) is a single term.
pub fn Ratio.partial_fractions(self) -> PartialFractions {
  // What's still to be split is `rest / remaining`.
  var rest = @numerator(), remaining = @denominator(), terms = List<Term>()
  for repeated in factors.square_free_factors(@bottom) {
    factor = from_whole(repeated.factor)
    cofactor = exact_quotient(remaining, from_whole(repeated.factor.pow(repeated.multiplicity)))
    inverse = inverse_modulo(cofactor, factor)
    for power in reverse 1..=repeated.multiplicity {
      // Taking this term away leaves a multiple of the factor on top, which then cancels.
      numerator = divide(divide(rest, factor).1.mul(inverse), factor).1
      rest = exact_quotient(rest.sub(numerator.mul(cofactor)), factor)
      if not numerator.is_zero() { terms.push(Term { numerator, factor, power }) }
    }

    remaining = cofactor
  }

  PartialFractions { polynomial: exact_quotient(rest, remaining), terms, holes: @holes() }
}

fn exact_quotient(dividend: Polynomial, factor: Polynomial) -> Polynomial {
  (quotient, remainder) = divide(dividend, factor)
  if not remainder.is_zero() { panic("a factor leaves no remainder") }
  quotient
}

// Returns the polynomial whose product with `value` is 1 more than a multiple of `modulus`, by
// Euclid's extended algorithm. The two must have no common factor.
fn inverse_modulo(value: Polynomial, modulus: Polynomial) -> Polynomial {
  // Each remainder is `value` times its multiplier, give or take a multiple of `modulus`.
  var previous = modulus, previous_multiplier = Polynomial.from_ints([])
  var current = divide(value, modulus).1, multiplier = Polynomial.from_ints([1])
  loop {
    // Remainders that lead with 1 have far shorter coefficients.
    leading = Polynomial.new([current.coefficient(current.degree())])
    current = exact_quotient(current, leading)
    multiplier = exact_quotient(multiplier, leading)
    if current.degree() == 0 { return multiplier }

    (quotient, remainder) = divide(previous, current)
    next_multiplier = previous_multiplier.sub(quotient.mul(multiplier))
    previous = replace(edit current, remainder)
    previous_multiplier = replace(edit multiplier, next_multiplier)
  }
}

pub fn Term.to_ratio(self) -> Ratio {
  bottom = whole_of(@factor).pow(@power).scale(divisor_of(@numerator))
  cancel(whole_of(@numerator), bottom, IntPolynomial.one())
}

// Adds the parts up again, which gives the ratio that they came from, with its holes.
pub fn PartialFractions.sum(self) -> Ratio {
  var total = Ratio { ..Ratio.from_polynomial(@polynomial), excluded: whole_of(@holes) }
  for group in @terms.chunks_by(term => term.factor) { total = total.add(group_sum(group)) }
  total
}

// Adds terms that have the same factor by Horner's rule, so that it only has to cancel once.
fn group_sum(terms: [Term]) -> Ratio {
  factor = whole_of(terms[0].factor)
  var numerator = Polynomial.from_ints([]), power = 0
  for term in reverse terms {
    numerator = numerator.mul(from_whole(factor.pow(term.power - power))).add(term.numerator)
    power = term.power
  }

  Term { ..terms[0], numerator }.to_ratio()
}
