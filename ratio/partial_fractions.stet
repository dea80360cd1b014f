// Splits a ratio into simpler ones, over the square-free factors of its denominator.
part of polyratio

// `numerator / factor^power`. The numerator isn't zero, and has a lower degree than the factor. The
// factor is square-free, and has whole coefficients with no common divisor.
pub type Term {
  pub readonly numerator: Polynomial,
  pub readonly factor: Polynomial,
  pub readonly power: Size,
}

pub Term is Equal

// The ratio is `polynomial` plus all the `terms`, except at the roots of `holes`. Terms with the
// same factor are together, and the highest power comes first.
pub type PartialFractions {
  pub readonly polynomial: Polynomial,
  pub readonly terms: List<Term>,
  pub readonly holes: Polynomial,
}

pub PartialFractions is Equal

// The value of the parts at x, for claims.
pub spec fn PartialFractions.at(self, x: Int) -> Rational {
  terms_at(@terms, x).plus(@polynomial.at(x))
}

spec fn terms_at(terms: [Term], x: Int) -> Rational {
  last = terms.last() else return whole_number(0)
  terms_at(terms[..terms.size - 1], x).plus(last.at(x))
}

spec fn Term.at(self, x: Int) -> Rational {
  base = @factor.at(x)
  @numerator.at(x).over(Rational { top: base.top.power(@power), bottom: base.bottom.power(@power) })
}

// Poles of the same order share one factor, so 1/(x^2 - 1) is a single term.
pub fn Ratio.partial_fractions(self) -> PartialFractions {
  claim every x: Int { result.at(x).follows(@filled_at(x)) }
  claim result.holes == @holes()

  // What's still to be split is `rest / remaining`.
  var rest = @numerator(), remaining = @bottom, terms = List<Term>()
  for repeated in factors.square_free_factors(@bottom) {
    invariant every x: Int { adds_back(self, terms, rest, remaining.at(x), x) }

    cofactor = remaining.checked_div(repeated.factor.pow(repeated.multiplicity))
      else panic("a factor leaves no remainder")
    factor = from_whole(repeated.factor)
    inverse = inverse_modulo(from_whole(cofactor), factor)
    for lower_power in reverse 0..repeated.multiplicity {
      invariant every x: Int {
        adds_back(self, terms, rest, cofactor.at(x) * repeated.factor.at(x).power(lower_power), x)
      }

      // Taking this term away leaves a multiple of the factor on top, which then cancels.
      numerator = divide(divide(rest, factor).1.mul(inverse), factor).1
      next_rest = without_term(rest, numerator, cofactor, repeated.factor)
      term = Term { numerator, factor, power: lower_power + 1 }
      proof step_adds_back(self, terms, term, rest, next_rest, cofactor)
      rest = next_rest
      if not term.numerator.is_zero() { terms.push(term) }
    }

    remaining = cofactor
  }

  quotient = exact_quotient(rest, from_whole(copy remaining))
  prove every x: Int {
    terms_at(terms, x).plus(quotient.at(x)).follows(@filled_at(x))
  } by {
    if @filled_at(x).is_defined() {
      rest_becomes_polynomial(
        @filled_at(x),
        terms_at(terms, x),
        rest.at(x),
        remaining.at(x),
        quotient.at(x),
      )
    }
  }

  PartialFractions { polynomial: quotient, terms, holes: @holes() }
}

// Returns `(rest - numerator * cofactor) / factor`.
fn without_term(
  rest: Polynomial,
  numerator: Polynomial,
  cofactor: IntPolynomial,
  factor: IntPolynomial,
) -> Polynomial {
  claim every x: Int {
    result.at(x)
      .times(whole_number(factor.at(x)))
      .equals(rest.at(x).minus(numerator.at(x).times(whole_number(cofactor.at(x)))))
  }

  product = numerator.mul(from_whole(cofactor))
  difference = rest.sub(product)
  prove every x: Int {
    difference.at(x).equals(rest.at(x).minus(numerator.at(x).times(whole_number(cofactor.at(x)))))
  } by {
    exact = numerator.at(x).times(whole_number(cofactor.at(x)))
    rational.plus_keeps_equality(rest.at(x), rest.at(x), product.at(x).negated(), exact.negated())
  }

  exact_quotient(difference, from_whole(factor))
}

fn exact_quotient(dividend: Polynomial, factor: Polynomial) -> Polynomial {
  claim every x: Int { result.at(x).times(factor.at(x)).equals(dividend.at(x)) }

  (quotient, remainder) = divide(dividend, factor)
  if not remainder.is_zero() { panic("a factor leaves no remainder") }
  quotient
}

// Returns the polynomial whose product with `value` is 1 more than a multiple of `modulus`, by
// Euclid's extended algorithm. The two must have no common factor.
fn inverse_modulo(value: Polynomial, modulus: Polynomial) -> Polynomial {
  // Each remainder is `value` times its multiplier, give or take a multiple of `modulus`.
  var previous = modulus, previous_multiplier = Polynomial.from_ints([])
  var current = divide(value, modulus).1, multiplier = Polynomial.from_ints([1])
  loop {
    // Remainders that lead with 1 have far shorter coefficients.
    leading = Polynomial.new([current.coefficient(current.degree())])
    current = exact_quotient(current, leading)
    multiplier = exact_quotient(multiplier, leading)
    if current.degree() == 0 { return multiplier }

    (quotient, remainder) = divide(previous, current)
    next_multiplier = previous_multiplier.sub(quotient.mul(multiplier))
    previous = replace(edit current, remainder)
    previous_multiplier = replace(edit multiplier, next_multiplier)
  }
}

pub fn Term.to_ratio(self) -> Ratio {
  bottom = whole_of(@factor).pow(@power).scale(divisor_of(@numerator))
  cancel(whole_of(@numerator), bottom, IntPolynomial.one())
}

// Adds the parts up again, which gives the ratio that they came from, with its holes.
pub fn PartialFractions.sum(self) -> Ratio {
  var total = Ratio { ..Ratio.from_polynomial(@polynomial), excluded: whole_of(@holes) }
  for group in @terms.chunks_by(term => term.factor) { total = total.add(group_sum(group)) }
  total
}

// Adds terms that have the same factor by Horner's rule, so that it only has to cancel once.
fn group_sum(terms: [Term]) -> Ratio {
  factor = whole_of(terms[0].factor)
  var numerator = Polynomial.from_ints([]), power = 0
  for term in reverse terms {
    numerator = numerator.mul(from_whole(factor.pow(term.power - power))).add(term.numerator)
    power = term.power
  }

  Term { ..terms[0], numerator }.to_ratio()
}
