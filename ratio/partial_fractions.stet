// Splits a ratio into simpler ones, over the square-free factors of its denominator.
part of polyratio

// `numerator / factor^power`. The numerator isn't zero, and has a lower degree than the factor. The
// factor is square-free, and has whole coefficients with no common divisor.
pub type Term {
  pub readonly numerator: Polynomial,
  pub readonly factor: Polynomial,
  pub readonly power: Size,
}
  claim @power >= 1 and divisor_of(@factor).value() == 1

pub Term is Equal

// The ratio is `polynomial` plus all the `terms`, except at the roots of `holes`. Terms with the
// same factor are together, and the highest power comes first.
pub type PartialFractions {
  pub readonly polynomial: Polynomial,
  pub readonly terms: List<Term>,
  pub readonly holes: Polynomial,
}

pub PartialFractions is Equal

// The value of the parts at x, for claims.
pub spec fn PartialFractions.at(self, x: Int) -> Rational {
  terms_at(@terms, x).plus(@polynomial.at(x))
}

spec fn terms_at(terms: [Term], x: Int) -> Rational {
  last = terms.last() else return whole_number(0)
  terms_at(terms[..terms.size - 1], x).plus(last.at(x))
}

spec fn Term.at(self, x: Int) -> Rational {
  base = @factor.at(x)
  @numerator.at(x).over(Rational { top: base.top.power(@power), bottom: base.bottom.power(@power) })
}

spec fn are_defined_at(terms: [Term], z: Point) -> Bool {
  every term in terms { not whole_of(term.factor).is_zero_at(z) }
}

spec fn with_holes(value: Rational, holes: Polynomial, x: Int) -> Rational {
  Rational { ..value, bottom: if holes.at(x).top == 0 { 0 } else { value.bottom } }
}

// Poles of the same order share one factor, so 1/(x^2 - 1) is a single term.
pub fn Ratio.partial_fractions(self) -> PartialFractions {
  claim every x: Int { result.at(x).follows(@filled_at(x)) }
  claim result.holes == @holes()
  claim every z: Point { are_defined_at(result.terms, z) or @bottom.is_zero_at(z) }

  // What's still to be split is `rest / remaining`. A term can take a pass over `rest`, which is as
  // long as the factors that are left, so the factor that has the most terms goes first.
  var rest = @numerator(), remaining = @bottom, terms = List<Term>()
  for repeated in reverse factors.square_free_factors(@bottom) {
    invariant every x: Int {
      adds_back(@filled_at(x), terms, rest.at(x), remaining.at(x), x)
    }

    invariant every z: Point {
      (are_defined_at(terms, z) and not remaining.is_zero_at(z)) or @bottom.is_zero_at(z)
    }

    all_copies = repeated.factor.pow(repeated.multiplicity)
    cofactor = remaining.checked_div(all_copies) else panic("a factor leaves no remainder")
    prove every z: Point {
      remaining.is_zero_at(z) == (cofactor.is_zero_at(z) or all_copies.is_zero_at(z))
    } by {
      int_polynomial.product_roots(remaining, cofactor, all_copies, z)
    }

    split = split_over(rest, repeated, cofactor)
    prove every x: Int {
      adds_back(@filled_at(x), split.terms + terms, split.rest.at(x), cofactor.at(x), x)
    } by {
      group_is_moved(@filled_at(x), terms, split, rest.at(x), remaining.at(x), cofactor.at(x), x)
    }

    terms = split.terms + terms
    rest = split.rest
    remaining = cofactor
  }

  quotient = divide_by_factor(rest, from_whole(copy remaining))
  prove every x: Int {
    terms_at(terms, x).plus(quotient.at(x)).follows(@filled_at(x))
  } by {
    if @filled_at(x).is_defined() {
      rest_becomes_polynomial(
        @filled_at(x),
        terms_at(terms, x),
        rest.at(x),
        remaining.at(x),
        quotient.at(x),
      )
    }
  }

  PartialFractions { polynomial: quotient, terms, holes: @holes() }
}

// The terms over one factor, and the numerator that's left over the other factors.
type Split { terms: List<Term>, rest: Polynomial }

// Splits `original / (cofactor * factor^multiplicity)`. If `original / cofactor` is written in
// powers of the factor, then its digits are the terms' numerators.
fn split_over(original: Polynomial, repeated: Repeated, cofactor: IntPolynomial) -> Split {
  claim result.terms.size <= repeated.multiplicity
  claim every term in result.terms { whole_of(term.factor) == repeated.factor }
  claim every x: Int { result.splits(original, repeated, cofactor, x) }

  Expansion { digits, rest } = expand(original, cofactor, repeated.factor, repeated.multiplicity)
  spec found = digits
  split = Split { terms: terms_over(repeated, digits), rest }
  prove every x: Int { split.splits(original, repeated, cofactor, x) } by {
    expansion_splits(split, found, original, repeated, cofactor, x)
  }

  split
}

// The lowest digit goes over the highest power.
fn terms_over(repeated: Repeated, take digits: List<Polynomial>) -> List<Term> {
  proved require digits.size == repeated.multiplicity
  claim result.size <= repeated.multiplicity
  claim every term in result { whole_of(term.factor) == repeated.factor }
  claim every x: Int { are_terms_of(result, old digits, repeated, x) }

  var terms = List<Term>()
  for at, numerator in take digits {
    // The terms so far are worth the digits so far, since only zeros are left out.
    invariant every x: Int { are_terms_of(terms, (old digits)[..at], repeated, x) }

    term = Term {
      numerator,
      factor: from_whole(repeated.factor),
      power: repeated.multiplicity - at,
    }

    prove every x: Int {
      are_terms_of(with_term(terms, term), (old digits)[..at + 1], repeated, x)
    } by {
      digit_becomes_term(terms, term, old digits, at, repeated, x)
    }

    if not term.numerator.is_zero() { terms.push(term) }
  }

  terms
}
