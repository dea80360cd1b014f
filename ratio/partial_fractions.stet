// Splits a ratio into simpler ones, over the square-free factors of its denominator.
part of polyratio

// `numerator / factor^power`. The numerator isn't zero, and has a lower degree than the factor. The
// factor is square-free, and has whole coefficients with no common divisor.
pub type Term {
  pub readonly numerator: Polynomial,
  pub readonly factor: Polynomial,
  pub readonly power: Size,
}
  claim @power >= 1 and divisor_of(@factor).value() == 1

pub Term is Equal

// The ratio is `polynomial` plus all the `terms`, except at the roots of `holes`. Terms with the
// same factor are together, and the highest power comes first.
pub type PartialFractions {
  pub readonly polynomial: Polynomial,
  pub readonly terms: List<Term>,
  pub readonly holes: Polynomial,
}

pub PartialFractions is Equal

// The value of the parts at x, for claims.
pub spec fn PartialFractions.at(self, x: Int) -> Rational {
  terms_at(@terms, x).plus(@polynomial.at(x))
}

spec fn terms_at(terms: [Term], x: Int) -> Rational {
  last = terms.last() else return whole_number(0)
  terms_at(terms[..terms.size - 1], x).plus(last.at(x))
}

spec fn Term.at(self, x: Int) -> Rational {
  base = @factor.at(x)
  @numerator.at(x).over(Rational { top: base.top.power(@power), bottom: base.bottom.power(@power) })
}

spec fn are_defined_at(terms: [Term], z: Point) -> Bool {
  every term in terms { not whole_of(term.factor).is_zero_at(z) }
}

spec fn with_holes(value: Rational, holes: Polynomial, x: Int) -> Rational {
  Rational { ..value, bottom: if holes.at(x).top == 0 { 0 } else { value.bottom } }
}

// Poles of the same order share one factor, so 1/(x^2 - 1) is a single term.
pub fn Ratio.partial_fractions(self) -> PartialFractions {
  claim every x: Int { result.at(x).follows(@filled_at(x)) }
  claim result.holes == @holes()
  claim every z: Point { are_defined_at(result.terms, z) or @bottom.is_zero_at(z) }

  // What's still to be split is `rest / remaining`. A term can take a pass over `rest`, which is as
  // long as the factors that are left, so the factor that has the most terms goes first.
  var rest = @numerator(), remaining = @bottom, terms = List<Term>()
  for repeated in reverse factors.square_free_factors(@bottom) {
    invariant every x: Int {
      adds_back(@filled_at(x), terms, rest.at(x), remaining.at(x), x)
    }

    invariant every z: Point {
      (are_defined_at(terms, z) and not remaining.is_zero_at(z)) or @bottom.is_zero_at(z)
    }

    all_copies = repeated.factor.pow(repeated.multiplicity)
    cofactor = remaining.checked_div(all_copies) else panic("a factor leaves no remainder")
    prove every z: Point {
      remaining.is_zero_at(z) == (cofactor.is_zero_at(z) or all_copies.is_zero_at(z))
    } by {
      int_polynomial.product_roots(remaining, cofactor, all_copies, z)
    }

    split = if repeated.factor.is_variable() {
      split_at_zero(rest, repeated, cofactor)
    } else {
      split_over(rest, repeated, cofactor)
    }

    prove every x: Int {
      adds_back(@filled_at(x), split.terms + terms, split.rest.at(x), cofactor.at(x), x)
    } by {
      group_is_moved(@filled_at(x), terms, split, rest.at(x), remaining.at(x), cofactor.at(x), x)
    }

    terms = split.terms + terms
    rest = split.rest
    remaining = cofactor
  }

  quotient = divide_by_factor(rest, from_whole(copy remaining))
  prove every x: Int {
    terms_at(terms, x).plus(quotient.at(x)).follows(@filled_at(x))
  } by {
    if @filled_at(x).is_defined() {
      rest_becomes_polynomial(
        @filled_at(x),
        terms_at(terms, x),
        rest.at(x),
        remaining.at(x),
        quotient.at(x),
      )
    }
  }

  PartialFractions { polynomial: quotient, terms, holes: @holes() }
}

// The terms over one factor, and the numerator that's left over the other factors.
type Split { terms: List<Term>, rest: Polynomial }

fn split_over(original: Polynomial, repeated: Repeated, cofactor: IntPolynomial) -> Split {
  spec goal = Unsplit { numerator: original, repeated, cofactor }

  claim result.splits(goal)

  factor = from_whole(repeated.factor)
  inverse = inverse_modulo(from_whole(cofactor), factor)
  var terms = List<Term>(), rest = original
  for lower_power in reverse 0..repeated.multiplicity {
    invariant every term in terms { whole_of(term.factor) == repeated.factor }
    invariant every x: Int { goal.is_sum(terms, rest.at(x), lower_power, x) }

    // Taking this term away leaves a multiple of the factor on top, which then cancels.
    numerator = divide(divide(rest, factor).1.mul(inverse), factor).1
    next_rest = without_term(rest, numerator, cofactor, repeated.factor)
    term = Term { numerator, factor, power: lower_power + 1 }
    prove every x: Int {
      goal.is_sum(with_term(terms, term), next_rest.at(x), lower_power, x)
    } by {
      step_adds_back(goal, terms, term, rest.at(x), next_rest.at(x), x)
    }

    rest = next_rest
    if not term.numerator.is_zero() { terms.push(term) }
  }

  Split { terms, rest }
}

// The same, where the factor is x, as in a filter with thousands of taps. Each term then depends
// only on the lowest coefficient that's left, so the higher ones needn't be touched until their
// turn.
fn split_at_zero(original: Polynomial, repeated: Repeated, cofactor: IntPolynomial) -> Split {
  spec goal = Unsplit { numerator: original, repeated, cofactor }

  proved require every x: Int { repeated.factor.at(x) == x }
  claim result.splits(goal)

  // What's still to be split is `carry` plus the taps that haven't been reached, over `divisor`.
  (taps, divisor, count) = (whole_of(original), divisor_of(original), repeated.multiplicity)
  var terms = List<Term>(), carry = Polynomial.from_ints([])
  prove every x: Int { goal.is_sum(terms, goal.rest_at(carry, 0, x), count, x) } by {
    int_polynomial.formal_values(taps, x)
    rest_is_replaced(goal, terms, original.at(x), goal.rest_at(carry, 0, x), count, x)
  }

  for at in 0..count {
    invariant every term in terms { whole_of(term.factor) == repeated.factor }
    invariant every x: Int {
      goal.is_sum(terms, goal.rest_at(carry, at, x), count - at, x)
    }

    (numerator, next) = take_lowest(carry, taps.coefficient(at), divisor, cofactor)
    term = Term { numerator, factor: from_whole(repeated.factor), power: count - at }
    prove every x: Int {
      goal.is_sum(with_term(terms, term), goal.rest_at(next, at + 1, x), term.power - 1, x)
    } by {
      tap_is_reached(goal, carry, next, term.numerator.at(x), at, x)
      step_adds_back(
        goal,
        terms,
        term,
        goal.rest_at(carry, at, x),
        goal.rest_at(next, at + 1, x),
        x,
      )
    }

    carry = next
    if not term.numerator.is_zero() { terms.push(term) }
  }

  whole = whole_of(carry).add_multiple(taps.shifted_down(count), divisor_of(carry))
  rest = polynomial.over(whole, divisor_of(carry).mul(divisor))
  prove every x: Int { goal.is_sum(terms, rest.at(x), 0, x) } by {
    rest_is_replaced(goal, terms, goal.rest_at(carry, count, x), rest.at(x), 0, x)
  }

  Split { terms, rest }
}

// Takes the multiple of the cofactor from `carry + tap` that leaves a multiple of x. Returns that
// multiple over `divisor`, which is a term's numerator, and what's left over x, the next carry.
fn take_lowest(
  carry: Polynomial,
  tap: Integer,
  divisor: Integer,
  cofactor: IntPolynomial,
) -> (Polynomial, Polynomial) {
  proved require divisor.value() > 0
  claim every x: Int {
    is_taken(
      carry.at(x),
      tap.value(),
      divisor.value(),
      cofactor.at(x),
      result.0.at(x),
      result.1.at(x),
      x,
    )
  }

  lowest = cofactor.coefficient(0)
  low = whole_of(carry).add_multiple(IntPolynomial.constant(tap), divisor_of(carry))
  (top, bottom) = (low.coefficient(0), divisor_of(carry).mul(lowest))
  left = low.scale(lowest).add_multiple(cofactor, top.neg()).shifted_down(1)

  prove every x: Int {
    left.at(x) * x
      == lowest.value() * (carry.at(x).top + carry.at(x).bottom * tap.value())
        - top.value() * cofactor.at(x)
  } by {
    prove low.at(x) == carry.at(x).top + carry.at(x).bottom * tap.value()
  }

  // Each carry's divisor is longer than the last, but they all have only the primes of `lowest`.
  numerator = over_powers_of(lowest.mul(divisor), IntPolynomial.constant(top), bottom.mul(divisor))
  next_carry = over_powers_of(lowest, left, bottom)
  prove every x: Int {
    is_taken(
      carry.at(x),
      tap.value(),
      divisor.value(),
      cofactor.at(x),
      numerator.at(x),
      next_carry.at(x),
      x,
    )
  } by {
    lowest_is_taken(
      carry.at(x),
      tap.value(),
      divisor.value(),
      cofactor.at(x),
      numerator.at(x),
      next_carry.at(x),
      x,
      lowest.value(),
      low.term(0),
      left.at(x),
    )
  }

  (numerator, next_carry)
}

// Returns `(rest - numerator * cofactor) / factor`.
fn without_term(
  rest: Polynomial,
  numerator: Polynomial,
  cofactor: IntPolynomial,
  factor: IntPolynomial,
) -> Polynomial {
  claim every x: Int {
    result.at(x)
      .times(whole_number(factor.at(x)))
      .equals(rest.at(x).minus(numerator.at(x).times(whole_number(cofactor.at(x)))))
  }

  product = numerator.mul(from_whole(cofactor))
  difference = rest.sub(product)
  prove every x: Int {
    difference.at(x).equals(rest.at(x).minus(numerator.at(x).times(whole_number(cofactor.at(x)))))
  } by {
    exact = numerator.at(x).times(whole_number(cofactor.at(x)))
    rational.plus_keeps_equality(rest.at(x), rest.at(x), product.at(x).negated(), exact.negated())
  }

  divide_by_factor(difference, from_whole(factor))
}
