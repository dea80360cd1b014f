// Why an expansion adds up: each step moves some value from the rest into a digit.
part of expansion

proof fn digit_is_taken(
  goal: Quotient,
  digits: [Polynomial],
  digit: Polynomial,
  rest: Rational,
  next: Rational,
  base: Int,
  x: Int,
) {
  spec denominator = goal.denominator.at(x)

  require goal.is_sum(digits, rest, base, x)
  require next.times(whole_number(base))
    .equals(rest.minus(digit.at(x).times(whole_number(denominator))))

  claim goal.is_sum(digits + [digit], next, base, x)

  (done, place) = (digits_at(digits, base, x), base.power(digits.size))
  prove base.power(digits.size + 1) == base * place
  value_is_moved(goal.numerator.at(x), done, digit.at(x), rest, next, denominator, base, place)
}

// `done` is the value of the digits so far, and `place` is the power of the base for the next one.
proof fn value_is_moved(
  total: Rational,
  done: Rational,
  digit: Rational,
  rest: Rational,
  next: Rational,
  denominator: Int,
  base: Int,
  place: Int,
) {
  spec (below, weight) = (whole_number(denominator), whole_number(place))

  require done.times(below).plus(rest.times(weight)).equals(total)
  require next.times(whole_number(base)).equals(rest.minus(digit.times(below)))

  claim done.plus(digit.times(weight))
    .times(below)
    .plus(next.times(whole_number(base * place)))
    .equals(total)

  moved = digit.times(below).plus(next.times(whole_number(base)))
  prove moved.equals(rest)
  rational.plus_keeps_equality(
    done.times(below),
    done.times(below),
    moved.times(weight),
    rest.times(weight),
  )
}

// The rest in `power_series`, once it has read this many taps.
spec fn Quotient.rest_at(self, carry: Polynomial, count: Int, x: Int) -> Rational {
  taps = formal.from_terms(whole_of(@numerator).coefficients, count).at(x)
  carry.at(x).plus(whole_number(taps)).over(whole_number(divisor_of(@numerator).value()))
}

spec fn Quotient.is_carried(self, digits: [Polynomial], carry: Polynomial) -> Bool {
  opaque

  every x: Int { @is_sum(digits, @rest_at(carry, digits.size, x), x, x) }
}

proof fn nothing_is_carried(goal: Quotient, carry: Polynomial) {
  require every x: Int { carry.at(x).top == 0 }
  claim goal.is_carried([], carry)

  prove every x: Int { goal.is_sum([], goal.rest_at(carry, 0, x), x, x) } by {
    int_polynomial.formal_values(whole_of(goal.numerator), x)
  }
}

proof fn carry_becomes_rest(
  goal: Quotient,
  digits: [Polynomial],
  carry: Polynomial,
  rest: Polynomial,
) {
  require goal.is_carried(digits, carry)
  require every x: Int { rest.at(x).equals(goal.rest_at(carry, digits.size, x)) }
  claim every x: Int { goal.is_sum(digits, rest.at(x), x, x) } by {
    done = digits_at(digits, x, x).times(whole_number(goal.denominator.at(x)))
    (same, weight) = (goal.rest_at(carry, digits.size, x), whole_number(x.power(digits.size)))
    rational.plus_keeps_equality(done, done, rest.at(x).times(weight), same.times(weight))
  }
}

// What `take_lowest` is given.
spec data Step { carry: Polynomial, tap: Int, divisor: Int, denominator: IntPolynomial }

// True if `x * next` is `carry + tap - divisor * digit * denominator`.
spec fn Step.gives(self, digit: Polynomial, next: Polynomial, x: Int) -> Bool {
  taken = digit.at(x).times(whole_number(@divisor * @denominator.at(x)))
  next.at(x).times(whole_number(x)).equals(@carry.at(x).plus(whole_number(@tap)).minus(taken))
}

proof fn lowest_is_taken(
  step: Step,
  low: IntPolynomial,
  shifted: IntPolynomial,
  digit: Polynomial,
  next: Polynomial,
) {
  spec (lowest, top) = (step.denominator.term(0), low.term(0))
  spec bottom = divisor_of(step.carry).value() * lowest

  require every x: Int {
    low.at(x) == step.carry.at(x).plus(whole_number(step.tap)).top
  }

  require every x: Int {
    shifted.at(x) * x == lowest * low.at(x) - top * step.denominator.at(x)
  }

  require every x: Int {
    digit.at(x).equals(Rational { top, bottom: bottom * step.divisor })
  }

  require every x: Int { next.at(x).equals(Rational { top: shifted.at(x), bottom }) }

  claim every x: Int { step.gives(digit, next, x) } by {
    sum = step.carry.at(x).plus(whole_number(step.tap))
    taken = Rational { top: top * step.denominator.at(x), bottom }
    multiple = digit.at(x).times(whole_number(step.divisor * step.denominator.at(x)))
    rational.plus_keeps_equality(sum, sum, taken.negated(), multiple.negated())
    rational.equals_is_transitive(
      next.at(x).times(whole_number(x)),
      Rational { top: shifted.at(x) * x, bottom },
      sum.minus(taken),
    )
  }
}

proof fn tap_is_read(
  goal: Quotient,
  digits: [Polynomial],
  carry: Polynomial,
  digit: Polynomial,
  next: Polynomial,
) {
  spec (taps, divisor) = (whole_of(goal.numerator), divisor_of(goal.numerator).value())
  spec at = digits.size
  spec step = Step { carry, tap: taps.term(at), divisor, denominator: goal.denominator }

  require goal.is_carried(digits, carry), every x: Int { step.gives(digit, next, x) }

  claim goal.is_carried(digits + [digit], next)

  prove every x: Int {
    goal.is_sum(digits + [digit], goal.rest_at(next, at + 1, x), x, x)
  } by {
    higher = formal.from_terms(taps.coefficients, at + 1).at(x)
    higher_taps_are_carried(
      carry.at(x),
      step.tap,
      divisor,
      goal.denominator.at(x),
      digit.at(x),
      next.at(x),
      x,
      higher,
    )
    digit_is_taken(
      goal,
      digits,
      digit,
      goal.rest_at(carry, at, x),
      goal.rest_at(next, at + 1, x),
      x,
      x,
    )
  }
}

proof fn higher_taps_are_carried(
  carry: Rational,
  tap: Int,
  divisor: Int,
  denominator: Int,
  digit: Rational,
  next: Rational,
  x: Int,
  higher: Int,
) {
  require divisor != 0
  require next.times(whole_number(x))
    .equals(carry.plus(whole_number(tap)).minus(digit.times(whole_number(divisor * denominator))))
  claim next.plus(whole_number(higher))
    .over(whole_number(divisor))
    .times(whole_number(x))
    .equals(
      carry.plus(whole_number(tap + x * higher))
        .over(whole_number(divisor))
        .minus(digit.times(whole_number(denominator)))
    )

  prove carry.is_defined() and next.is_defined() and digit.is_defined()

  prove carry.bottom * divisor * digit.bottom != 0 and next.bottom * divisor != 0
}
