// Why the partial fractions add back: each step moves some value from the rest into a term.
part of polyratio

// The terms so far and `rest / remaining` add up to the goal at x, unless x is a pole.
spec fn adds_back(goal: Rational, terms: [Term], rest: Rational, remaining: Int, x: Int) -> Bool {
  terms_at(terms, x).plus(rest.over(whole_number(remaining))).follows(goal)
}

// `numerator / (cofactor * factor^multiplicity)`.
spec data Unsplit { numerator: Polynomial, repeated: Repeated, cofactor: IntPolynomial }

spec fn Unsplit.at(self, x: Int) -> Rational {
  @numerator.at(x)
    .over(whole_number(@cofactor.at(x) * @repeated.factor.at(x).power(@repeated.multiplicity)))
}

// True if the terms and `rest / (cofactor * factor^power)` add up to this at x.
spec fn Unsplit.is_sum(self, terms: [Term], rest: Rational, power: Int, x: Int) -> Bool {
  adds_back(@at(x), terms, rest, @cofactor.at(x) * @repeated.factor.at(x).power(power), x)
}

spec fn Split.splits(self, goal: Unsplit) -> Bool {
  (every term in @terms { whole_of(term.factor) == goal.repeated.factor }) and every x: Int {
    adds_back(goal.at(x), @terms, @rest.at(x), goal.cofactor.at(x), x)
  }
}

spec fn with_term(terms: [Term], term: Term) -> [Term] {
  if term.numerator.is_zero() { terms } else { terms + [term] }
}

// Takes `term` out of `rest / (cofactor * factor^term.power)`.
proof fn step_adds_back(
  goal: Unsplit,
  terms: [Term],
  term: Term,
  rest: Rational,
  next_rest: Rational,
  x: Int,
) {
  spec (factor, cofactor) = (goal.repeated.factor.at(x), goal.cofactor.at(x))
  spec after = with_term(terms, term)

  require whole_of(term.factor) == goal.repeated.factor, goal.is_sum(terms, rest, term.power, x)
  require next_rest.times(whole_number(factor))
    .equals(rest.minus(term.numerator.at(x).times(whole_number(cofactor))))

  claim goal.is_sum(after, next_rest, term.power - 1, x)

  if goal.at(x).is_defined() {
    powers_of_one(term.power)
    lower_power = factor.power(term.power - 1)
    prove factor.power(term.power) == factor * lower_power
    term_is_moved(
      goal.at(x),
      terms_at(terms, x),
      terms_at(after, x),
      term.numerator.at(x),
      rest,
      next_rest,
      factor,
      cofactor,
      lower_power,
    )
  }
}

// Takes all the terms over one factor out of `rest / remaining`.
proof fn group_is_moved(
  goal: Rational,
  terms: [Term],
  split: Split,
  rest: Rational,
  remaining: Int,
  cofactor: Int,
  x: Int,
) {
  spec whole = rest.over(whole_number(remaining))

  require adds_back(goal, terms, rest, remaining, x)
  require adds_back(whole, split.terms, split.rest.at(x), cofactor, x)

  claim adds_back(goal, split.terms + terms, split.rest.at(x), cofactor, x)

  if goal.is_defined() {
    (earlier, group) = (terms_at(terms, x), terms_at(split.terms, x))
    left = split.rest.at(x).over(whole_number(cofactor))
    terms_are_joined(split.terms, terms, x)
    rational.plus_keeps_equality(earlier, earlier, group.plus(left), whole)
  }
}

proof fn powers_of_one(exponent: Int) {
  claim Int(1).power(exponent) == 1

  if exponent > 0 { powers_of_one(exponent - 1) }
}

proof fn zero_adds_nothing(a: Rational, zero: Rational, b: Rational) {
  require a.is_defined(), zero.is_defined(), b.is_defined(), zero.top == 0
  claim a.plus(b).equals(a.plus(zero.plus(b)))
}

proof fn term_and_rest_add_up(
  numerator: Rational,
  rest: Rational,
  next_rest: Rational,
  factor: Int,
  cofactor: Int,
  lower_power: Int,
) {
  require factor != 0, cofactor != 0, lower_power != 0
  require next_rest.times(whole_number(factor))
    .equals(rest.minus(numerator.times(whole_number(cofactor))))
  claim numerator.over(whole_number(factor * lower_power))
    .plus(next_rest.over(whole_number(cofactor * lower_power)))
    .equals(rest.over(whole_number(cofactor * (factor * lower_power))))

  term = Rational { top: numerator.top, bottom: numerator.bottom * (factor * lower_power) }
  left = Rational { top: next_rest.top, bottom: next_rest.bottom * (cofactor * lower_power) }
  whole = Rational { top: rest.top, bottom: rest.bottom * (cofactor * (factor * lower_power)) }
  prove numerator.is_defined() and rest.is_defined() and next_rest.is_defined()
  prove term == numerator.over(whole_number(factor * lower_power))
  prove term.is_defined() and left.is_defined() and whole.is_defined()
  prove term.plus(left).is_defined()
  multiply_both_sides(
    next_rest.top * factor * rest.bottom * numerator.bottom,
    (rest.top * numerator.bottom - numerator.top * cofactor * rest.bottom) * next_rest.bottom,
    cofactor * factor * lower_power * lower_power,
  )
  prove term.plus(left).top * whole.bottom == whole.top * term.plus(left).bottom
}

// `after` is `before` with one more term, or is the same if that term would be zero.
proof fn term_is_moved(
  goal: Rational,
  before: Rational,
  after: Rational,
  numerator: Rational,
  rest: Rational,
  next_rest: Rational,
  factor: Int,
  cofactor: Int,
  lower_power: Int,
) {
  require numerator.is_defined(), next_rest.is_defined()
  require before.plus(rest.over(whole_number(cofactor * (factor * lower_power)))).equals(goal)
  require next_rest.times(whole_number(factor))
    .equals(rest.minus(numerator.times(whole_number(cofactor))))
  require after == before.plus(numerator.over(whole_number(factor * lower_power)))
    or (after == before and numerator.top == 0)
  claim after.plus(next_rest.over(whole_number(cofactor * lower_power))).equals(goal)

  whole = rest.over(whole_number(cofactor * (factor * lower_power)))
  term = numerator.over(whole_number(factor * lower_power))
  left = next_rest.over(whole_number(cofactor * lower_power))
  term_and_rest_add_up(numerator, rest, next_rest, factor, cofactor, lower_power)
  rational.plus_is_associative(before, term, left)
  if after == before and numerator.top == 0 { zero_adds_nothing(before, term, left) }
  rational.plus_keeps_equality(before, before, term.plus(left), whole)
  rational.equals_is_transitive(after.plus(left), before.plus(term.plus(left)), before.plus(whole))
}

proof fn rest_becomes_polynomial(
  goal: Rational,
  terms: Rational,
  rest: Rational,
  remaining: Int,
  quotient: Rational,
) {
  require terms.plus(rest.over(whole_number(remaining))).equals(goal)
  require quotient.times(whole_number(remaining)).equals(rest)
  claim terms.plus(quotient).equals(goal)

  rational.plus_keeps_equality(terms, terms, quotient, rest.over(whole_number(remaining)))
}

proof fn rest_is_replaced(
  goal: Unsplit,
  terms: [Term],
  rest: Rational,
  same: Rational,
  power: Int,
  x: Int,
) {
  require goal.is_sum(terms, rest, power, x), same.equals(rest)
  claim goal.is_sum(terms, same, power, x)

  if goal.at(x).is_defined() {
    done = terms_at(terms, x)
    by = whole_number(goal.cofactor.at(x) * goal.repeated.factor.at(x).power(power))
    rational.plus_keeps_equality(done, done, same.over(by), rest.over(by))
    rational.equals_is_transitive(done.plus(same.over(by)), done.plus(rest.over(by)), goal.at(x))
  }
}

// The numerator that's left in `split_at_zero`, once it has reached this many taps.
spec fn Unsplit.rest_at(self, carry: Polynomial, reached: Int, x: Int) -> Rational {
  taps = formal.from_terms(whole_of(@numerator).coefficients, reached).at(x)
  carry.at(x).plus(whole_number(taps)).over(whole_number(divisor_of(@numerator).value()))
}

// `x * next` is `carry + tap - divisor * numerator * cofactor`.
spec fn is_taken(
  carry: Rational,
  tap: Int,
  divisor: Int,
  cofactor: Int,
  numerator: Rational,
  next: Rational,
  x: Int,
) -> Bool {
  next.times(whole_number(x))
    .equals(carry.plus(whole_number(tap)).minus(numerator.times(whole_number(divisor * cofactor))))
}

proof fn lowest_is_taken(
  carry: Rational,
  tap: Int,
  divisor: Int,
  cofactor: Int,
  numerator: Rational,
  next: Rational,
  x: Int,
  lowest: Int,
  top: Int,
  left: Int,
) {
  spec bottom = carry.bottom * lowest

  require left * x == lowest * (carry.top + carry.bottom * tap) - top * cofactor
  require numerator.equals(Rational { top, bottom: bottom * divisor }),
    next.equals(Rational { top: left, bottom })

  claim is_taken(carry, tap, divisor, cofactor, numerator, next, x)

  (low, taken) = (carry.plus(whole_number(tap)), Rational { top: top * cofactor, bottom })
  multiple = numerator.times(whole_number(divisor * cofactor))
  rational.plus_keeps_equality(low, low, taken.negated(), multiple.negated())
  rational.equals_is_transitive(
    next.times(whole_number(x)),
    Rational { top: left * x, bottom },
    low.minus(taken),
  )
}

proof fn tap_is_reached(
  goal: Unsplit,
  carry: Polynomial,
  next: Polynomial,
  numerator: Rational,
  reached: Int,
  x: Int,
) {
  spec (taps, divisor) = (whole_of(goal.numerator), divisor_of(goal.numerator).value())
  spec (tap, cofactor) = (taps.term(reached), goal.cofactor.at(x))

  require reached >= 0, is_taken(carry.at(x), tap, divisor, cofactor, numerator, next.at(x), x)

  claim goal.rest_at(next, reached + 1, x)
    .times(whole_number(x))
    .equals(goal.rest_at(carry, reached, x).minus(numerator.times(whole_number(cofactor))))

  higher = formal.from_terms(taps.coefficients, reached + 1).at(x)
  higher_taps_are_carried(carry.at(x), tap, divisor, cofactor, numerator, next.at(x), x, higher)
}

proof fn higher_taps_are_carried(
  carry: Rational,
  tap: Int,
  divisor: Int,
  cofactor: Int,
  numerator: Rational,
  next: Rational,
  x: Int,
  higher: Int,
) {
  require divisor != 0, is_taken(carry, tap, divisor, cofactor, numerator, next, x)
  claim next.plus(whole_number(higher))
    .over(whole_number(divisor))
    .times(whole_number(x))
    .equals(
      carry.plus(whole_number(tap + x * higher))
        .over(whole_number(divisor))
        .minus(numerator.times(whole_number(cofactor)))
    )

  prove carry.is_defined() and next.is_defined() and numerator.is_defined()

  prove carry.bottom * divisor * numerator.bottom != 0 and next.bottom * divisor != 0
}
