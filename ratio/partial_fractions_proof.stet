// Why the partial fractions add back: each step moves some value from the rest into a term.
part of polyratio

// The terms so far and `rest / remaining` add up to the goal at x, unless x is a pole.
spec fn adds_back(goal: Rational, terms: [Term], rest: Rational, remaining: Int, x: Int) -> Bool {
  terms_at(terms, x).plus(rest.over(whole_number(remaining))).follows(goal)
}

// Takes `term` out of `rest / (cofactor * factor^term.power)`.
proof fn step_adds_back(
  goal: Rational,
  terms: [Term],
  term: Term,
  rest: Rational,
  next_rest: Rational,
  cofactor: Int,
  x: Int,
) {
  spec factor = whole_of(term.factor).at(x)
  spec after = if term.numerator.is_zero() { terms } else { terms + [term] }

  require adds_back(goal, terms, rest, cofactor * factor.power(term.power), x)
  require next_rest.times(whole_number(factor))
    .equals(rest.minus(term.numerator.at(x).times(whole_number(cofactor))))

  claim adds_back(goal, after, next_rest, cofactor * factor.power(term.power - 1), x)

  if goal.is_defined() {
    powers_of_one(term.power)
    lower_power = factor.power(term.power - 1)
    prove factor.power(term.power) == factor * lower_power
    term_is_moved(
      goal,
      terms_at(terms, x),
      terms_at(after, x),
      term.numerator.at(x),
      rest,
      next_rest,
      factor,
      cofactor,
      lower_power,
    )
  }
}

// Takes all the terms over one factor out of `rest / remaining`.
proof fn group_is_moved(
  goal: Rational,
  terms: [Term],
  split: Split,
  rest: Rational,
  remaining: Int,
  cofactor: Int,
  x: Int,
) {
  spec whole = rest.over(whole_number(remaining))

  require adds_back(goal, terms, rest, remaining, x)
  require adds_back(whole, split.terms, split.rest.at(x), cofactor, x)

  claim adds_back(goal, split.terms + terms, split.rest.at(x), cofactor, x)

  if goal.is_defined() {
    (earlier, group) = (terms_at(terms, x), terms_at(split.terms, x))
    left = split.rest.at(x).over(whole_number(cofactor))
    terms_are_joined(split.terms, terms, x)
    prove group.plus(earlier).plus(left) == earlier.plus(group.plus(left))
    rational.plus_keeps_equality(earlier, earlier, group.plus(left), whole)
    rational.equals_is_transitive(earlier.plus(group.plus(left)), earlier.plus(whole), goal)
  }
}

proof fn powers_of_one(exponent: Int) {
  claim Int(1).power(exponent) == 1

  if exponent > 0 { powers_of_one(exponent - 1) }
}

proof fn zero_adds_nothing(a: Rational, zero: Rational, b: Rational) {
  require a.is_defined(), zero.is_defined(), b.is_defined(), zero.top == 0
  claim a.plus(b).equals(a.plus(zero.plus(b)))
}

proof fn term_and_rest_add_up(
  numerator: Rational,
  rest: Rational,
  next_rest: Rational,
  factor: Int,
  cofactor: Int,
  lower_power: Int,
) {
  require factor != 0, cofactor != 0, lower_power != 0
  require next_rest.times(whole_number(factor))
    .equals(rest.minus(numerator.times(whole_number(cofactor))))
  claim numerator.over(whole_number(factor * lower_power))
    .plus(next_rest.over(whole_number(cofactor * lower_power)))
    .equals(rest.over(whole_number(cofactor * (factor * lower_power))))

  term = Rational { top: numerator.top, bottom: numerator.bottom * (factor * lower_power) }
  left = Rational { top: next_rest.top, bottom: next_rest.bottom * (cofactor * lower_power) }
  whole = Rational { top: rest.top, bottom: rest.bottom * (cofactor * (factor * lower_power)) }
  prove numerator.is_defined() and rest.is_defined() and next_rest.is_defined()
  prove term == numerator.over(whole_number(factor * lower_power))
  prove term.is_defined() and left.is_defined() and whole.is_defined()
  prove term.plus(left).is_defined()
  multiply_both_sides(
    next_rest.top * factor * rest.bottom * numerator.bottom,
    (rest.top * numerator.bottom - numerator.top * cofactor * rest.bottom) * next_rest.bottom,
    cofactor * factor * lower_power * lower_power,
  )
  prove term.plus(left).top * whole.bottom == whole.top * term.plus(left).bottom
}

// `after` is `before` with one more term, or is the same if that term would be zero.
proof fn term_is_moved(
  goal: Rational,
  before: Rational,
  after: Rational,
  numerator: Rational,
  rest: Rational,
  next_rest: Rational,
  factor: Int,
  cofactor: Int,
  lower_power: Int,
) {
  require numerator.is_defined(), next_rest.is_defined()
  require before.plus(rest.over(whole_number(cofactor * (factor * lower_power)))).equals(goal)
  require next_rest.times(whole_number(factor))
    .equals(rest.minus(numerator.times(whole_number(cofactor))))
  require after == before.plus(numerator.over(whole_number(factor * lower_power)))
    or (after == before and numerator.top == 0)
  claim after.plus(next_rest.over(whole_number(cofactor * lower_power))).equals(goal)

  whole = rest.over(whole_number(cofactor * (factor * lower_power)))
  term = numerator.over(whole_number(factor * lower_power))
  left = next_rest.over(whole_number(cofactor * lower_power))
  term_and_rest_add_up(numerator, rest, next_rest, factor, cofactor, lower_power)
  rational.plus_is_associative(before, term, left)
  if after == before and numerator.top == 0 { zero_adds_nothing(before, term, left) }
  rational.plus_keeps_equality(before, before, term.plus(left), whole)
  rational.equals_is_transitive(after.plus(left), before.plus(term.plus(left)), before.plus(whole))
}

proof fn rest_becomes_polynomial(
  goal: Rational,
  terms: Rational,
  rest: Rational,
  remaining: Int,
  quotient: Rational,
) {
  require terms.plus(rest.over(whole_number(remaining))).equals(goal)
  require quotient.times(whole_number(remaining)).equals(rest)
  claim terms.plus(quotient).equals(goal)

  rational.plus_keeps_equality(terms, terms, quotient, rest.over(whole_number(remaining)))
}

// The rest is about `sum`, which adds the terms up in groups.
proof fn terms_are_joined(a: [Term], b: [Term], x: Int) {
  decreases b.size
  claim terms_at(a + b, x) == terms_at(a, x).plus(terms_at(b, x))

  if b.last() is some(last) {
    shorter = b[..b.size - 1]
    terms_are_joined(a, shorter, x)
  }
}

proof fn group_is_added(
  after: Rational,
  before: Rational,
  added: Rational,
  earlier: Rational,
  group: Rational,
  whole_part: Rational,
  holes: Polynomial,
  x: Int,
) {
  require before.matches(with_holes(earlier.plus(whole_part), holes, x))
  require added.matches(group), after.matches(before.plus(added))
  claim after.matches(with_holes(earlier.plus(group).plus(whole_part), holes, x))

  prove earlier.plus(whole_part).plus(group) == earlier.plus(group).plus(whole_part)

  if after.is_defined() {
    rational.plus_keeps_equality(before, earlier.plus(whole_part), added, group)
  }
}

// One step of Horner's rule. The `lower` terms add up to `before / factor^power`.
proof fn term_is_gathered(
  term: Term,
  lower: [Term],
  before: Rational,
  raised: Rational,
  after: Rational,
  power: Int,
  x: Int,
) {
  spec factor = whole_of(term.factor).at(x)

  require 0 <= power <= term.power
  require before.over(whole_number(factor.power(power))).matches(terms_at(lower, x))
  require raised.equals(before.times(whole_number(factor.power(term.power - power))))
  require after.equals(raised.plus(term.numerator.at(x)))

  claim after.over(whole_number(factor.power(term.power))).matches(terms_at([term] + lower, x))

  terms_are_joined([term], lower, x)
  powers_of_one(term.power)
  power_of_sum(factor, power, term.power - power)
  over_one_denominator(
    term.numerator.at(x),
    terms_at(lower, x),
    before,
    raised,
    after,
    factor.power(power),
    factor.power(term.power - power),
  )
}

proof fn over_one_denominator(
  numerator: Rational,
  lower: Rational,
  before: Rational,
  raised: Rational,
  after: Rational,
  low: Int,
  extra: Int,
) {
  spec high = whole_number(low * extra)

  require before.over(whole_number(low)).matches(lower)
  require raised.equals(before.times(whole_number(extra))), after.equals(raised.plus(numerator))

  claim after.over(high).matches(numerator.over(high).plus(lower))

  if low * extra != 0 {
    prove raised.over(high).equals(before.over(whole_number(low)))
    rational.equals_is_transitive(raised.over(high), before.over(whole_number(low)), lower)
    rational.plus_keeps_equality(
      numerator.over(high),
      numerator.over(high),
      raised.over(high),
      lower,
    )
    rational.over_distributes(after, numerator, raised, low * extra)
    rational.equals_is_transitive(
      after.over(high),
      numerator.over(high).plus(raised.over(high)),
      numerator.over(high).plus(lower),
    )
  }
}
