// Why the partial fractions add back: each step moves some value from the rest into a term.
part of polyratio

// The terms so far and `rest / remaining` add up to the goal at x, unless x is a pole.
spec fn adds_back(goal: Rational, terms: [Term], rest: Rational, remaining: Int, x: Int) -> Bool {
  terms_at(terms, x).plus(rest.over(whole_number(remaining))).follows(goal)
}

// The terms add up to the digits' value over `factor^multiplicity`.
spec fn are_terms_of(terms: [Term], digits: [Polynomial], repeated: Repeated, x: Int) -> Bool {
  base = repeated.factor.at(x)
  terms_at(terms, x)
    .follows(digits_at(digits, base, x).over(whole_number(base.power(repeated.multiplicity))))
}

spec fn with_term(terms: [Term], term: Term) -> [Term] {
  if term.numerator.is_zero() { terms } else { terms + [term] }
}

proof fn digit_becomes_term(
  terms: [Term],
  term: Term,
  digits: [Polynomial],
  at: Int,
  repeated: Repeated,
  x: Int,
) {
  require 0 <= at < digits.size, are_terms_of(terms, digits[..at], repeated, x)
  require term.numerator == digits[at], whole_of(term.factor) == repeated.factor
  require term.power == repeated.multiplicity - at
  claim are_terms_of(with_term(terms, term), digits[..at + 1], repeated, x)

  (base, digit) = (repeated.factor.at(x), term.numerator.at(x))
  (done, all_copies) = (digits_at(digits[..at], base, x), base.power(repeated.multiplicity))
  if all_copies != 0 {
    sums.powers_of_one(term.power)
    power_of_sum(base, at, term.power)
    prove digits_at(digits[..at + 1], base, x)
      == done.plus(digit.times(whole_number(base.power(at))))
    term_is_added(
      terms_at(terms, x),
      terms_at(with_term(terms, term), x),
      done,
      digit,
      base.power(at),
      base.power(term.power),
    )
  }
}

// `after` is `before` plus the term `digit / below`, or is the same if that term would be zero.
proof fn term_is_added(
  before: Rational,
  after: Rational,
  done: Rational,
  digit: Rational,
  place: Int,
  below: Int,
) {
  spec (term, all_copies) = (digit.over(whole_number(below)), whole_number(place * below))

  require digit.is_defined(), before.equals(done.over(all_copies))
  require after == before.plus(term) or (after == before and digit.top == 0)

  claim after.equals(done.plus(digit.times(whole_number(place))).over(all_copies))

  sum = done.plus(digit.times(whole_number(place))).over(all_copies)
  prove term.is_defined() and sum.is_defined()
  prove after.equals(before.plus(term))
  rational.over_one_denominator(sum, done.over(all_copies), digit.bottom, term, done.bottom * place)
}

// True if the terms and the rest add up to `original / (cofactor * factor^multiplicity)` at x.
spec fn Split.splits(
  self,
  original: Polynomial,
  repeated: Repeated,
  cofactor: IntPolynomial,
  x: Int,
) -> Bool {
  below = cofactor.at(x) * repeated.factor.at(x).power(repeated.multiplicity)
  adds_back(original.at(x).over(whole_number(below)), @terms, @rest.at(x), cofactor.at(x), x)
}

proof fn expansion_splits(
  split: Split,
  digits: [Polynomial],
  original: Polynomial,
  repeated: Repeated,
  cofactor: IntPolynomial,
  x: Int,
) {
  spec base = repeated.factor.at(x)

  require digits.size == repeated.multiplicity, are_terms_of(split.terms, digits, repeated, x)
  require Quotient { numerator: original, denominator: cofactor }.is_sum(
    digits,
    split.rest.at(x),
    base,
    x,
  )

  claim split.splits(original, repeated, cofactor, x)

  if cofactor.at(x) != 0 and base.power(digits.size) != 0 {
    expansion_is_divided(
      original.at(x),
      digits_at(digits, base, x),
      split.rest.at(x),
      terms_at(split.terms, x),
      cofactor.at(x),
      base.power(digits.size),
    )
  }
}

// Divides an expansion's equation by `cofactor * all_copies`.
proof fn expansion_is_divided(
  original: Rational,
  digits: Rational,
  rest: Rational,
  group: Rational,
  cofactor: Int,
  all_copies: Int,
) {
  require cofactor != 0, group.equals(digits.over(whole_number(all_copies)))
  require digits.times(whole_number(cofactor))
    .plus(rest.times(whole_number(all_copies)))
    .equals(original)
  claim group.plus(rest.over(whole_number(cofactor)))
    .equals(original.over(whole_number(cofactor * all_copies)))

  (left, by) = (rest.over(whole_number(cofactor)), whole_number(cofactor * all_copies))
  sum = digits.times(whole_number(cofactor)).plus(rest.times(whole_number(all_copies)))
  prove digits.over(whole_number(all_copies)).plus(left) == sum.over(by)
  rational.plus_keeps_equality(group, digits.over(whole_number(all_copies)), left, left)
  rational.equals_is_transitive(group.plus(left), sum.over(by), original.over(by))
}

// Takes all the terms over one factor out of `rest / remaining`.
proof fn group_is_moved(
  goal: Rational,
  terms: [Term],
  split: Split,
  rest: Rational,
  remaining: Int,
  cofactor: Int,
  x: Int,
) {
  spec whole = rest.over(whole_number(remaining))

  require adds_back(goal, terms, rest, remaining, x)
  require adds_back(whole, split.terms, split.rest.at(x), cofactor, x)

  claim adds_back(goal, split.terms + terms, split.rest.at(x), cofactor, x)

  if goal.is_defined() {
    (earlier, group) = (terms_at(terms, x), terms_at(split.terms, x))
    left = split.rest.at(x).over(whole_number(cofactor))
    terms_are_joined(split.terms, terms, x)
    rational.plus_keeps_equality(earlier, earlier, group.plus(left), whole)
  }
}

proof fn rest_becomes_polynomial(
  goal: Rational,
  terms: Rational,
  rest: Rational,
  remaining: Int,
  quotient: Rational,
) {
  require terms.plus(rest.over(whole_number(remaining))).equals(goal)
  require quotient.times(whole_number(remaining)).equals(rest)
  claim terms.plus(quotient).equals(goal)

  rational.plus_keeps_equality(terms, terms, quotient, rest.over(whole_number(remaining)))
}
