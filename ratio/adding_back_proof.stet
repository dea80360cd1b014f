// Why adding the terms in groups, and each group by halves, gives the same as one at a time.
part of polyratio

proof fn terms_are_joined(a: [Term], b: [Term], x: Int) {
  decreases b.size
  claim terms_at(a + b, x) == terms_at(a, x).plus(terms_at(b, x))

  if b.last() is some(last) {
    shorter = b[..b.size - 1]
    terms_are_joined(a, shorter, x)
  }
}

proof fn group_is_added(
  after: Rational,
  before: Rational,
  added: Rational,
  earlier: Rational,
  group: Rational,
  whole_part: Rational,
  holes: Polynomial,
  x: Int,
) {
  require before.matches(with_holes(earlier.plus(whole_part), holes, x))
  require added.matches(group), after.matches(before.plus(added))
  claim after.matches(with_holes(earlier.plus(group).plus(whole_part), holes, x))

  prove earlier.plus(whole_part).plus(group) == earlier.plus(group).plus(whole_part)

  if after.is_defined() {
    rational.plus_keeps_equality(before, earlier.plus(whole_part), added, group)
  }
}

spec fn Gathered.at(self, first: Term, x: Int) -> Rational {
  Rational {
    top: @top.at(x),
    bottom: @divisor.value() * whole_of(first.factor).at(x).power(first.power),
  }
}

// `first` and `middle` are the first terms of the two halves.
proof fn halves_are_gathered(
  both: Gathered,
  high: Gathered,
  low: Gathered,
  first: Term,
  middle: Term,
  high_scale: Int,
  low_scale: Int,
  x: Int,
) {
  spec (factor, gap) = (whole_of(first.factor).at(x), first.power - middle.power)

  require gap >= 0, whole_of(middle.factor) == whole_of(first.factor)
  require both.divisor.value() == high.divisor.value() * high_scale,
    both.divisor.value() == low.divisor.value() * low_scale
  require both.top.at(x)
    == high_scale * high.top.at(x) + low_scale * (low.top.at(x) * factor.power(gap))

  claim both.at(first, x).matches(high.at(first, x).plus(low.at(middle, x)))

  power_of_sum(factor, middle.power, gap)
  rational.over_one_denominator(
    both.at(first, x),
    high.at(first, x),
    high_scale,
    low.at(middle, x),
    low_scale * factor.power(gap),
  )
}

proof fn sums_match(total: Rational, a: Rational, same_a: Rational, b: Rational, same_b: Rational) {
  require total.matches(a.plus(b)), a.matches(same_a), b.matches(same_b)
  claim total.matches(same_a.plus(same_b))
}
