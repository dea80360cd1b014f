// Why the test for sampled filters never passes a polynomial that has a root on or outside the unit
// circle.
//
// Any such z but -1 is (1 + s)/(1 - s) for an s on or right of the axis. Routh's test has shown
// that the polynomial in s isn't small there, so the one in z isn't small unless z is near -1. And
// near -1 it's close to its value at -1, which is a whole number that isn't 0.
part of routh

// The number `top / bottom`, which is at least 1 from the origin.
spec data OuterPoint { top: Complex, bottom: Int }
  where bottom > 0 and top.norm() >= bottom * bottom

spec fn real(value: Int) -> Complex { Complex { real: value, imaginary: 0 } }

// The value at `top / bottom` times `bottom^degree`, where no term is higher than `degree`.
spec fn value_over(a: Formal, top: Complex, bottom: Int, degree: Int) -> Complex {
  :terms(lowest, rest) = a else return real(0)
  top.times(value_over(rest, top, bottom, degree - 1)).plus(real(lowest * bottom.power(degree)))
}

// As with `has_no_unstable_root`, this says that at the points a + bi with fractions a and b, on or
// outside the circle, the square of the value is never less than some 1 / margin.
pub spec fn has_no_outer_root(polynomial: IntPolynomial) -> Bool {
  opaque

  any margin: Whole { has_outer_margin(polynomial.formal(), margin.value) }
}

spec fn has_outer_margin(a: Formal, margin: Int) -> Bool {
  degree = a.size() - 1
  every z: OuterPoint {
    margin * value_over(a, z.top, z.bottom, degree).norm() >= square(z.bottom.power(degree))
  }
}

spec fn square(n: Int) -> Int { n * n }

// Multiplies by `1 + slope * s`.
spec fn times_line(a: Formal, slope: Int) -> Formal {
  claim result.size() == a.size() + 1

  a.plus(:terms(0, a.scaled(slope)))
}

// Returns (1 - s)^degree.
spec fn falling(degree: Int) -> Formal {
  claim result.size() == max(0, degree) + 1

  if degree <= 0 { formal.constant(1) } else { times_line(falling(degree - 1), -1) }
}

// Puts (1 + s)/(1 - s) in place of z, and clears the denominators.
spec fn mapped(a: Formal) -> Formal {
  claim result.size() == a.size()

  :terms(lowest, rest) = a else return :zero
  times_line(mapped(rest), 1).plus(falling(rest.size()).scaled(lowest))
}

proof fn falling_values(degree: Int, s: Int) {
  claim falling(degree).at(s) == (1 - s).power(degree)

  if degree > 0 { falling_values(degree - 1, s) }
}

proof fn mapped_values(a: Formal, s: Int) {
  claim a.at_rational(Rational { top: 1 + s, bottom: 1 - s })
    == Rational { top: (1 - s) * mapped(a).at(s), bottom: (1 - s).power(a.size()) }

  if a is :terms(lowest, rest) {
    mapped_values(rest, s)
    falling_values(rest.size(), s)
    prove mapped(a).at(s) == (1 + s) * mapped(rest).at(s) + lowest * (1 - s).power(rest.size())
  }
}

// What `substitute` claims of its result.
spec fn is_mapped(in_z: IntPolynomial, in_s: IntPolynomial, s: Int) -> Bool {
  Rational { top: in_s.at(s), bottom: (1 - s).power(in_z.degree()) }.equals(
    in_z.at_rational(Rational { top: 1 + s, bottom: 1 - s })
  )
}

proof fn line_values(line: IntPolynomial, x: Int) {
  require every power: Int {
    if power > 1 { line.term(power) == 0 }
  }

  claim line.at(x) == line.term(0) + line.term(1) * x
}

// `in_s` and the formula agree at whole numbers, so they agree at complex ones too.
proof fn substitution_is_mapped(
  in_z: IntPolynomial,
  in_s: IntPolynomial,
  top: Complex,
  bottom: Int,
) {
  spec degree = in_z.degree()

  require degree >= 0,
    every s: Int {
      if s != 1 { is_mapped(in_z, in_s, s) }
    }

  claim value_over(in_s.formal(), top, bottom, degree)
    == value_over(mapped(in_z.formal()), top, bottom, degree)

  formula = mapped(in_z.formal())
  difference = in_s.formal().plus(formula.scaled(-1))
  prove every s in 0..1 << 62 { difference.at(s) == 0 or falling(1).at(s) == 0 } by {
    if s != 1 {
      prove is_mapped(in_z, in_s, s)
      int_polynomial.formal_values(in_s, s)
      formal.from_terms_is_horner(in_z.coefficients, Rational { top: 1 + s, bottom: 1 - s }, 0)
      mapped_values(in_z.formal(), s)
      scale_cancels(in_s.at(s), formula.at(s), 1 - s, (1 - s).power(degree))
    }
  }

  formal.too_many_shared_roots(difference, falling(1), 1 << 62)
  zero_over(difference, top, bottom, degree)
  plus_over(in_s.formal(), formula.scaled(-1), top, bottom, degree)
  scaled_over(formula, -1, top, bottom, degree)
}

proof fn scale_cancels(a: Int, b: Int, factor: Int, scale: Int) {
  require Rational { top: a, bottom: scale }.equals(Rational {
    top: factor * b,
    bottom: factor * scale,
  })

  claim a == b
}

proof fn zero_over(a: Formal, top: Complex, bottom: Int, degree: Int) {
  require a.is_zero()
  claim value_over(a, top, bottom, degree) == real(0)

  if a is :terms(_, rest) { zero_over(rest, top, bottom, degree - 1) }
}

proof fn plus_over(a: Formal, b: Formal, top: Complex, bottom: Int, degree: Int) {
  claim value_over(a.plus(b), top, bottom, degree)
    == value_over(a, top, bottom, degree).plus(value_over(b, top, bottom, degree))

  if a is :terms(_, a_rest) and b is :terms(_, b_rest) {
    plus_over(a_rest, b_rest, top, bottom, degree - 1)
  }
}

proof fn scaled_over(a: Formal, factor: Int, top: Complex, bottom: Int, degree: Int) {
  claim value_over(a.scaled(factor), top, bottom, degree)
    == value_over(a, top, bottom, degree).scaled(factor)

  if a is :terms(_, rest) { scaled_over(rest, factor, top, bottom, degree - 1) }
}

proof fn one_degree_up(a: Formal, top: Complex, bottom: Int, degree: Int) {
  require a.size() <= degree
  claim value_over(a, top, bottom, degree) == value_over(a, top, bottom, degree - 1).scaled(bottom)

  if a is :terms(_, rest) { one_degree_up(rest, top, bottom, degree - 1) }
}

proof fn times_line_over(a: Formal, slope: Int, top: Complex, bottom: Int, degree: Int) {
  require a.size() <= degree
  claim value_over(times_line(a, slope), top, bottom, degree)
    == real(bottom).plus(top.scaled(slope)).times(value_over(a, top, bottom, degree - 1))

  plus_over(a, :terms(0, a.scaled(slope)), top, bottom, degree)
  scaled_over(a, slope, top, bottom, degree - 1)
  one_degree_up(a, top, bottom, degree)
}

// A value of s and its value of z. 1 + s and 1 - s are z's top and bottom, times `common` and
// divided by s's bottom.
spec data Pair { s_top: Complex, s_bottom: Int, z_top: Complex, z_bottom: Int, common: Complex }
  where real(s_bottom).plus(s_top) == common.times(z_top)
    and real(s_bottom).plus(s_top.scaled(-1)) == common.scaled(z_bottom)

proof fn falling_over(degree: Int, pair: Pair) {
  require degree >= 0
  claim value_over(falling(degree), pair.s_top, pair.s_bottom, degree)
    == pair.common.power(degree).scaled(pair.z_bottom.power(degree))

  if degree > 0 {
    falling_over(degree - 1, pair)
    times_line_over(falling(degree - 1), -1, pair.s_top, pair.s_bottom, degree)
  }
}

proof fn mapped_over(a: Formal, pair: Pair) {
  spec degree = a.size() - 1

  claim value_over(mapped(a), pair.s_top, pair.s_bottom, degree)
    == pair.common.power(degree).times(value_over(a, pair.z_top, pair.z_bottom, degree))

  if a is :terms(lowest, rest) {
    (top, bottom) = (pair.s_top, pair.s_bottom)
    mapped_over(rest, pair)
    falling_over(degree, pair)
    times_line_over(mapped(rest), 1, top, bottom, degree)
    scaled_over(falling(degree), lowest, top, bottom, degree)
    plus_over(times_line(mapped(rest), 1), falling(degree).scaled(lowest), top, bottom, degree)
    if degree > 0 {
      common_factor_comes_out(
        pair.common,
        pair.common.power(degree - 1),
        pair.z_top,
        value_over(rest, pair.z_top, pair.z_bottom, degree - 1),
        pair.z_bottom.power(degree),
        lowest,
      )
    }
  }
}

proof fn common_factor_comes_out(
  common: Complex,
  raised: Complex,
  top: Complex,
  rest: Complex,
  scale: Int,
  lowest: Int,
) {
  claim common
      .times(top)
      .times(raised.times(rest))
      .plus(common.times(raised).scaled(scale).scaled(lowest))
    == common.times(raised).times(top.times(rest).plus(real(lowest * scale)))
}

// Routh's proof adds up the same terms from the other end.
proof fn scaled_value_is_value_over(row: IntPolynomial, s: UnstablePoint, from: Int) {
  spec count = row.coefficients.size
  spec higher =
    value_over(formal.from_terms(row.coefficients, from), s.top, s.bottom, count - 1 - from)

  decreases count - from
  require 0 <= from <= count

  claim scaled_value(row, s, count)
    == scaled_value(row, s, from)
      .scaled(s.bottom.power(count - from))
      .plus(s.top.power(from).times(higher))

  if from < count {
    scaled_value_is_value_over(row, s, from + 1)
    term_changes_sides(
      s,
      scaled_value(row, s, from),
      row.term(from),
      value_over(formal.from_terms(row.coefficients, from + 1), s.top, s.bottom, count - 2 - from),
      s.top.power(from),
      s.bottom.power(count - 1 - from),
    )
  }
}

proof fn term_changes_sides(
  s: UnstablePoint,
  lower: Complex,
  term: Int,
  higher: Complex,
  raised: Complex,
  scale: Int,
) {
  claim lower.scaled(s.bottom)
      .plus(raised.scaled(term))
      .scaled(scale)
      .plus(s.top.times(raised).times(higher))
    == lower.scaled(s.bottom * scale)
      .plus(raised.times(s.top.times(higher).plus(real(term * scale))))
}

proof fn value_at_infinity(a: Formal) {
  claim value_over(a, real(1), 0, a.size() - 1) == real(a.term(a.size() - 1))

  if a is :terms(_, rest) { value_at_infinity(rest) }
}

proof fn value_at_minus_one(a: Formal, degree: Int) {
  claim value_over(a, real(-1), 1, degree) == real(a.at(-1))

  power_of_one(degree)
  if a is :terms(_, rest) { value_at_minus_one(rest, degree - 1) }
}

proof fn power_of_one(exponent: Int) {
  claim 1.power(exponent) == 1

  if exponent > 0 { power_of_one(exponent - 1) }
}

// z = -1 goes with an infinite s, where only the highest term counts.
proof fn minus_one_is_no_root(in_z: IntPolynomial, in_s: IntPolynomial) {
  require in_z.degree() >= 0, in_s.degree() == in_z.degree()
  require every s: Int {
    if s != 1 { is_mapped(in_z, in_s, s) }
  }

  claim in_z.formal().at(-1) != 0

  pair = Pair { s_top: real(1), s_bottom: 0, z_top: real(-1), z_bottom: 1, common: real(-1) }
  substitution_is_mapped(in_z, in_s, real(1), 0)
  mapped_over(in_z.formal(), pair)
  value_at_infinity(in_s.formal())
  formal.from_terms_terms(in_s.coefficients, 0, in_s.degree())
  value_at_minus_one(in_z.formal(), in_z.degree())
}

// The square of the distance from -1, times that of `bottom`.
spec fn OuterPoint.gap(self) -> Int { @top.plus(real(@bottom)).norm() }

// Within 1 of -1, the square of the change in value is at most this times that of the distance.
spec fn steepness(a: Formal) -> Int {
  claim result >= 0

  :terms(_, rest) = a else return 0
  8 * steepness(rest) + 2 * square(rest.at(-1))
}

spec fn change_from_minus_one(a: Formal, z: OuterPoint) -> Complex {
  degree = a.size() - 1
  value_over(a, z.top, z.bottom, degree).plus(real(-a.at(-1) * z.bottom.power(degree)))
}

proof fn changes_slowly(a: Formal, z: OuterPoint, nearness: Int) {
  require nearness >= 1, nearness * z.gap() <= square(z.bottom)
  claim nearness * change_from_minus_one(a, z).norm()
    <= steepness(a) * square(z.bottom.power(a.size() - 1))

  if a is :terms(_, rest) and rest is not :zero {
    changes_slowly(rest, z, nearness)
    (before, scale) = (change_from_minus_one(rest, z), z.bottom.power(rest.size() - 1))
    prove z.bottom.power(a.size() - 1) == z.bottom * scale
    prove change_from_minus_one(a, z)
      == z.top.times(before).plus(z.top.plus(real(z.bottom)).scaled(rest.at(-1) * scale))
    next_change_is_small(z, nearness, before, steepness(rest), rest.at(-1), scale)
  }
}

proof fn next_change_is_small(
  z: OuterPoint,
  nearness: Int,
  before: Complex,
  steep: Int,
  value: Int,
  scale: Int,
) {
  spec (carried, added) = (z.top.times(before), z.top.plus(real(z.bottom)).scaled(value * scale))

  require nearness >= 1, nearness * z.gap() <= square(z.bottom)
  require nearness * before.norm() <= steep * square(scale)

  claim nearness * carried.plus(added).norm()
    <= (8 * steep + 2 * square(value)) * square(z.bottom * scale)

  scale_both(1, nearness, z.gap())
  norm_of_a_sum(z.top.plus(real(z.bottom)), real(-z.bottom))
  prove z.top.norm() <= 4 * square(z.bottom)
  norm_of_a_product(z.top, before)
  scale_both(z.top.norm(), 4 * square(z.bottom), nearness * before.norm())
  scale_both(nearness * before.norm(), steep * square(scale), 4 * square(z.bottom))
  prove nearness * carried.norm() <= 4 * steep * square(z.bottom * scale)
  scale_both(nearness * z.gap(), square(z.bottom), square(value * scale))
  prove nearness * added.norm() <= square(value) * square(z.bottom * scale)
  norm_of_a_sum(carried, added)
  scale_both(carried.plus(added).norm(), 2 * carried.norm() + 2 * added.norm(), nearness)
}

proof fn norm_of_a_product(a: Complex, b: Complex) {
  claim a.times(b).norm() == a.norm() * b.norm()
}

proof fn norm_of_a_power(a: Complex, exponent: Int) {
  claim a.power(exponent).norm() == a.norm().power(exponent)

  if exponent > 0 { norm_of_a_power(a, exponent - 1) }
}

// z counts as near -1 if the square of its distance is at most 1 over this.
spec fn nearness_for(a: Formal) -> Int { 4 * steepness(a) + 1 }

proof fn is_not_small_near_minus_one(a: Formal, z: OuterPoint) {
  spec degree = a.size() - 1

  require a.at(-1) != 0, nearness_for(a) * z.gap() <= square(z.bottom)

  claim 4 * value_over(a, z.top, z.bottom, degree).norm() >= square(z.bottom.power(degree))

  changes_slowly(a, z, nearness_for(a))
  small_change_leaves_half(
    value_over(a, z.top, z.bottom, degree),
    a.at(-1),
    z.bottom.power(degree),
    steepness(a),
  )
}

proof fn small_change_leaves_half(value: Complex, start: Int, scale: Int, steep: Int) {
  spec change = value.plus(real(-start * scale))

  require start != 0, steep >= 0, (4 * steep + 1) * change.norm() <= steep * square(scale)

  claim 4 * value.norm() >= square(scale)

  prove square(start * scale) <= 2 * value.norm() + 2 * change.norm()
}

// s is (z - 1)/(z + 1), with both parts multiplied by the conjugate of z + 1.
spec fn pair_for(z: OuterPoint) -> Pair {
  conjugate = Complex { real: z.top.real + z.bottom, imaginary: -z.top.imaginary }
  Pair {
    s_top: z.top.plus(real(-z.bottom)).times(conjugate),
    s_bottom: z.gap(),
    z_top: z.top,
    z_bottom: z.bottom,
    common: conjugate.scaled(2),
  }
}

proof fn is_not_small_far_from_minus_one(
  in_z: IntPolynomial,
  in_s: IntPolynomial,
  margin: Int,
  nearness: Int,
  z: OuterPoint,
) {
  spec degree = in_z.degree()
  spec value = value_over(in_z.formal(), z.top, z.bottom, degree)

  require degree >= 0, in_s.degree() == degree, has_margin(in_s, margin)
  require every s: Int {
    if s != 1 { is_mapped(in_z, in_s, s) }
  }

  require nearness >= 1, nearness * z.gap() > square(z.bottom)

  claim margin * (4 * nearness).power(degree) * value.norm() >= square(z.bottom.power(degree))

  pair = pair_for(z)
  s = UnstablePoint { top: pair.s_top, bottom: pair.s_bottom }
  scaled_value_is_value_over(in_s, s, 0)
  substitution_is_mapped(in_z, in_s, s.top, s.bottom)
  mapped_over(in_z.formal(), pair)

  // The two values differ by a power of `common`, which is only small near -1.
  prove scaled_value(in_s, s, degree + 1) == pair.common.power(degree).times(value)
  norm_of_a_product(pair.common.power(degree), value)
  norm_of_a_power(pair.common, degree)
  prove margin * scaled_value(in_s, s, degree + 1).norm() >= unit(s, degree + 1)
  gap_cancels(margin, value.norm(), z.gap(), z.bottom, nearness, degree)
}

proof fn gap_cancels(margin: Int, norm: Int, gap: Int, bottom: Int, nearness: Int, degree: Int) {
  require degree >= 0, gap > 0, nearness >= 1, nearness * gap > square(bottom)
  require margin * ((4 * gap).power(degree) * norm) >= square(gap.power(degree))
  claim margin * (4 * nearness).power(degree) * norm >= square(bottom.power(degree))

  power_of_product(4, gap, degree)
  power_of_product(4, nearness, degree)
  power_of_product(nearness, gap, degree)
  power_of_product(bottom, bottom, degree)
  power_grows_with_base(square(bottom), nearness * gap, degree)
  prove margin * 4.power(degree) * norm >= gap.power(degree)
}

proof fn margin_carries_to_z(in_z: IntPolynomial, in_s: IntPolynomial) {
  require in_z.degree() >= 0, in_s.degree() == in_z.degree(), has_no_unstable_root(in_s)
  require every s: Int {
    if s != 1 { is_mapped(in_z, in_s, s) }
  }

  claim has_no_outer_root(in_z)

  (a, degree) = (in_z.formal(), in_z.degree())
  minus_one_is_no_root(in_z, in_s)
  prove every margin: Whole {
    if has_margin(in_s, margin.value) { has_no_outer_root(in_z) }
  } by {
    far = margin.value * (4 * nearness_for(a)).power(degree)
    both = Whole { value: max(4, far) }
    prove every z: OuterPoint {
      both.value * value_over(a, z.top, z.bottom, degree).norm() >= square(z.bottom.power(degree))
    } by {
      if nearness_for(a) * z.gap() <= square(z.bottom) {
        is_not_small_near_minus_one(a, z)
      } else {
        is_not_small_far_from_minus_one(in_z, in_s, margin.value, nearness_for(a), z)
      }
    }
  }
}

// This is a check on the definition of `has_no_outer_root`. It finds the root of any az + b that's
// on or outside the circle, however narrowly.
pub proof fn a_real_outer_root_is_found(polynomial: IntPolynomial) {
  spec (a, b) = (polynomial.term(1), polynomial.term(0))

  require polynomial.degree() == 1, a > 0, b >= a or b <= -a

  claim not has_no_outer_root(polynomial)

  z = OuterPoint { top: real(-b), bottom: a }
  prove polynomial.formal() == :terms(b, :terms(a, :zero))
  prove value_over(polynomial.formal(), z.top, z.bottom, 1) == real(0)
}
