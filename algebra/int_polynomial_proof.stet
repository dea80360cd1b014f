// How a polynomial's values at every Int settle where its roots are, even the complex ones.
part of int_polynomial

pub proof fn formal_values(a: IntPolynomial, x: Int) {
  claim a.formal().at(x) == a.at(x)

  formal.from_terms_values(a.coefficients, x, 0)
}

pub proof fn equals_formal(a: IntPolynomial, other: Formal) {
  require other.size() <= 1 << 62, every x: Int { a.at(x) == other.at(x) }
  claim a.formal().equals(other)

  prove every x: Int { a.formal().at(x) == other.at(x) } by { formal_values(a, x) }

  formal.agreeing_at_every_int(a.formal(), other)
}

pub proof fn same_roots(a: IntPolynomial, other: Formal, z: Point) {
  require other.size() <= 1 << 62, every x: Int { a.at(x) == other.at(x) }
  claim a.is_zero_at(z) == z.is_root_of(other)

  equals_formal(a, other)
  point.scaled_roots(a.formal(), 1, other, z)
}

pub proof fn product_roots(product: IntPolynomial, a: IntPolynomial, b: IntPolynomial, z: Point) {
  require every x: Int { product.at(x) == a.at(x) * b.at(x) }
  claim product.is_zero_at(z) == (a.is_zero_at(z) or b.is_zero_at(z))

  prove every x: Int { product.at(x) == a.formal().times(b.formal()).at(x) } by {
    formal_values(a, x)
  }

  equals_formal(product, a.formal().times(b.formal()))
  point.product_roots(product.formal(), a.formal(), b.formal(), z)
}

pub proof fn shared_roots(
  sum: IntPolynomial,
  a: IntPolynomial,
  p: Int,
  b: IntPolynomial,
  q: Int,
  z: Point,
) {
  require every x: Int { sum.at(x) == p * a.at(x) + q * b.at(x) }
  claim if a.is_zero_at(z) and b.is_zero_at(z) { sum.is_zero_at(z) }

  formula = a.formal().scaled(p).plus(b.formal().scaled(q))
  prove every x: Int { sum.at(x) == formula.at(x) } by { formal_values(a, x) }

  same_roots(sum, formula, z)
  if a.is_zero_at(z) and b.is_zero_at(z) {
    point.shared_roots(formula, a.formal(), p, b.formal(), q, z)
  }
}

pub proof fn scaled_roots(scaled: IntPolynomial, factor: Int, a: IntPolynomial, z: Point) {
  require factor != 0, every x: Int { scaled.at(x) == factor * a.at(x) }
  claim scaled.is_zero_at(z) == a.is_zero_at(z)

  prove every x: Int { scaled.at(x) == a.formal().scaled(factor).at(x) } by { formal_values(a, x) }

  equals_formal(scaled, a.formal().scaled(factor))
  point.scaled_roots(scaled.formal(), factor, a.formal(), z)
}

pub proof fn constant_roots(a: IntPolynomial, value: Int, z: Point) {
  require every x: Int { a.at(x) == value }
  claim a.is_zero_at(z) == (value == 0)

  equals_formal(a, formal.constant(value))
  point.constant_roots(a.formal(), value, z)
}

pub proof fn fraction_roots(a: IntPolynomial, fraction: Fraction) {
  claim a.is_zero_at(point_at(fraction.value())) == a.has_root(fraction)

  point.fraction_roots(a.formal(), fraction.value())
  formal.from_terms_is_horner(a.coefficients, fraction.value(), 0)
}

pub proof fn whole_roots(a: IntPolynomial, x: Int) {
  claim a.is_zero_at(point_at(whole_number(x))) == (a.at(x) == 0)

  point.fraction_roots(a.formal(), whole_number(x))
  formal.from_terms_is_horner(a.coefficients, whole_number(x), 0)
  sums.horner_is_sum(a.coefficients, x, 0)
}

pub proof fn formal_is_not_zero(a: IntPolynomial) {
  require not a.is_zero()
  claim not a.formal().is_zero()

  formal.from_terms_terms(a.coefficients, 0, a.degree())
  if a.formal().is_zero() { formal.zero_terms(a.formal(), a.degree()) }
}

pub proof fn has_a_shared_non_root(a: IntPolynomial, b: IntPolynomial) {
  require not a.is_zero(), not b.is_zero()
  claim any x: Int { a.at(x) != 0 and b.at(x) != 0 }

  if every x: Int { a.at(x) == 0 or b.at(x) == 0 } {
    prove every x in 0..1 << 62 { a.formal().at(x) == 0 or b.formal().at(x) == 0 } by {
      formal_values(a, x)
    }

    formal.too_many_shared_roots(a.formal(), b.formal(), 1 << 62)
    formal_is_not_zero(a)
    formal_is_not_zero(b)
  }
}

// If `a` and its derivative are `common * kept` and `common * rest`, then `kept` has all of a's
// roots.
pub proof fn roots_are_kept(
  a: IntPolynomial,
  derived: IntPolynomial,
  common: IntPolynomial,
  kept: IntPolynomial,
  rest: IntPolynomial,
  z: Point,
) {
  require not a.is_zero()
  require every power in 0..a.coefficients.size + derived.coefficients.size {
    derived.term(power) == (power + 1) * a.term(power + 1)
  }

  require every x: Int { common.at(x) * kept.at(x) == a.at(x) }
  require every x: Int { common.at(x) * rest.at(x) == derived.at(x) }
  claim kept.is_zero_at(z) == a.is_zero_at(z)

  exact = repeated_roots.derivative(a.formal())
  prove every power in 0..max(exact.size(), derived.formal().size()) {
    exact.term(power) == derived.formal().term(power)
  } by {
    repeated_roots.derivative_terms(a.formal(), power)
    formal.from_terms_terms(a.coefficients, 0, power + 1)
    formal.from_terms_terms(derived.coefficients, 0, power)
  }

  prove every x: Int {
    exact.times(kept.formal()).at(x) == a.formal().times(rest.formal()).at(x)
  } by {
    repeated_roots.same_terms(exact, derived.formal(), x)
    formal_values(a, x)
    formal_values(derived, x)
    formal_values(kept, x)
    formal_values(rest, x)
  }

  formal.agreeing_at_every_int(exact.times(kept.formal()), a.formal().times(rest.formal()))
  formal_is_not_zero(a)
  product_roots(a, common, kept, z)
  if a.is_zero_at(z) {
    repeated_roots.root_is_kept(a.formal(), kept.formal(), rest.formal(), z)
  }
}

// The next two carry a fact from every Int to every integer. A formula for a substitution can have
// more terms than there are Ints, so agreeing with it at those wouldn't be enough.
proof fn constant_at(a: IntPolynomial, value: Int, x: Whole) {
  require every y: Int { a.at(y) == value }
  claim a.at(x.value) == value

  equals_formal(a, formal.constant(value))
  formal_values(a, x.value)
}

proof fn product_and_multiple_at(
  total: IntPolynomial,
  a: IntPolynomial,
  b: IntPolynomial,
  factor: Int,
  c: IntPolynomial,
  x: Whole,
) {
  require every y: Int { total.at(y) == a.at(y) * b.at(y) + factor * c.at(y) }
  claim total.at(x.value) == a.at(x.value) * b.at(x.value) + factor * c.at(x.value)

  formula = a.formal().times(b.formal()).plus(c.formal().scaled(factor))
  prove every y: Whole {
    formula.at(y.value) == a.at(y.value) * b.at(y.value) + factor * c.at(y.value)
  } by {
    formal_values(a, y.value)
  }

  equals_formal(total, formula)
}

// At x, `total / bottom^(degree - from)` is what Horner's rule makes of a's terms from x^from up.
spec fn is_substituted(
  a: IntPolynomial,
  top: IntPolynomial,
  bottom: IntPolynomial,
  total: IntPolynomial,
  degree: Int,
  from: Int,
  x: Int,
) -> Bool {
  value = sums.horner(a.coefficients, Rational { top: top.at(x), bottom: bottom.at(x) }, from)
  total.at(x) * value.bottom == value.top * bottom.at(x).power(degree - from)
}

proof fn next_term_is_substituted(
  a: IntPolynomial,
  top: IntPolynomial,
  bottom: IntPolynomial,
  before: IntPolynomial,
  after: IntPolynomial,
  degree: Int,
  power: Int,
  x: Int,
) {
  require 0 <= power < degree, is_substituted(a, top, bottom, before, degree, power + 1, x)
  require after.at(x)
    == before.at(x) * top.at(x) + a.term(power) * bottom.at(x).power(degree - power)
  claim is_substituted(a, top, bottom, after, degree, power, x)
}

proof fn substituted_roots(
  a: IntPolynomial,
  top: IntPolynomial,
  bottom: IntPolynomial,
  total: IntPolynomial,
  degree: Int,
  z: Point,
) {
  require every x: Whole { is_substituted(a, top, bottom, total, degree, 0, x.value) }
  require not bottom.is_zero_at(z)
  claim total.is_zero_at(z) == a.is_zero_at_quotient(top, bottom, z)

  composed = a.formal().composed(top.formal(), bottom.formal())
  (own_scale, composed_scale) =
    (bottom.formal().raised(degree), bottom.formal().raised(a.formal().size()))
  both = composed.times(own_scale)
  prove every x: Whole {
    both.at(x.value) == total.formal().at(x.value) * composed_scale.at(x.value)
  } by {
    formal_values(top, x.value)
    formal_values(bottom, x.value)
    formal.raised_values(bottom.formal(), degree, x.value)
    formal.composed_values(a.formal(), top.formal(), bottom.formal(), x.value)
    formal.from_terms_is_horner(
      a.coefficients,
      Rational { top: top.at(x.value), bottom: bottom.at(x.value) },
      0,
    )
  }

  point.product_roots(both, composed, own_scale, z)
  point.product_roots(both, total.formal(), composed_scale, z)
  point.raised_roots(bottom.formal(), degree, z)
}

proof fn highest_term_is_top(a: IntPolynomial, power: Int) {
  require a.term(power) != 0, every higher in power + 1..a.coefficients.size { a.term(higher) == 0 }
  claim a.top_term() == a.term(power)
}

proof fn shifted_terms(a: IntPolynomial, shifted: IntPolynomial, count: Int, from: Int, x: Int) {
  decreases shifted.coefficients.size - from
  require count >= 0, from >= 0, shifted.coefficients.size == max(0, a.coefficients.size - count)
  require every power in 0..shifted.coefficients.size {
    shifted.term(power) == a.term(count + power)
  }

  claim formal.from_terms(shifted.coefficients, from).at(x)
    == formal.from_terms(a.coefficients, count + from).at(x)

  if from < shifted.coefficients.size { shifted_terms(a, shifted, count, from + 1, x) }
}

proof fn shifted_values(a: IntPolynomial, shifted: IntPolynomial, count: Int, x: Int) {
  require count >= 0, a.has_no_term_below(count)
  require shifted.coefficients.size == max(0, a.coefficients.size - count)
  require every power in 0..shifted.coefficients.size {
    shifted.term(power) == a.term(count + power)
  }

  claim a.at(x) == shifted.at(x) * x.power(count)

  if not a.is_zero() {
    shifted_terms(a, shifted, count, 0, x)
    formal_values(shifted, x)
    formal.from_terms_values(a.coefficients, x, count)
    sums.zeros_add_nothing(a.coefficients, x, 0, count)
  }
}
