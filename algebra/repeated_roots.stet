// Why taking away the factor that a polynomial shares with its derivative never loses a root.
//
// Say that p' * kept is a multiple of p, and that a root of p isn't one of `kept`. Differentiating
// shows that each of p's derivatives, times a power of `kept`, is a multiple of p too. So they all
// have that root. But one of them is a constant, and isn't zero.
import ./formal { Formal, Whole, constant }
import ./point { Point }

pub spec fn derivative(a: Formal) -> Formal {
  claim result.size() == max(0, a.size() - 1)

  :terms(_, rest) = a else return :zero
  if rest is :zero { :zero } else { rest.plus(:terms(0, derivative(rest))) }
}

proof fn plus_terms(a: Formal, b: Formal, power: Int) {
  claim a.plus(b).term(power) == a.term(power) + b.term(power)

  if a is :terms(_, a_rest) and b is :terms(_, b_rest) { plus_terms(a_rest, b_rest, power - 1) }
}

pub proof fn derivative_terms(a: Formal, power: Int) {
  claim derivative(a).term(power) == (power + 1) * a.term(power + 1)

  if a is :terms(_, rest) {
    derivative_terms(rest, power - 1)
    plus_terms(rest, :terms(0, derivative(rest)), power)
  }
}

pub proof fn same_terms(a: Formal, b: Formal, x: Int) {
  decreases a.size() + b.size()
  require every power in 0..max(a.size(), b.size()) { a.term(power) == b.term(power) }
  claim a.at(x) == b.at(x)

  if a.size() + b.size() > 0 { same_terms(higher(a), higher(b), x) }
}

spec fn higher(a: Formal) -> Formal {
  if a is :terms(_, rest) { rest } else { :zero }
}

// The derivative's value at x.
spec fn slope(a: Formal, x: Int) -> Int {
  :terms(_, rest) = a else return 0
  rest.at(x) + x * slope(rest, x)
}

proof fn derivative_values(a: Formal, x: Int) {
  claim derivative(a).at(x) == slope(a, x)

  if a is :terms(_, rest) { derivative_values(rest, x) }
}

proof fn slope_of_sum(a: Formal, b: Formal, x: Int) {
  claim slope(a.plus(b), x) == slope(a, x) + slope(b, x)

  if a is :terms(_, a_rest) and b is :terms(_, b_rest) { slope_of_sum(a_rest, b_rest, x) }
}

proof fn slope_of_scaled(a: Formal, factor: Int, x: Int) {
  claim slope(a.scaled(factor), x) == factor * slope(a, x)

  if a is :terms(_, rest) { slope_of_scaled(rest, factor, x) }
}

proof fn slope_of_product(a: Formal, b: Formal, x: Int) {
  claim slope(a.times(b), x) == slope(a, x) * b.at(x) + a.at(x) * slope(b, x)

  if a is :terms(lowest, rest) {
    slope_of_product(rest, b, x)
    slope_of_sum(b.scaled(lowest), :terms(0, rest.times(b)), x)
    slope_of_scaled(b, lowest, x)
  }
}

proof fn slope_of_zero(a: Formal, x: Int) {
  require a.is_zero()
  claim slope(a, x) == 0

  if a is :terms(_, rest) {
    slope_of_zero(rest, x)
    formal.zero_values(rest, x)
  }
}

// The product rule, applied to both sides of `a * b == c * d`.
proof fn differentiate(a: Formal, b: Formal, c: Formal, d: Formal, x: Int) {
  require a.times(b).equals(c.times(d))
  claim slope(a, x) * b.at(x) + a.at(x) * slope(b, x)
    == slope(c, x) * d.at(x) + c.at(x) * slope(d, x)

  difference = a.times(b).plus(c.times(d).scaled(-1))

  formal.too_many_roots(difference, difference.size())
  slope_of_zero(difference, x)
  slope_of_sum(a.times(b), c.times(d).scaled(-1), x)
  slope_of_scaled(c.times(d), -1, x)
  slope_of_product(a, b, x)
  slope_of_product(c, d, x)
}

// `p' * kept == p * rest`.
spec data Split { p: Formal, kept: Formal, rest: Formal }

spec fn Split.holds(self) -> Bool { derivative(@p).times(@kept).equals(@p.times(@rest)) }

pub proof fn root_is_kept(p: Formal, kept: Formal, rest: Formal, place: Point) {
  require not p.is_zero(), derivative(p).times(kept).equals(p.times(rest))
  require place.is_root_of(p)
  claim place.is_root_of(kept)

  if not place.is_root_of(kept) {
    derivative_is_zero(Split { p, kept, rest }, p, constant(1), constant(1), place)
  }
}

// `derived` is one of p's derivatives, and `derived * weight` is `p * quotient`.
proof fn derivative_is_zero(
  split: Split,
  derived: Formal,
  weight: Formal,
  quotient: Formal,
  place: Point,
) {
  decreases derived.size()
  require split.holds(), place.is_root_of(split.p)
  require not place.is_root_of(split.kept), not place.is_root_of(weight)
  require derived.times(weight).equals(split.p.times(quotient))
  claim derived.is_zero()

  if derived.size() > 0 {
    next_weight = weight.times(weight).times(split.kept)
    next_quotient = split.rest
      .times(quotient)
      .times(weight)
      .plus(
        derivative(quotient)
          .times(weight)
          .plus(quotient.times(derivative(weight)).scaled(-1))
          .times(split.kept)
      )
    prove every x: Whole {
      derivative(derived).times(next_weight).at(x.value) == split.p.times(next_quotient).at(x.value)
    } by {
      next_derivative_at(split, derived, weight, quotient, x)
      derivative_values(derived, x.value)
      derivative_values(weight, x.value)
      derivative_values(quotient, x.value)
    }

    derivative_is_zero(split, derivative(derived), next_weight, next_quotient, place)

    // So `derived` is a constant, and it has the root.
    point.product_roots(derived.times(weight), derived, weight, place)
    point.product_roots(derived.times(weight), split.p, quotient, place)
    prove every x: Whole { derived.at(x.value) == derived.term(0) } by {
      flat_is_constant(derived, x.value)
    }

    point.constant_roots(derived, derived.term(0), place)
    formal.too_many_roots(derived, derived.size())
  }
}

proof fn next_derivative_at(
  split: Split,
  derived: Formal,
  weight: Formal,
  quotient: Formal,
  x: Whole,
) {
  spec (w, q, k) = (weight.at(x.value), quotient.at(x.value), split.kept.at(x.value))

  require split.holds(), derived.times(weight).equals(split.p.times(quotient))

  claim slope(derived, x.value) * w * w * k
    == split.p.at(x.value) * (
      split.rest.at(x.value) * q * w
        + (slope(quotient, x.value) * w - q * slope(weight, x.value)) * k
    )

  differentiate(derived, weight, split.p, quotient, x.value)
  derivative_values(split.p, x.value)
  prove derived.at(x.value) * w == split.p.at(x.value) * q
  prove slope(split.p, x.value) * k == split.p.at(x.value) * split.rest.at(x.value)
  (p, p_slope) = (split.p.at(x.value), slope(split.p, x.value))
  prove slope(derived, x.value) * w * w
    == p_slope * q * w + p * (slope(quotient, x.value) * w - q * slope(weight, x.value))
}

proof fn flat_is_constant(a: Formal, x: Int) {
  require derivative(a).is_zero()
  claim a.at(x) == a.term(0)

  prove every power in 1..a.size() { a.term(power) == 0 } by {
    derivative_terms(a, power - 1)
    formal.zero_terms(derivative(a), power - 1)
  }

  same_terms(a, constant(a.term(0)), x)
}
