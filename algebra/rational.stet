// The rational numbers that claims are written in. Nothing here is ever run.

// `top / bottom`, not in lowest terms. It's only a number if `bottom` isn't 0.
pub spec data Rational { top: Int, bottom: Int }

pub spec fn Rational.is_defined(self) -> Bool { @bottom != 0 }

// True if both are defined, and are the same number.
pub spec fn Rational.equals(self, other: Rational) -> Bool {
  @is_defined() and other.is_defined() and @top * other.bottom == other.top * @bottom
}

// Returns -1, 0 or 1.
pub spec fn Rational.sign(self) -> Int { sign_of(@top) * sign_of(@bottom) }

pub spec fn sign_of(n: Int) -> Int {
  if n > 0 { 1 } else if n < 0 { -1 } else { 0 }
}

pub spec fn Rational.negated(self) -> Rational { Rational { top: -@top, bottom: @bottom } }

pub spec fn Rational.plus(self, other: Rational) -> Rational {
  Rational { top: @top * other.bottom + other.top * @bottom, bottom: @bottom * other.bottom }
}

pub spec fn Rational.minus(self, other: Rational) -> Rational { @plus(other.negated()) }

pub spec fn Rational.times(self, other: Rational) -> Rational {
  Rational { top: @top * other.top, bottom: @bottom * other.bottom }
}

pub spec fn Rational.over(self, other: Rational) -> Rational {
  Rational {
    top: @top * other.bottom,
    bottom: if other.is_defined() { @bottom * other.top } else { 0 },
  }
}

// Even with an exponent of 0, this is only a number if the base is.
pub spec fn Rational.raised(self, exponent: Int) -> Rational {
  Rational {
    top: @top.power(exponent),
    bottom: if @is_defined() { @bottom.power(exponent) } else { 0 },
  }
}

pub spec fn whole_number(n: Int) -> Rational { Rational { top: n, bottom: 1 } }

// True if this is the number that the formula gives, or if the formula gives none.
pub spec fn Rational.follows(self, formula: Rational) -> Bool {
  if formula.is_defined() { @equals(formula) }
}

// True if this is the number that the formula gives, or if neither is a number.
pub spec fn Rational.matches(self, formula: Rational) -> Bool {
  @follows(formula) and @is_defined() == formula.is_defined()
}

pub proof fn equals_is_transitive(a: Rational, b: Rational, c: Rational) {
  require a.equals(b), b.equals(c)
  claim a.equals(c)
}

pub proof fn equal_signs(a: Rational, b: Rational) {
  require a.equals(b)
  claim a.sign() == b.sign()
}

pub proof fn plus_keeps_equality(a: Rational, same_a: Rational, b: Rational, same_b: Rational) {
  require a.equals(same_a), b.equals(same_b)
  claim a.plus(b).equals(same_a.plus(same_b))
}

pub proof fn times_keeps_equality(a: Rational, same_a: Rational, b: Rational) {
  require a.equals(same_a), b.is_defined()
  claim a.times(b).equals(same_a.times(b))
}

pub proof fn times_reciprocal(product: Rational, a: Rational, b: Rational, reciprocal: Rational) {
  require reciprocal.matches(whole_number(1).over(b)), product.matches(a.times(reciprocal))
  claim product.matches(a.over(b))
}

pub proof fn over_whole_numbers(
  quotient: Rational,
  a: Rational,
  top: Int,
  b: Rational,
  bottom: Int,
) {
  require a.equals(whole_number(top)), b.equals(whole_number(bottom)), quotient.matches(a.over(b))
  claim quotient.matches(Rational { top, bottom })
}

pub proof fn same_scale_cancels(top: Int, bottom: Int, scale: Int, a: Rational, b: Rational) {
  require Rational { top, bottom: scale }.equals(a),
    Rational { top: bottom, bottom: scale }.equals(b)
  claim Rational { top, bottom }.matches(a.over(b))
}

pub proof fn common_factor_cancels(a: Rational, short: Rational, long: Rational, factor: Int) {
  require factor != 0, a.matches(short), long.bottom == short.bottom * factor
  require if long.is_defined() { long.top == short.top * factor }
  claim a.matches(long)
}

pub proof fn over_one_denominator(
  total: Rational,
  a: Rational,
  a_scale: Int,
  b: Rational,
  b_scale: Int,
) {
  require a_scale != 0, total.bottom == a.bottom * a_scale, total.bottom == b.bottom * b_scale
  require total.top == a.top * a_scale + b.top * b_scale
  claim total.matches(a.plus(b))
}
