// Ways to combine ratios. Each result is undefined exactly where its formula is.
part of polyratio

pub fn Ratio.neg(self) -> Ratio {
  claim every x: Int { result.at(x) == @at(x).negated() }
  claim every z: Point { result.is_defined_at(z) == @is_defined_at(z) }

  Ratio { ..self, top: @top.neg() }
}

pub fn Ratio.add(self, other: Ratio) -> Ratio {
  claim every x: Int { result.at(x).matches(@at(x).plus(other.at(x))) }
  claim every z: Point {
    result.is_defined_at(z) == (@is_defined_at(z) and other.is_defined_at(z))
  }

  // The denominators may share a long number, which would only be multiplied in to cancel again.
  number = @bottom.common_divisor(other.bottom.content())
  (own_bottom, other_bottom) = (@bottom.unscale(number), other.bottom.unscale(number))
  top = @top.mul(other_bottom).add(other.top.mul(own_bottom))
  bottom = @bottom.mul(other_bottom)
  excluded = join_roots(@excluded, other.excluded)
  total = cancel(top, bottom, excluded)
  prove every x: Int { total.at(x).matches(@at(x).plus(other.at(x))) } by {
    (short, long) = (quotient_at(top, bottom, excluded, x), @at(x).plus(other.at(x)))
    rational.common_factor_cancels(total.at(x), short, long, number.value())
  }

  total
}

pub fn Ratio.sub(self, other: Ratio) -> Ratio {
  claim every x: Int { result.at(x).matches(@at(x).minus(other.at(x))) }
  claim every z: Point {
    result.is_defined_at(z) == (@is_defined_at(z) and other.is_defined_at(z))
  }

  @add(other.neg())
}

pub fn Ratio.mul(self, other: Ratio) -> Ratio {
  claim every x: Int { result.at(x).matches(@at(x).times(other.at(x))) }
  claim every z: Point {
    result.is_defined_at(z) == (@is_defined_at(z) and other.is_defined_at(z))
  }

  cancel(@top.mul(other.top), @bottom.mul(other.bottom), join_roots(@excluded, other.excluded))
}

// True if the ratio has a value at z that can be divided by.
spec fn Ratio.is_nonzero_at(self, z: Point) -> Bool { @is_defined_at(z) and not @top.is_zero_at(z) }

// Returns 1 over this ratio. Its poles become holes.
pub fn Ratio.reciprocal(self) -> Ratio fails DivisionByZero {
  claim fails == @numerator().is_zero()
  claim if succeeds {
    every x: Int { result.at(x).matches(whole_number(1).over(@at(x))) }
  }

  claim if succeeds {
    every z: Point { result.is_defined_at(z) == @is_nonzero_at(z) }
  }

  if @top.is_zero() { fail DivisionByZero {} }
  cancel(@bottom, @top, add_roots(@excluded, @bottom))
}

pub fn Ratio.div(self, other: Ratio) -> Ratio fails DivisionByZero {
  claim fails == other.numerator().is_zero()
  claim if succeeds {
    every x: Int { result.at(x).matches(@at(x).over(other.at(x))) }
  }

  claim if succeeds {
    every z: Point {
      result.is_defined_at(z) == (@is_defined_at(z) and other.is_nonzero_at(z))
    }
  }

  inverse = other.reciprocal()
  quotient = @mul(inverse)
  prove every x: Int { quotient.at(x).matches(@at(x).over(other.at(x))) } by {
    rational.times_reciprocal(quotient.at(x), @at(x), other.at(x), inverse.at(x))
  }

  quotient
}

// For a negative power, raise the reciprocal.
pub fn Ratio.pow(self, exponent: Size) -> Ratio {
  claim every x: Int { result.at(x).matches(@at(x).raised(exponent)) } by {
    sums.power_is_zero(@bottom.at(x), exponent)
  }

  claim every z: Point { result.is_defined_at(z) == @is_defined_at(z) }

  // The power 0 is 1 only where the ratio is defined. Canceling this turns each pole into a hole.
  if exponent == 0 { return cancel(@bottom, @bottom, @excluded) }

  // Powers of polynomials with no common factor have none either.
  Ratio { top: @top.pow(exponent), bottom: @bottom.pow(exponent), excluded: @excluded }
}

// Puts `inner` in place of the variable. It fails if `inner` is a constant at which this ratio has
// a pole or a hole, since the result would be defined nowhere.
pub fn Ratio.substitute(self, inner: Ratio) -> Ratio fails DivisionByZero {
  claim fails == every x: Int { not @at_rational(inner.at(x)).is_defined() }
  claim if succeeds {
    every x: Int { result.at(x).matches(@at_rational(inner.at(x))) }
  }

  claim if succeeds {
    every z: Point {
      result.is_defined_at(z)
        == (inner.is_defined_at(z)
          and not @bottom.is_zero_at_quotient(inner.top, inner.bottom, z)
          and not @excluded.is_zero_at_quotient(inner.top, inner.bottom, z))
    }
  }

  degree = max(@top.degree(), @bottom.degree())
  top = @top.substitute(inner.top, inner.bottom, degree)
  bottom = @bottom.substitute(inner.top, inner.bottom, degree)
  reaches_hole = @excluded.substitute(inner.top, inner.bottom, @excluded.degree())
  prove every x: Int {
    if inner.at(x).is_defined() {
      quotient_at(top, bottom, reaches_hole, x).matches(@at_rational(inner.at(x)))
    }
  } by {
    rational.same_scale_cancels(
      top.at(x),
      bottom.at(x),
      inner.bottom.at(x).power(degree),
      @top.at_rational(inner.at(x)),
      @bottom.at_rational(inner.at(x)),
    )
    prove (reaches_hole.at(x) == 0) == (@excluded.at_rational(inner.at(x)).top == 0)
  }

  if bottom.is_zero() or reaches_hole.is_zero() {
    prove every x: Int { not @at_rational(inner.at(x)).is_defined() } by {
      prove bottom.at(x) == 0 or reaches_hole.at(x) == 0
    }

    fail DivisionByZero {}
  }

  excluded = add_roots(add_roots(inner.excluded, inner.bottom), reaches_hole)
  composed = cancel(top, bottom, excluded)
  proof is_defined_somewhere(composed)
  composed
}

// Whether the signal that's fed back is subtracted from the input or added to it.
pub type Feedback = negative | positive

// Closes a loop that has this ratio, G, going forward and `back`, H, going back. The result is
// G/(1 + GH), or G/(1 - GH) for positive feedback. Like that formula, it's undefined wherever G or
// H is. It fails if the formula's denominator is zero everywhere.
pub fn Ratio.feedback(self, back: Ratio, sign: Feedback = :negative) -> Ratio fails DivisionByZero {
  claim fails == every x: Int { not closed_loop(@at(x), back.at(x), sign).is_defined() }
  claim if succeeds {
    every x: Int { result.at(x).matches(closed_loop(@at(x), back.at(x), sign)) }
  }

  claim if succeeds {
    every z: Point {
      result.is_defined_at(z)
        == (@is_defined_at(z)
          and back.is_defined_at(z)
          and not z.is_root_of(loop_divisor(self, back, sign)))
    }
  }

  open_top = @top.mul(back.top)
  open_bottom = @bottom.mul(back.bottom)
  bottom = match sign {
    :negative => open_bottom.add(open_top)
    :positive => open_bottom.sub(open_top)
  }

  prove every x: Int { bottom.at(x) == loop_divisor(self, back, sign).at(x) }

  if bottom.is_zero() {
    prove every x: Int { not closed_loop(@at(x), back.at(x), sign).is_defined() } by {
      prove bottom.at(x) == 0
    }

    fail DivisionByZero {}
  }

  prove every z: Point {
    bottom.is_zero_at(z) == z.is_root_of(loop_divisor(self, back, sign))
  } by {
    int_polynomial.same_roots(bottom, loop_divisor(self, back, sign), z)
  }

  top = @top.mul(back.bottom)
  excluded = add_roots(join_roots(@excluded, back.excluded), open_bottom)
  prove every x: Int {
    quotient_at(top, bottom, excluded, x).matches(closed_loop(@at(x), back.at(x), sign))
  } by {
    closed_loop_is_quotient(self, back, sign, top, bottom, excluded, x)
  }

  closed = cancel(top, bottom, excluded)
  proof is_defined_somewhere(closed)
  closed
}

// The numerator of 1 + GH, or of 1 - GH, before anything is canceled.
spec fn loop_divisor(forward: Ratio, back: Ratio, sign: Feedback) -> Formal {
  open_top = forward.top.formal().times(back.top.formal())
  open_bottom = forward.bottom.formal().times(back.bottom.formal())
  open_bottom.plus(open_top.scaled(if sign is :negative { 1 } else { -1 }))
}

spec fn closed_loop(forward: Rational, back: Rational, sign: Feedback) -> Rational {
  match sign {
    :negative => forward.over(whole_number(1).plus(forward.times(back)))
    :positive => forward.over(whole_number(1).minus(forward.times(back)))
  }
}
