// Ways to combine ratios. Each result is undefined exactly where its formula is.
part of polyratio

pub fn Ratio.neg(self) -> Ratio {
  claim every x: Int { result.at(x) == @at(x).negated() }

  Ratio { ..self, top: @top.neg() }
}

pub fn Ratio.add(self, other: Ratio) -> Ratio {
  claim every x: Int { result.at(x).follows(@at(x).plus(other.at(x))) }

  top = @top.mul(other.bottom).add(other.top.mul(@bottom))
  cancel(top, @bottom.mul(other.bottom), @excluded.mul(other.excluded))
}

pub fn Ratio.sub(self, other: Ratio) -> Ratio {
  claim every x: Int { result.at(x).follows(@at(x).minus(other.at(x))) }

  @add(other.neg())
}

pub fn Ratio.mul(self, other: Ratio) -> Ratio {
  claim every x: Int { result.at(x).follows(@at(x).times(other.at(x))) }

  cancel(@top.mul(other.top), @bottom.mul(other.bottom), @excluded.mul(other.excluded))
}

// Returns 1 over this ratio. Its poles become holes.
pub fn Ratio.reciprocal(self) -> Ratio fails DivisionByZero {
  claim fails == @numerator().is_zero()
  claim if succeeds {
    every x: Int { result.at(x).follows(whole_number(1).over(@at(x))) }
  }

  if @top.is_zero() { fail DivisionByZero {} }
  cancel(@bottom, @top, @excluded.mul(@bottom))
}

pub fn Ratio.div(self, other: Ratio) -> Ratio fails DivisionByZero {
  claim fails == other.numerator().is_zero()
  claim if succeeds {
    every x: Int { result.at(x).follows(@at(x).over(other.at(x))) }
  }

  @mul(other.reciprocal())
}

// For a negative power, raise the reciprocal.
pub fn Ratio.pow(self, exponent: Size) -> Ratio {
  if exponent == 0 { return cancel(@bottom, @bottom, @excluded) }

  // Powers of polynomials with no common factor have none either.
  Ratio { top: @top.pow(exponent), bottom: @bottom.pow(exponent), excluded: @excluded }
}

// Puts `inner` in place of the variable. It fails if `inner` is a constant at which this ratio has
// a pole or a hole, since the result would be defined nowhere.
pub fn Ratio.substitute(self, inner: Ratio) -> Ratio fails DivisionByZero {
  degree = max(@top.degree(), @bottom.degree())
  top = @top.substitute(inner.top, inner.bottom, degree)
  bottom = @bottom.substitute(inner.top, inner.bottom, degree)
  reaches_hole = @excluded.substitute(inner.top, inner.bottom, @excluded.degree())
  if bottom.is_zero() or reaches_hole.is_zero() { fail DivisionByZero {} }
  cancel(top, bottom, reaches_hole.mul(inner.bottom).mul(inner.excluded))
}

// Whether the signal that's fed back is subtracted from the input or added to it.
pub type Feedback = negative | positive

// Closes a loop that has this ratio, G, going forward and `back`, H, going back. The result is
// G/(1 + GH), or G/(1 - GH) for positive feedback. Like that formula, it's undefined wherever G or
// H is. It fails if the formula's denominator is zero everywhere.
pub fn Ratio.feedback(self, back: Ratio, sign: Feedback = :negative) -> Ratio fails DivisionByZero {
  claim if succeeds {
    every x: Int { result.at(x).follows(closed_loop(@at(x), back.at(x), sign)) }
  }

  open_top = @top.mul(back.top)
  open_bottom = @bottom.mul(back.bottom)
  bottom = match sign {
    :negative => open_bottom.add(open_top)
    :positive => open_bottom.sub(open_top)
  }

  if bottom.is_zero() { fail DivisionByZero {} }
  top = @top.mul(back.bottom)
  excluded = open_bottom.mul(@excluded).mul(back.excluded)
  prove every x: Int {
    quotient_at(top, bottom, excluded, x).follows(closed_loop(@at(x), back.at(x), sign))
  } by {
    prove open_top.at(x) == @top.at(x) * back.top.at(x)
    prove open_bottom.at(x) == @bottom.at(x) * back.bottom.at(x)
    prove excluded.at(x) == open_bottom.at(x) * @excluded.at(x) * back.excluded.at(x)
    prove bottom.at(x)
      == if sign is :negative {
        open_bottom.at(x) + open_top.at(x)
      } else {
        open_bottom.at(x) - open_top.at(x)
      }

    if @at(x).is_defined() and back.at(x).is_defined() {
      prove excluded.at(x) != 0
      closed_loop_simplifies(@at(x), back.at(x), sign, quotient_at(top, bottom, excluded, x))
    }
  }

  cancel(top, bottom, excluded)
}

spec fn closed_loop(forward: Rational, back: Rational, sign: Feedback) -> Rational {
  match sign {
    :negative => forward.over(whole_number(1).plus(forward.times(back)))
    :positive => forward.over(whole_number(1).minus(forward.times(back)))
  }
}

proof fn closed_loop_simplifies(
  forward: Rational,
  back: Rational,
  sign: Feedback,
  short: Rational,
) {
  require short.top == forward.top * back.bottom
  require short.bottom
    == if sign is :negative {
      forward.bottom * back.bottom + forward.top * back.top
    } else {
      forward.bottom * back.bottom - forward.top * back.top
    }

  claim short.follows(closed_loop(forward, back, sign))
}
