// Ways to combine ratios. Each result is undefined exactly where its formula is.
part of polyratio

pub fn Ratio.neg(self) -> Ratio { Ratio { ..self, top: @top.neg() } }

pub fn Ratio.add(self, other: Ratio) -> Ratio {
  top = @top.mul(other.bottom).add(other.top.mul(@bottom))
  cancel(top, @bottom.mul(other.bottom), @excluded.mul(other.excluded))
}

pub fn Ratio.sub(self, other: Ratio) -> Ratio { @add(other.neg()) }

pub fn Ratio.mul(self, other: Ratio) -> Ratio {
  cancel(@top.mul(other.top), @bottom.mul(other.bottom), @excluded.mul(other.excluded))
}

// Returns 1 over this ratio. Its poles become holes.
pub fn Ratio.reciprocal(self) -> Ratio fails DivisionByZero {
  if @top.is_zero() { fail DivisionByZero {} }
  cancel(@bottom, @top, @excluded.mul(@bottom))
}

pub fn Ratio.div(self, other: Ratio) -> Ratio fails DivisionByZero { @mul(other.reciprocal()) }

// For a negative power, raise the reciprocal.
pub fn Ratio.pow(self, exponent: Size) -> Ratio {
  if exponent == 0 { return cancel(@bottom, @bottom, @excluded) }

  // Powers of polynomials with no common factor have none either.
  Ratio { top: @top.pow(exponent), bottom: @bottom.pow(exponent), excluded: @excluded }
}

// Puts `inner` in place of the variable. It fails if `inner` is a constant at which this ratio has
// a pole or a hole, since the result would be defined nowhere.
pub fn Ratio.substitute(self, inner: Ratio) -> Ratio fails DivisionByZero {
  degree = max(@top.degree(), @bottom.degree())
  top = @top.substitute(inner.top, inner.bottom, degree)
  bottom = @bottom.substitute(inner.top, inner.bottom, degree)
  reaches_hole = @excluded.substitute(inner.top, inner.bottom, @excluded.degree())
  if bottom.is_zero() or reaches_hole.is_zero() { fail DivisionByZero {} }
  cancel(top, bottom, reaches_hole.mul(inner.bottom).mul(inner.excluded))
}

// Whether the signal that's fed back is subtracted from the input or added to it.
pub type Feedback = negative | positive

// Closes a loop that has this ratio, G, going forward and `back`, H, going back. The result is
// G/(1 + GH), or G/(1 - GH) for positive feedback. Like that formula, it's undefined wherever G or
// H is. It fails if the formula's denominator is zero everywhere.
pub fn Ratio.feedback(self, back: Ratio, sign: Feedback = :negative) -> Ratio fails DivisionByZero {
  open_top = @top.mul(back.top)
  open_bottom = @bottom.mul(back.bottom)
  bottom = match sign {
    :negative => open_bottom.add(open_top)
    :positive => open_bottom.sub(open_top)
  }

  if bottom.is_zero() { fail DivisionByZero {} }
  cancel(@top.mul(back.bottom), bottom, open_bottom.mul(@excluded).mul(back.excluded))
}
