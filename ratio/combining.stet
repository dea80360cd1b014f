// Ways to combine ratios. Each result is undefined exactly where its formula is.
part of polyratio

pub fn Ratio.neg(self) -> Ratio { Ratio { ..self, top: @top.neg() } }

pub fn Ratio.add(self, other: Ratio) -> Ratio {
  top = @top.mul(other.bottom).add(other.top.mul(@bottom))
  cancel(top, @bottom.mul(other.bottom), @excluded.mul(other.excluded))
}

pub fn Ratio.sub(self, other: Ratio) -> Ratio { @add(other.neg()) }

pub fn Ratio.mul(self, other: Ratio) -> Ratio {
  cancel(@top.mul(other.top), @bottom.mul(other.bottom), @excluded.mul(other.excluded))
}

// Returns 1 over this ratio. Its poles become holes.
pub fn Ratio.reciprocal(self) -> Ratio fails DivisionByZero {
  if @top.is_zero() { fail DivisionByZero {} }
  cancel(@bottom, @top, @excluded.mul(@bottom))
}

pub fn Ratio.div(self, other: Ratio) -> Ratio fails DivisionByZero { @mul(other.reciprocal()) }

// For a negative power, raise the reciprocal.
pub fn Ratio.pow(self, exponent: Size) -> Ratio {
  if exponent == 0 { return cancel(@bottom, @bottom, @excluded) }

  // Powers of polynomials with no common factor have none either.
  Ratio { top: @top.pow(exponent), bottom: @bottom.pow(exponent), excluded: @excluded }
}
