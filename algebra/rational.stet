// The rational numbers that claims are written in. Nothing here is ever run.

// `top / bottom`, not in lowest terms. It's only a number if `bottom` isn't 0.
pub spec data Rational { top: Int, bottom: Int }

pub spec fn Rational.is_defined(self) -> Bool { @bottom != 0 }

// True if both are defined, and are the same number.
pub spec fn Rational.equals(self, other: Rational) -> Bool {
  @is_defined() and other.is_defined() and @top * other.bottom == other.top * @bottom
}

pub spec fn Rational.negated(self) -> Rational { Rational { top: -@top, bottom: @bottom } }

pub spec fn Rational.plus(self, other: Rational) -> Rational {
  Rational { top: @top * other.bottom + other.top * @bottom, bottom: @bottom * other.bottom }
}

pub spec fn Rational.minus(self, other: Rational) -> Rational { @plus(other.negated()) }

pub spec fn Rational.times(self, other: Rational) -> Rational {
  Rational { top: @top * other.top, bottom: @bottom * other.bottom }
}

pub spec fn Rational.over(self, other: Rational) -> Rational {
  Rational { top: @top * other.bottom, bottom: @bottom * other.top }
}
