// Complex numbers with whole parts, for the claims on stability. Nothing here is ever run.

pub spec data Complex { real: Int, imaginary: Int }

pub spec fn real(value: Int) -> Complex { Complex { real: value, imaginary: 0 } }

pub spec fn Complex.plus(self, other: Complex) -> Complex {
  Complex { real: @real + other.real, imaginary: @imaginary + other.imaginary }
}

pub spec fn Complex.scaled(self, factor: Int) -> Complex {
  Complex { real: @real * factor, imaginary: @imaginary * factor }
}

pub spec fn Complex.times(self, other: Complex) -> Complex {
  Complex {
    real: @real * other.real - @imaginary * other.imaginary,
    imaginary: @real * other.imaginary + @imaginary * other.real,
  }
}

pub spec fn Complex.power(self, exponent: Int) -> Complex {
  if exponent <= 0 { Complex { real: 1, imaginary: 0 } } else { @times(@power(exponent - 1)) }
}

pub spec fn Complex.dot(self, other: Complex) -> Int {
  @real * other.real + @imaginary * other.imaginary
}

// The square of the distance from 0.
pub spec fn Complex.norm(self) -> Int { @dot(self) }

pub proof fn norm_of_a_sum(a: Complex, b: Complex) {
  claim a.plus(b).norm() <= 2 * a.norm() + 2 * b.norm()
}
