// Every complex number, for claims about roots. Nothing here is ever run.
//
// A proof has only integers, so it can't hold √2 or i. But the polynomials that are zero at a
// number are just the multiples of one, its minimal polynomial, so that can stand for the number.
part point_proof

import ./formal { Formal, Whole, constant }
import ./rational { Rational }

// x^2 - 2 stands for √2 and -√2, which no polynomial with whole coefficients can tell apart, and
// 3x - 2 stands for 2/3. The zero polynomial stands for the numbers, such as π, that are no root.
pub spec data Point { minimal: Formal } where is_prime(minimal)

pub spec fn Point.is_root_of(self, a: Formal) -> Bool { divides(@minimal, a) }

// At a number, 1 isn't zero, and a product is only zero if one of its factors is.
spec fn is_prime(minimal: Formal) -> Bool {
  opaque

  not divides(minimal, constant(1)) and every pair: Pair {
    if divides(minimal, pair.a.times(pair.b)) {
      divides(minimal, pair.a) or divides(minimal, pair.b)
    }
  }
}

spec data Pair { a: Formal, b: Formal }

pub spec fn point_at(fraction: Rational) -> Point {
  require fraction.is_defined()

  proof linear_is_prime(fraction)

  Point { minimal: linear(fraction) }
}

// Returns qx - p, for the root p/q.
spec fn linear(root: Rational) -> Formal { :terms(-root.top, constant(root.bottom)) }

// The quotient may have fractions as its coefficients.
spec fn divides(factor: Formal, a: Formal) -> Bool {
  opaque

  any quotient: Quotient { is_quotient(quotient, a, factor) }
}

// `whole / divisor`.
spec data Quotient { whole: Formal, divisor: Int }

spec fn is_quotient(quotient: Quotient, a: Formal, factor: Formal) -> Bool {
  quotient.divisor != 0 and every x: Whole {
    quotient.divisor * a.at(x.value) == factor.at(x.value) * quotient.whole.at(x.value)
  }
}
