// What follows from the definition of a point.
part of point

proof fn divides_by(factor: Formal, a: Formal, quotient: Quotient) {
  require is_quotient(quotient, a, factor)
  claim divides(factor, a)
}

// If `scale * a` is a multiple of `b`, then whatever divides `b` divides `a`.
proof fn divides_multiple(factor: Formal, a: Formal, scale: Int, b: Formal, times: Formal) {
  require scale != 0, divides(factor, b)
  require every x: Whole { scale * a.at(x.value) == b.at(x.value) * times.at(x.value) }
  claim divides(factor, a)

  prove every known: Quotient {
    if is_quotient(known, b, factor) { divides(factor, a) }
  } by {
    found = Quotient { whole: known.whole.times(times), divisor: known.divisor * scale }
    prove every x: Whole {
      found.divisor * a.at(x.value) == factor.at(x.value) * found.whole.at(x.value)
    }
  }
}

pub proof fn scaled_roots(scaled: Formal, scale: Int, a: Formal, point: Point) {
  require scale != 0, every x: Whole { scaled.at(x.value) == scale * a.at(x.value) }
  claim point.is_root_of(scaled) == point.is_root_of(a)

  if point.is_root_of(a) {
    divides_multiple(point.minimal, scaled, 1, a, constant(scale))
  }

  if point.is_root_of(scaled) {
    divides_multiple(point.minimal, a, scale, scaled, constant(1))
  }
}

pub proof fn product_roots(product: Formal, a: Formal, b: Formal, point: Point) {
  require every x: Whole { product.at(x.value) == a.at(x.value) * b.at(x.value) }
  claim point.is_root_of(product) == (point.is_root_of(a) or point.is_root_of(b))

  if point.is_root_of(a) { divides_multiple(point.minimal, product, 1, a, b) }
  if point.is_root_of(b) { divides_multiple(point.minimal, product, 1, b, a) }

  scaled_roots(product, 1, a.times(b), point)
}

pub proof fn shared_roots(sum: Formal, a: Formal, p: Int, b: Formal, q: Int, point: Point) {
  require every x: Whole { sum.at(x.value) == p * a.at(x.value) + q * b.at(x.value) }
  require point.is_root_of(a), point.is_root_of(b)
  claim point.is_root_of(sum)

  prove every of_a: Quotient {
    every of_b: Quotient {
      if is_quotient(of_a, a, point.minimal) and is_quotient(of_b, b, point.minimal) {
        divides(point.minimal, sum)
      }
    }
  } by {
    found = Quotient {
      whole: of_a.whole.scaled(p * of_b.divisor).plus(of_b.whole.scaled(q * of_a.divisor)),
      divisor: of_a.divisor * of_b.divisor,
    }

    divides_by(point.minimal, sum, found)
  }
}

pub proof fn raised_roots(a: Formal, exponent: Int, point: Point) {
  claim point.is_root_of(a.raised(exponent)) == (point.is_root_of(a) and exponent > 0)

  if exponent > 0 {
    raised_roots(a, exponent - 1, point)
    product_roots(a.times(a.raised(exponent - 1)), a, a.raised(exponent - 1), point)
  }
}

pub proof fn constant_roots(a: Formal, value: Int, point: Point) {
  require every x: Whole { a.at(x.value) == value }
  claim point.is_root_of(a) == (value == 0)

  unfold is_prime(point.minimal)
  if value == 0 {
    divides_by(point.minimal, a, Quotient { whole: :zero, divisor: 1 })
  } else {
    scaled_roots(a, value, constant(1), point)
  }
}

// A check on the definitions: each fraction is a point, and is a root just where it should be.
pub proof fn fraction_roots(a: Formal, fraction: Rational) {
  require fraction.is_defined()
  claim point_at(fraction).is_root_of(a) == (a.at_rational(fraction).top == 0)

  linear_divides(a, fraction)
}

proof fn linear_is_prime(root: Rational) {
  require root.is_defined()
  claim is_prime(linear(root))

  prove every pair: Pair {
    if divides(linear(root), pair.a.times(pair.b)) {
      divides(linear(root), pair.a) or divides(linear(root), pair.b)
    }
  } by {
    linear_divides(pair.a, root)
    linear_divides_product(pair.a, pair.b, root)
  }
}

// The quotient on dividing `a`, times the bottom of its value at `root`, by `linear(root)`.
spec fn linear_quotient(a: Formal, root: Rational) -> Formal {
  :terms(_, rest) = a else return :zero
  :terms(rest.at_rational(root).top, linear_quotient(rest, root).scaled(root.bottom))
}

proof fn linear_division(a: Formal, root: Rational, x: Int) {
  claim a.at_rational(root).bottom * a.at(x)
    == (root.bottom * x - root.top) * linear_quotient(a, root).at(x) + a.at_rational(root).top

  if a is :terms(_, rest) { linear_division(rest, root, x) }
}

proof fn linear_divides(a: Formal, root: Rational) {
  require root.is_defined()
  claim divides(linear(root), a) == (a.at_rational(root).top == 0)

  value = a.at_rational(root)
  quotient = Quotient { whole: linear_quotient(a, root), divisor: value.bottom }
  prove every x: Whole { leaves(a, root, quotient, value.top, x.value) } by {
    linear_division(a, root, x.value)
  }

  remainder_decides(a, root, quotient, value.top)
}

proof fn linear_divides_product(a: Formal, b: Formal, root: Rational) {
  require root.is_defined()
  claim divides(linear(root), a.times(b))
    == (a.at_rational(root).top * b.at_rational(root).top == 0)

  (a_value, b_value) = (a.at_rational(root), b.at_rational(root))
  quotient = Quotient {
    whole: linear_quotient(a, root)
      .times(b.scaled(b_value.bottom))
      .plus(linear_quotient(b, root).scaled(a_value.top)),
    divisor: a_value.bottom * b_value.bottom,
  }

  prove every x: Whole {
    leaves(a.times(b), root, quotient, a_value.top * b_value.top, x.value)
  } by {
    linear_division(a, root, x.value)
    linear_division(b, root, x.value)
  }

  remainder_decides(a.times(b), root, quotient, a_value.top * b_value.top)
}

// At x, dividing `a` by `linear(root)` gives this quotient, and leaves
// `remainder / quotient.divisor`.
spec fn leaves(a: Formal, root: Rational, quotient: Quotient, remainder: Int, x: Int) -> Bool {
  quotient.divisor * a.at(x) == (root.bottom * x - root.top) * quotient.whole.at(x) + remainder
}

proof fn remainder_decides(a: Formal, root: Rational, quotient: Quotient, remainder: Int) {
  require root.is_defined(), quotient.divisor != 0
  require every x: Whole { leaves(a, root, quotient, remainder, x.value) }
  claim divides(linear(root), a) == (remainder == 0)

  prove every exact: Quotient {
    if is_quotient(exact, a, linear(root)) { remainder == 0 }
  } by {
    // Far enough out, the linear factor's value is too large to divide this.
    target = exact.divisor * remainder
    far = Whole { value: target.abs() + root.top.abs() + 1 }
    factor = root.bottom * far.value - root.top
    small_multiple_is_zero(
      target,
      factor,
      quotient.divisor * exact.whole.at(far.value) - exact.divisor * quotient.whole.at(far.value),
    )
  }
}

proof fn small_multiple_is_zero(multiple: Int, factor: Int, times: Int) {
  require multiple == factor * times, multiple.abs() < factor.abs()
  claim multiple == 0
}
