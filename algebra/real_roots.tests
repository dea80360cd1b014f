import ./samples { fraction, whole }

fn with_root(root: Fraction) -> IntPolynomial {
  IntPolynomial.new([root.numerator.neg(), root.denominator])
}

// `expected` is in rising order.
fn expect_roots(polynomial: IntPolynomial, expected: [Fraction]) {
  roots = real_roots(polynomial)
  expect roots.size == expected.size
  for at, root in roots {
    for other, point in expected { expect root.compare(point) == (at - other).sign() }
    expect root.to_fraction() == expected[at]
    expect root.compare(root.low) == 1 and root.compare(root.high) == -1
    expect polynomial.sign_at(root.low) != 0 and polynomial.sign_at(root.high) != 0
  }
}

test "constants and complex roots give nothing" {
  expect_roots(whole([-3]), [])
  expect_roots(whole([1, 0, 1]).mul(whole([1_000_000, -2_000_000, 1_000_001])), [])
}

test "each root is found once, in order" (tops: [i8], bottom: u8, complex: u8) {
  var polynomial = whole([-3, 0, -1 - Int(complex)])
  var chosen = tops.first_items(8).map(top => Int(top))
  for top in chosen { polynomial = polynomial.mul(whole([Int(bottom) + 1, -top])) }
  chosen.sort()
  chosen.dedup()
  expect_roots(polynomial, chosen.map(top => fraction(top, Int(bottom) + 1)))
}

test "a root where a piece would be cut is found like any other" {
  var polynomial = whole([1]), expected = List<Fraction>()
  for sixths in -12..=12 {
    polynomial = polynomial.mul(whole([6, -sixths]))
    expected.push(fraction(sixths, 6))
  }

  expect_roots(polynomial, expected)
}

test "roots are told apart however close, large or small they are" {
  tiny = Fraction.parse("0.{"0".repeat(200)}1")
  huge = fraction(1).div(tiny)
  expected = [huge.neg(), tiny.neg(), tiny, fraction(1, 3), fraction(1, 3).add(tiny), huge]
  var polynomial = whole([1])
  for root in expected { polynomial = polynomial.mul(with_root(root)) }
  expect_roots(polynomial, expected)
}

test "an irrational root is compared exactly" {
  [negative, positive] = real_roots(whole([1, 0, -2])) else panic("there are two roots")

  // Each p/q is nearer to √2 than the last, and on its other side.
  var p = fraction(1), q = fraction(1)
  for step in 0..60 {
    side = if step % 2 == 0 { 1 } else { -1 }
    expect positive.compare(p.div(q)) == side and negative.compare(p.div(q).neg()) == -side
    expect positive.compare(p.div(q).neg()) == 1 and negative.compare(p.div(q)) == -1
    (p, q) = (p.add(q).add(q), p.add(q))
  }
}

test "a root is rounded down to any step" (square: u16, top: u16, bottom: u16) {
  step = fraction(Int(top) + 1, Int(bottom) + 1)
  target = fraction(Int(square) + 1)
  [negative, positive] =
    real_roots(whole([1, 0, -1 - Int(square)])) else panic("there are two roots")
  below = positive.round_down(step)
  above = below.add(step)
  expect below.sign() >= 0 and below.div(step).denominator == Integer.from_int(1)
  expect below.mul(below).compare(target) <= 0 and above.mul(above).compare(target) > 0
  expect negative.round_down(step)
    == if below.mul(below) == target { below.neg() } else { above.neg() }
}

test "a fraction isn't confused with an irrational root that's very near it" {
  // The roots are 1/3, and 1/3 ± √2 / 10^100.
  tiny = Fraction.parse("0.{"0".repeat(99)}1")
  scaled = whole([3, -1]).scale(tiny.denominator)
  roots = real_roots(scaled.mul(scaled.mul(scaled).sub(whole([18]))))
  expect roots.map(root => root.to_fraction()) == [none, fraction(1, 3), none]
  expect roots[2].round_down(tiny.div(fraction(3))) == fraction(1, 3).add(tiny.mul(fraction(4, 3)))
}
