import ./samples { whole }

// Euclid's algorithm, which is slow but has no guesses in it.
fn plain_gcd(a: IntPolynomial, b: IntPolynomial) -> IntPolynomial {
  if b.is_zero() { return a.primitive() }
  if a.degree() < b.degree() { return plain_gcd(b, a) }
  reduced = a.scale(b.leading()).add_multiple(b, a.leading().neg(), a.degree() - b.degree())
  plain_gcd(reduced.primitive(), b)
}

fn expect_greatest(a: IntPolynomial, b: IntPolynomial) {
  common = common_factor(a, b)
  expect common.factor == plain_gcd(a, b)
  expect common.factor.mul(common.left) == a and common.factor.mul(common.right) == b
}

test "the common factor is Euclid's" (shared_part: [Int; 3], left: [Int; 4], right: [i8; 4]) {
  a = whole(shared_part).mul(whole(left))
  if not a.is_zero() {
    expect_greatest(a, whole(shared_part).mul(whole(right.map(n => Int(n)))))
  }
}

test "the common factor is Euclid's for all small quadratics" {
  var quadratics = List<IntPolynomial>()
  for a in -1..=2 {
    for b in -2..=2 {
      for c in -2..=2 { quadratics.push(whole([a, b, c])) }
    }
  }

  for a in quadratics.filter(quadratic => not quadratic.is_zero()) {
    for b in quadratics { expect_greatest(a, b) }
  }
}

// Returns the product of some of the first three primes that are tried.
fn some_primes(are_chosen: [Bool; 3]) -> Integer {
  var product = Integer.from_int(1), prime = modular.prime_limit
  for is_chosen in are_chosen {
    prime = modular.prime_below(prime)
    if is_chosen { product = product.mul_int(prime) }
  }

  product
}

test "a prime at which the polynomials look different doesn't mislead the guess" {
  hidden = some_primes([each(false, true), each(false, true), each(false, true)])

  // Modulo those primes, both of these are x + 1.
  plain = whole([1, 1])
  disguised = plain.add_multiple(whole([1]), hidden, each(0, 1, 2))
  for shared_part in [whole([1]), whole([3, -2]), plain, disguised] {
    expect_greatest(plain.mul(shared_part), disguised.mul(shared_part))
    expect_greatest(disguised.mul(shared_part).scale(hidden), whole([1, 2]).mul(shared_part))
    expect_greatest(whole([1, 2]).mul(shared_part), disguised.mul(shared_part).scale(hidden))
  }
}

test "a factor with long coefficients is found whole" (base: [Int; 3], other: [i8; 3]) {
  shared_part = whole(base).pow(4)
  if not shared_part.is_zero() {
    expect_greatest(shared_part.mul(whole([2, 1])), shared_part.mul(whole(other.map(n => Int(n)))))
  }
}

test "a root near a power of two isn't missed" {
  root = (1 << each(1..40)) + each(-1, 0, 1)
  expect_greatest(whole([1, -root, 0]), whole([1, -root]).mul(whole([1, 1])))
}

test "square-free factors are grouped by multiplicity" {
  pieces = [whole([1, 0]), whole([2, -1]), whole([1, 0, 1]), whole([1, 0, -2])]
  counts = [each(0, 1, 2), each(0, 1, 5), each(0, 2, 3), each(0, 1, 3)]
  var product = whole([-6]), radical = whole([1]), expected = List<Repeated>()
  for multiplicity in 1..=5 {
    var factor = whole([1])
    for at, piece in pieces {
      if counts[at] == multiplicity { factor = factor.mul(piece) }
    }

    if not factor.is_constant() { expected.push(Repeated { factor, multiplicity }) }
    product = product.mul(factor.pow(multiplicity))
    radical = radical.mul(factor)
  }

  expect square_free_factors(product) == expected
  expect square_free_part(product) == radical
}

test "powers of x are shared, even where a prime hides the lowest term" {
  hidden = some_primes([each(false, true), each(false, true), false])
  (x, plain) = (whole([1, 0]), whole([1, 1]))
  disguised = x.add_multiple(whole([1]), hidden)
  for other in [plain, disguised, plain.scale(hidden)] {
    expect_greatest(disguised.mul(x.pow(each(0, 1, 3))), other.mul(x.pow(each(0, 2))))
  }
}
