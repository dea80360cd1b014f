// Common and repeated factors of polynomials. Nothing here has to find a root.
import big { Integer }
import ./fraction { Fraction }
import ./int_polynomial { IntPolynomial }
import ./integers { gcd }
import ./modular
import ./point { Point }

// Two polynomials are `factor * left` and `factor * right`.
pub data Common { factor: IntPolynomial, left: IntPolynomial, right: IntPolynomial }

// Splits off the greatest common factor, which is primitive. `a` mustn't be zero.
//
// This is Brown's modular gcd. It finds the gcd modulo one prime after another, and combines those
// images until they stop changing the guess. No image has a lower degree than the true gcd, so a
// guess that divides both polynomials is the greatest. If they share nothing, one prime nearly
// always shows it, however long their coefficients are.
pub fn common_factor(a: IntPolynomial, b: IntPolynomial) -> Common {
  require not a.is_zero()
  claim every x: Int { result.factor.at(x) * result.left.at(x) == a.at(x) }
  claim every x: Int { result.factor.at(x) * result.right.at(x) == b.at(x) }
  claim every z: Point {
    a.is_zero_at(z) == (result.factor.is_zero_at(z) or result.left.is_zero_at(z))
      and b.is_zero_at(z) == (result.factor.is_zero_at(z) or result.right.is_zero_at(z))
  } by {
    int_polynomial.product_roots(a, result.factor, result.left, z)
    int_polynomial.product_roots(b, result.factor, result.right, z)
  }

  if b.is_zero() {
    return Common { factor: a.primitive(), left: IntPolynomial.constant(a.content()), right: b }
  }

  if a.is_constant() or b.is_constant() { return nothing_shared(a, b) }

  // The gcd's leading coefficient divides this, so a whole multiple of the gcd leads with it.
  leading = gcd(a.leading(), b.leading())
  var guess = IntPolynomial.zero(), modulus = Integer.from_int(1), prime = modular.prime_limit
  loop {
    prime = modular.prime_below(prime)
    leading_residue = modular.residue(leading, prime)
    if leading_residue == 0 { continue }
    image = modular.polynomial_gcd(a, b, leading_residue, prime)
    if image.size == 1 { return nothing_shared(a, b) }

    // A few primes give the polynomials a factor that they don't share, and so too high a degree.
    if guess.is_zero() or image.size < guess.coefficients.size {
      (guess, modulus) = (IntPolynomial.zero(), Integer.from_int(1))
    } else if image.size > guess.coefficients.size {
      continue
    }

    change = correction(guess, modulus, image, prime)
    if change.is_zero() {
      factor = guess.primitive()
      if a.checked_div(factor) is some(left) and b.checked_div(factor) is some(right) {
        return Common { factor, left, right }
      }
    }

    guess = guess.add_multiple(change, modulus)
    modulus = modulus.mul_int(prime)
  }
}

fn nothing_shared(a: IntPolynomial, b: IntPolynomial) -> Common {
  claim result.left == a and result.right == b and every x: Int { result.factor.at(x) == 1 }

  Common { factor: IntPolynomial.one(), left: copy a, right: copy b }
}

// Returns the smallest `change` for which `guess + modulus * change` is `image` modulo the prime.
fn correction(guess: IntPolynomial, modulus: Integer, image: [Int], prime: Int) -> IntPolynomial {
  scale = modular.inverse(modular.residue(modulus, prime), prime)
  IntPolynomial.new(List.filled_by(image.size, power => {
    error = image[power] - modular.residue(guess.coefficient(power), prime)
    change = (error * scale).floor_mod(prime)
    Integer.from_int(if change > prime / 2 { change - prime } else { change })
  }))
}

// Returns the primitive polynomial that has the same roots, once each.
pub fn square_free_part(polynomial: IntPolynomial) -> IntPolynomial {
  require not polynomial.is_zero()
  claim every z: Point { result.is_zero_at(z) == polynomial.is_zero_at(z) }

  derivative = polynomial.derivative()
  Common { factor, left, right } = common_factor(polynomial, derivative)
  prove every z: Point { left.is_zero_at(z) == polynomial.is_zero_at(z) } by {
    int_polynomial.roots_are_kept(polynomial, derivative, factor, left, right, z)
  }

  left.primitive()
}

// Returns the polynomial that has the roots of both, once each. Each of the two has to be primitive
// and square-free already. That makes this far cheaper than the square-free part of their product.
pub fn join_roots(a: IntPolynomial, b: IntPolynomial) -> IntPolynomial {
  require not a.is_zero()
  claim every z: Point { result.is_zero_at(z) == (a.is_zero_at(z) or b.is_zero_at(z)) }
  claim every x: Int { (result.at(x) == 0) == (a.at(x) == 0 or b.at(x) == 0) }

  a.mul(common_factor(a, b).right)
}

// The same, where `more` is any polynomial but zero.
pub fn add_roots(roots: IntPolynomial, more: IntPolynomial) -> IntPolynomial {
  require not roots.is_zero(), not more.is_zero()
  claim every z: Point {
    result.is_zero_at(z) == (roots.is_zero_at(z) or more.is_zero_at(z))
  }

  claim every x: Int { (result.at(x) == 0) == (roots.at(x) == 0 or more.at(x) == 0) }

  distinct = square_free_part(more)
  prove every x: Int { (distinct.at(x) == 0) == (more.at(x) == 0) } by {
    int_polynomial.whole_roots(distinct, x)
  }

  join_roots(roots, distinct)
}

// The roots of `factor` are those that occur exactly `multiplicity` times.
pub data Repeated { factor: IntPolynomial, multiplicity: Size }

// Returns the primitive square-free factors, in order of multiplicity, by Yun's algorithm.
pub fn square_free_factors(polynomial: IntPolynomial) -> List<Repeated> {
  require not polynomial.is_zero()

  var factors = List<Repeated>(), multiplicity = 0
  var split = common_factor(polynomial, polynomial.derivative())

  // `split.left` has each root that occurs more than `multiplicity` times, once.
  while not split.left.is_constant() {
    multiplicity += 1
    split = common_factor(split.left, split.right.sub(split.left.derivative()))
    if not split.factor.is_constant() {
      factors.push(Repeated { factor: split.factor, multiplicity })
    }
  }

  factors
}

// A polynomial is `rest * (qx - p)^multiplicity`, where p/q isn't a root of `rest`.
pub data RootSplit { rest: IntPolynomial, multiplicity: Size }

pub spec fn RootSplit.splits(self, polynomial: IntPolynomial, root: Fraction) -> Bool {
  not @rest.has_root(root) and every x: Int {
    @rest.at(x) * (root.value().bottom * x - root.value().top).power(@multiplicity)
      == polynomial.at(x)
  }
}

pub fn split_root(polynomial: IntPolynomial, root: Fraction) -> RootSplit {
  require not polynomial.is_zero()
  claim result.splits(polynomial, root)
  claim if polynomial.has_root(root) { result.multiplicity > 0 }

  // This is primitive, so by Gauss's lemma a quotient by it has whole coefficients.
  linear = IntPolynomial.new([root.numerator.neg(), root.denominator])
  var rest = polynomial, multiplicity = 0
  prove every x: Int { linear.at(x) == root.value().bottom * x - root.value().top }

  // Copies of the root 0 can be counted at once, and a filter may have thousands.
  if linear.is_variable() {
    multiplicity = polynomial.lowest_power()
    rest = polynomial.shifted_down(multiplicity)
  }

  while rest.checked_div(linear) is some(quotient) {
    // Each pass moves one copy of the root out of `rest`.
    invariant every x: Int {
      rest.at(x) * linear.at(x).power(multiplicity) == polynomial.at(x)
    }

    rest = quotient
    multiplicity += 1
  }

  // The division only finds every copy of a root that's in lowest terms, which isn't proved.
  if rest.evaluate(root).is_zero() { panic("a root is divided out every time that it occurs") }
  RootSplit { rest, multiplicity }
}
