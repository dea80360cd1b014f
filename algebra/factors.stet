// Common and repeated factors of polynomials. Nothing here has to find a root.
import big { Integer }
import ./fraction { Fraction }
import ./int_polynomial { IntPolynomial }
import ./integers { gcd }
import ./point { Point }

// Two polynomials are `factor * left` and `factor * right`.
pub data Common { factor: IntPolynomial, left: IntPolynomial, right: IntPolynomial }

// Splits off the greatest common factor, which is primitive. `a` mustn't be zero.
//
// This is the heuristic gcd of Char, Geddes and Gonnet. It takes the gcd of the two values at a
// large point, and reads that number's digits as coefficients. If the point is at least 2 more than
// twice the largest coefficient of either polynomial, then a guess that divides both is their gcd.
// A guess is wrong only when the other factors' values share a large divisor. That divides their
// resultant, so a large enough point always succeeds.
pub fn common_factor(a: IntPolynomial, b: IntPolynomial) -> Common {
  require not a.is_zero()
  claim every x: Int { result.factor.at(x) * result.left.at(x) == a.at(x) }
  claim every x: Int { result.factor.at(x) * result.right.at(x) == b.at(x) }
  claim every z: Point {
    a.is_zero_at(z) == (result.factor.is_zero_at(z) or result.left.is_zero_at(z))
      and b.is_zero_at(z) == (result.factor.is_zero_at(z) or result.right.is_zero_at(z))
  } by {
    int_polynomial.product_roots(a, result.factor, result.left, z)
    int_polynomial.product_roots(b, result.factor, result.right, z)
  }

  if b.is_zero() {
    return Common { factor: a.primitive(), left: IntPolynomial.constant(a.content()), right: b }
  }

  if a.is_constant() or b.is_constant() {
    return Common { factor: IntPolynomial.one(), left: copy a, right: copy b }
  }

  (primitive_a, primitive_b) = (a.primitive(), b.primitive())
  var bits = min(coefficient_bits(primitive_a), coefficient_bits(primitive_b)) + spare_bits
  loop {
    values_gcd = gcd(pack(primitive_a, bits), pack(primitive_b, bits))
    factor = unpack(values_gcd, bits).primitive()
    if a.checked_div(factor) is some(left) and b.checked_div(factor) is some(right) {
      return Common { factor, left, right }
    }

    bits *= 2
  }
}

// The method needs 2. The rest make a second guess rare.
const spare_bits = 8

fn coefficient_bits(polynomial: IntPolynomial) -> Int {
  var bits = 0
  for coefficient in polynomial.coefficients {
    bits = max(bits, coefficient.magnitude.bit_length())
  }

  bits
}

// Returns the value at 2^bits.
fn pack(polynomial: IntPolynomial, bits: Size) -> Integer {
  var value = Integer.from_int(0)
  for coefficient in reverse polynomial.coefficients { value = value.shl(bits).add(coefficient) }
  value
}

// Returns the polynomial with the smallest coefficients that has this value at 2^bits.
fn unpack(value: Integer, bits: Size) -> IntPolynomial {
  require bits >= 2

  half = Integer.from_int(1).shl(bits - 1)
  var digits = List<Integer>(), rest = value
  while not rest.is_zero() {
    higher = rest.add(half).shr(bits)
    digits.push(rest.sub(higher.shl(bits)))
    rest = higher
  }

  IntPolynomial.new(digits)
}

// Returns the primitive polynomial that has the same roots, once each.
pub fn square_free_part(polynomial: IntPolynomial) -> IntPolynomial {
  require not polynomial.is_zero()
  claim every z: Point { result.is_zero_at(z) == polynomial.is_zero_at(z) }

  derivative = polynomial.derivative()
  Common { factor, left, right } = common_factor(polynomial, derivative)
  prove every z: Point { left.is_zero_at(z) == polynomial.is_zero_at(z) } by {
    int_polynomial.roots_are_kept(polynomial, derivative, factor, left, right, z)
  }

  left.primitive()
}

// The roots of `factor` are those that occur exactly `multiplicity` times.
pub data Repeated { factor: IntPolynomial, multiplicity: Size }

// Returns the primitive square-free factors, in order of multiplicity, by Yun's algorithm.
pub fn square_free_factors(polynomial: IntPolynomial) -> List<Repeated> {
  require not polynomial.is_zero()

  var factors = List<Repeated>(), multiplicity = 0
  var split = common_factor(polynomial, polynomial.derivative())

  // `split.left` has each root that occurs more than `multiplicity` times, once.
  while not split.left.is_constant() {
    multiplicity += 1
    split = common_factor(split.left, split.right.sub(split.left.derivative()))
    if not split.factor.is_constant() {
      factors.push(Repeated { factor: split.factor, multiplicity })
    }
  }

  factors
}

// A polynomial is `rest * (qx - p)^multiplicity`, where p/q isn't a root of `rest`.
pub data RootSplit { rest: IntPolynomial, multiplicity: Size }

pub spec fn RootSplit.splits(self, polynomial: IntPolynomial, root: Fraction) -> Bool {
  not @rest.has_root(root) and every x: Int {
    @rest.at(x) * (root.value().bottom * x - root.value().top).power(@multiplicity)
      == polynomial.at(x)
  }
}

pub fn split_root(polynomial: IntPolynomial, root: Fraction) -> RootSplit {
  require not polynomial.is_zero()
  claim result.splits(polynomial, root)
  claim if polynomial.has_root(root) { result.multiplicity > 0 }

  // This is primitive, so by Gauss's lemma a quotient by it has whole coefficients.
  linear = IntPolynomial.new([root.numerator.neg(), root.denominator])
  var rest = polynomial, multiplicity = 0
  prove every x: Int { linear.at(x) == root.value().bottom * x - root.value().top }
  while rest.checked_div(linear) is some(quotient) {
    // Each pass moves one copy of the root out of `rest`.
    invariant every x: Int {
      rest.at(x) * linear.at(x).power(multiplicity) == polynomial.at(x)
    }

    rest = quotient
    multiplicity += 1
  }

  // The division only finds every copy of a root that's in lowest terms, which isn't proved.
  if rest.evaluate(root).is_zero() { panic("a root is divided out every time that it occurs") }
  RootSplit { rest, multiplicity }
}
