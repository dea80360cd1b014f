// The real roots of a polynomial, each held exactly between two fractions.
import big { Integer }
import ./factors { square_free_part }
import ./fraction { Fraction, lowest_terms }
import ./int_polynomial { IntPolynomial }

// The one root of `polynomial` that's at least `low` and less than `high`. The polynomial rises
// through it.
pub type Root { polynomial: IntPolynomial, pub readonly low: Fraction, pub readonly high: Fraction }

// Returns -1 if the root is less than the point, 0 if they're equal, and 1 if it's greater.
pub fn Root.compare(self, point: Fraction) -> Int {
  if point.compare(@low) < 0 { return 1 }
  if point.compare(@high) >= 0 { return -1 }
  -@polynomial.sign_at(point)
}

// Returns each real root once, in rising order. None of their `low` and `high` is a root.
//
// This splits an interval that holds them all, until Descartes's rule of signs shows that each
// piece has one root or none. That always comes about if no root is repeated.
pub fn real_roots(polynomial: IntPolynomial) -> List<Root> {
  require not polynomial.is_zero()

  distinct = square_free_part(polynomial)
  var roots = List<Root>(), pending: List<Piece> = [around_all_roots(distinct)]
  while pending.pop() is some(piece) {
    count = piece.most_roots()
    if count == 1 {
      rising = if distinct.sign_at(piece.low) < 0 { distinct } else { distinct.neg() }
      roots.push(Root { polynomial: rising, low: piece.low, high: piece.high })
    } else if count > 1 {
      (left, right) = piece.split()
      pending.push(right)
      pending.push(left)
    }
  }

  roots
}

// `stretched` does from 0 to 1 what the polynomial does from `low` to `high`.
type Piece { stretched: IntPolynomial, low: Fraction, high: Fraction }

fn around_all_roots(polynomial: IntPolynomial) -> Piece {
  // At 2^(bits + 1) and beyond, the other terms are less than 1/2, 1/4 and so on of the highest.
  var bits = 0
  leading_bits = polynomial.leading().magnitude.bit_length() - 1
  for power in 0..polynomial.degree() {
    excess = polynomial.coefficients[power].magnitude.bit_length() - leading_bits
    bits = max(bits, excess.ceil_div(polynomial.degree() - power))
  }

  bound = Integer.from_int(1).shl(bits + 1)
  across = IntPolynomial.new([bound.neg(), bound.mul_int(2)])
  high = lowest_terms(bound, Integer.from_int(1))
  Piece { stretched: composed(polynomial, across, IntPolynomial.one()), low: high.neg(), high }
}

// Returns a bound on the number of roots in the piece, which is exact if it's 0 or 1.
fn Piece.most_roots(self) -> Int {
  // This has a positive root for each one in the piece.
  unfolded = composed(@stretched, IntPolynomial.one(), line(1, 1))
  signs = unfolded.coefficients.map(each => each.sign()).filter(sign => sign != 0)
  var changes = 0
  for at in 1..signs.size {
    if signs[at] != signs[at - 1] { changes += 1 }
  }

  changes
}

// Cuts the piece in half, or if there's a root there, at a third, a quarter and so on.
fn Piece.split(self) -> (Piece, Piece) {
  var parts = 2
  while @stretched.sign_at(one_over(parts)) == 0 { parts += 1 }

  cut = @low.add(@high.sub(@low).mul(one_over(parts)))
  left = composed(@stretched, line(1, 0), line(0, parts))
  right = composed(@stretched, line(parts - 1, 1), line(0, parts))
  (
    Piece { stretched: left, low: @low, high: cut },
    Piece { stretched: right, low: cut, high: @high },
  )
}

fn composed(polynomial: IntPolynomial, top: IntPolynomial, bottom: IntPolynomial) -> IntPolynomial {
  polynomial.substitute(top, bottom, polynomial.degree())
}

// Returns `slope * x + offset`.
fn line(slope: Int, offset: Int) -> IntPolynomial {
  IntPolynomial.new([Integer.from_int(offset), Integer.from_int(slope)])
}

fn one_over(n: Int) -> Fraction { lowest_terms(Integer.from_int(1), Integer.from_int(n)) }
