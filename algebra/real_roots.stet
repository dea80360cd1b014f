// The real roots of a polynomial, each held exactly between two fractions.
import big { Integer }
import ./factors { square_free_part }
import ./fraction { Fraction, from_integer, one_over }
import ./int_polynomial { IntPolynomial }
import ./integers { floor }

// The one root of `polynomial` that's at least `low` and less than `high`. The polynomial rises
// through it.
pub type Root { polynomial: IntPolynomial, pub readonly low: Fraction, pub readonly high: Fraction }

// Returns -1 if the root is less than the point, 0 if they're equal, and 1 if it's greater.
pub fn Root.compare(self, point: Fraction) -> Int {
  if point.compare(@low) < 0 { return 1 }
  if point.compare(@high) >= 0 { return -1 }
  -@polynomial.sign_at(point)
}

// Returns the greatest multiple of `step` that isn't above the root.
pub fn Root.round_down(self, step: Fraction) -> Fraction {
  require step.sign() > 0

  // Only the last multiple up to `high` can lie between the two ends.
  near = @narrowed(step)
  count =
    floor(near.high.numerator.mul(step.denominator), near.high.denominator.mul(step.numerator))
  last = step.mul(from_integer(count))
  if near.compare(last) >= 0 { last } else { last.sub(step) }
}

// Returns the root as a fraction, or none if it's irrational.
pub fn Root.to_fraction(self) -> Fraction? {
  // A rational root's denominator divides the leading coefficient.
  candidate = @round_down(one_over(@polynomial.leading().abs()))
  if @compare(candidate) == 0 { candidate } else { none }
}

// Returns the same root, with its ends no further apart than `width`.
//
// This is Abbott's quadratic refinement. It divides the interval into 2^bits cells, and tries the
// one in which the chord crosses zero. Near the root that keeps succeeding, with twice the bits
// each time, where halving alone would take thousands of steps.
fn Root.narrowed(self, width: Fraction) -> Root {
  var root = self, bits = 1
  while root.high.sub(root.low).compare(width) > 0 {
    cells = Integer.from_int(1).shl(bits)
    cell = root.high.sub(root.low).mul(one_over(cells))
    low = root.low.add(cell.mul(from_integer(root.chord_crossing(cells))))
    high = low.add(cell)
    if @polynomial.sign_at(low) <= 0 and @polynomial.sign_at(high) > 0 {
      root = Root { ..root, low, high }
      bits *= 2
    } else {
      root.halve()
      bits = max(1, bits / 2)
    }
  }

  root
}

// Returns how many of the cells lie wholly before the chord crosses zero.
fn Root.chord_crossing(self, cells: Integer) -> Integer {
  (at_low, low_scale) = @polynomial.unreduced_value(@low)
  (at_high, high_scale) = @polynomial.unreduced_value(@high)
  (depth, height) = (at_low.neg().mul(high_scale), at_high.mul(low_scale))
  floor(depth.mul(cells), depth.add(height))
}

fn Root.halve(edit self) {
  middle = @low.add(@high).mul(one_over(Integer.from_int(2)))
  if @polynomial.sign_at(middle) <= 0 { @low = middle } else { @high = middle }
}

// Returns each real root once, in rising order. None of their `low` and `high` is a root.
//
// This splits an interval that holds them all, until Descartes's rule of signs shows that each
// piece has one root or none. That always comes about if no root is repeated.
pub fn real_roots(polynomial: IntPolynomial) -> List<Root> {
  require not polynomial.is_zero()

  distinct = square_free_part(polynomial)
  var roots = List<Root>(), pending: List<Piece> = [around_all_roots(distinct)]
  while pending.pop() is some(piece) {
    count = piece.most_roots()
    if count == 1 {
      rising = if distinct.sign_at(piece.low) < 0 { distinct } else { distinct.neg() }
      roots.push(Root { polynomial: rising, low: piece.low, high: piece.high })
    } else if count > 1 {
      (left, right) = piece.split()
      pending.push(right)
      pending.push(left)
    }
  }

  roots
}

// `stretched` does from 0 to 1 what the polynomial does from `low` to `high`.
type Piece { stretched: IntPolynomial, low: Fraction, high: Fraction }

fn around_all_roots(polynomial: IntPolynomial) -> Piece {
  // At 2^(bits + 1) and beyond, the other terms are less than 1/2, 1/4 and so on of the highest.
  var bits = 0
  leading_bits = polynomial.leading().magnitude.bit_length() - 1
  for power in 0..polynomial.degree() {
    excess = polynomial.coefficients[power].magnitude.bit_length() - leading_bits
    bits = max(bits, excess.ceil_div(polynomial.degree() - power))
  }

  bound = Integer.from_int(1).shl(bits + 1)
  across = IntPolynomial.new([bound.neg(), bound.mul_int(2)])
  high = from_integer(bound)
  Piece { stretched: composed(polynomial, across, IntPolynomial.one()), low: high.neg(), high }
}

// Returns a bound on the number of roots in the piece, which is exact if it's 0 or 1.
fn Piece.most_roots(self) -> Int {
  // This has a positive root for each one in the piece.
  unfolded = composed(@stretched, IntPolynomial.one(), line(1, 1))
  signs = unfolded.coefficients.map(each => each.sign()).filter(sign => sign != 0)
  var changes = 0
  for at in 1..signs.size {
    if signs[at] != signs[at - 1] { changes += 1 }
  }

  changes
}

// Cuts the piece in half, or if there's a root there, at a third, a quarter and so on.
fn Piece.split(self) -> (Piece, Piece) {
  var parts = 2
  while @stretched.sign_at(one_over(Integer.from_int(parts))) == 0 { parts += 1 }

  cut = @low.add(@high.sub(@low).mul(one_over(Integer.from_int(parts))))
  left = composed(@stretched, line(1, 0), line(0, parts))
  right = composed(@stretched, line(parts - 1, 1), line(0, parts))
  (
    Piece { stretched: left, low: @low, high: cut },
    Piece { stretched: right, low: cut, high: @high },
  )
}

fn composed(polynomial: IntPolynomial, top: IntPolynomial, bottom: IntPolynomial) -> IntPolynomial {
  polynomial.substitute(top, bottom, polynomial.degree())
}

// Returns `slope * x + offset`.
fn line(slope: Int, offset: Int) -> IntPolynomial {
  IntPolynomial.new([Integer.from_int(offset), Integer.from_int(slope)])
}
