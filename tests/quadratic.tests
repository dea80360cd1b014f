// Exact arithmetic on numbers such as 1 + √2 and i, which the package itself can't take.
import polyratio { Fraction, Polynomial }
import ./samples { fraction }

// `plain + times * √square`. The square isn't that of a fraction, or else it and `times` are 0. Two
// numbers can only be combined if they have the same square, or one of them is a fraction.
pub type Number { plain: Fraction, times: Fraction, square: Int }

pub fn Number.new(value: Fraction) -> Number {
  Number { plain: value, times: fraction(0), square: 0 }
}

pub fn number(value: Int) -> Number { Number(fraction(value)) }

// Returns (plain + √square)/2.
pub fn half_of(plain: Int, square: Int) -> Number {
  Number { plain: fraction(plain, 2), times: fraction(1, 2), square }
}

fn with_parts(plain: Fraction, times: Fraction, square: Int) -> Number {
  if times.is_zero() { Number(plain) } else { Number { plain, times, square } }
}

fn shared_square(a: Number, b: Number) -> Int {
  require a.square == 0 or b.square == 0 or a.square == b.square

  if a.square == 0 { b.square } else { a.square }
}

pub fn Number.to_fraction(self) -> Fraction? {
  if @times.is_zero() { @plain } else { none }
}

pub fn Number.is_zero(self) -> Bool { @plain.is_zero() and @times.is_zero() }

pub fn Number.add(self, other: Number) -> Number {
  with_parts(@plain.add(other.plain), @times.add(other.times), shared_square(self, other))
}

pub fn Number.sub(self, other: Number) -> Number { @add(other.mul(number(-1))) }

pub fn Number.mul(self, other: Number) -> Number {
  square = shared_square(self, other)
  plain = @plain.mul(other.plain).add(@times.mul(other.times).mul(fraction(square)))
  with_parts(plain, @plain.mul(other.times).add(@times.mul(other.plain)), square)
}

// Returns none if `other` is zero.
pub fn Number.div(self, other: Number) -> Number? {
  conjugate = Number { ..other, times: other.times.neg() }
  inverse_norm = fraction(1).div(other.mul(conjugate).plain) catch _ { return none }
  @mul(conjugate).mul(Number(inverse_norm))
}

// Returns the polynomial's value at this number.
pub fn Number.put_in(self, polynomial: Polynomial) -> Number {
  var total = number(0)
  for coefficient in polynomial.coefficients() { total = total.mul(self).add(Number(coefficient)) }
  total
}

test "square roots square to their numbers" {
  expect half_of(0, -4).mul(half_of(0, -4)) == number(-1)
  golden = half_of(1, 5)
  expect number(1).div(golden) == golden.sub(number(1))
  expect golden.put_in(Polynomial.from_ints([1, -1, -1])).is_zero()
  expect golden.div(number(0)) is none
}
