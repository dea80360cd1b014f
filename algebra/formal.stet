// Polynomials for proofs. They have no limit on their size, and nothing here is ever run.
import big { Integer }
import ./rational { Rational, whole_number }
import ./sums { term, value_at }

// `:terms(c, rest)` is c + x * rest. There may be leading zeros, so compare two by their values.
pub spec type Formal = zero | terms(Int, Formal)

// Any integer at all. `every x: Int` only covers those that fit in 64 bits.
pub spec data Whole { value: Int }

pub spec fn Formal.at(self, x: Int) -> Int {
  match self {
    :zero => 0
    :terms(lowest, rest) => lowest + x * rest.at(x)
  }
}

pub spec fn Formal.at_rational(self, x: Rational) -> Rational {
  claim if x.is_defined() { result.is_defined() }

  match self {
    :zero => whole_number(0)
    :terms(lowest, rest) => rest.at_rational(x).times(x).plus(whole_number(lowest))
  }
}

// How many coefficients it has, counting leading zeros.
pub spec fn Formal.size(self) -> Int {
  claim result >= 0

  match self {
    :zero => 0
    :terms(_, rest) => 1 + rest.size()
  }
}

pub spec fn Formal.term(self, power: Int) -> Int {
  claim if power < 0 or power >= @size() { result == 0 }

  match self {
    :zero => 0
    :terms(lowest, rest) => if power == 0 { lowest } else { rest.term(power - 1) }
  }
}

pub spec fn Formal.is_zero(self) -> Bool {
  match self {
    :zero => true
    :terms(lowest, rest) => lowest == 0 and rest.is_zero()
  }
}

pub spec fn constant(value: Int) -> Formal { :terms(value, :zero) }

// The terms from x^from up, divided by x^from.
pub spec fn from_terms(coefficients: [Integer], from: Int) -> Formal {
  decreases coefficients.size - from
  claim result.size() == max(0, coefficients.size - from)

  if from >= coefficients.size { return :zero }
  :terms(term(coefficients, from), from_terms(coefficients, from + 1))
}

pub spec fn Formal.plus(self, other: Formal) -> Formal {
  claim result.size() == max(@size(), other.size())

  :terms(a, a_rest) = self else return other
  :terms(b, b_rest) = other else return self
  :terms(a + b, a_rest.plus(b_rest))
}

pub spec fn Formal.scaled(self, factor: Int) -> Formal {
  claim result.size() == @size()

  :terms(lowest, rest) = self else return :zero
  :terms(factor * lowest, rest.scaled(factor))
}

pub spec fn Formal.times(self, other: Formal) -> Formal {
  claim result.size() <= @size() + other.size()

  :terms(lowest, rest) = self else return :zero
  other.scaled(lowest).plus(:terms(0, rest.times(other)))
}

pub spec fn Formal.raised(self, exponent: Int) -> Formal {
  if exponent <= 0 { constant(1) } else { @times(@raised(exponent - 1)) }
}

// The numerator that Horner's rule gives with `top / bottom` in place of x.
pub spec fn Formal.composed(self, top: Formal, bottom: Formal) -> Formal {
  :terms(lowest, rest) = self else return :zero
  rest.composed(top, bottom).times(top).plus(bottom.raised(@size()).scaled(lowest))
}

// Many proofs need the next three, and get them through `about` without naming them.
pub proof fn plus_values(a: Formal, b: Formal, x: Int) {
  about a.plus(b).at(x)
  claim a.plus(b).at(x) == a.at(x) + b.at(x)

  if a is :terms(_, a_rest) and b is :terms(_, b_rest) { plus_values(a_rest, b_rest, x) }
}

pub proof fn scaled_values(a: Formal, factor: Int, x: Int) {
  about a.scaled(factor).at(x)
  claim a.scaled(factor).at(x) == factor * a.at(x)

  if a is :terms(_, rest) { scaled_values(rest, factor, x) }
}

pub proof fn times_values(a: Formal, b: Formal, x: Int) {
  about a.times(b).at(x)
  claim a.times(b).at(x) == a.at(x) * b.at(x)

  if a is :terms(lowest, rest) { times_values(rest, b, x) }
}

pub proof fn raised_values(a: Formal, exponent: Int, x: Int) {
  claim a.raised(exponent).at(x) == a.at(x).power(exponent)

  if exponent > 0 { raised_values(a, exponent - 1, x) }
}

pub proof fn composed_values(a: Formal, top: Formal, bottom: Formal, x: Int) {
  claim a.at_rational(Rational { top: top.at(x), bottom: bottom.at(x) })
    == Rational { top: a.composed(top, bottom).at(x), bottom: bottom.at(x).power(a.size()) }

  if a is :terms(_, rest) {
    composed_values(rest, top, bottom, x)
    raised_values(bottom, a.size(), x)
  }
}

pub proof fn zero_values(a: Formal, x: Int) {
  require a.is_zero()
  claim a.at(x) == 0

  if a is :terms(_, rest) { zero_values(rest, x) }
}

pub proof fn zero_terms(a: Formal, power: Int) {
  require a.is_zero()
  claim a.term(power) == 0

  if a is :terms(_, rest) { zero_terms(rest, power - 1) }
}

pub proof fn from_terms_values(coefficients: [Integer], x: Int, from: Int) {
  decreases coefficients.size - from
  require 0 <= from <= coefficients.size
  claim sums.partial_sum(coefficients, x, from)
      + x.power(from) * from_terms(coefficients, from).at(x)
    == value_at(coefficients, x)

  if from < coefficients.size { from_terms_values(coefficients, x, from + 1) }
}

pub proof fn from_terms_terms(coefficients: [Integer], from: Int, power: Int) {
  decreases coefficients.size - from
  require from >= 0, power >= 0
  claim from_terms(coefficients, from).term(power) == term(coefficients, from + power)

  if from < coefficients.size and power > 0 { from_terms_terms(coefficients, from + 1, power - 1) }
}

// The quotient on dividing by x - root.
spec fn Formal.deflated(self, root: Int) -> Formal {
  claim result.size() == max(0, @size() - 1)

  :terms(_, rest) = self else return :zero
  if rest is :zero { :zero } else { :terms(rest.at(root), rest.deflated(root)) }
}

proof fn deflated_values(a: Formal, root: Int, x: Int) {
  claim a.at(x) == (x - root) * a.deflated(root).at(x) + a.at(root)

  if a is :terms(_, rest) { deflated_values(rest, root, x) }
}

proof fn deflated_to_zero(a: Formal, root: Int) {
  require a.deflated(root).is_zero(), a.at(root) == 0
  claim a.is_zero()

  if a is :terms(_, rest) { deflated_to_zero(rest, root) }
}

// Only the zero polynomial has as many roots as it has coefficients.
pub proof fn too_many_roots(a: Formal, count: Int) {
  decreases count
  require a.size() <= count, every x in 0..count { a.at(x) == 0 }
  claim a.is_zero()

  if count > 0 {
    root = count - 1
    prove every x in 0..root { a.deflated(root).at(x) == 0 } by { deflated_values(a, root, x) }
    too_many_roots(a.deflated(root), root)
    deflated_to_zero(a, root)
  }
}

// The same, for the roots of two polynomials between them.
pub proof fn too_many_shared_roots(a: Formal, b: Formal, count: Int) {
  decreases count
  require a.size() + b.size() <= count, every x in 0..count { a.at(x) == 0 or b.at(x) == 0 }
  claim a.is_zero() or b.is_zero()

  if a.size() > 0 and b.size() > 0 {
    root = count - 1
    (first, second) = if a.at(root) == 0 { (a, b) } else { (b, a) }
    prove every x in 0..root { first.deflated(root).at(x) == 0 or second.at(x) == 0 } by {
      deflated_values(first, root, x)
    }

    too_many_shared_roots(first.deflated(root), second, root)
    if not second.is_zero() { deflated_to_zero(first, root) }
  }
}

// True if the two have the same value at every integer.
pub spec fn Formal.equals(self, other: Formal) -> Bool {
  every x: Whole { @at(x.value) == other.at(x.value) }
}

// This is why the other claims only have to compare values at every Int.
pub proof fn agreeing_at_every_int(a: Formal, b: Formal) {
  require a.size() <= 1 << 62, b.size() <= 1 << 62, every x: Int { a.at(x) == b.at(x) }
  claim a.equals(b)

  difference = a.plus(b.scaled(-1))
  too_many_roots(difference, 1 << 62)
  prove every x: Whole { a.at(x.value) == b.at(x.value) } by { zero_values(difference, x.value) }
}

pub proof fn from_terms_is_horner(coefficients: [Integer], x: Rational, from: Int) {
  decreases coefficients.size - from
  claim from_terms(coefficients, from).at_rational(x) == sums.horner(coefficients, x, from)

  if from < coefficients.size { from_terms_is_horner(coefficients, x, from + 1) }
}
