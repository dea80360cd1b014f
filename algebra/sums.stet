// What a list of coefficients means, for claims. The lowest power comes first.
import big { Integer }
import ./rational { Rational, whole_number }

// The coefficient of x^power, which is 0 outside the list.
pub spec fn term(coefficients: [Integer], power: Int) -> Int {
  if 0 <= power < coefficients.size { coefficients[power].value() } else { 0 }
}

// The sum of the lowest `count` terms.
pub spec fn partial_sum(coefficients: [Integer], x: Int, count: Int) -> Int {
  if count <= 0 { return 0 }
  partial_sum(coefficients, x, count - 1) + term(coefficients, count - 1) * x.power(count - 1)
}

pub spec fn value_at(coefficients: [Integer], x: Int) -> Int {
  partial_sum(coefficients, x, coefficients.size)
}

pub proof fn zeros_add_nothing(coefficients: [Integer], x: Int, from: Int, to: Int) {
  require 0 <= from <= to, every power in from..to { term(coefficients, power) == 0 }
  claim partial_sum(coefficients, x, to) == partial_sum(coefficients, x, from)

  if from < to { zeros_add_nothing(coefficients, x, from, to - 1) }
}

// If `b` has the terms of `a` times a factor, then it has the values of `a` times that factor.
pub proof fn scaled_values(a: [Integer], b: [Integer], factor: Int, x: Int) {
  require every power in 0..a.size + b.size { term(b, power) == factor * term(a, power) }
  claim value_at(b, x) == factor * value_at(a, x)

  scaled_partial_sums(a, b, factor, x, a.size + b.size)
  zeros_add_nothing(a, x, a.size, a.size + b.size)
  zeros_add_nothing(b, x, b.size, a.size + b.size)
}

proof fn scaled_partial_sums(a: [Integer], b: [Integer], factor: Int, x: Int, count: Int) {
  require every power in 0..count { term(b, power) == factor * term(a, power) }
  claim partial_sum(b, x, count) == factor * partial_sum(a, x, count)

  if count > 0 { scaled_partial_sums(a, b, factor, x, count - 1) }
}

// The same, where `total` has the terms of `a + factor * x^shift * b`.
pub proof fn added_values(
  total: [Integer],
  a: [Integer],
  b: [Integer],
  factor: Int,
  shift: Int,
  x: Int,
) {
  require shift >= 0, a.size == total.size, shift + b.size <= total.size
  require every power in 0..total.size {
    term(total, power) == term(a, power) + factor * term(b, power - shift)
  }

  claim value_at(total, x) == value_at(a, x) + factor * x.power(shift) * value_at(b, x)

  added_partial_sums(total, a, b, factor, shift, x, total.size)
  zeros_add_nothing(b, x, b.size, total.size - shift)
}

proof fn added_partial_sums(
  total: [Integer],
  a: [Integer],
  b: [Integer],
  factor: Int,
  shift: Int,
  x: Int,
  count: Int,
) {
  require shift >= 0
  require every power in 0..count {
    term(total, power) == term(a, power) + factor * term(b, power - shift)
  }

  claim partial_sum(total, x, count)
    == partial_sum(a, x, count) + factor * x.power(shift) * partial_sum(b, x, count - shift)

  if count > 0 {
    last = count - 1
    added_partial_sums(total, a, b, factor, shift, x, last)
    if last >= shift { power_of_sum(x, shift, last - shift) }
  }
}

pub proof fn constant_value(coefficients: [Integer], x: Int) {
  require coefficients.size <= 1
  claim value_at(coefficients, x) == term(coefficients, 0)
}

pub proof fn power_by_squaring(base: Int, exponent: Int) {
  require exponent >= 0
  claim base.power(exponent)
    == (base * base).power(exponent / 2) * if exponent % 2 == 1 { base } else { 1 }

  power_of_product(base, base, exponent / 2)
  power_of_sum(base, exponent / 2, exponent / 2)
}

pub proof fn powers_of_one(exponent: Int) {
  claim Int(1).power(exponent) == 1

  if exponent > 0 { powers_of_one(exponent - 1) }
}

pub proof fn power_is_zero(base: Int, exponent: Int) {
  claim (base.power(exponent) == 0) == (base == 0 and exponent > 0)

  if exponent > 0 { power_is_zero(base, exponent - 1) }
}

// The value at a rational point, by Horner's rule, of the terms from x^from up, divided by x^from.
pub spec fn horner(coefficients: [Integer], point: Rational, from: Int) -> Rational {
  decreases coefficients.size - from
  claim if point.is_defined() { result.is_defined() }

  if from >= coefficients.size { return whole_number(0) }
  horner(coefficients, point, from + 1).times(point).plus(whole_number(term(coefficients, from)))
}

// At a whole number, Horner's rule gives the sum of the terms.
pub proof fn horner_is_sum(coefficients: [Integer], x: Int, from: Int) {
  decreases coefficients.size - from
  require 0 <= from <= coefficients.size
  claim horner(coefficients, whole_number(x), from).bottom == 1
  claim partial_sum(coefficients, x, from)
      + x.power(from) * horner(coefficients, whole_number(x), from).top
    == value_at(coefficients, x)

  if from < coefficients.size { horner_is_sum(coefficients, x, from + 1) }
}
