import polyratio { Polynomial, Ratio }
import ./samples { product, ratio }

fn split(numerator: [Int], denominator: [Int]) -> Text {
  "{ratio(numerator, denominator).partial_fractions()}"
}

test "small cases worked by hand" {
  expect split([1], [1, 1, 0, 0]) == "1/(x + 1) + 1/x^2 - 1/x"
  expect split([1, 0, 0, 0], [1, -2, 1]) == "x + 2 + 1/(x - 1)^2 + 3/(x - 1)"
  expect split([1], [1, -1, -1, 1]) == "1/(4(x + 1)) + 1/(2(x - 1)^2) - 1/(4(x - 1))"
  expect split([1], [1, 0, 2, 0, 1, 0]) == "1/x - x/(x^2 + 1)^2 - x/(x^2 + 1)"
  expect split([1, 0], [2, 1]) == "1/2 - 1/(2(2x + 1))"
}

test "poles of the same order stay together" {
  expect split([-1, 3], [1, 0, -1]) == "-(x - 3)/(x^2 - 1)"
}

test "a pole at 0 stays with another of the same order" {
  original = ratio([1, 0, 0, 1], [1, -2, 1, 0, 0])
  parts = original.partial_fractions()
  expect "{parts}" == "(x + 1)/(x^2 - x)^2 + (x + 1)/(x^2 - x)"
  expect parts.sum() == original
}

test "a pole at 0 is split from a polynomial, another pole and a hole" {
  original = Ratio(
    product([([1, 0, 0, 0, 1], 1), ([1, -5], 1)]),
    product([([1, 0], 2), ([2, -3], 1), ([1, -5], 1)]),
  )
  parts = original.partial_fractions()
  expect "{parts}" == "(1/2)x + 3/4 + 97/(36(2x - 3)) - 1/(3x^2) - 2/(9x), where x - 5 != 0"
  expect parts.sum() == original
}

test "a term that would be zero is left out" {
  expect split([1, 0, 1], [3, 0, 0, 0]) == "1/(3x^3) + 1/(3x)"
}

test "a polynomial has no terms" {
  expect split([1, 1], [2]) == "(1/2)x + 1/2"
  expect split([0], [1]) == "0"
}

test "holes are kept" {
  parts = ratio([1, -1, 0], [1, 0, -1]).partial_fractions()
  expect parts.text_in("s") == "1 - 1/(s + 1), where s - 1 != 0"
  expect "{parts.terms[0]}" == "-1/(x + 1)"
  expect split([0], [1, 0]) == "0, where x != 0"
}

type Small = Int where -3 <= it <= 3
type Power = Int where 0 <= it <= 4
type Factor { coefficients: [Small; 3], power: Power }

fn multiply(factors: [Factor]) -> Polynomial {
  nonzero = factors.filter(factor => factor.coefficients != [0, 0, 0])
  product(nonzero.map(factor => (factor.coefficients[..].map(n => Int(n)), Int(factor.power))))
}

test "the parts are simple, and add back to the ratio" (
  above: [Int],
  canceled: Factor,
  below: [Factor; 4],
) {
  shared_part = multiply([canceled])
  original = Ratio(Polynomial.from_ints(above).mul(shared_part), multiply(below).mul(shared_part))
  parts = original.partial_fractions()
  expect parts.sum() == original

  // They're added again here, one at a time and from their fields alone.
  var total = Ratio(parts.polynomial.mul(parts.holes), parts.holes)
  for term in parts.terms {
    plain =
      Ratio.from_polynomial(term.numerator).div(Ratio.from_polynomial(term.factor).pow(term.power))
    expect term.to_ratio() == plain
    expect 0 <= term.numerator.degree() < term.factor.degree() and term.power >= 1
    total = total.add(plain)
  }

  expect total.without_holes() == original.without_holes() and parts.holes == original.holes()

  // Holes have each root once, so this says that no root is repeated in a factor or shared by two.
  var distinct = Polynomial.from_ints([1]), multiplicity = 0
  for group in parts.terms.chunks_by(term => term.factor) {
    distinct = distinct.mul(group[0].factor)
    expect group[0].power > multiplicity
    multiplicity = group[0].power
    for at in 1..group.size { expect group[at - 1].power > group[at].power }
  }

  expect Ratio(distinct, distinct).holes() == distinct
}

test "the terms at 0 are those that the same ratio has at 1 when it's moved there" (
  above: [Small],
  below: [Factor; 2],
) {
  // A pole at 0 is split in a way of its own.
  delayed = multiply(below).mul(product([([1, 0], each(1, 3, 9))]))
  original = Ratio(Polynomial.from_ints(above.map(n => Int(n))), delayed)
  terms = original.partial_fractions().terms
  moved = original.substitute(ratio([1, -1])).partial_fractions().terms
  expect terms.size == moved.size
  for at, term in terms {
    expect term.to_ratio().substitute(ratio([1, -1])) == moved[at].to_ratio()
    if term.factor.degree() == 1 { expect term.numerator == moved[at].numerator }
  }
}
