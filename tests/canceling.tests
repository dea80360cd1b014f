import polyratio { DivisionByZero, Fraction, Polynomial, Ratio }
import ./samples { fraction, product, ratio }

test "a canceled factor leaves a hole" {
  canceled = ratio([1, 0, -1], [1, -1])
  expect canceled.numerator() == Polynomial.from_ints([1, 1])
  expect canceled.denominator() == Polynomial.from_ints([1])
  expect canceled.holes() == Polynomial.from_ints([1, -1]) and canceled.has_holes()
  expect canceled != ratio([1, 1]) and canceled.without_holes() == ratio([1, 1])
  expect not ratio([1, 1], [1, 0]).has_holes()
}

test "irrational and complex holes are kept, once each" {
  shared_part = product([([1, 0, -2], 3), ([1, 0, 1], 1)])
  expect Ratio(shared_part, shared_part).holes() == Polynomial.from_ints([1, 0, -1, 0, -2])
}

test "zero is undefined at the roots of its denominator" {
  expect "{ratio([0], [-2, 4, -2])}" == "0, where x - 1 != 0"
  expect ratio([], [-5]) == Ratio.from_int(0)
}

test "a zero denominator is refused" {
  expect Ratio.from_ints([1], []) fails DivisionByZero {}
  expect Ratio.from_ints([0], [0, 0]) fails DivisionByZero {}
}

test "each ratio has one form" {
  expect ratio([2, 4], [-6, 0]) == ratio([-1, -2], [3, 0])
  halves = Polynomial.new([Fraction.parse("0.5"), fraction(1)])
  expect Ratio(halves, Polynomial.new([fraction(-3, 2), fraction(0)])) == ratio([-1, -2], [3, 0])
  expect Ratio.from_polynomial(halves) == ratio([1, 2], [2])
  expect Ratio.constant(fraction(-2, 3)) == ratio([2], [-3])
  expect Ratio.variable() == ratio([3, 0], [3])
}

test "a point is a value, a hole or a pole, by how often it's a root above and below" {
  (above, below) = (each(0..4), each(0..4))
  numerator = product([([3, -2], above), ([1, 1], 1)])
  denominator = product([([3, -2], below), ([-1, 0], 1)])
  outcome = Ratio(numerator, denominator).evaluate(fraction(2, 3))
  limit = if above == below { fraction(-5, 2) } else { fraction(0) }
  if below == 0 {
    expect outcome == :value(limit)
  } else if above >= below {
    expect outcome == :hole(limit)
  } else {
    expect outcome == :pole(below - above)
  }
}

test "a point that's very near a hole or a pole has a value" {
  near = Fraction.parse("1.{"0".repeat(99)}1")
  expect ratio([1, -1], [1, -1]).evaluate(near) == :value(fraction(1))
  expect ratio([1], [1, -1]).evaluate(near) == :value(Fraction.parse("1{"0".repeat(100)}"))
}

test "a ratio is written without ambiguity" {
  expect "{ratio([1, 0, -1], [1, -1])}" == "x + 1, where x - 1 != 0"
  expect "{ratio([1, 1], [2])}" == "(x + 1)/2"
  expect "{ratio([1], [2, 0])}" == "1/(2x)"
  expect "{ratio([-3], [1, 0, 0])}" == "-3/x^2"
  expect ratio([1, -2, 0], [1, -2, 1, -2]).text_in("s") == "s/(s^2 + 1), where s - 2 != 0"
}

test "an evaluation says which kind it is" {
  sample = ratio([1, -1], [1, -1, 0, 0])
  expect [0, 1, 2].map(x => "{sample.evaluate(fraction(x))}")
    == ["a pole of order 2", "a hole with limit 1", "1/4"]
}
