import polyratio { DivisionByZero, Ratio }
import ./samples { ratio }

test "poles that cancel in a sum or a product become holes" {
  inverse = ratio([1], [1, 0])
  expect "{inverse.sub(inverse)}" == "0, where x != 0"
  expect "{inverse.mul(Ratio.variable())}" == "1, where x != 0"
  expect "{ratio([1], [1, -1]).sub(ratio([2], [1, 0, -1]))}" == "1/(x + 1), where x - 1 != 0"
}

test "a hole gives way to a pole, and comes back when the pole cancels" {
  with_pole = ratio([1, 0], [1, 0]).mul(ratio([1], [1, 0]))
  expect with_pole == ratio([1], [1, 0])
  expect with_pole.mul(Ratio.variable()) == ratio([1, 0], [1, 0])
}

test "a divisor's poles become holes" {
  expect "{Ratio.from_int(1).div(ratio([1], [1, 0, 1]))}" == "x^2 + 1, where x^2 + 1 != 0"
  expect "{ratio([1, 0], [1, 2]).reciprocal().reciprocal()}" == "x/(x + 2), where x != 0"
}

test "nothing can be divided by zero, even by one with a hole" {
  expect Ratio.variable().div(ratio([0], each([1, 0], [0, 1]))) fails DivisionByZero {}
}

test "powers" {
  expect "{ratio([1, -1], [2, 0]).pow(2)}" == "(x^2 - 2x + 1)/(4x^2)"
  expect "{ratio([1, -1], [2, 0]).pow(0)}" == "1, where x != 0"
  expect Ratio.from_int(0).pow(0) == Ratio.from_int(1)
}
