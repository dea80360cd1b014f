import polyratio { DivisionByZero, Ratio }
import ./samples { ratio }

test "poles that cancel in a sum or a product become holes" {
  inverse = ratio([1], [1, 0])
  expect "{inverse.sub(inverse)}" == "0, where x != 0"
  expect "{inverse.mul(Ratio.variable())}" == "1, where x != 0"
  expect "{ratio([1], [1, -1]).sub(ratio([2], [1, 0, -1]))}" == "1/(x + 1), where x - 1 != 0"
}

test "a hole gives way to a pole, and comes back when the pole cancels" {
  with_pole = ratio([1, 0], [1, 0]).mul(ratio([1], [1, 0]))
  expect with_pole == ratio([1], [1, 0])
  expect with_pole.mul(Ratio.variable()) == ratio([1, 0], [1, 0])
}

test "a divisor's poles become holes" {
  expect "{Ratio.from_int(1).div(ratio([1], [1, 0, 1]))}" == "x^2 + 1, where x^2 + 1 != 0"
  expect "{ratio([1, 0], [1, 2]).reciprocal().reciprocal()}" == "x/(x + 2), where x != 0"
}

test "nothing can be divided by zero, even by one with a hole" {
  expect Ratio.variable().div(ratio([0], each([1, 0], [0, 1]))) fails DivisionByZero {}
}

test "powers" {
  expect "{ratio([1, -1], [2, 0]).pow(2)}" == "(x^2 - 2x + 1)/(4x^2)"
  expect "{ratio([1, -1], [2, 0]).pow(0)}" == "1, where x != 0"
  expect Ratio.from_int(0).pow(0) == Ratio.from_int(1)
}

test "substitution keeps the inner poles, and the points that are sent to an outer hole" {
  inverse = ratio([1], [1, 0])
  expect "{inverse.substitute(inverse)}" == "x, where x != 0"
  expect "{ratio([1, -2], [1, -2]).substitute(ratio([1, 0, 0]))}" == "1, where x^2 - 2 != 0"
  expect "{Ratio.from_int(0).substitute(inverse)}" == "0, where x != 0"
  expect "{ratio([1], [1, 1]).substitute(ratio([2, -2], [1, 1]))}"
    == "(x + 1)/(3x - 1), where x + 1 != 0"
}

test "a constant can't be put where there's a hole or a pole" {
  outer = ratio([1, -1], [1, -1, 0])
  expect outer.substitute(Ratio.from_int(each(0, 1))) fails DivisionByZero {}
  expect outer.substitute(Ratio.from_int(2)) == ratio([1], [2])
}

test "closing a loop moves the poles, and leaves holes where they were" {
  plant = ratio([1], [1, -1])
  expect plant.feedback(Ratio.from_int(3)).text_in("s") == "1/(s + 2), where s - 1 != 0"
  expect plant.feedback(Ratio.from_int(3), :positive).text_in("s") == "1/(s - 4), where s - 1 != 0"
  expect plant.feedback(Ratio.from_int(0)) == plant
}

test "a loop that divides by zero everywhere is refused" {
  expect ratio([1], [1, 0]).feedback(ratio([-1, 0])) fails DivisionByZero {}
  expect ratio([1], [1, 0]).feedback(ratio([1, 0]), :positive) fails DivisionByZero {}
}
