import ./samples { whole }

test "a power series counts the Fibonacci numbers" {
  series = expand(Polynomial.from_ints([1, 0]), whole([-1, -1, 1]), whole([1, 0]), 7)
  expect series.digits.map(digit => "{digit}") == ["0", "1", "1", "2", "3", "5", "8"]
  expect "{series.rest}" == "8x + 13"
}

test "the digits are lower than the base, and add up with the rest" (coefficients: [Int]) {
  (numerator, denominator) =
    (polynomial.over(whole(coefficients), Integer.from_int(6)), whole([5, -1, 4]))
  base: List<Int> = each([1, 0], [2, -1], [1, 0, 1])
  found = expand(numerator, denominator, whole(base), each(0, 1, 5))
  var total = found.rest
  for digit in reverse found.digits {
    expect digit.degree() < base.size - 1
    total = total.mul(Polynomial.from_ints(base)).add(digit.mul(from_whole(denominator)))
  }

  expect total == numerator
}
