import ./samples { fraction, whole }

test "leading zeros are dropped" {
  expect whole([0, 0, 1, 0]) == whole([1, 0])
  expect whole([0, 0]).is_zero() and whole([0]).degree() == -1
  expect whole([1, 2, 3]).sub(whole([1, 2, 0])) == whole([3])
}

test "small cases worked by hand" {
  expect whole([1, 1]).pow(4) == whole([1, 4, 6, 4, 1])
  expect whole([2, 0, -3, 7]).derivative() == whole([6, 0, -3])
  expect whole([7]).derivative().is_zero() and whole([]).derivative().is_zero()
  expect whole([-6, 0, 4]).primitive() == whole([3, 0, -2])
  expect whole([]).primitive().is_zero()
  expect whole([4, 0, -3]).evaluate(fraction(-1, 3)) == fraction(-23, 9)
  expect whole([1, 1]).add_multiple(whole([1, 2]), Integer.from_int(3), 2) == whole([3, 6, 1, 1])
}

test "a quotient has to be exact and whole" {
  expect whole([1, 0, -1]).checked_div(whole([1, 1])) == whole([1, -1])
  expect whole([1, 0, 1]).checked_div(whole([1, 1])) is none
  expect whole([1, 1]).checked_div(whole([2, 2])) is none
  expect whole([1]).checked_div(whole([1, 0])) is none
}

test "arithmetic agrees with arithmetic on values" (
  left: [Int],
  right: [Int],
  top: i8,
  bottom: u8,
) {
  (a, b) = (whole(left), whole(right))
  x = fraction(top, Int(bottom) + 1)
  expect a.add(b).evaluate(x) == a.evaluate(x).add(b.evaluate(x))
  expect a.sub(b).evaluate(x) == a.evaluate(x).sub(b.evaluate(x))
  expect a.mul(b).evaluate(x) == a.evaluate(x).mul(b.evaluate(x))
  expect a.neg().evaluate(x) == a.evaluate(x).neg()
}

test "division undoes multiplication" (left: [Int], right: [Int]) {
  (a, b) = (whole(left), whole(right))
  if b.is_zero() { return }
  expect a.mul(b).checked_div(b) == a
  division = a.div_rem(b)
  expect division.quotient.mul(b).add(division.remainder) == a
}

test "a shift multiplies or divides by a power of x" (coefficients: [Int]) {
  (a, count) = (whole(coefficients), each(0, 1, 4))
  power = whole([1, 0]).pow(count)
  expect a.shifted_up(count) == a.mul(power)
  expect a.shifted_down(count) == a.div_rem(power).quotient
}
