fn shown(input: Str) -> Text { "{Fraction.parse(input)}" }

test "a fraction is in lowest terms, with its sign on top" {
  expect "{Fraction.from_ints(6, -4)}" == "-3/2"
  expect "{Fraction.from_ints(-6, -3)}" == "2"
  expect Fraction.from_ints(0, -7) == Fraction.from_int(0)
  expect "{Fraction.from_ints(Int.min_value(), -1)}" == "9223372036854775808"
}

test "nothing can be divided by zero" {
  expect Fraction.from_ints(1, 0) fails DivisionByZero {}
  expect Fraction.from_int(0).div(Fraction.from_int(0)) fails DivisionByZero {}
  expect "{DivisionByZero {}}" == "can't divide by zero"
}

test "whole numbers, decimals and fractions are read exactly" {
  expect shown("+12") == "12"
  expect shown("-0.250") == "-1/4"
  expect shown(".5") == "1/2" and shown("5.") == "5"
  expect shown("-10/15") == "-2/3"
  expect shown("-0") == "0"
  expect Fraction.parse("0.1").add(Fraction.parse("0.2")) == Fraction.parse("0.3")
  expect shown("7".repeat(6_000)) == "7".repeat(6_000)
}

test "other text is refused" {
  input =
    each("", "-", ".", "1/0", "1/", "/2", "1/-2", "--1", "-+1", "1.2.3", "1.5/2", " 1", "1e3", "é")
  expect Fraction.parse(input) fails NotANumber { .. }
  expect "{NotANumber { input: "x" }}" == "\"x\" isn't a number such as 3, -0.25 or 2/3"
}

test "a fraction reads back from its text" (numerator: Int, denominator: Int) {
  if denominator == 0 { return }
  fraction = Fraction.from_ints(numerator, denominator)
  expect Fraction.parse("{fraction}") == fraction
}

test "arithmetic follows the school rules" (top: i8, bottom: u8, other_top: i8, other_bottom: u8) {
  (a, b, c, d) = (Int(top), Int(bottom) + 1, Int(other_top), Int(other_bottom) + 1)
  left = Fraction.from_ints(a, b)
  right = Fraction.from_ints(c, d)
  expect left.add(right) == Fraction.from_ints(a * d + c * b, b * d)
  expect left.sub(right) == Fraction.from_ints(a * d - c * b, b * d)
  expect left.mul(right) == Fraction.from_ints(a * c, b * d)
  if c != 0 { expect left.div(right) == Fraction.from_ints(a * d, b * c) }
  expect left.sign() == a.sign() and left.is_zero() == (a == 0)
  expect left.to_float() == F64(a) / F64(b)
}

test "a fraction has a float unless it's too large, however long its two parts are" {
  (one, huge) = (Fraction.from_int(1), Fraction.parse("1{"0".repeat(400)}"))
  expect huge.to_float() is none
  expect one.div(huge).to_float() == 0.0
  expect huge.add(one).div(huge.add(huge)).to_float() == 0.5
}
