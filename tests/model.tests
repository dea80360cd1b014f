// Compares the package with a model that has no polynomials in it. The model works a formula out
// at one point, step by step, and gives up at the first division by zero.
import polyratio { Polynomial, Ratio }
import ./euclid { plain_gcd }
import ./quadratic { Number, number }
import ./samples { fraction, ratio }

// With so few numbers, factors often cancel.
type Small = Int where -2 <= it <= 2
type Exponent = Int where 0 <= it <= 2

// `scale` times a product of (base - root), over another such product. If the base is x, the roots
// are whole numbers. If it's x^2, they're ones such as √2 and i.
type Operand { scale: Small, above: [Small?; 2], below: [Small?; 2] }
type Operator = add | sub | mul | div | negative_loop | positive_loop

type Step =
  | on_right(Operator, Operand)
  | on_left(Operator, Operand)
  | power(Exponent)
  | inside(Operand)
  | outside(Operand)

fn Operand.ratio(self, base: Ratio) -> Ratio {
  Ratio.from_int(@scale).mul(with_roots(@above, base)).div(with_roots(@below, base))
}

fn with_roots(roots: [Small?], base: Ratio) -> Ratio {
  var total = Ratio.from_int(1)
  for root in roots {
    if root is some(at) { total = total.mul(base.sub(Ratio.from_int(at))) }
  }

  total
}

fn combine(left: Ratio, operator: Operator, right: Ratio) -> Ratio {
  match operator {
    :add => left.add(right)
    :sub => left.sub(right)
    :mul => left.mul(right)
    :div => left.div(right)
    :negative_loop => left.feedback(right)
    :positive_loop => left.feedback(right, :positive)
  }
}

fn build(base: Ratio, start: Operand, steps: [Step]) -> Ratio {
  var total = start.ratio(base)
  for step in steps {
    total = match step {
      :on_right(operator, operand) => combine(total, operator, operand.ratio(base))
      :on_left(operator, operand) => combine(operand.ratio(base), operator, total)
      :power(exponent) => total.pow(exponent)
      :inside(operand) => total.substitute(operand.ratio(Ratio.variable()))
      :outside(operand) => operand.ratio(Ratio.variable()).substitute(total)
    }
  }

  total
}

fn product_at(roots: [Small?], base: Number) -> Number {
  var total = number(1)
  for root in roots {
    if root is some(at) { total = total.mul(base.sub(number(at))) }
  }

  total
}

fn Operand.at(self, base: Number) -> Number? {
  number(@scale).mul(product_at(@above, base)).div(product_at(@below, base))
}

fn calculate(left: Number, operator: Operator, right: Number) -> Number? {
  match operator {
    :add => left.add(right)
    :sub => left.sub(right)
    :mul => left.mul(right)
    :div => left.div(right)
    :negative_loop => left.div(number(1).add(left.mul(right)))
    :positive_loop => left.div(number(1).sub(left.mul(right)))
  }
}

fn model_at(base: Polynomial, start: Operand, steps: [Step], x: Number) -> Number? {
  last = steps.last() else return start.at(x.put_in(base))
  earlier = steps[..steps.size - 1]
  match last {
    :on_right(operator, operand) =>
      calculate(try model_at(base, start, earlier, x), operator, try operand.at(x.put_in(base)))
    :on_left(operator, operand) =>
      calculate(try operand.at(x.put_in(base)), operator, try model_at(base, start, earlier, x))
    :inside(operand) => model_at(base, start, earlier, try operand.at(x))
    :outside(operand) => operand.at(try model_at(base, start, earlier, x))
    :power(exponent) => {
      value = try model_at(base, start, earlier, x)
      [number(1), value, value.mul(value)][exponent]
    }
  }
}

// Reads a ratio's value at any point from its three polynomials.
fn value_at(built: Ratio, x: Number) -> Number? {
  (above, below) = (x.put_in(built.numerator()), x.put_in(built.denominator()))
  is_hole = x.put_in(built.holes()).is_zero()

  // A root of the denominator is a pole, so it can't be left to cancel, and can't be a hole too.
  if below.is_zero() { expect not above.is_zero() and not is_hole }
  if is_hole { none } else { above.div(below) }
}

fn expect_agreement(base: [Int], start: Operand, all_steps: [Step], points: [Number]) {
  polynomial = Polynomial.from_ints(base)
  for count in 0..=all_steps.size {
    steps = all_steps[..count]
    built = build(ratio(base), start, steps) catch _ {
      expect points.all(x => model_at(polynomial, start, steps, x) is none)
      return
    }

    for x in points {
      expected = model_at(polynomial, start, steps, x)
      expect value_at(built, x) == expected
      if x.to_fraction() is some(point) {
        value: Number? = if built.evaluate(point) is :value(found) { Number(found) } else { none }
        expect value == expected
      }
    }

    // Canceling is complete, even at roots that aren't among the points.
    expect plain_gcd(built.numerator(), built.denominator()).degree() == 0
    expect plain_gcd(built.holes(), built.denominator()).degree() == 0

    // The result is in the same form as when it's written out and canceled again.
    expect built
      == Ratio(built.numerator().mul(built.holes()), built.denominator().mul(built.holes()))
  }
}

test "a result has its formula's values, and is undefined where that is" (
  start: Operand,
  steps: [Step; 4],
) {
  expect_agreement([1, 0], start, steps, List.filled_by(37, at => Number(fraction(at - 18, 6))))
}

// Returns (n + √square)/2, for each square and each n from -3 to 2.
fn halves_with_roots_of(squares: [Int]) -> List<Number> {
  squares.flat_map(square => List.filled_by(6, at => quadratic.half_of(at - 3, square)))
}

test "the same holds at irrational and complex points" (start: Operand, steps: [Step; 3]) {
  // Between them, these points have a root of each irreducible quadratic that divides an operand.
  expect_agreement([1, 0, 0], start, steps, halves_with_roots_of([-8, -4, 8]))
  expect_agreement([1, 1, 0], start, steps, halves_with_roots_of([-7, -3, 5]))
}
