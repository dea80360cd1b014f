// Compares the package with a model that has no polynomials in it. The model works a formula out
// at one point, step by step, and gives up at the first division by zero.
import polyratio { Fraction, Ratio }
import ./samples { fraction }

// With so few numbers, factors often cancel.
type Small = Int where -2 <= it <= 2
type Exponent = Int where 0 <= it <= 2

// `scale` times a product of (x - root), over another such product.
type Operand { scale: Small, above: [Small?; 2], below: [Small?; 2] }
type Operator = add | sub | mul | div | negative_loop | positive_loop

type Step =
  | on_right(Operator, Operand)
  | on_left(Operator, Operand)
  | power(Exponent)
  | inside(Operand)
  | outside(Operand)

fn Operand.ratio(self) -> Ratio {
  Ratio.from_int(@scale).mul(with_roots(@above)).div(with_roots(@below))
}

fn with_roots(roots: [Small?]) -> Ratio {
  var total = Ratio.from_int(1)
  for root in roots {
    if root is some(at) { total = total.mul(Ratio.variable().sub(Ratio.from_int(at))) }
  }

  total
}

fn combine(left: Ratio, operator: Operator, right: Ratio) -> Ratio {
  match operator {
    :add => left.add(right)
    :sub => left.sub(right)
    :mul => left.mul(right)
    :div => left.div(right)
    :negative_loop => left.feedback(right)
    :positive_loop => left.feedback(right, :positive)
  }
}

fn build(start: Operand, steps: [Step]) -> Ratio {
  var total = start.ratio()
  for step in steps {
    total = match step {
      :on_right(operator, operand) => combine(total, operator, operand.ratio())
      :on_left(operator, operand) => combine(operand.ratio(), operator, total)
      :power(exponent) => total.pow(exponent)
      :inside(operand) => total.substitute(operand.ratio())
      :outside(operand) => operand.ratio().substitute(total)
    }
  }

  total
}

fn quotient(above: Fraction, below: Fraction) -> Fraction? {
  above.div(below) catch _ { none }
}

fn product_at(roots: [Small?], x: Fraction) -> Fraction {
  var total = fraction(1)
  for root in roots {
    if root is some(at) { total = total.mul(x.sub(fraction(at))) }
  }

  total
}

fn Operand.at(self, x: Fraction) -> Fraction? {
  quotient(fraction(@scale).mul(product_at(@above, x)), product_at(@below, x))
}

fn calculate(left: Fraction, operator: Operator, right: Fraction) -> Fraction? {
  match operator {
    :add => left.add(right)
    :sub => left.sub(right)
    :mul => left.mul(right)
    :div => quotient(left, right)
    :negative_loop => quotient(left, fraction(1).add(left.mul(right)))
    :positive_loop => quotient(left, fraction(1).sub(left.mul(right)))
  }
}

fn model_at(start: Operand, steps: [Step], x: Fraction) -> Fraction? {
  last = steps.last() else return start.at(x)
  earlier = steps[..steps.size - 1]
  match last {
    :on_right(operator, operand) =>
      calculate(try model_at(start, earlier, x), operator, try operand.at(x))
    :on_left(operator, operand) =>
      calculate(try operand.at(x), operator, try model_at(start, earlier, x))
    :inside(operand) => model_at(start, earlier, try operand.at(x))
    :outside(operand) => operand.at(try model_at(start, earlier, x))
    :power(exponent) => {
      base = try model_at(start, earlier, x)
      [fraction(1), base, base.mul(base)][exponent]
    }
  }
}

fn points() -> List<Fraction> { List.filled_by(37, at => fraction(at - 18, 6)) }

test "a result has its formula's values, and is undefined where that is" (
  start: Operand,
  all_steps: [Step; 4],
) {
  for count in 0..=all_steps.size {
    steps = all_steps[..count]
    built = build(start, steps) catch _ {
      expect points().all(x => model_at(start, steps, x) is none)
      return
    }

    for x in points() {
      value: Fraction? = if built.evaluate(x) is :value(found) { found } else { none }
      expect value == model_at(start, steps, x)
    }

    // The result is in the same form as when it's written out and canceled again.
    expect built
      == Ratio(built.numerator().mul(built.holes()), built.denominator().mul(built.holes()))
  }
}
