// Limits along the real line. A hole makes no difference to one.
part of polyratio

pub type Limit = finite(Fraction) | plus_infinity | minus_infinity

pub Limit is Shown {
  fn text(self) -> Text {
    match self {
      :finite(value) => "{value}"
      :plus_infinity => "+infinity"
      :minus_infinity => "-infinity"
    }
  }
}

// `side` is the sign of x - point. Near a pole, the ratio is about `top / rest` at the pole, over a
// power of a factor that's small and has that sign.
spec fn Ratio.has_limit(self, point: Fraction, side: Int, limit: Limit) -> Bool {
  above = @top.at_fraction(point)
  if limit is :finite(found) {
    return found.value().equals(above.over(@bottom.at_fraction(point)))
  }

  any split: RootSplit {
    split.splits(@bottom, point)
      and split.multiplicity > 0
      and limit.is_infinity(
        above.sign() * split.rest.at_fraction(point).sign() * side.power(split.multiplicity)
      )
  }
}

// `side` is the sign of x. Far from 0, the ratio is about its highest terms, one over the other.
spec fn Ratio.has_distant_limit(self, side: Int, limit: Limit) -> Bool {
  growth = @top.degree() - @bottom.degree()
  highest = Rational { top: @top.top_term(), bottom: @bottom.top_term() }
  if growth > 0 {
    return limit.is_infinity(highest.sign() * side.power(growth))
  }

  limit is :finite(found)
    and found.value().equals(if growth == 0 { highest } else { whole_number(0) })
}

spec fn Limit.is_infinity(self, sign: Int) -> Bool {
  (self is :plus_infinity and sign == 1) or (self is :minus_infinity and sign == -1)
}

// Returns the limit from both sides, or none if they disagree, as they do at a pole of odd order.
pub fn Ratio.limit_at(self, point: Fraction) -> Limit? {
  claim if @limit_from_left(point) returns left and @limit_from_right(point) returns right {
    if left == right { result == left } else { result is none }
  }

  from_left = @limit_from_left(point)
  if from_left == @limit_from_right(point) { from_left } else { none }
}

pub fn Ratio.limit_from_left(self, point: Fraction) -> Limit {
  claim @has_limit(point, -1, result)

  one_sided_limit(self, point, -1)
}

pub fn Ratio.limit_from_right(self, point: Fraction) -> Limit {
  claim @has_limit(point, 1, result)

  one_sided_limit(self, point, 1)
}

pub fn Ratio.limit_at_minus_infinity(self) -> Limit {
  claim @has_distant_limit(-1, result)

  distant_limit(self, -1)
}

pub fn Ratio.limit_at_plus_infinity(self) -> Limit {
  claim @has_distant_limit(1, result)

  distant_limit(self, 1)
}

// The sign of the difference between x and where it's going, or of x itself if it's going far away.
type Side = Int where it == -1 or it == 1

fn one_sided_limit(ratio: Ratio, point: Fraction, side: Side) -> Limit {
  claim ratio.has_limit(point, side, result)

  match ratio.evaluate(point) {
    :value(value) | :hole(value) => :finite(value)
    :pole(_) => {
      split = factors.split_root(ratio.bottom, point)
      (above, below) = (ratio.top.evaluate(point), split.rest.evaluate(point))
      proof rational.equal_signs(above.value(), ratio.top.at_fraction(point))
      proof rational.equal_signs(below.value(), split.rest.at_fraction(point))
      infinity(above.sign() * below.sign(), side, split.multiplicity)
    }
  }
}

fn distant_limit(ratio: Ratio, side: Side) -> Limit {
  claim ratio.has_distant_limit(side, result)

  growth = ratio.top.degree() - ratio.bottom.degree()
  if growth > 0 { return infinity(ratio.top.leading().sign(), side, growth) }
  :finite(lowest_terms(ratio.top.coefficient(ratio.bottom.degree()), ratio.bottom.leading()))
}

// Returns the infinity whose sign is `sign * side^power`.
fn infinity(sign: Int, side: Side, power: Size) -> Limit {
  claim if sign == -1 or sign == 1 { result.is_infinity(sign * Int(side).power(power)) } by {
    powers_of_a_side(side, power)
  }

  is_flipped = side < 0 and power % 2 == 1
  if (sign > 0) != is_flipped { :plus_infinity } else { :minus_infinity }
}

proof fn powers_of_a_side(side: Int, power: Int) {
  require side == -1 or side == 1, power >= 0
  claim side.power(power) == if power % 2 == 1 { side } else { 1 }

  if power > 0 { powers_of_a_side(side, power - 1) }
}
