// Limits along the real line. A hole makes no difference to one.
part of polyratio

pub type Limit = finite(Fraction) | plus_infinity | minus_infinity

pub Limit is Shown {
  fn text(self) -> Text {
    match self {
      :finite(value) => "{value}"
      :plus_infinity => "+infinity"
      :minus_infinity => "-infinity"
    }
  }
}

// Returns the limit from both sides, or none if they disagree, as they do at a pole of odd order.
pub fn Ratio.limit_at(self, point: Fraction) -> Limit? {
  from_left = @limit_from_left(point)
  if from_left == @limit_from_right(point) { from_left } else { none }
}

pub fn Ratio.limit_from_left(self, point: Fraction) -> Limit { one_sided_limit(self, point, -1) }

pub fn Ratio.limit_from_right(self, point: Fraction) -> Limit { one_sided_limit(self, point, 1) }

pub fn Ratio.limit_at_minus_infinity(self) -> Limit { distant_limit(self, -1) }

pub fn Ratio.limit_at_plus_infinity(self) -> Limit { distant_limit(self, 1) }

// `side` is the sign of x - point.
fn one_sided_limit(ratio: Ratio, point: Fraction, side: Int) -> Limit {
  match ratio.evaluate(point) {
    :value(value) | :hole(value) => :finite(value)
    :pole(order) => {
      rest = factors.split_root(ratio.bottom, point).rest
      infinity(ratio.top.evaluate(point).sign() * rest.evaluate(point).sign(), side, order)
    }
  }
}

// `side` is the sign of x.
fn distant_limit(ratio: Ratio, side: Int) -> Limit {
  growth = ratio.top.degree() - ratio.bottom.degree()
  if growth > 0 { return infinity(ratio.top.leading().sign(), side, growth) }
  :finite(lowest_terms(ratio.top.coefficient(ratio.bottom.degree()), ratio.bottom.leading()))
}

// Returns the infinity whose sign is `sign * side^power`.
fn infinity(sign: Int, side: Int, power: Int) -> Limit {
  is_flipped = side < 0 and power % 2 == 1
  if (sign > 0) != is_flipped { :plus_infinity } else { :minus_infinity }
}
