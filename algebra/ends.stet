// The ends of a range of real numbers, which are exact even when they're irrational.
import big { Integer }
import ./fraction { Fraction, one_over }
import ./real_roots { Root }

pub type End = minus_infinity | exact(Fraction) | irrational(Irrational) | plus_infinity

// One number can be the root of many polynomials, so this has no `==`.
pub type Irrational { root: Root }

pub data WidthNotPositive {}

pub WidthNotPositive is Shown {
  fn text(self) -> Text { "an irrational number's bounds need a positive width" }
}

pub fn end_at(root: Root) -> End {
  if root.to_fraction() is some(value) { :exact(value) } else { :irrational(Irrational { root }) }
}

// Returns -1 if this is less than the point, 0 if they're equal, and 1 if it's greater.
pub fn End.compare(self, point: Fraction) -> Int {
  match self {
    :minus_infinity => -1
    :exact(value) => value.compare(point)
    :irrational(number) => number.compare(point)
    :plus_infinity => 1
  }
}

// Returns -1 if this is less than the point, and 1 if it's greater.
pub fn Irrational.compare(self, point: Fraction) -> Int { @root.compare(point) }

// Returns the multiples of `width` that are just below and just above this number.
pub fn Irrational.bounds(self, width: Fraction) -> (Fraction, Fraction) fails WidthNotPositive {
  claim fails == (width.value().sign() <= 0)
  claim if succeeds {
    result.1.value().equals(result.0.value().plus(width.value()))
  }

  if width.sign() <= 0 { fail WidthNotPositive {} }
  below = @root.round_down(width)
  (below, below.add(width))
}

const significant_digits = 10

// Returns the digits up to `places` after the point, without the sign, the point or leading zeros.
fn Irrational.digits(self, places: Size) -> Text {
  scale = Integer.from_int(10).pow(places)
  below = @root.round_down(one_over(scale))
  toward_zero = if below.sign() < 0 { below.add(one_over(scale)) } else { below }
  count = toward_zero.mul(fraction.from_integer(scale)).numerator
  if count.is_zero() { "" } else { "{count.abs()}" }
}

// Writes the leading digits, cut off and not rounded, as in "-0.2679491924...".
pub Irrational is Shown {
  fn text(self) -> Text {
    var places = 1, digits = @digits(places)
    while digits.size < significant_digits {
      places += if digits.is_empty() { places } else { significant_digits - digits.size }
      digits = @digits(places)
    }

    // Passing the zeros after the point may have gone too far.
    spare = min(digits.size - significant_digits, places - 1)
    padded = digits.pad_start(places + 1, '0')
    point = padded.size - places
    sign = if @compare(Fraction.from_int(0)) < 0 { "-" } else { "" }
    "{sign}{padded[..point]}.{padded[point..padded.size - spare]}..."
  }
}

pub End is Shown {
  fn text(self) -> Text {
    match self {
      :minus_infinity => "-infinity"
      :exact(value) => "{value}"
      :irrational(number) => "{number}"
      :plus_infinity => "+infinity"
    }
  }
}
