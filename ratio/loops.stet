// A feedback loop that's given by its parts, so that what cancels between them is still seen.
// It's in s, so its verdicts and gains aren't for sampled systems.
part of polyratio

// At a gain K, the characteristic polynomial is `bottom + K * top`. They are the products of the
// parts' denominators and numerators, with nothing canceled. Positive feedback negates `top`.
pub type Loop { top: IntPolynomial, bottom: IntPolynomial }
  where not bottom.is_zero() and top.degree() <= bottom.degree()

// `unstable_hole` holds the index of the first part with a hole on or right of the imaginary axis.
// A loop is `improper` if its numerators have a higher degree in all than its denominators.
pub type LoopError = no_parts | unstable_hole(Size) | improper

pub LoopError is Shown {
  fn text(self) -> Text {
    match self {
      :no_parts => "a loop needs at least one part"
      :unstable_hole(index) =>
        "the part at index {index} has a hole on or right of the imaginary axis"
      :improper => "the loop's numerator has a higher degree than its denominator"
    }
  }
}

// N and D at x.
spec fn numerators_at(parts: [Ratio], x: Int) -> Int {
  last = parts.last() else return 1
  numerators_at(parts[..parts.size - 1], x) * last.top.at(x)
}

spec fn denominators_at(parts: [Ratio], x: Int) -> Int {
  last = parts.last() else return 1
  denominators_at(parts[..parts.size - 1], x) * last.bottom.at(x)
}

// The parts are the ratios in series around the loop, in any order. A pole that's canceled inside
// one part can go unseen, so don't multiply them first.
pub fn Loop.new(parts: [Ratio], sign: Feedback = :negative) -> Loop fails LoopError {
  claim if succeeds {
    not parts.is_empty() and every ratio in parts { stability.has_no_unstable_root(ratio.excluded) }
  }

  claim if succeeds {
    every x: Int {
      result.top.at(x) == (if sign is :negative { 1 } else { -1 }) * numerators_at(parts, x)
        and result.bottom.at(x) == denominators_at(parts, x)
    }
  }

  // No part's zero or pole is lost, even if it's irrational or complex.
  claim if succeeds {
    every z: Point {
      every ratio in parts {
        (if ratio.top.is_zero_at(z) { result.top.is_zero_at(z) })
          and (if ratio.bottom.is_zero_at(z) { result.bottom.is_zero_at(z) })
      }
    }
  }

  if parts.is_empty() { fail :no_parts }
  var top = IntPolynomial.one(), bottom = IntPolynomial.one()
  for index, ratio in parts {
    invariant every x: Int {
      top.at(x) == numerators_at(parts[..index], x)
        and bottom.at(x) == denominators_at(parts[..index], x)
    }

    if not routh.is_stable(ratio.excluded) { fail :unstable_hole(index) }
    top = top.mul(ratio.top)
    bottom = bottom.mul(ratio.bottom)
  }

  if top.degree() > bottom.degree() { fail :improper }
  Loop { top: if sign is :negative { top } else { top.neg() }, bottom }
}

// Returns D + KN, or D - KN for positive feedback, where N is the product of the parts' numerators
// and D of their denominators. Its roots are the loop's modes.
pub fn Loop.characteristic(self, gain: Fraction) -> Polynomial {
  claim every x: Int {
    result.at(x)
      .equals(whole_number(@bottom.at(x)).plus(gain.value().times(whole_number(@top.at(x)))))
  }

  // A root that N and D share is a mode at every gain.
  claim every z: Point {
    if @top.is_zero_at(z) and @bottom.is_zero_at(z) { whole_of(result).is_zero_at(z) }
  }

  whole = @bottom.scale(gain.denominator).add_multiple(@top, gain.numerator)
  prove every z: Point {
    if @top.is_zero_at(z) and @bottom.is_zero_at(z) { whole.is_zero_at(z) }
  } by {
    int_polynomial.shared_roots(
      whole,
      @bottom,
      gain.denominator.value(),
      @top,
      gain.numerator.value(),
      z,
    )
  }

  polynomial.over(whole, gain.denominator)
}

// A hidden mode is a root on or right of the axis that N and D share, so no gain can move it. That
// case holds their greatest common factor. A loop is ill-posed at a gain that cancels the highest
// power of its characteristic polynomial.
pub type Verdict = hidden_mode(Polynomial) | ill_posed | stable | unstable

pub fn Loop.verdict(self, gain: Fraction) -> Verdict {
  claim if result is :stable {
    stability.has_no_unstable_root(whole_of(@characteristic(gain)))
      and @characteristic(gain).degree() >= @bottom.degree()
  }

  claim if result is :hidden_mode(factor) {
    every z: Point {
      if whole_of(factor).is_zero_at(z) { @top.is_zero_at(z) and @bottom.is_zero_at(z) }
    }
  }

  common = common_factor(@bottom, @top).factor
  if not routh.is_stable(common) { return :hidden_mode(from_whole(common)) }
  modes = @characteristic(gain)
  if modes.degree() < @bottom.degree() { return :ill_posed }
  if modes.is_stable() { :stable } else { :unstable }
}

// Whatever cancels between two parts is a root of the polynomial that a stable verdict vouches for.
pub proof fn a_stable_loop_hides_no_mode(parts: [Ratio], sign: Feedback, gain: Fraction) {
  claim if Loop.new(parts, sign) returns built
      and built.verdict(gain) returns found
      and built.characteristic(gain) returns modes
      and found is :stable {
    stability.has_no_unstable_root(whole_of(modes)) and every z: Point {
      if cancels_at(parts, z) { whole_of(modes).is_zero_at(z) }
    }
  }
}

spec fn cancels_at(parts: [Ratio], z: Point) -> Bool {
  (any ratio in parts { ratio.top.is_zero_at(z) })
    and (any ratio in parts { ratio.bottom.is_zero_at(z) })
}

pub fn Verdict.text_in(self, variable: Str) -> Text {
  match self {
    :hidden_mode(factor) => "a hidden mode in {factor.text_in(variable)}"
    :ill_posed => "ill-posed"
    :stable => "stable"
    :unstable => "unstable"
  }
}

pub Verdict is Shown {
  fn text(self) -> Text { @text_in("x") }
}
