// A feedback loop that's given by its parts, so that what cancels between them is still seen.
part of polyratio

// At a gain K, the characteristic polynomial is `bottom + K * top`. They are the products of the
// parts' denominators and numerators, with nothing canceled. Positive feedback negates `top`.
pub type Loop { top: IntPolynomial, bottom: IntPolynomial }
  where not bottom.is_zero() and top.degree() <= bottom.degree()

// `unstable_hole` holds the index of the first part with a hole on or right of the imaginary axis.
// A loop is `improper` if its numerators have a higher degree in all than its denominators.
pub type LoopError = no_parts | unstable_hole(Size) | improper

pub LoopError is Shown {
  fn text(self) -> Text {
    match self {
      :no_parts => "a loop needs at least one part"
      :unstable_hole(index) =>
        "the part at index {index} has a hole on or right of the imaginary axis"
      :improper => "the loop's numerator has a higher degree than its denominator"
    }
  }
}

// The parts are the ratios in series around the loop, in any order. A pole that's canceled inside
// one part can go unseen, so don't multiply them first.
pub fn Loop.new(parts: [Ratio], sign: Feedback = :negative) -> Loop fails LoopError {
  if parts.is_empty() { fail :no_parts }
  var top = IntPolynomial.one(), bottom = IntPolynomial.one()
  for index, ratio in parts {
    if not routh.is_stable(ratio.excluded) { fail :unstable_hole(index) }
    top = top.mul(ratio.top)
    bottom = bottom.mul(ratio.bottom)
  }

  if top.degree() > bottom.degree() { fail :improper }
  Loop { top: if sign is :negative { top } else { top.neg() }, bottom }
}

// Returns D + KN, or D - KN for positive feedback, where N is the product of the parts' numerators
// and D of their denominators. Its roots are the loop's modes.
pub fn Loop.characteristic(self, gain: Fraction) -> Polynomial {
  whole = @bottom.scale(gain.denominator).add_multiple(@top, gain.numerator)
  polynomial.over(whole, gain.denominator)
}

// A hidden mode is a root on or right of the axis that N and D share, so no gain can move it. That
// case holds their greatest common factor. A loop is ill-posed at a gain that cancels the highest
// power of its characteristic polynomial.
pub type Verdict = hidden_mode(Polynomial) | ill_posed | stable | unstable

pub fn Loop.verdict(self, gain: Fraction) -> Verdict {
  common = common_factor(@bottom, @top).factor
  if not routh.is_stable(common) { return :hidden_mode(from_whole(common)) }
  modes = @characteristic(gain)
  if modes.degree() < @bottom.degree() { return :ill_posed }
  if modes.is_stable() { :stable } else { :unstable }
}

pub fn Verdict.text_in(self, variable: Str) -> Text {
  match self {
    :hidden_mode(factor) => "a hidden mode in {factor.text_in(variable)}"
    :ill_posed => "ill-posed"
    :stable => "stable"
    :unstable => "unstable"
  }
}

pub Verdict is Shown {
  fn text(self) -> Text { @text_in("x") }
}
