// Lemmas for the claims on combining ratios.
part of polyratio

proof fn loop_divisor_values(forward: Ratio, back: Ratio, sign: Feedback, x: Int) {
  claim loop_divisor(forward, back, sign).at(x)
    == forward.bottom.at(x) * back.bottom.at(x)
      + (if sign is :negative { 1 } else { -1 }) * forward.top.at(x) * back.top.at(x)

  int_polynomial.formal_values(forward.top, x)
}

// So a call whose formula is defined nowhere has to fail.
proof fn is_defined_somewhere(ratio: Ratio) {
  claim any x: Int { ratio.at(x).is_defined() }

  int_polynomial.has_a_shared_non_root(ratio.bottom, ratio.excluded)
}

proof fn closed_loop_is_quotient(
  forward: Ratio,
  back: Ratio,
  sign: Feedback,
  top: IntPolynomial,
  bottom: IntPolynomial,
  excluded: IntPolynomial,
  x: Int,
) {
  require top.at(x) == forward.top.at(x) * back.bottom.at(x)
  require bottom.at(x) == loop_divisor(forward, back, sign).at(x)
  require (excluded.at(x) != 0) == (forward.at(x).is_defined() and back.at(x).is_defined())
  claim quotient_at(top, bottom, excluded, x).matches(closed_loop(forward.at(x), back.at(x), sign))

  if excluded.at(x) != 0 {
    loop_divisor_values(forward, back, sign, x)
    closed_loop_simplifies(forward.at(x), back.at(x), sign, quotient_at(top, bottom, excluded, x))
  }
}

proof fn closed_loop_simplifies(
  forward: Rational,
  back: Rational,
  sign: Feedback,
  short: Rational,
) {
  require forward.is_defined(), back.is_defined()
  require short.top == forward.top * back.bottom
  require short.bottom
    == if sign is :negative {
      forward.bottom * back.bottom + forward.top * back.top
    } else {
      forward.bottom * back.bottom - forward.top * back.top
    }

  claim short.matches(closed_loop(forward, back, sign))
}
