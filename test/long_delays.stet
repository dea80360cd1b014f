// Fails if a filter with thousands of poles at 0 isn't split, added back and evaluated in time.
import polyratio { Fraction, PartialFractions, Polynomial, Ratio }
import random
import ./filters { delay, drawn, moving_average }
import ./stopwatch { Stopwatch }

fn split_and_add_back(edit watch: Stopwatch, name: Str, filter: Ratio) -> PartialFractions {
  parts = watch.time("{name}, split", () => filter.partial_fractions())
  if watch.time("{name}, added back", () => parts.sum()) != filter {
    panic("the parts don't add back")
  }

  parts
}

// The filter has a pole of odd order at 0, and is positive just to the right of it.
fn time_pole_at_zero(edit watch: Stopwatch, name: Str, filter: Ratio, order: Size) {
  zero = Fraction.from_int(0)
  if watch.time("{name}, at 0", () => filter.evaluate(zero)) != :pole(order)
      or watch.time("{name}, left of 0", () => filter.limit_from_left(zero)) != :minus_infinity
      or watch.time("{name}, right of 0", () => filter.limit_from_right(zero)) != :plus_infinity {
    panic("the pole is wrong")
  }
}

fn time_one_second_average(edit watch: Stopwatch) {
  name = "an average of 44,100 taps"
  filter = moving_average(44_100)
  time_pole_at_zero(edit watch, name, filter, 44_099)
  parts = split_and_add_back(edit watch, name, filter)
  if "{parts.polynomial}" != "1/44100" or parts.terms.size != 44_099 { panic("a part is missing") }
  for at, term in parts.terms {
    if "{term.numerator}" != "1/44100" or "{term.factor}" != "x" or term.power != 44_099 - at {
      panic("a term is wrong")
    }
  }
}

// Returns a filter with no feedback, whose taps are positive. All but one in every `gap` are 0.
fn drawn_taps(edit rng: random.Rng, count: Size, digits: Size, gap: Size = 1) -> Polynomial {
  Polynomial.new(List.filled_by(count, at => {
    if at % gap == 0 or at == count - 1 {
      drawn(edit rng, "0.", digits)
    } else {
      Fraction.from_int(0)
    }
  }))
}

// No call may take a pass over a long filter for each of its poles at 0, whatever the taps are, and
// even if half of them look ahead. That goes for making the filter too.
fn time_drawn_taps(edit watch: Stopwatch) {
  var rng = random.new(1)
  for (digits, gap, order) in [(3, 1, 44_099), (16, 1, 44_099), (6, 441, 44_099), (6, 1, 22_049)] {
    name = "44,100 taps of {digits} digits, {gap} apart, over z^{order}"
    taps = drawn_taps(edit rng, 44_100, digits, gap)
    filter = watch.time("{name}, made", () => Ratio.from_polynomial(taps).mul(delay(order)))
    time_pole_at_zero(edit watch, name, filter, order)
    _ = split_and_add_back(edit watch, name, filter)
    if not watch.time("{name}, tested", () => filter.is_stable_sampled()) {
      panic("the filter has the wrong verdict")
    }
  }
}

fn main() -> u8 {
  var watch = Stopwatch {}
  time_one_second_average(edit watch)
  time_drawn_taps(edit watch)

  if watch.is_too_slow { 1 } else { 0 }
}
