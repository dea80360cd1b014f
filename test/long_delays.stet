// Fails if a filter with thousands of poles at 0 isn't split, added back and evaluated in time.
import polyratio { Fraction, PartialFractions, Ratio }
import ./filters { moving_average }
import ./stopwatch { Stopwatch }

fn split_and_add_back(edit watch: Stopwatch, name: Str, filter: Ratio) -> PartialFractions {
  parts = watch.time("{name}, split", () => filter.partial_fractions())
  if watch.time("{name}, added back", () => parts.sum()) != filter {
    panic("the parts don't add back")
  }

  parts
}

// The filter has a pole of odd order at 0, and is positive just to the right of it.
fn time_pole_at_zero(edit watch: Stopwatch, name: Str, filter: Ratio, order: Size) {
  zero = Fraction.from_int(0)
  if watch.time("{name}, at 0", () => filter.evaluate(zero)) != :pole(order)
      or watch.time("{name}, left of 0", () => filter.limit_from_left(zero)) != :minus_infinity
      or watch.time("{name}, right of 0", () => filter.limit_from_right(zero)) != :plus_infinity {
    panic("the pole is wrong")
  }
}

fn time_one_second_average(edit watch: Stopwatch) {
  name = "an average of 44,100 taps"
  filter = moving_average(44_100)
  time_pole_at_zero(edit watch, name, filter, 44_099)
  parts = split_and_add_back(edit watch, name, filter)
  if "{parts.polynomial}" != "1/44100" or parts.terms.size != 44_099 { panic("a part is missing") }
  for at, term in parts.terms {
    if "{term.numerator}" != "1/44100" or "{term.factor}" != "x" or term.power != 44_099 - at {
      panic("a term is wrong")
    }
  }
}

fn main() -> u8 {
  var watch = Stopwatch {}
  time_one_second_average(edit watch)

  if watch.is_too_slow { 1 } else { 0 }
}
