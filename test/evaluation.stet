// Fails if a long filter isn't evaluated at its pole in time, or its limits there aren't taken.
import polyratio { Fraction, Ratio }
import ./samples { long_filters, moving_average }
import ./stopwatch { Stopwatch }

// The filter has a pole of odd order at 0, and is positive just to the right of it.
fn time_pole_at_zero(edit watch: Stopwatch, name: Str, filter: Ratio, order: Size) {
  zero = Fraction.from_int(0)
  if watch.time("{name}, at 0", () => filter.evaluate(zero)) != :pole(order)
      or watch.time("{name}, left of 0", () => filter.limit_from_left(zero)) != :minus_infinity
      or watch.time("{name}, right of 0", () => filter.limit_from_right(zero)) != :plus_infinity {
    panic("the pole is wrong")
  }
}

fn main() -> u8 {
  var watch = Stopwatch {}
  time_pole_at_zero(edit watch, "an average of 44,100 taps", moving_average(44_100), 44_099)
  for filter in long_filters() {
    time_pole_at_zero(edit watch, filter.name, filter.ratio(), filter.order)
  }

  watch.exit_code()
}
