// Fails if a filter with thousands of poles at 0 isn't split, added back and evaluated in time.
import polyratio { Fraction, PartialFractions, Polynomial, Ratio }
import random
import ./samples { delay, drawn, moving_average, sparse }
import ./stopwatch { Stopwatch, usual_limit }

fn split_and_add_back(
  edit watch: Stopwatch,
  name: Str,
  filter: Ratio,
  limit: Duration = usual_limit,
) -> PartialFractions {
  parts = watch.time("{name}, split", limit, () => filter.partial_fractions())
  if watch.time("{name}, added back", limit, () => parts.sum()) != filter {
    panic("the parts don't add back")
  }

  parts
}

// The filter has a pole of odd order at 0, and is positive just to the right of it.
fn time_pole_at_zero(edit watch: Stopwatch, name: Str, filter: Ratio, order: Size) {
  zero = Fraction.from_int(0)
  if watch.time("{name}, at 0", () => filter.evaluate(zero)) != :pole(order)
      or watch.time("{name}, left of 0", () => filter.limit_from_left(zero)) != :minus_infinity
      or watch.time("{name}, right of 0", () => filter.limit_from_right(zero)) != :plus_infinity {
    panic("the pole is wrong")
  }
}

fn time_one_second_average(edit watch: Stopwatch) {
  name = "an average of 44,100 taps"
  filter = moving_average(44_100)
  time_pole_at_zero(edit watch, name, filter, 44_099)
  parts = split_and_add_back(edit watch, name, filter)
  if "{parts.polynomial}" != "1/44100" or parts.terms.size != 44_099 { panic("a part is missing") }
  for at, term in parts.terms {
    if "{term.numerator}" != "1/44100" or "{term.factor}" != "x" or term.power != 44_099 - at {
      panic("a term is wrong")
    }
  }
}

// Returns a filter with no feedback, whose taps are positive. All but one in every `gap` are 0.
fn drawn_taps(edit rng: random.Rng, count: Size, digits: Size, gap: Size = 1) -> Polynomial {
  Polynomial.new(List.filled_by(count, at => {
    if at % gap == 0 or at == count - 1 {
      drawn(edit rng, "0.", digits)
    } else {
      Fraction.from_int(0)
    }
  }))
}

// No call may take a pass over a long filter for each of its poles at 0, whatever the taps are, and
// even if half of them look ahead. That goes for making the filter too.
fn time_drawn_taps(edit watch: Stopwatch) {
  var rng = random.new(1)
  for (digits, gap, order) in [(3, 1, 44_099), (16, 1, 44_099), (6, 441, 44_099), (6, 1, 22_049)] {
    name = "44,100 taps of {digits} digits, {gap} apart, over z^{order}"
    taps = drawn_taps(edit rng, 44_100, digits, gap)
    filter = watch.time("{name}, made", () => Ratio.from_polynomial(taps).mul(delay(order)))
    time_pole_at_zero(edit watch, name, filter, order)
    _ = split_and_add_back(edit watch, name, filter)
    if not watch.time("{name}, tested", () => filter.is_stable_sampled()) {
      panic("the filter has the wrong verdict")
    }
  }
}

fn time_average_and_low_pass(edit watch: Stopwatch) {
  poles = sparse([("1", 2), ("-1.778631778", 1), ("0.800802647", 0)])
  low_pass = Ratio(Polynomial.from_ints([1, 2, 1]), poles)
  for (taps, limit, highest) in [
    (2_048, usual_limit, "1953125/(3203210588z^2047)"),
    (4_096, 60s, "1953125/(6406421176z^4095)"),
  ] {
    name = "an average of {taps} taps and a low-pass"
    parts = split_and_add_back(edit watch, name, moving_average(taps).mul(low_pass), limit)
    if "{parts.polynomial}" != "1/{taps}"
        or parts.terms.size != taps
        or parts.terms[0].factor != low_pass.denominator()
        or parts.terms[1].text_in("z") != highest
        or parts.terms[1..].any(term => "{term.factor}" != "x") {
      panic("a part is wrong")
    }
  }
}

// Returns a stable filter with two complex poles.
fn resonator(edit rng: random.Rng, digits: Size) -> Ratio {
  poles = [
    Fraction.from_int(1),
    drawn(edit rng, "-1.7", digits - 1),
    drawn(edit rng, "0.8", digits - 1),
  ]
  Ratio(Polynomial.from_ints([1, 2, 1]), Polynomial.new(poles))
}

// Once a long filter has other poles, each term is longer than the last. No step may then take a
// long gcd for each term, whatever the taps and the poles are.
fn time_drawn_poles(edit watch: Stopwatch) {
  var rng = random.new(1)
  z = Ratio.variable()
  for (name, after) in [
    ("one pole", z.div(z.sub(Ratio.constant(drawn(edit rng, "0.", 16))))),
    ("two poles of 16 digits", resonator(edit rng, 16)),
    ("four poles", resonator(edit rng, 9).mul(resonator(edit rng, 9))),
    ("two double poles", resonator(edit rng, 6).pow(2)),
    ("an echo", z.pow(100).div(z.pow(100).sub(Ratio.constant(drawn(edit rng, "0.", 9))))),
  ] {
    filter = Ratio.from_polynomial(drawn_taps(edit rng, 2_048, 9)).mul(delay(2_047)).mul(after)
    _ = split_and_add_back(edit watch, "2,048 drawn taps and {name}", filter)
  }
}

fn main() -> u8 {
  var watch = Stopwatch {}
  time_one_second_average(edit watch)
  time_drawn_taps(edit watch)
  time_average_and_low_pass(edit watch)
  time_drawn_poles(edit watch)

  watch.exit_code()
}
