// Fails if large ratios and long filters aren't split and added back in time.
import polyratio { Fraction, PartialFractions, Polynomial, Ratio }
import random
import ./samples { delay, dense, drawn, drawn_taps, long_filters, moving_average, sparse }
import ./stopwatch { Stopwatch, size_factor, usual_limit }

fn split_and_add_back(
  edit watch: Stopwatch,
  name: Str,
  ratio: Ratio,
  limit: Duration = usual_limit,
) -> PartialFractions {
  parts = watch.time("{name}, split", limit, () => ratio.partial_fractions())
  if watch.time("{name}, added back", limit, () => parts.sum()) != ratio {
    panic("the parts don't add back")
  }

  parts
}

fn adds_back(ratio: Ratio) -> Bool { ratio.partial_fractions().sum() == ratio }

fn time_large_ratios(edit watch: Stopwatch) {
  (size, one) = (size_factor(), Ratio.from_int(1))
  watch.check_scaled("partial fractions over three factors of degree {20 * size}", () => {
    degree = 20 * size
    adds_back(one.div(dense(degree, 1).mul(dense(degree, 2).pow(2)).mul(dense(degree, 3).pow(3))))
  })

  watch.check_scaled("partial fractions and limits at poles of order {150 * size}", () => {
    ratio = Ratio.from_ints([1], [2, 1])
      .pow(150 * size)
      .mul(Ratio.from_ints([1], [1, -3]).pow(150 * size + 1))
    adds_back(ratio) and ratio.limit_at(Fraction.from_ints(-1, 2)) == :minus_infinity
  })
}

// A pole of high order has to be cheap to split off and to add back, wherever it is and whatever
// other poles there are.
fn time_repeated_poles(edit watch: Stopwatch) {
  order = 700
  for pole in ["0", "0.9"] {
    repeated = Ratio.variable().sub(Ratio.constant(Fraction.parse(pole))).pow(order)
    for others in [
      Ratio.from_ints([1], [1_000_000, -999_999]),
      Ratio.from_ints([1, 1], [10_000, -17_786, 8_008]),
      Ratio.from_ints([1], [100, 99]).mul(Ratio.from_ints([1], [100, -97]).pow(2)),
    ] {
      name = "{others} with {order} poles at {pole}"
      _ = split_and_add_back(edit watch, name, others.div(repeated))
    }
  }
}

fn time_delayed_pole(edit watch: Stopwatch) {
  parts = watch.time("a delayed filter, split", () => {
    Ratio.from_ints([10], [10, -9]).mul(delay(2_000)).partial_fractions()
  })

  if parts.terms.size != 2_001 { panic("the filter has the wrong terms") }
}

fn time_one_second_average(edit watch: Stopwatch) {
  parts = split_and_add_back(edit watch, "an average of 44,100 taps", moving_average(44_100))
  if "{parts.polynomial}" != "1/44100" or parts.terms.size != 44_099 { panic("a part is missing") }
  for at, term in parts.terms {
    if "{term.numerator}" != "1/44100" or "{term.factor}" != "x" or term.power != 44_099 - at {
      panic("a term is wrong")
    }
  }
}

fn time_drawn_taps(edit watch: Stopwatch) {
  for filter in long_filters() {
    _ = split_and_add_back(edit watch, filter.name, filter.ratio())
  }
}

fn time_average_and_low_pass(edit watch: Stopwatch) {
  poles = sparse([("1", 2), ("-1.778631778", 1), ("0.800802647", 0)])
  low_pass = Ratio(Polynomial.from_ints([1, 2, 1]), poles)
  for (taps, limit, highest) in [
    (2_048, usual_limit, "1953125/(3203210588z^2047)"),
    (4_096, 60s, "1953125/(6406421176z^4095)"),
  ] {
    name = "an average of {taps} taps and a low-pass"
    parts = split_and_add_back(edit watch, name, moving_average(taps).mul(low_pass), limit)
    if "{parts.polynomial}" != "1/{taps}"
        or parts.terms.size != taps
        or parts.terms[0].factor != low_pass.denominator()
        or parts.terms[1].text_in("z") != highest
        or parts.terms[1..].any(term => "{term.factor}" != "x") {
      panic("a part is wrong")
    }
  }
}

// Returns a stable filter with two complex poles.
fn resonator(edit rng: random.Rng, digits: Size) -> Ratio {
  poles = [
    Fraction.from_int(1),
    drawn(edit rng, "-1.7", digits - 1),
    drawn(edit rng, "0.8", digits - 1),
  ]
  Ratio(Polynomial.from_ints([1, 2, 1]), Polynomial.new(poles))
}

// Once a long filter has other poles, each term is longer than the last. No step may then take a
// long gcd for each term, whatever the taps and the poles are.
fn time_drawn_poles(edit watch: Stopwatch) {
  var rng = random.new(1)
  z = Ratio.variable()
  for (name, after) in [
    ("one pole", z.div(z.sub(Ratio.constant(drawn(edit rng, "0.", 16))))),
    ("two poles of 16 digits", resonator(edit rng, 16)),
    ("four poles", resonator(edit rng, 9).mul(resonator(edit rng, 9))),
    ("two double poles", resonator(edit rng, 6).pow(2)),
    ("an echo", z.pow(100).div(z.pow(100).sub(Ratio.constant(drawn(edit rng, "0.", 9))))),
  ] {
    filter = Ratio.from_polynomial(drawn_taps(edit rng, 2_048, 9)).mul(delay(2_047)).mul(after)
    _ = split_and_add_back(edit watch, "2,048 drawn taps and {name}", filter)
  }
}

fn main() -> u8 {
  var watch = Stopwatch {}
  time_large_ratios(edit watch)
  time_repeated_poles(edit watch)
  time_delayed_pole(edit watch)
  time_one_second_average(edit watch)
  time_drawn_taps(edit watch)
  time_average_and_low_pass(edit watch)
  time_drawn_poles(edit watch)

  watch.exit_code()
}
