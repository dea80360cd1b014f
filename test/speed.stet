// Fails if work that a user could well ask for takes far longer than it needs to.
import polyratio { Fraction, Loop, Ratio }
import random
import ./samples { delay, drawn, ladder }
import ./stopwatch { Stopwatch }

type Operation = add | sub | mul | div | feedback | reciprocal | power_of_zero | split_and_sum

fn Operation.apply(self, a: Ratio, b: Ratio) -> Ratio {
  match self {
    :add => a.add(b)
    :sub => a.sub(b)
    :mul => a.mul(b)
    :div => a.div(b)
    :feedback => a.feedback(b)
    :reciprocal => a.reciprocal()
    :power_of_zero => a.pow(0)
    :split_and_sum => a.partial_fractions().sum()
  }
}

// Returns the sum of k/((x + k)(x + k + gap)), for k from 1 to `count`.
fn long_sum(count: Size, gap: Int) -> Ratio {
  var total = Ratio.from_int(0)
  for k in 1..=count {
    total = total.add(Ratio.from_ints([k], [1, 2 * k + gap, k * (k + gap)]))
  }

  total
}

// Canceling has to stay cheap where a polynomial has both a high degree and long coefficients,
// whether it's the holes or a denominator, and however much of it is shared.
fn time_canceling(edit watch: Stopwatch, network: Ratio) {
  // This has all the holes of the network.
  loaded = network.add(Ratio.from_int(50))
  for operation in Operation.all {
    _ = watch.time("{operation.name} on the ladder", () => operation.apply(network, loaded))
  }

  for inner in [
    Ratio.from_ints([1_000, 0], [1]),
    Ratio.from_ints([2, -2], [1, 1]),
    Ratio.from_ints([1, 0, 0], [1]),
  ] {
    _ = watch.time("{inner} put in the ladder", () => network.substitute(inner))
    _ = watch.time("the ladder put in {inner}", () => inner.substitute(network))
  }

  _ = watch.time("a sum of 200 terms with different poles", () => long_sum(200, 200))
  _ = watch.time("a sum of 400 terms that share poles", () => long_sum(400, 1))
}

// A pole of high order has to be cheap to split off and to add back, wherever it is and whatever
// other poles there are.
fn time_splitting(edit watch: Stopwatch) {
  order = 700
  for pole in ["0", "0.9"] {
    repeated = Ratio.variable().sub(Ratio.constant(Fraction.parse(pole))).pow(order)
    for others in [
      Ratio.from_ints([1], [1_000_000, -999_999]),
      Ratio.from_ints([1, 1], [10_000, -17_786, 8_008]),
      Ratio.from_ints([1], [100, 99]).mul(Ratio.from_ints([1], [100, -97]).pow(2)),
    ] {
      ratio = others.div(repeated)
      name = "{others} with {order} poles at {pole}"
      parts = watch.time("{name}, split", () => ratio.partial_fractions())
      if watch.time("{name}, added back", () => parts.sum()) != ratio {
        panic("the parts don't add back")
      }
    }
  }
}

// Returns a ratio whose coefficients are positive, with six digits.
fn six_digit_part(edit rng: random.Rng, zeros: Size, poles: Size) -> Ratio {
  coefficients = List.filled_by(zeros + poles + 2, _ => rng.below(900_000) + 100_000)
  Ratio.from_ints(coefficients[..zeros + 1], coefficients[zeros + 1..])
}

// A loop of order 20 has to give its ranges in time however it's divided into parts. The more parts
// there are, the longer the coefficients of their product.
fn time_tuning(edit watch: Stopwatch) {
  var rng = random.new(1)
  for (zeros, poles) in [(20, 20), (19, 20), (4, 4), (2, 2), (1, 2), (1, 1), (0, 1)] {
    tuned = Loop(List.filled_by(20 / poles, _ => six_digit_part(edit rng, zeros, poles)))
    name = "a loop of order 20, whose parts have {zeros} zeros and {poles} poles"
    printed = watch.time(name, () => "{tuned.stable_gains()}")

    // Such a part is stable by itself, so the loop is too at a gain of 0.
    if poles <= 2 and printed == "no gain" { panic("the loop has lost its range") }
  }

  // Here the gains that matter differ by a factor of over 10^200.
  lopsided = Loop(List.filled_by(20, at => Ratio.from_ints([1, 999_999 - at], [500_000 + at, 1])))
  printed =
    watch.time("a loop whose poles and zeros are far apart", () => "{lopsided.stable_gains()}")
  if printed == "no gain" { panic("the loop has lost its range") }
}

// Returns 1/(z - pole), where the pole is `start` and then random digits.
fn lag(edit rng: random.Rng, start: Str, digits: Size) -> Ratio {
  Ratio.variable().sub(Ratio.constant(drawn(edit rng, start, digits))).reciprocal()
}

// A filter of order 40 has to be answered in time, even if its poles are long and only just inside
// the circle, or outside it. Its coefficients have 40 times as many digits as a pole.
fn time_sampled_stability(edit watch: Stopwatch) {
  var rng = random.new(1)
  for digits in [3, 30] {
    (inside, outside) = ("0.{"9".repeat(digits)}", "1.{"0".repeat(digits)}")
    var others = Ratio.from_int(1)
    for _ in 0..39 { others = others.mul(lag(edit rng, inside, digits)) }
    for start in [inside, outside] {
      filter = others.mul(lag(edit rng, start, digits))
      name = "a filter of order 40, whose last pole is near {start}"
      if watch.time(name, () => filter.is_stable_sampled()) != (start == inside) {
        panic("the filter has the wrong verdict")
      }
    }
  }
}

fn main() -> u8 {
  var watch = Stopwatch {}
  var rng = random.new(1)
  values = List.filled_by(40, _ => Fraction.from_ints(rng.below(999) + 1, 1_000))
  network = watch.time("a ladder of 40 parts", () => ladder(values))
  if network.holes().degree() != 39 * 40 / 2 { panic("the ladder has the wrong holes") }
  time_canceling(edit watch, network)

  parts = watch.time("a delayed filter, split", () => {
    Ratio.from_ints([10], [10, -9]).mul(delay(2_000)).partial_fractions()
  })

  if parts.terms.size != 2_001 { panic("the filter has the wrong terms") }
  time_splitting(edit watch)
  time_tuning(edit watch)
  time_sampled_stability(edit watch)

  watch.exit_code()
}
