// Fails if large ratios aren't combined in time, by arithmetic, substitution or feedback.
import polyratio { Fraction, Ratio }
import random
import ./samples { dense, ladder, long_filters }
import ./stopwatch { Stopwatch, size_factor }

fn time_dense_ratios(edit watch: Stopwatch) {
  (size, one) = (size_factor(), Ratio.from_int(1))
  watch.check_scaled("arithmetic at degree {500 * size}", () => {
    a = dense(500 * size, 1).div(dense(500 * size, 2))
    b = dense(500 * size, 3).div(dense(500 * size, 4))
    back = a.add(b).sub(b)
    back.without_holes() == a and back.holes() == Ratio(b.denominator(), b.denominator()).holes()
  })

  watch.check_scaled("feedback at degree {500 * size}", () => {
    a = dense(500 * size, 1).div(dense(500 * size, 2))
    a.feedback(a) == a.div(one.add(a.mul(a)))
  })

  watch.check_scaled("substitution to degree {400 * size}", () => {
    inner = dense(20, 1).div(dense(20, 2))
    outer = dense(20 * size, 3).div(dense(20 * size, 4))
    point = Fraction.from_ints(2, 3)
    :value(between) = inner.evaluate(point) else return false
    outer.substitute(inner).evaluate(point) == outer.evaluate(between)
  })
}

type Operation = add | sub | mul | div | feedback | reciprocal | power_of_zero | split_and_sum

fn Operation.apply(self, a: Ratio, b: Ratio) -> Ratio {
  match self {
    :add => a.add(b)
    :sub => a.sub(b)
    :mul => a.mul(b)
    :div => a.div(b)
    :feedback => a.feedback(b)
    :reciprocal => a.reciprocal()
    :power_of_zero => a.pow(0)
    :split_and_sum => a.partial_fractions().sum()
  }
}

// Returns the sum of k/((x + k)(x + k + gap)), for k from 1 to `count`.
fn long_sum(count: Size, gap: Int) -> Ratio {
  var total = Ratio.from_int(0)
  for k in 1..=count {
    total = total.add(Ratio.from_ints([k], [1, 2 * k + gap, k * (k + gap)]))
  }

  total
}

// Canceling has to stay cheap where a polynomial has both a high degree and long coefficients,
// whether it's the holes or a denominator, and however much of it is shared.
fn time_canceling(edit watch: Stopwatch) {
  var rng = random.new(1)
  values = List.filled_by(40, _ => Fraction.from_ints(rng.below(999) + 1, 1_000))
  network = watch.time("a ladder of 40 parts", () => ladder(values))
  if network.holes().degree() != 39 * 40 / 2 { panic("the ladder has the wrong holes") }

  // This has all the holes of the network.
  loaded = network.add(Ratio.from_int(50))
  for operation in Operation.all {
    _ = watch.time("{operation.name} on the ladder", () => operation.apply(network, loaded))
  }

  for inner in [
    Ratio.from_ints([1_000, 0], [1]),
    Ratio.from_ints([2, -2], [1, 1]),
    Ratio.from_ints([1, 0, 0], [1]),
  ] {
    _ = watch.time("{inner} put in the ladder", () => network.substitute(inner))
    _ = watch.time("the ladder put in {inner}", () => inner.substitute(network))
  }

  _ = watch.time("a sum of 200 terms with different poles", () => long_sum(200, 200))
  _ = watch.time("a sum of 400 terms that share poles", () => long_sum(400, 1))
}

fn time_long_filters(edit watch: Stopwatch) {
  for filter in long_filters() { _ = watch.time("{filter.name}, made", () => filter.ratio()) }
}

fn main() -> u8 {
  var watch = Stopwatch {}
  time_dense_ratios(edit watch)
  time_canceling(edit watch)
  time_long_filters(edit watch)

  watch.exit_code()
}
