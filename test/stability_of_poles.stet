// Fails if a ratio of high order, or a long filter, isn't tested for stability in time.
import polyratio { Fraction, Ratio }
import random
import ./samples { delay, drawn, long_filters, moving_average, sparse }
import ./stopwatch { Stopwatch, size_factor }

fn judge(edit watch: Stopwatch, name: Str, filter: Ratio, expected: Bool) {
  if watch.time(name, () => filter.is_stable_sampled()) != expected {
    panic("{name} has the wrong verdict")
  }
}

fn time_common_filters(edit watch: Stopwatch) {
  judge(edit watch, "a moving average", moving_average(1_000), true)
  for (pole, expected) in [(9, true), (11, false)] {
    filter = Ratio.from_ints([10], [10, -pole]).mul(delay(1_000))
    judge(edit watch, "a delayed pole at {pole}/10", filter, expected)
  }

  top = sparse([("1", 1_000)])
  for (gain, expected) in [
    ("1/2", true),
    ("0.{"9".repeat(30)}", true),
    ("1", false),
    ("1.001", false),
  ] {
    echo = Ratio(top, top.sub(sparse([(gain, 0)])))
    judge(edit watch, "an echo with a gain of {gain}", echo, expected)
  }

  for (gain, expected) in [("0.498", true), ("0.5", false)] {
    string = Ratio(top, top.sub(sparse([(gain, 1), (gain, 0)])))
    judge(edit watch, "a plucked string with a gain of {gain}", string, expected)
  }
}

// What a signal goes through on its way back into a delay line.
type Damping = straight | average | low_pass | all_pass

// For a weight between 0 and 1, each of these is stable, leaves a constant signal as it is, and
// makes no other louder.
fn Damping.filter(self, weight: Ratio) -> Ratio {
  (one, z) = (Ratio.from_int(1), Ratio.variable())
  match self {
    :straight => one
    :average => weight.add(one.sub(weight).div(z))
    :low_pass => one.sub(weight).mul(z).div(z.sub(weight))
    :all_pass => weight.mul(z).add(one).div(z.add(weight))
  }
}

// A long delay has to be cheap whatever short filter is in its loop or follows it, however long the
// coefficients are, and on either side of the boundary. Each loop is stable at a gain between -1
// and 1, and has a real pole at or beyond 1 at a gain of 1 or more.
fn time_delay_lines(edit watch: Stopwatch) {
  var rng = random.new(1)
  for damping in Damping.all {
    for digits in [2, 16] {
      back = damping.filter(Ratio.constant(drawn(edit rng, "0.", digits)))
      after = Damping.low_pass.filter(Ratio.constant(drawn(edit rng, "0.", digits)))
      for (gain, expected) in [
        (drawn(edit rng, "-0.", digits), true),
        (drawn(edit rng, "0.99999", digits), true),
        (Fraction.from_int(1), false),
        (drawn(edit rng, "1.00000", digits), false),
      ] {
        samples = 900 + rng.below(200)
        line = delay(samples).feedback(back.mul(Ratio.constant(gain)), :positive)
        name = "{samples} samples fed back through {back.without_holes().text_in("z")} at a gain of {gain}"
        judge(edit watch, name, line, expected)
        judge(edit watch, "the same and a low-pass", line.mul(after), expected)
      }
    }
  }
}

fn time_drawn_taps(edit watch: Stopwatch) {
  for filter in long_filters() {
    judge(edit watch, "{filter.name}, tested", filter.ratio(), true)
  }
}

// Returns 1/(z - pole), where the pole is `start` and then random digits.
fn lag(edit rng: random.Rng, start: Str, digits: Size) -> Ratio {
  Ratio.variable().sub(Ratio.constant(drawn(edit rng, start, digits))).reciprocal()
}

// A filter of order 40 has to be answered in time, even if its poles are long and only just inside
// the circle, or outside it. Its coefficients have 40 times as many digits as a pole.
fn time_long_poles(edit watch: Stopwatch) {
  var rng = random.new(1)
  for digits in [3, 30] {
    (inside, outside) = ("0.{"9".repeat(digits)}", "1.{"0".repeat(digits)}")
    var others = Ratio.from_int(1)
    for _ in 0..39 { others = others.mul(lag(edit rng, inside, digits)) }
    for start in [inside, outside] {
      filter = others.mul(lag(edit rng, start, digits))
      name = "a filter of order 40, whose last pole is near {start}"
      judge(edit watch, name, filter, start == inside)
    }
  }
}

// Returns (x + 1)(x + 2)...(x + count).
fn rising(count: Size) -> Ratio {
  var total = Ratio.from_int(1)
  for root in 1..=count {
    total = total.mul(Ratio.variable().add(Ratio.from_int(root)))
  }

  total
}

fn time_many_poles_in_s(edit watch: Stopwatch) {
  (size, one) = (size_factor(), Ratio.from_int(1))
  watch.check_scaled("stability at degree {80 * size}", () => {
    stable = one.div(rising(80 * size))
    stable.is_stable() and not stable.mul(Ratio.from_ints([1], [1, 0, 7])).is_stable()
  })
}

fn main() -> u8 {
  var watch = Stopwatch {}
  time_common_filters(edit watch)
  time_delay_lines(edit watch)
  time_drawn_taps(edit watch)
  time_long_poles(edit watch)
  time_many_poles_in_s(edit watch)

  watch.exit_code()
}
