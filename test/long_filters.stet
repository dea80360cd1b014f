// Fails if a filter that's 1,000 samples long isn't tested for stability in seconds.
import polyratio { Ratio }
import ./filters { delay, moving_average, sparse }
import ./stopwatch { Stopwatch }

fn judge(edit watch: Stopwatch, name: Str, filter: Ratio, expected: Bool) {
  if watch.time(name, () => filter.is_stable_sampled()) != expected {
    panic("{name} has the wrong verdict")
  }
}

fn time_common_filters(edit watch: Stopwatch) {
  judge(edit watch, "a moving average", moving_average(1_000), true)
  for (pole, expected) in [(9, true), (11, false)] {
    filter = Ratio.from_ints([10], [10, -pole]).mul(delay(1_000))
    judge(edit watch, "a delayed pole at {pole}/10", filter, expected)
  }

  top = sparse([("1", 1_000)])
  for (gain, expected) in [
    ("1/2", true),
    ("0.{"9".repeat(30)}", true),
    ("1", false),
    ("1.001", false),
  ] {
    echo = Ratio(top, top.sub(sparse([(gain, 0)])))
    judge(edit watch, "an echo with a gain of {gain}", echo, expected)
  }

  for (gain, expected) in [("0.498", true), ("0.5", false)] {
    string = Ratio(top, top.sub(sparse([(gain, 1), (gain, 0)])))
    judge(edit watch, "a plucked string with a gain of {gain}", string, expected)
  }
}

fn main() -> u8 {
  var watch = Stopwatch {}
  time_common_filters(edit watch)

  if watch.is_too_slow { 1 } else { 0 }
}
