// Fails if work that a user could well ask for takes far longer than it needs to.
import polyratio { DivisionByZero, Fraction, Ratio }
import random

// Each job takes about a second at most, so this leaves room for a slow machine.
const time_limit = 10s

type Stopwatch { is_too_slow: Bool = false }

fn Stopwatch.time(edit self, name: Str, job: fn() -> Ratio fails DivisionByZero) -> Ratio {
  start = Clock.monotonic()
  answer = job()
  elapsed = Clock.monotonic() - start
  Console.print("{name}: {elapsed.ms()} ms{if elapsed > time_limit { ", too slow" } else { "" }}")
  if elapsed > time_limit { @is_too_slow = true }
  answer
}

// Returns the impedance of a ladder of coils and capacitors that ends in a resistor. The poles of
// each stage are holes of the next, so there are far more holes than poles.
fn ladder(count: Size) -> Ratio {
  var rng = random.new(1), total = Ratio.from_int(1)
  for _ in 0..count {
    total = total.add(Ratio.from_ints([rng.below(999) + 1, 0], [1_000])).reciprocal()
  }

  total
}

fn main() -> u8 {
  var watch = Stopwatch {}
  network = watch.time("a ladder of 40 parts", () => ladder(40))
  if network.holes().degree() != 39 * 40 / 2 { panic("the ladder has the wrong holes") }

  if watch.is_too_slow { 1 } else { 0 }
}
