// Fails if the holes that a long chain of steps leaves aren't tested for stability in time.
import polyratio { Fraction, Loop, Ratio }
import ./stopwatch { Stopwatch }

// The ticket gives the holes of a lattice of 40 stages this long.
const lattice_limit = 60s

// Returns (101 + 18i)/1000, for i from 1 to `count`.
fn rising_values(count: Size) -> List<Fraction> {
  List.filled_by(count, at => Fraction.from_ints(119 + 18 * at, 1_000))
}

fn starting_with(first: Int, values: [Fraction]) -> List<Fraction> {
  List.filled_by(values.size, at => if at == 0 { Fraction.from_int(first) } else { values[at] })
}

// Returns an all-pass filter. The poles of each stage are holes of the next, and they're all inside
// the circle if each k is between -1 and 1.
fn lattice(ks: [Fraction]) -> Ratio {
  (one, z) = (Ratio.from_int(1), Ratio.variable())
  var total = one
  for value in ks {
    k = Ratio.constant(value)
    total = z.add(k).div(k.mul(z).add(one)).substitute(total.div(z))
  }

  total
}

// Returns the impedance of coils and capacitors that end in a resistor. Again the poles of each
// stage are holes of the next, and they're all on the left if each value is positive.
fn ladder(values: [Fraction]) -> Ratio {
  var total = Ratio.from_int(1)
  for value in values {
    total = total.add(Ratio.constant(value).mul(Ratio.variable())).reciprocal()
  }

  total
}

fn judge_lattice(edit watch: Stopwatch, name: Str, filter: Ratio, expected: Bool) {
  if watch.time(name, lattice_limit, () => filter.holes().is_stable_sampled()) != expected {
    panic("the holes have the wrong verdict")
  }
}

fn gains_around(inner: Ratio) -> Text {
  tuned = Loop([inner]) catch refusal { return "{refusal}" }
  "{tuned.stable_gains()}"
}

fn judge_ladder(edit watch: Stopwatch, name: Str, network: Ratio, is_accepted: Bool) {
  refusal = "the part at index 0 has a hole on or right of the imaginary axis"
  if watch.time(name, () => gains_around(network)) != if is_accepted { "K > -1" } else { refusal } {
    panic("the loop has the wrong gains")
  }
}

fn time_rising_values(edit watch: Stopwatch) {
  filter = lattice(rising_values(40))
  if not filter.is_stable_sampled() or filter.holes().degree() != 781 {
    panic("the lattice is wrong")
  }

  judge_lattice(edit watch, "a lattice of 40 stages", filter, true)
  judge_lattice(edit watch, "with k = 2 first", lattice(starting_with(2, rising_values(40))), false)

  network = ladder(rising_values(20))
  if network.holes().degree() != 190 { panic("the ladder is wrong") }
  judge_ladder(edit watch, "a loop around a ladder of 20 steps", network, true)
  judge_ladder(edit watch, "with -s first", ladder(starting_with(-1, rising_values(20))), false)
}

fn main() -> u8 {
  var watch = Stopwatch {}
  time_rising_values(edit watch)

  if watch.is_too_slow { 1 } else { 0 }
}
