// Fails if the holes that a long chain of steps leaves aren't tested for stability in time.
import polyratio { Fraction, Loop, Polynomial, Ratio }
import random
import ./samples { drawn, ladder }
import ./stopwatch { Stopwatch }

// The holes of a lattice of 40 stages are the slowest job, and get longer than the others.
const lattice_limit = 60s

// Returns (101 + 18i)/1000, for i from 1 to `count`.
fn rising_values(count: Size) -> List<Fraction> {
  List.filled_by(count, at => Fraction.from_ints(119 + 18 * at, 1_000))
}

fn starting_with(first: Int, values: [Fraction]) -> List<Fraction> {
  List.filled_by(values.size, at => if at == 0 { Fraction.from_int(first) } else { values[at] })
}

// Returns an all-pass filter. The poles of each stage are holes of the next, and they're all inside
// the circle if each k is between -1 and 1.
fn lattice(ks: [Fraction]) -> Ratio {
  (one, z) = (Ratio.from_int(1), Ratio.variable())
  var total = one
  for value in ks {
    k = Ratio.constant(value)
    total = z.add(k).div(k.mul(z).add(one)).substitute(total.div(z))
  }

  total
}

fn judge_lattice(edit watch: Stopwatch, name: Str, filter: Ratio, expected: Bool) {
  if watch.time(name, lattice_limit, () => filter.holes().is_stable_sampled()) != expected {
    panic("the holes have the wrong verdict")
  }
}

fn gains_around(inner: Ratio) -> Text {
  tuned = Loop([inner]) catch refusal { return "{refusal}" }
  "{tuned.stable_gains()}"
}

const refused = "the part at index 0 has a hole on or right of the imaginary axis"

fn time_rising_values(edit watch: Stopwatch) {
  filter = lattice(rising_values(40))
  if not filter.is_stable_sampled() or filter.holes().degree() != 781 {
    panic("the lattice is wrong")
  }

  judge_lattice(edit watch, "a lattice of 40 stages", filter, true)
  judge_lattice(edit watch, "with k = 2 first", lattice(starting_with(2, rising_values(40))), false)

  network = ladder(rising_values(20))
  if network.holes().degree() != 190 { panic("the ladder is wrong") }
  growing = ladder(starting_with(-1, rising_values(20)))
  if watch.time("a loop around a ladder of 20 steps", () => gains_around(network)) != "K > -1"
      or watch.time("with -s first", () => gains_around(growing)) != refused {
    panic("the loop has the wrong gains")
  }
}

// Adds two holes, at the roots of x^2 + bx + c.
fn with_holes(ratio: Ratio, b: Fraction, c: Fraction) -> Ratio {
  factor = Polynomial.new([Fraction.from_int(1), b, c])
  ratio.mul(Ratio(factor, factor))
}

// Hundreds of holes have to be judged in time whatever the values are, even if it comes down to two
// of them that are on the boundary, or a hair to either side.
fn time_drawn_values(edit watch: Stopwatch) {
  var rng = random.new(1)
  filter = lattice(List.filled_by(40, _ => drawn(edit rng, ["0.", "-0."][rng.below(2)], 3)))
  networks = [("0.", 3, 30), ("", 6, 20), ("0.00000000", 6, 20)].map(((start, digits, steps)) => {
    ladder(List.filled_by(steps, _ => drawn(edit rng, start, digits)))
  })

  one = Fraction.from_int(1)
  for (side, sign) in [("just inside", 1), ("on", 0), ("just outside", -1)] {
    margin = Fraction.parse("{sign}/1{"0".repeat(30)}")
    name = "with two holes {side} the boundary"
    judge_lattice(
      edit watch,
      "a lattice {name}",
      with_holes(filter, one, one.sub(margin)),
      sign > 0,
    )
    for network in networks {
      inner = with_holes(network, margin, one)
      if (watch.time("a ladder {name}", () => gains_around(inner)) != refused) != (sign > 0) {
        panic("the loop has the wrong verdict")
      }
    }
  }
}

fn main() -> u8 {
  var watch = Stopwatch {}
  time_rising_values(edit watch)
  time_drawn_values(edit watch)

  watch.exit_code()
}
