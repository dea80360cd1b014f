// Fails if the stable gains of a loop of order 20 aren't found in time.
import polyratio { Loop, Ratio }
import random
import ./stopwatch { Stopwatch }

// Returns a ratio whose coefficients are positive, with six digits.
fn six_digit_part(edit rng: random.Rng, zeros: Size, poles: Size) -> Ratio {
  coefficients = List.filled_by(zeros + poles + 2, _ => rng.below(900_000) + 100_000)
  Ratio.from_ints(coefficients[..zeros + 1], coefficients[zeros + 1..])
}

// A loop of order 20 has to give its ranges in time however it's divided into parts. The more parts
// there are, the longer the coefficients of their product.
fn time_tuning(edit watch: Stopwatch) {
  var rng = random.new(1)
  for (zeros, poles) in [(20, 20), (19, 20), (4, 4), (2, 2), (1, 2), (1, 1), (0, 1)] {
    tuned = Loop(List.filled_by(20 / poles, _ => six_digit_part(edit rng, zeros, poles)))
    name = "a loop of order 20, whose parts have {zeros} zeros and {poles} poles"
    printed = watch.time(name, () => "{tuned.stable_gains()}")

    // Such a part is stable by itself, so the loop is too at a gain of 0.
    if poles <= 2 and printed == "no gain" { panic("the loop has lost its range") }
  }

  // Here the gains that matter differ by a factor of over 10^200.
  lopsided = Loop(List.filled_by(20, at => Ratio.from_ints([1, 999_999 - at], [500_000 + at, 1])))
  printed =
    watch.time("a loop whose poles and zeros are far apart", () => "{lopsided.stable_gains()}")
  if printed == "no gain" { panic("the loop has lost its range") }
}

fn main() -> u8 {
  var watch = Stopwatch {}
  time_tuning(edit watch)

  watch.exit_code()
}
