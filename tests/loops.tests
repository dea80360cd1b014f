import polyratio { Feedback, Fraction, Loop, Polynomial, Ratio, Verdict }
import ./euclid { monic, plain_gcd }
import ./samples { SmallLoop, fraction, product, ratio }

fn verdict(parts: [Ratio], gain: Str) -> Verdict { Loop(parts).verdict(Fraction.parse(gain)) }

fn hidden_mode(factor: [Int]) -> Verdict { :hidden_mode(Polynomial.from_ints(factor)) }

test "a loop is stable up to its critical gain, which positive feedback negates" {
  motor = ratio([1], [1, 3, 2, 0])
  expect verdict([motor], "5.999") == :stable
  expect verdict([motor], each("0", "6", "-1")) == :unstable
  expect Loop([motor], :positive).verdict(fraction(-1)) == :stable
  expect Loop([motor], :positive).verdict(fraction(1)) == :unstable
}

test "a part may grow without bound, but the whole loop may not" {
  pid = ratio([1, 2, 5], [1, 0])
  tuned = Loop([pid, ratio([1], [1, -1]), ratio([10], [1, 10])])
  expect tuned.characteristic(fraction(1)) == Polynomial.from_ints([1, 19, 10, 50])
  expect tuned.verdict(fraction(1)) == :stable
  expect Loop([pid]) fails :improper
  expect Loop([Ratio.variable()]) fails :improper
}

test "an unstable root that cancels between parts is a hidden mode" {
  controller = ratio([1, -1], [1, 2])
  expect verdict([controller, ratio([1], [1, -1])], "1") == hidden_mode([1, -1])
  expect verdict([controller, ratio([3, 9], [1, -2, 1])], "1") == hidden_mode([1, -1])
  expect verdict([ratio([1, 0], [1, 1]), ratio([1], [1, 0])], "1") == hidden_mode([1, 0])
  expect verdict([ratio([1, 0, 2], [1, 2, 1]), ratio([1], [1, 0, 2])], "1")
    == hidden_mode([1, 0, 2])
  expect verdict([ratio([0]), ratio([1], [1, 0, -1])], "1") == hidden_mode([1, 0, -1])

  // Neither an unstable plant nor a shared root on the left is one.
  expect verdict([ratio([3]), ratio([1], [1, -1])], "1") == :stable
  expect verdict([ratio([1, 2], [4]), ratio([1], [1, 3, 2, 0])], "1") == :stable
}

test "a hidden mode comes before being ill-posed, and has the whole common factor" {
  parts = [ratio([-2, -2, 4]), ratio([1], [2, 2, -4])]
  expect Loop(parts).characteristic(fraction(1)).is_zero()
  expect verdict(parts, "1") == hidden_mode([1, 1, -2])
}

test "a loop is ill-posed where its highest power cancels" {
  washout = ratio([-1, 0], [1, 1])
  expect verdict([washout], "0") == :stable
  expect verdict([washout], "1") == :ill_posed
  expect verdict([washout], "2") == :unstable
  expect verdict([ratio([2])], "-1/2") == :ill_posed
}

test "the refusals come in order, and name the first part with an unstable hole" {
  lag = ratio([1], [1, 1])
  hiding = ratio([1, -1], [1, 2]).mul(ratio([1], [1, -1]))
  inner = ratio([1], [1, 0]).feedback(ratio([1]))
  expect Loop([]) fails :no_parts
  expect Loop([lag, hiding]) fails :unstable_hole(1)
  expect Loop([lag, lag, inner, hiding]) fails :unstable_hole(2)
  expect Loop([ratio([1, 0, 0, 0]), hiding]) fails :unstable_hole(1)
  expect verdict([lag, inner.without_holes()], "1") == :stable
}

test "a hole on the left is ignored" {
  canceled = Loop([ratio([1, 1], [1, 2]).mul(ratio([1], [1, 1]))])
  expect canceled.characteristic(fraction(1)) == Polynomial.from_ints([1, 3])
}

test "a pole that's canceled in part goes unseen inside one part, and is seen between two" {
  (controller, plant) = (ratio([1, -1], [1, 2]), ratio([3, 9], [1, -2, 1]))
  expect verdict([controller.mul(plant)], "1") == :stable
  expect verdict([controller, plant], "1") == hidden_mode([1, -1])
}

test "verdicts and refusals print" {
  expect hidden_mode([1, -1]).text_in("s") == "a hidden mode in s - 1"
  expect "{Verdict.ill_posed}, {Verdict.stable}, {Verdict.unstable}"
    == "ill-posed, stable, unstable"
  expect "{polyratio.LoopError.unstable_hole(1)}"
    == "the part at index 1 has a hole on or right of the imaginary axis"
  expect "{polyratio.LoopError.no_parts}" == "a loop needs at least one part"
  expect "{polyratio.LoopError.improper}"
    == "the loop's numerator has a higher degree than its denominator"
}

test "the verdict is the first that fits, by the definitions" (sample: SmallLoop) {
  var numerator = product([]), denominator = product([])
  for ratio in sample.parts() {
    numerator = numerator.mul(ratio.numerator())
    denominator = denominator.mul(ratio.denominator())
  }

  if numerator.degree() > denominator.degree() {
    expect Loop(sample.parts(), sample.sign) fails :improper
    return
  }

  tried = Loop(sample.parts(), sample.sign)
  common = plain_gcd(denominator, numerator)
  for halves in -6..=6 {
    gain = fraction(halves, 2)
    fed_back = numerator.mul(Polynomial.new([gain]))
    modes = if sample.sign is :negative {
      denominator.add(fed_back)
    } else {
      denominator.sub(fed_back)
    }

    expect tried.characteristic(gain) == modes
    found = tried.verdict(gain)
    if not common.is_stable() {
      expect found is :hidden_mode(factor) and monic(factor) == common
    } else if modes.degree() < denominator.degree() {
      expect found == :ill_posed
    } else {
      expect found == if modes.is_stable() { :stable } else { :unstable }
    }
  }
}
