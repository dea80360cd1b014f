import polyratio { End, Feedback, Fraction, Loop, Polynomial, Ratio, StableGains }
import ./samples { SmallLoop, fraction, product, ratio }

// Returns the gains at, or just on each side of, the end.
fn gains_near(end: End) -> List<Fraction> {
  tiny = Fraction.parse("0.{"0".repeat(69)}1")
  match end {
    :minus_infinity => [fraction(-1).div(tiny)]
    :exact(value) => [value.sub(tiny), value, value.add(tiny)]
    :irrational(number) => [number.bounds(tiny).0, number.bounds(tiny).1]
    :plus_infinity => [fraction(1).div(tiny)]
  }
}

// Returns the loop's stable gains, having checked them against its verdicts.
fn checked_gains(tried: Loop) -> StableGains {
  found = tried.stable_gains()
  var gains = List.filled_by(33, at => fraction(at - 16, 4))
  gains += gains_near(:minus_infinity) + gains_near(:plus_infinity)
  for range in found.ranges { gains += gains_near(range.low) + gains_near(range.high) }
  for gain in gains {
    expect found.contains(gain) == (tried.verdict(gain) is :stable)

    // The ranges rise, and don't overlap.
    sides = found.ranges.flat_map(range => [range.low.compare(gain), range.high.compare(gain)])
    expect sides.is_sorted()
  }

  found
}

fn gains(parts: [Ratio], sign: Feedback = :negative) -> Text {
  "{checked_gains(Loop(parts, sign))}"
}

test "positive feedback mirrors the gains" {
  motor = ratio([1], [1, 3, 2, 0])
  expect gains([motor]) == "0 < K < 6"
  expect gains([motor], :positive) == "-6 < K < 0"
}

test "the parts may come in any order" {
  parts = [ratio([1, 2, 5], [1, 0]), ratio([1], [1, -1]), ratio([10], [1, 10])]
  (first, step) = (each(0..3), each(1, 2))
  expect gains(List.filled_by(3, at => parts[(first + step * at) % 3])) == "K > 3/5"
}

test "no gain helps a hidden mode, or a power that's missing" {
  controller = ratio([1, -1], [1, 2])
  expect gains([controller, ratio([1], [1, -1])]) == "no gain"
  expect gains([controller, ratio([3, 9], [1, -2, 1])]) == "no gain"
  expect gains([ratio([1, 0], [1, 1]), ratio([1], [1, 0])]) == "no gain"
  expect gains([ratio([1], [1, 0, 0])]) == "no gain"
  expect gains([ratio([1], [1, 1, 1, 1, 0])]) == "no gain"
}

test "an unstable plant and a shared root on the left are no obstacle" {
  expect gains([ratio([3]), ratio([1], [1, -1])]) == "K > 1/3"
  expect gains([ratio([1, 2], [4]), ratio([1], [1, 3, 2, 0])]) == "K > 0"
  expect gains([ratio([1, 1], [1, 2]).mul(ratio([1], [1, 1]))]) == "K > -2"
}

test "a second range is found, beyond two irrational ends" {
  tried = Loop([ratio([1, 1, 6], [1, 1, 1, 0])])
  found = checked_gains(tried)
  expect "{found}" == "0 < K < 0.2679491924... or K > 3.732050807..."
  end = found.ranges[0].high
  expect end.compare(Fraction.parse("0.267949192431122706472553658494")) == 1
  expect end.compare(Fraction.parse("0.267949192431122706472553658495")) == -1
  expect tried.verdict(Fraction.parse(each("0.267949", "4"))) == :stable
  expect tried.verdict(Fraction.parse(each("0.26795", "1"))) == :unstable
}

test "two ranges that share an end stay apart" {
  tried = Loop([ratio([1, 1, 4], [1, 1, 1, 0])])
  found = checked_gains(tried)
  expect "{found}" == "0 < K < 1 or K > 1"
  expect tried.verdict(Fraction.parse(each("0.999", "1.001"))) == :stable
  expect tried.verdict(fraction(1)) == :unstable and not found.contains(fraction(1))
}

test "two ranges that almost share an end have exact ends" {
  // With c in place of the 4 above, the ends are the roots of K^2 + (2 - c)K + 1.
  tiny = Fraction.parse("0.{"0".repeat(99)}1")
  near_one = fraction(1).add(tiny)
  denominator = Polynomial.from_ints([1, 1, 1, 0])
  [rational, irrational, complex] = [
    fraction(2).add(near_one).add(fraction(1).div(near_one)),
    fraction(4).add(tiny),
    fraction(4).sub(tiny),
  ].map(c => checked_gains(Loop([
    Ratio(Polynomial.new([fraction(1), fraction(1), c]), denominator),
  ]))) else panic("there are three loops")

  expect "{rational}" == "0 < K < {fraction(1).div(near_one)} or K > {near_one}"
  expect "{irrational}" == "0 < K < 0.9999999999... or K > 1.000000000..."
  expect "{complex}" == "K > 0"
}

test "a gain at which the loop is ill-posed is an end" {
  expect gains([ratio([-1, 0], [1, 1])]) == "K < 1"
  expect gains([ratio([2])]) == "K < -1/2 or K > -1/2"
  expect gains([ratio([1, 2], [1, 1])]) == "K < -1 or K > -1/2"
}

test "with a part that's zero, the gain makes no difference" {
  expect gains([ratio([0]), ratio([1], [1, 1])]) == "every gain"
  expect gains([ratio([0])]) == "every gain"
  expect gains([ratio([0]), ratio([1], [1, -1])]) == "no gain"
}

test "equal lags have a known critical gain" {
  // For n lags it's 1/cos(π/n)^n.
  lag = ratio([1], [1, 1])
  [six] = checked_gains(Loop(List.filled(6, lag))).ranges else panic("there is one range")
  expect six.low is :exact(low) and low == fraction(-1)
  expect six.high is :exact(high) and high == fraction(64, 27)
  expect gains(List.filled(20, lag)) == "-1 < K < 1.281154359..."
}

test "a gain is in the ranges exactly when its verdict is stable" (sample: SmallLoop) {
  tried = Loop(sample.parts(), sample.sign) catch :improper { return }
  _ = checked_gains(tried)
}

// A pair of roots on the left. Those with little damping make for several ranges.
type Resonance { damping: Int, stiffness: Int } where 1 <= damping <= 3 and 1 <= stiffness <= 200

fn resonances(all: [Resonance]) -> Polynomial {
  product(all.map(one => ([1, one.damping, one.stiffness], 1)))
}

test "so it is with many resonances, at gains of every size" (
  zeros: [Resonance; 3],
  poles: [Resonance; 4],
) {
  tried = Loop([Ratio(resonances(zeros), resonances(poles)).without_holes()])
  found = checked_gains(tried)
  var size = fraction(1, 1_000)
  for _ in 0..40 {
    for gain in [size, size.neg()] {
      expect found.contains(gain) == (tried.verdict(gain) is :stable)
    }

    size = size.mul(fraction(3, 2))
  }
}
