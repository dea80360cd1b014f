# polyratio
This is a Stet package for working with one polynomial divided by another, such as a filter, a feedback loop or a counting formula. You can combine these ratios, evaluate them, take their limits, split them into partial fractions and test whether they're stable. You can also find all the gains at which a loop is stable. Every number is an exact fraction of any size.

The package cancels common factors, but remembers where your formula was undefined. There are two kinds of such points.
- A **pole** is a root of the denominator that's left after canceling. The ratio grows without bound near it, as 1/x does near 0.
- A **hole** is a point where the formula divides by zero, although the canceled ratio has a value there. For instance, (x^2 - 1)/(x - 1) is x + 1 with a hole at 1, and it prints as `x + 1, where x - 1 != 0`.

## Getting started
Add the package to your project with `stet add PATH/TO/THIS/FOLDER local/polyratio`. This program makes a ratio, splits it and evaluates it, and then closes a feedback loop and tests it. The comments at the ends of its lines show what it prints.

```stet
import local/polyratio { Fraction, Ratio }

fn main() {
  // Coefficients start with the highest power. This is (x^2 - 1)/(x^3 - x^2).
  ratio = Ratio.from_ints([1, 0, -1], [1, -1, 0, 0])
  Console.print("{ratio}")  // (x + 1)/x^2, where x - 1 != 0
  Console.print("{ratio.partial_fractions()}")  // 1/x^2 + 1/x, where x - 1 != 0

  match ratio.evaluate(Fraction.parse("1")) {
    :value(value) => Console.print("it's {value}")
    :hole(limit) => Console.print("a hole at height {limit}")  // a hole at height 2
    :pole(order) => Console.print("a pole of order {order}")
  }

  // At a gain of exactly 6, this loop has poles on the imaginary axis.
  plant = Ratio.from_ints([1], [1, 3, 2, 0])
  Console.print("{plant.feedback(Ratio.constant(Fraction.parse("5.999"))).is_stable()}")  // true
  Console.print("{plant.feedback(Ratio.from_int(6)).is_stable()}")  // false
}
```

demo/main.stet is a longer program, which tunes a motor's position loop.

## The basic calls
### Fractions
| To | Call |
|-|-|
| Make a number | `Fraction.parse("-0.25")` or `"2/3"`, `from_int(n)`, `from_ints(n, d)`, or `new(n, d)` with big integers |
| Do arithmetic | `add`, `sub`, `mul`, `div`, `neg` |
| Compare it | `a.compare(b)` and `sign()` are -1, 0 or 1. There are also `==` and `is_zero()` |
| Read it | `numerator` and `denominator` are big integers, in lowest terms |
| Get a float | `to_float()` gives the nearest one, which is 0 for a tiny number. It gives none if the number is too large for a float |

`parse` fails with `NotANumber` if it can't read the text. The other calls fail with `DivisionByZero` if they would divide by zero.

### Polynomials
| To | Call |
|-|-|
| Make a polynomial | `Polynomial.new(fractions)` or `from_ints(ints)`, with the highest power first |
| Do arithmetic | `add`, `sub`, `mul`, `neg` |
| Divide it | `a.div_rem(b)` gives the quotient and the remainder, or fails with `DivisionByZero` |
| Read it | `coefficients()`, `coefficient(power)`, `is_zero()`, and `degree()`, which is -1 for the zero polynomial |
| Evaluate it | `evaluate(point)` gives a fraction |
| Print it | `"{polynomial}"`, or `text_in("s")` for another variable |

### Ratios
| To | Call |
|-|-|
| Make a ratio | `Ratio.new(numerator, denominator)`, `from_ints(ints, ints)`, `from_polynomial(p)`, `constant(fraction)`, `from_int(n)`, `variable()` |
| Do arithmetic | `add`, `sub`, `mul`, `div`, `neg`, `reciprocal`, `pow` |
| Work out f(g(x)) | `f.substitute(g)` |
| Close a loop | `g.feedback(h)` for G/(1 + GH), or `g.feedback(h, :positive)` for G/(1 - GH) |
| Read it after canceling | `numerator()`, `denominator()`, and a polynomial's `coefficients()` |
| See its holes | `holes()` is the polynomial whose roots they are, be they rational, irrational or complex. There are also `has_holes()` and `without_holes()` |
| Evaluate it | `evaluate(point)` gives `:value(v)`, `:hole(limit)` or `:pole(order)` |
| Take a limit | `limit_from_left(point)`, `limit_from_right(point)`, `limit_at_plus_infinity()` and `limit_at_minus_infinity()` give `:finite(v)`, `:plus_infinity` or `:minus_infinity`. `limit_at(point)` is none if the two sides disagree |
| Split it | `partial_fractions()` has a `polynomial`, `terms` of the form `numerator / factor^power`, and the `holes`. Its `sum()` is the ratio again |
| Test its stability | `is_stable()` is true if every root of the denominator has a negative real part, and `is_stable_sampled()` if every one is inside the unit circle. A polynomial has both, for its own roots |
| Print it | `"{ratio}"`, or `text_in("s")` for another variable |

- A result is undefined wherever its formula is, and `==` compares holes too. So `x/x` isn't 1 until you call `without_holes()`. A call whose result would be defined nowhere fails with `DivisionByZero`.
- **A canceled pole doesn't count against stability.** If `holes().is_stable()` is true too, then no unstable pole was canceled. A closed loop also has holes at the poles of its parts, so that test can be false for a sound loop around an unstable plant. A `Loop` tells the two apart. In z, test the holes with `is_stable_sampled()`.
- Partial fractions are over square-free factors, so poles of the same order stay together: `1/(x^2 - 1)` is one term.

## Testing a sampled filter
A continuous system is written in the variable s, and a sampled one in z. A ratio doesn't know which it is, so choose the test that suits it. A pole on the boundary fails either one.

| The ratio is | Call | It's true if every pole is |
|-|-|-|
| A continuous system, in s | `is_stable()` | left of the imaginary axis |
| A sampled filter, in z | `is_stable_sampled()` | inside the unit circle |

```stet
import local/polyratio { Fraction, Polynomial, Ratio }

fn all_pole(denominator: [Str]) -> Ratio {
  Ratio.new(Polynomial.from_ints([1]), Polynomial.new(denominator.map(c => Fraction.parse(c))))
}

fn main() {
  // This filter has four poles at 0.98. Rounding it to three places moves one outside the circle.
  exact = all_pole(["1", "-3.92", "5.7624", "-3.764768", "0.92236816"])
  rounded = all_pole(["1", "-3.92", "5.762", "-3.765", "0.922"])
  Console.print("{exact.is_stable_sampled()}")  // true
  Console.print("{rounded.is_stable_sampled()}")  // false

  // In (z - 2)/(2z^2 - 5z + 2), the pole at 2 cancels. A polynomial has the test too.
  hiding = Ratio.from_ints([1, -2], [2, -5, 2])
  Console.print("{hiding.is_stable_sampled()}")  // true
  Console.print("{hiding.holes().is_stable_sampled()}")  // false
}
```

- Coefficients are for powers of z, and not of 1/z. If yours are for 1/z, add zeros to the end of the shorter list until both are as long. So 1/(1 - 0.5/z) is `[1, 0]` over `[1, -0.5]`.
- Long filters and hundreds of holes are fine. See "What's quick and what's slow" below.

## Tuning a loop
Give a `Loop` the ratios in series around it, in any order. N is the product of their numerators and D of their denominators, with nothing canceled between parts. At a gain K, the roots of D + KN are the loop's **modes**, and they all have to be left of the imaginary axis for it to be stable.

**A `Loop` is in s, so its verdicts and gains aren't for sampled systems.** For those, see "Testing a loop in z" below.

```stet
import local/polyratio { Fraction, Loop, Ratio }

fn main() {
  // The controller (s - 1)/(s + 2) only hides this plant's unstable pole.
  plant = Ratio.from_ints([1], [1, -1])
  hiding = Loop.new([Ratio.from_ints([1, -1], [1, 2]), plant])
  Console.print(hiding.verdict(Fraction.from_int(1)).text_in("s"))  // a hidden mode in s - 1
  Console.print("{hiding.stable_gains()}")  // no gain

  // A PID controller moves it, even through a slow sensor.
  pid = Ratio.from_ints([1, 2, 5], [1, 0])
  tuned = Loop.new([pid, plant, Ratio.from_ints([10], [1, 10])])
  Console.print("{tuned.stable_gains()}")  // K > 3/5
  Console.print("{tuned.verdict(Fraction.from_int(1))}")  // stable
  Console.print(tuned.characteristic(Fraction.from_int(1)).text_in("s"))  // s^3 + 19s^2 + 10s + 50

  // This loop has a second range, and two irrational ends.
  gains = Loop.new([Ratio.from_ints([1, 1, 6], [1, 1, 1, 0])]).stable_gains()
  Console.print("{gains}")  // 0 < K < 0.2679491924... or K > 3.732050807...
  Console.print("{gains.contains(Fraction.parse("0.26795"))}")  // false
  if gains.ranges[0].high is :irrational(end) {
    (below, above) = end.bounds(Fraction.parse("0.001"))
    Console.print("between {below} and {above}")  // between 267/1000 and 67/250
  }
}
```

**A pole that's canceled inside one part can go unseen.** For instance, (s - 1)/(s + 2) times 1/(s - 1)^2 has no hole to show what was canceled. So give the parts separately, and check an inner loop by itself.

| To | Call |
|-|-|
| Describe a loop | `Loop.new(parts)`, or `Loop.new(parts, :positive)` for D - KN |
| Read D + KN | `characteristic(gain)` |
| Check a gain | `verdict(gain)` gives the first that fits of `:hidden_mode(factor)`, `:ill_posed`, `:stable` and `:unstable` |
| Get the stable gains | `stable_gains()` has `contains(gain)`, and `ranges` in rising order. Each is open, from `low` to `high`, and two may share an end |
| Read an end | It's `:minus_infinity`, `:exact(fraction)`, `:irrational(number)` or `:plus_infinity`. Its `compare(fraction)` is -1, 0 or 1 as it's less, equal or greater |
| Bound an irrational end | `number.bounds(width)` gives a fraction below it and one above it, `width` apart. It fails with `WidthNotPositive` for 0 or less |

- `Loop.new` fails with a `LoopError`, which is the first that fits of `:no_parts`, `:unstable_hole(index)` and `:improper`, where N has a higher degree than D. The index counts from 0, and names the first part with a hole on or right of the imaginary axis. That hole could be a hidden mode or just the trace of an inner loop, so check the part and then pass its `without_holes()`.
- A loop has a hidden mode if N and D share a root on or right of the axis, and `factor` is their greatest common factor. It's ill-posed at a gain where D + KN is zero or has a lower degree than D.
- The ranges of a loop of order 20 with six-digit coefficients usually take under half a second. Twenty parts whose poles and zeros are all far apart take two, and forty parts can take twenty. `Loop.new` also tests each part's holes, which takes a tenth of a second for the 190 of a ladder of 20 steps.

## Testing a loop in z
You can close a loop in z with `feedback` and call `is_stable_sampled()` on the result, but **that doesn't see a pole that cancels.** So test D + KN instead. A `Loop` gives it as `characteristic(gain)`, which is the same in any variable.

```stet
import local/polyratio { Fraction, Loop, Ratio }

fn main() {
  // The controller (z - 2)/(2z) hides the plant's pole at 2, so the closed loop looks stable.
  controller = Ratio.from_ints([1, -2], [2, 0])
  plant = Ratio.from_ints([1], [1, -2])
  closed = controller.mul(plant).feedback(Ratio.from_int(1))
  Console.print(closed.text_in("z"))  // 1/(2z + 1), where z^2 - 2z != 0
  Console.print("{closed.is_stable_sampled()}")  // true

  // D + KN still has that root.
  gain = Fraction.from_int(1)
  hiding = Loop.new([controller, plant]).characteristic(gain)
  Console.print(hiding.text_in("z"))  // 2z^2 - 3z - 2
  Console.print("{hiding.is_stable_sampled()}")  // false

  // A loop around 3/(2z - 4) really does move the pole inside the circle.
  sound = Loop.new([Ratio.from_ints([3], [2, -4])]).characteristic(gain)
  Console.print(sound.text_in("z"))  // 2z - 1
  Console.print("{sound.is_stable_sampled()}")  // true
}
```

- **`Loop.new` judges a part's holes as if they were in s.** It refuses a harmless hole at z = 0, and accepts an unstable one at z = -2. So if a part has holes, test them with `holes().is_stable_sampled()`, and then pass its `without_holes()`.
- This test doesn't notice a loop that's ill-posed. To rule that out, check that D + KN has the same `degree()` as it has at a gain of 0.
- As in s, a pole that's canceled inside one part can go unseen, so give the parts separately.

## What's quick and what's slow
There's no limit on size, so bound any degree or exponent that comes from outside. These times are for a built program, and hold for other coefficients of about the same length.

| Job | Quick | Slow |
|-|-|-|
| Test a long sampled filter | A moving average, a plain delay or an echo is instant, even at 44,100 samples. A delay line of 1,000 with a short filter in its loop or after it, such as a plucked string, takes under half a second | A plucked string takes two seconds at 4,096 samples, and minutes at 44,100 |
| Test a short one with long coefficients | Order 40 with 4,000 digits is instant, and so is (x + 1)(x + 2)…(x + 160) in s | |
| Test holes that have piled up | The 781 of a lattice of 40 stages take about five seconds. A ladder's take a tenth of a second for 20 steps, and three seconds for 40 | A lattice of 40 takes 10 to 30 seconds if its k are all near 1 or -1, or one is within 10^-30, and longer if they're nearer still. The 1,770 holes of a ladder of 60 steps take half a minute |
| Split a filter with no feedback, and call `sum()` | 44,100 taps take under a second | Adding that many terms yourself, one `to_ratio()` at a time |
| The same, with a low-pass after it | With two poles and nine-digit coefficients, 2,048 taps take under a second and 4,096 take four. Twice the digits or twice the poles take up to three times as long | Each term is longer than the last, so 8,192 taps take ten seconds or more, and 44,100 would fill gigabytes |
| Split other ratios | Degree 240 with nine-digit coefficients takes two or three seconds | A pole of high order that isn't at 0 takes about six seconds to split and add back at order 1,400, and about eight times that at twice the order |
| Evaluate, or take a limit | 44,100 taps are instant at 0, 1 and -1, and take half a second at 0.9 | They take ten seconds at a point with nine digits |
| Do arithmetic | Degree 1,000 with nine-digit coefficients takes under a second, and so does putting 44,100 taps in series with a short filter | Adding two filters of 44,100 taps takes six seconds, and multiplying them takes nearly two minutes |
| Take a long chain of steps | A ladder of 40 coils and capacitors gathers 780 holes, and takes under a second | One of 80 takes ten seconds, and a counting formula of 300 steps takes minutes. If you don't need the holes, call `without_holes()` after each step |

The stability tests are quick because they work to only as many digits as the verdict needs, with a bound on every error. That never changes a verdict.

## What's proved
The proofs say what a call gives if it returns. That it does return, and how soon, is only tested.
- **Fractions.** Adding, subtracting, multiplying, dividing and comparing them is exact.
- **Polynomials.** Adding, subtracting, multiplying and evaluating them is exact. The quotient from `div_rem` times the divisor, plus the remainder, is the polynomial that was divided.
- **Your coefficients.** `Polynomial.new` and `from_ints`, and each way to make a ratio, give just the polynomial or ratio that you wrote. `coefficients()` gives the same polynomial back.
- **Values.** `add`, `sub`, `mul`, `div`, `neg`, `reciprocal`, `pow`, `substitute` and `feedback` give their formula's value wherever the formula has one.
- **Holes.** Those calls, and each way to make a ratio, give a result that's undefined exactly where its formula is. That's at every complex number, so no irrational or complex hole is forgotten, and none is invented.
- **Refusals.** `Ratio.new`, `Ratio.from_ints`, `div` and `reciprocal` fail exactly when they would divide by the zero polynomial. `substitute` and `feedback` fail exactly when their formula is undefined everywhere.
- **Evaluation.** `evaluate` reports a pole exactly at a root of `denominator()`, a hole exactly at any other root of `holes()`, and otherwise a value. The value, or the hole's limit, is exact.
- **Limits.** A limit at a value or a hole is exact. At a pole or at infinity, it follows the textbook rules for the pole's order or the highest terms.
- **Partial fractions.** The parts add up to the ratio's value wherever it has one, and carry its holes. Their `sum()` has the same values and holes, except that nothing is proved of it at the ratio's poles.
- **Stability.** If `is_stable()` is true, there's no pole on or right of the imaginary axis, even an irrational one such as i√2. If `is_stable_sampled()` is true, there's none on or outside the unit circle, however narrowly. The same goes for a polynomial's roots. A pole that was canceled doesn't count. The proofs cover the rounding inside the tests. That a stable ratio passes is only tested.
- **A loop's modes.** `characteristic` is D + KN, or D - KN, for the parts that you gave. Its roots include every one that cancels between parts, but may miss one that had already canceled inside a part. A part with a hole on or right of the axis is always refused.
- **A loop's verdict.** `:stable` means that `characteristic` has no root on or right of the axis, and that the loop isn't ill-posed. Each root of a hidden mode's factor is a root of both N and D. That any other verdict is deserved is only tested, and so is `stable_gains()`. For a proved answer, call `verdict` at the gain that you choose.

### Where the proofs stop
The prover has only integers, so four steps are textbook facts that it doesn't check.
- The claims on values compare the two sides at every 64-bit integer. Two ratios that agree at that many points agree wherever both are defined.
- The claims on holes stand for a complex number by the simplest polynomial that has it as a root (algebra/point.stet). They need that polynomial to be prime, which is proved only where the number is a fraction.
- The stability claims say that the polynomial stays a fixed distance from zero at every unstable point `a + bi` where `a` and `b` are fractions (algebra/stability.stet). A polynomial is continuous, so that rules out irrational roots too.
- The claims on limits don't say that nearby values approach what the textbook rules give. That's only tested.

## What's checked on every call
A bug in one of these would panic, and not give a wrong answer. The proofs rely on these checks.
- Where `evaluate` or a limit finds a pole, the numerator isn't zero too. So a hole that wasn't canceled is never reported as a pole.
- A pole's order counts every copy of its root.
- The divisions that should be exact leave no remainder.

## What's only tested
Tests check each of these statements, but no proof covers them.
- Canceling is complete, fractions are in lowest terms, and `holes()` has each hole once and no pole. So it's only tested that `==` is true of equal ratios, and that `sum()` has every one of the ratio's poles. What's canceled is proved to be a common factor, but not to be the greatest. The tests check canceling with Euclid's algorithm, and compare each operation with a model that works its formula out at rational, irrational and complex points.
- A stable ratio is called stable, by either test. The tests build polynomials from known roots, including irrational ones, ones on the imaginary axis or within 10^-45 of it, and ones on the unit circle or within 10^-100 of it. They also compare the two tests with each other on delay lines.
- A loop gets the right refusal, and the first verdict that fits. The tests compare the verdicts with a plain model of their definitions.
- A gain lies in the ranges exactly when its verdict is stable. The ends are exact, and their bounds and digits are true. The method rests on Orlando's formula and Descartes's rule of signs (algebra/critical_gains.stet and algebra/real_roots.stet). The tests compare the ranges with the verdicts of generated loops, at each end or within 10^-70 on both sides of it, and try ends that are 10^-100 apart.
- The partial fractions' terms are as simple as promised, and are in order.
- Calls end and don't panic. The scripts in test/ put a time limit on long chains of steps, long sums, poles of high order, loops of order 20, filters of order 40, long filters and piled-up holes.
- `div_rem` leaves a remainder of lower degree than the divisor.
- `has_holes()`, `to_float()`, parsing and printing give the right answers.

## Working on the package
Before you commit, run `stet prove --thorough` and then `stet test --thorough --scripts`.
- polyratio.stet and ratio/ hold the calls on ratios and loops.
- algebra/ holds the numbers, polynomials and stability tests that those are built on. A file whose name ends in `_proof` has the lemmas for the file that it's named after.
- tests/ checks the answers that a user sees.
- test/ times large jobs, and each script is named for the calls that it times.
