# polyratio
A Stet package for ratios of polynomials in one variable, as in filters, feedback loops and counting formulas. It cancels common factors, and remembers the holes that this leaves. It has limits, partial fractions and Routh's stability test. Every number is an exact fraction of any size.

Add it to your project with `stet add PATH/TO/THIS/FOLDER local/polyratio`.

```stet
import local/polyratio { Fraction, Ratio }

fn main() {
  // Coefficients start with the highest power. This is (x^2 - 1)/(x^3 - x^2).
  ratio = Ratio.from_ints([1, 0, -1], [1, -1, 0, 0])
  Console.print("{ratio}")  // (x + 1)/x^2, where x - 1 != 0
  Console.print("{ratio.partial_fractions()}")  // 1/x^2 + 1/x, where x - 1 != 0

  match ratio.evaluate(Fraction.parse("1")) {
    :value(value) => Console.print("it's {value}")
    :hole(limit) => Console.print("a hole at height {limit}")  // a hole at height 2
    :pole(order) => Console.print("a pole of order {order}")
  }

  // At a gain of exactly 6, this loop has poles on the imaginary axis.
  plant = Ratio.from_ints([1], [1, 3, 2, 0])
  Console.print("{plant.feedback(Ratio.constant(Fraction.parse("5.999"))).is_stable()}")  // true
  Console.print("{plant.feedback(Ratio.from_int(6)).is_stable()}")  // false
}
```

demo/main.stet is a longer program, which tunes a motor's position loop.

## The calls
| To | Call |
|-|-|
| Make a number | `Fraction.parse("-0.25")` or `"2/3"`, `from_int(n)`, `from_ints(n, d)`, or `new(n, d)` with big integers |
| Make a polynomial | `Polynomial.new(fractions)` or `from_ints(ints)`, with the highest power first |
| Make a ratio | `Ratio.new(numerator, denominator)`, `from_ints(ints, ints)`, `from_polynomial(p)`, `constant(fraction)`, `from_int(n)`, `variable()` |
| Do arithmetic | `add`, `sub`, `mul`, `div`, `neg`, `reciprocal`, `pow` |
| Work out f(g(x)) | `f.substitute(g)` |
| Close a loop | `g.feedback(h)` for G/(1 + GH), or `g.feedback(h, :positive)` for G/(1 - GH) |
| Read it after canceling | `numerator()`, `denominator()`, and a polynomial's `coefficients()` |
| See its holes | `holes()` is the polynomial whose roots they are, be they rational, irrational or complex. There are also `has_holes()` and `without_holes()` |
| Evaluate it | `evaluate(point)` gives `:value(v)`, `:hole(limit)` or `:pole(order)` |
| Take a limit | `limit_from_left(point)`, `limit_from_right(point)`, `limit_at_plus_infinity()` and `limit_at_minus_infinity()` give `:finite(v)`, `:plus_infinity` or `:minus_infinity`. `limit_at(point)` is none if the two sides disagree |
| Split it | `partial_fractions()` has a `polynomial`, `terms` of the form `numerator / factor^power`, and the `holes`. Its `sum()` is the ratio again |
| Test its stability | `is_stable()` is true if every root of the denominator has a negative real part. A polynomial has it too |
| Print it | `"{ratio}"`, or `text_in("s")` for another variable |

- A result is undefined wherever its formula is, and `==` compares holes too. So `x/x` isn't 1 until you call `without_holes()`. A call whose result would be defined nowhere fails with `DivisionByZero`.
- **A canceled pole doesn't count against stability.** If `holes().is_stable()` is true too, then no unstable pole was canceled. A closed loop also has holes at the poles of its parts, so that test can be false for a sound loop around an unstable plant.
- Partial fractions are over square-free factors, so poles of the same order stay together: `1/(x^2 - 1)` is one term.
- There's no limit on size, so bound any degree or exponent that comes from outside. With nine-digit coefficients, arithmetic at degree 1,000 takes under a second, and partial fractions at degree 240 take two or three. The stability test takes one or two seconds for (x + 1)(x + 2)…(x + 160).
- Holes pile up over a long chain of steps. A ladder of 40 coils and capacitors has 780, and takes under a second, but one of 80 takes ten. `holes().is_stable()` takes over ten seconds with just 190. If you don't need the holes, call `without_holes()` after each step.

## What's proved
The proofs cover calls that return. "At every Int" is more points than a polynomial has terms, so it pins a ratio's values down.
- **Fractions.** Adding, subtracting, multiplying and dividing them is exact.
- **Your coefficients.** `Polynomial.new` and `from_ints`, and each way to make a ratio, give the value that your coefficients have at every Int. `coefficients()` has the polynomial's values too.
- **Values.** `add`, `sub`, `mul`, `div`, `neg`, `reciprocal`, `pow`, `substitute` and `feedback` give their formula's value at every Int where the formula has one.
- **Holes.** Those calls, and each way to make a ratio, give a result that's undefined exactly where its formula is. That's at every complex number, so no irrational or complex hole is forgotten, and none is invented.
- **Refusals.** `Ratio.new`, `Ratio.from_ints`, `div` and `reciprocal` fail exactly when they would divide by the zero polynomial. `substitute` and `feedback` fail exactly when their formula has no value at any Int.
- **Evaluation.** `evaluate` reports a pole exactly at a root of `denominator()`, a hole exactly at any other root of `holes()`, and otherwise a value. The value, or the hole's limit, is exact.
- **Limits.** One at a value or a hole is exact. One at a pole has the sign that the pole's order and the other factors give, and one at infinity is what the highest terms give.
- **Partial fractions.** They add back to the ratio's value at every Int that isn't a pole, and carry the same holes. Their `sum()` has the ratio's value at every Int where it has one. Away from the ratio's poles, it's undefined at exactly the same complex numbers.
- **Stability.** A stable verdict means that there's no pole on or right of the imaginary axis, even an irrational one such as i√2.

### Where the proofs stop
The prover has only integers, so three steps are textbook facts that it doesn't check.
- The claims on holes name a complex number by its minimal polynomial, and rely on that being prime (algebra/point.stet). It's only proved for fractions.
- The stability claim says that the denominator stays a fixed distance from zero at every `a + bi` with fractions `a >= 0` and `b` (algebra/routh_proof.stet). That rules out the other roots because a polynomial is continuous.
- The claims on limits are the usual rules about orders and highest terms. They don't say that nearby values approach the limit, which is only tested.

## What's checked on every call
A bug in one of these would panic, and not give a wrong answer. The proofs rely on these checks.
- Where `evaluate` or a limit finds a pole, the numerator isn't zero too. So a hole that wasn't canceled is never reported as a pole.
- A pole's order counts every copy of its root.
- The divisions that should be exact leave no remainder.

## What's only tested
- That canceling is complete, that fractions are in lowest terms, and that `holes()` has each hole once and no pole. So it's only tested that `==` is true of equal ratios, and that `sum()` has every one of the ratio's poles. What's canceled is proved to be a common factor, but not to be the greatest. The tests check canceling with Euclid's algorithm, and compare each operation with a model that works its formula out at rational, irrational and complex points.
- That a stable ratio is called stable. The tests build polynomials from known roots, including irrational ones, ones on the imaginary axis and ones within 10^-45 of it.
- That the partial fractions' terms are as simple as promised, and are in order.
- That calls end and don't panic. test/speed.stet puts a time limit on long chains of steps, long sums and poles of high order.
- `has_holes()`, parsing and printing.
