# Notes

## Open questions about the spec
- **Should a canceled factor count against stability?** The spec asks about "every root of the denominator", and I took that to be the denominator after canceling. So `(s - 1)/((s - 1)(s + 1))` is stable, although a real system built that way has a hidden mode that grows. The canceled factor is still in `holes()`, which has its own `is_stable()`.
- **Is a closed loop undefined at the poles of its parts?** I took it to be the formula `G/(1 + GH)`, which is undefined wherever `G` or `H` is. So the loop around `1/s` is `1/(s + 1)` with a hole at 0, and the hole carries the gain there, which is 1. It follows that a hole in a closed loop may be a pole that the loop moved, and not a hidden mode.

## Rules that must always hold
1. My numbers are never rounded, and never overflow.
2. A result has the value that its formula has, at every point where the formula has one.
3. A result is undefined exactly where its formula is, however much was canceled.
4. Evaluation never mistakes a value, a hole or a pole for one of the others.
5. The partial fractions add back to exactly my ratio, holes included.
6. A ratio is called stable exactly when every pole has a negative real part, so never with a pole on the imaginary axis.

## Other rules
- A point where a factor cancels only in part, as in `x/x^2` at 0, is a pole and not a hole.
- A hole has no multiplicity: `x/x` and `x^2/x^2` are equal.
- Anything to the power 0 is 1 wherever it's defined, even where it's 0.
- A ratio with no poles is stable, even one such as `s^2` that grows without bound. The zero polynomial isn't stable, since every number is its root.
- Partial fractions come in order of their factor's multiplicity, and then from the highest power down. A term that would be 0 is left out.
