# Notes

## Open questions about the spec
None.

## Rules that must always hold
1. My numbers are never rounded, and never overflow.
2. A result has the value that its formula has, at every point where the formula has one.
3. A result is undefined exactly where its formula is, however much was canceled.
4. Evaluation never mistakes a value, a hole or a pole for one of the others.
5. The partial fractions add back to exactly my ratio, holes included.
6. A ratio in s is called stable exactly when every pole has a negative real part, so never with a pole on the imaginary axis.
7. A loop that's called stable has no mode on or right of the imaginary axis, even one that cancels between its parts.
8. A gain lies in a loop's stable ranges exactly when the verdict at that gain is stable.
9. The ends of those ranges are exact, however close together they are.
10. A sampled filter is called stable exactly when every pole lies inside the unit circle, however narrowly. So it never is with a pole outside the circle, or on it, even at 1 or -1.
11. A test of holes passes exactly when all of them are on the stable side, however narrowly and however many there are, so never with one on the boundary.

## Other rules
- A point where a factor cancels only in part, as in `x/x^2` at 0, is a pole and not a hole.
- A hole has no multiplicity: `x/x` and `x^2/x^2` are equal.
- Anything to the power 0 is 1 wherever it's defined, even where it's 0.
- Both tests of a ratio's own stability look only at its denominator after canceling. So even `s^2`, which grows without bound, is stable, and so is the filter `z^2`, which needs future samples. The zero polynomial passes neither, since every number is its root.
- A closed loop keeps the holes of its formula. So `feedback` around `1/s` gives `1/(s + 1)` with a hole at 0, which carries the gain there.
- Partial fractions come in order of their factor's multiplicity, and then from the highest power down. A term that would be 0 is left out.
- If one of a loop's parts is 0, then N is 0 and shares every root of D. So any pole on or right of the axis is a hidden mode, and the factor is all of D.
- A hidden mode's factor is the whole greatest common factor, with any roots on the left too. It has the smallest whole coefficients that lead with a positive one.
- An irrational end prints ten significant digits, or more if that's what it takes to get one after the point. It never has an exponent. Ends that agree that far print alike.
