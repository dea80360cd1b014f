# Notes

## Rules that must always hold
1. My numbers are never rounded, and never overflow.
2. A result has its formula's value wherever the formula has one, and is undefined everywhere else, however much was canceled.
3. Evaluation never mistakes a value, a hole or a pole for one of the others.
4. The partial fractions add back to exactly my ratio, holes included.
5. A test of stability, of poles or of holes, passes exactly when all of them are on the stable side, however narrowly and however many there are. That's left of the imaginary axis in s, and inside the unit circle in z. So it never passes with one on the boundary, even at z = 1 or z = -1.
6. A loop that's called stable has no mode on or right of the imaginary axis, even one that cancels between its parts.
7. A gain lies in a loop's stable ranges exactly when the verdict at that gain is stable. The ranges' ends are exact, however close together they are.

## Other rules
- A point where a factor cancels only in part, as in `x/x^2` at 0, is a pole and not a hole.
- A hole has no multiplicity: `x/x` and `x^2/x^2` are equal.
- Anything to the power 0 is 1 wherever it's defined, even where it's 0.
- A ratio with no poles passes both tests of stability. That includes `s^2`, which grows without bound, and the filter `z^2`, which needs future samples.
- The zero polynomial passes neither test, since every number is its root.
- Partial fractions come in order of their factor's multiplicity, and then from the highest power down. A term that would be 0 is left out.
- If one of a loop's parts is 0, then N is 0 and shares every root of D. So any pole on or right of the axis is a hidden mode, and the factor is all of D.
- A hidden mode's factor has the smallest whole coefficients that lead with a positive one.
- An irrational end prints ten significant digits, or more if that's what it takes to get one after the point. It never has an exponent. Ends that agree that far print alike.
