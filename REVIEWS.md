# Reviews

## 2027-01-07, at 9ed2f03
I found no wrong answer and no panic, and two cases where the test for sampled filters takes minutes.

### What I tried
I called a built copy of the package, and compared its answers with a separate model in exact fractions.
- 10,000 generated formulas, with shared factors, roots within 10^-40 of a boundary, and coefficients that are multiples of the gcd's primes. I checked canceling, holes, refusals, evaluation, limits, partial fractions, the printed text and both stability tests.
- 10,000 generated loops. I checked their ranges on a grid of gains, at each exact end and on both sides of every end, and checked the digits of 3,000 irrational ends.
- 600 filters of order up to 40, built from known poles on the unit circle or near it, and odd text for `Fraction.parse`.
- The time for loops of order 20, long delays, combs, lattices, ladders and coin-counting formulas. Times are from a machine with four cores, running up to four jobs.

### Bugs
**1. `is_stable_sampled()` takes nine minutes on a filter with 1,000 taps, or an echo of 1,000 samples.**
- Input: the moving average (z^999 + … + z + 1)/(1000z^999), or the echo z^1000/(z^1000 - 1/2).
- Right answer: true, in seconds at most. All of the average's poles are at 0, and the echo's are at a distance of 2^(-1/1000). Such filters are ordinary, since 1,000 samples are 23 ms of audio, and test/speed.stet itself splits one with a delay of 2,000. My plain Python model answers for the echo in 1.4 s, and the package builds and splits the average in 0.1 s. The ticket only sets a time for order 40, but README.md gives no warning for these.
- What it did: it said true after 549 s for the average, and 560 s for the echo. Each takes 0.8 s at a length of 256, and 29 s at 512. So does the one-pole filter 10/(10z - 9) behind a delay of that many samples.

**2. Testing the holes of a lattice filter of order 40 gave no answer in nine minutes.**
- Input: start with A = 1. For i from 1 to 40, let k = (101 + 18i)/1000, and get the next A by substituting A/z into (z + k)/(kz + 1). Then call `A.holes().is_stable_sampled()`.
- Right answer: true, since every |k| < 1, and the 781 holes are 0 and the poles of the earlier stages. TICKET.md asks for this call "so that I can test a filter's holes", and for a filter of order 40 to be answered within ten seconds. README.md warns that piled-up holes are slow for `is_stable()`, but its cure of dropping them leaves nothing to test.
- What it did: I stopped it after 570 s. It said true after 24 s for 20 stages, and after 112 s for 24. Building all 40 stages and testing A itself takes 0.3 s.

### Known gaps, for the owner to decide
README.md names both of these, and I tried each.
- **A loop can be called stable while it hides an unstable mode inside one part.** Multiply (s - 1)/(s + 2) by 1/(s - 1)^2, and give that and (3s + 9)/(s + 5) as the parts. `Loop.new` accepts them, the stable gains are K > 10/9, and the verdict at 10 is stable. Given as three parts, the same loop has a hidden mode in s - 1, and no stable gain. Should a ratio remember a pole that canceled only in part, so that this could be refused?
- **`Loop.new` is slow on a part whose holes have piled up.** Start with Z = 1, and for i from 1 to n, let Z be 1/(Z + (101 + 18i)s/1000). `Loop.new([Z])` takes 19 s for n = 20, and 89 s for n = 24, whose ranges take 0.2 s after `without_holes()`. Should the ten seconds for a loop of order 20 cover this?
