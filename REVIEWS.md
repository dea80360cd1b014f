# Reviews

## 2027-01-07, at 9ed2f03
I found no wrong answer and no panic, and two cases where the test for sampled filters takes minutes.

### What I tried
I called a built copy of the package, and compared its answers with a separate model in exact fractions.
- 10,000 generated formulas, with shared factors, roots within 10^-40 of a boundary, and coefficients that are multiples of the gcd's primes. I checked canceling, holes, refusals, evaluation, limits, partial fractions, the printed text and both stability tests.
- 10,000 generated loops. I checked their ranges on a grid of gains, at each exact end and on both sides of every end, and checked the digits of 3,000 irrational ends.
- 600 filters of order up to 40, built from known poles on the unit circle or near it, and odd text for `Fraction.parse`.
- The time for loops of order 20, long delays, combs, lattices, ladders and coin-counting formulas. Times are from a machine with four cores, running up to four jobs.

### Bugs
**1. `is_stable_sampled()` takes nine minutes on a filter with 1,000 taps, or an echo of 1,000 samples.**
- Input: the moving average (z^999 + … + z + 1)/(1000z^999), or the echo z^1000/(z^1000 - 1/2).
- Right answer: true, in seconds at most. All of the average's poles are at 0, and the echo's are at a distance of 2^(-1/1000). Such filters are ordinary, since 1,000 samples are 23 ms of audio, and test/speed.stet itself splits one with a delay of 2,000. My plain Python model answers for the echo in 1.4 s, and the package builds and splits the average in 0.1 s. The ticket only sets a time for order 40, but README.md gives no warning for these.
- What it did: it said true after 549 s for the average, and 560 s for the echo. Each takes 0.8 s at a length of 256, and 29 s at 512. So does the one-pole filter 10/(10z - 9) behind a delay of that many samples.

**2. Testing the holes of a lattice filter of order 40 gave no answer in nine minutes.**
- Input: start with A = 1. For i from 1 to 40, let k = (101 + 18i)/1000, and get the next A by substituting A/z into (z + k)/(kz + 1). Then call `A.holes().is_stable_sampled()`.
- Right answer: true, since every |k| < 1, and the 781 holes are 0 and the poles of the earlier stages. TICKET.md asks for this call "so that I can test a filter's holes", and for a filter of order 40 to be answered within ten seconds. README.md warns that piled-up holes are slow for `is_stable()`, but its cure of dropping them leaves nothing to test.
- What it did: I stopped it after 570 s. It said true after 24 s for 20 stages, and after 112 s for 24. Building all 40 stages and testing A itself takes 0.3 s.

### Known gaps, for the owner to decide
README.md names both of these, and I tried each.
- **A loop can be called stable while it hides an unstable mode inside one part.** Multiply (s - 1)/(s + 2) by 1/(s - 1)^2, and give that and (3s + 9)/(s + 5) as the parts. `Loop.new` accepts them, the stable gains are K > 10/9, and the verdict at 10 is stable. Given as three parts, the same loop has a hidden mode in s - 1, and no stable gain. Should a ratio remember a pole that canceled only in part, so that this could be refused?
- **`Loop.new` is slow on a part whose holes have piled up.** Start with Z = 1, and for i from 1 to n, let Z be 1/(Z + (101 + 18i)s/1000). `Loop.new([Z])` takes 19 s for n = 20, and 89 s for n = 24, whose ranges take 0.2 s after `without_holes()`. Should the ten seconds for a loop of order 20 cover this?

## 2027-01-07, a second review, at 6b8971c
I found no wrong answer and no panic, and two cases where partial fractions take minutes. The code hasn't changed since the review above, so its bugs and gaps are still open. I didn't run those again.

### What I tried
I added the package to a separate project, as a user would, and looked where the review above didn't.
- README.md's three programs, which print what it says. I also tried the least Int as a coefficient, empty lists, a power of 2^55, and the errors' text.
- A polynomial's own `add`, `sub`, `mul`, `div_rem` and `evaluate`, on 20,000 pairs with zeros and coefficients at the edges of 64 and 128 bits. And `to_float` on 20,000 fractions, with ties and the smallest and largest floats. All agree with Python's exact fractions.
- 300 loops of order about 8 to 20, with repeated parts and barely damped modes. Their 703 ends agree with a separate Routh test, on both sides. Shuffling the parts and rescaling s changed no range. `bounds` is right for 2 ± √3 at a width of 10^-100000.
- The time for 240 loops of order 20, with values as real components have them, or at the extremes of six digits. The slowest took 6 s, so the ten seconds hold.
- The time to split, evaluate and substitute into long filters, echoes and partition formulas. Every split that finished added back exactly. Times are from a machine with four cores, running up to five jobs.

### Bugs
README.md says to bound a degree that comes from outside, and promises no time for these. I count them because the filters are ordinary in audio, and seconds would do.

**1. `partial_fractions()` takes seven minutes on a filter of 4,096 taps followed by a two-pole low-pass, and `sum()` takes five more.**
- Input: the moving average (z^4095 + … + z + 1)/(4096z^4095), times (z^2 + 2z + 1)/(z^2 - 1.778631778z + 0.800802647).
- Right answer: 4,096 terms, in seconds. All but one are the first 4,095 coefficients of a power series at 0. They're long, at 150 MB of text, but a Python recurrence in whole numbers finds them in lowest terms in 0.7 s, or in 47 s with plain fractions. The package prints them in 3.5 s.
- What it did: it split the ratio in 414 s, and added it back in 289 s. With 2,048 taps those took 52 s and 51 s. With just a delay of 4,096 samples in place of the average, they took 162 s and 298 s.

**2. `partial_fractions()` takes six minutes on a moving average over one second of audio.**
- Input: (z^44099 + … + z + 1)/(44100z^44099).
- Right answer: 1/44100, and the terms 1/(44100z^k) for k from 1 to 44,099, in a second or so. Each is just one tap, and the whole answer is under 1 MB of text. A plain Python model takes 0.1 s.
- What it did: it split the ratio in 350 s, and added it back in 97 s. At 4,096 taps the split takes 1.6 s. On the same ratio, `evaluate` at 0 takes 19 s and `limit_from_left` at 0 takes 48 s.

### Known gaps, for the owner to decide
README.md names both of these, and I tried each.
- **A loop in z can be called stable while it hides an unstable mode, and no call tells it from a sound one.** Multiply (z - 2)/(2z) by 1/(z - 2), and close it with `feedback` of 1. `is_stable_sampled()` is true, though the mode at 2 blows up. Its holes fail the test, but so do those of the sound loops around 0.5/(z - 1) and 1.5/(z - 2). That's the trouble that `Loop` solved in s. Should there be a `Loop` in z?
- **Holes can make a counting formula take minutes.** To count trees of bounded height, start with F = 1, and let F be 1/(1 - xF), 300 times. That takes 141 s, and gathers 13,749 holes for a ratio of degree 150. With `without_holes()` after each step, as README.md advises, it takes 0.1 s. Is that advice enough?
