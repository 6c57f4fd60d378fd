# Reviews

## 2027-01-07, at 7c5aa36

**No bug found.**

### What was tried
All of it went through a caller that isn't committed. The true roots were either known, or found to 45 digits by another program.
- **Clusters, stability and being real:** the ticket's seven cases; 3,000 random polynomials at tolerances from 0 to 100; 3,800 with exact repeated roots; 22,000 with coefficients from 5e-324 to the largest F64; and 168 Butterworth, Chebyshev and Wilkinson designs up to degree 40, analog and digital. No count, circle, yes or no was wrong, and no `:root_too_large` was plainly undeserved.
- **Errors:** 10,000 members that were built to push a root toward a disk's edge all stayed in their clusters. In a million families, the only disk found out of proportion had a first error of 99%, which README.md warns of.
- **Headroom:** 6,700 calls up to degree 12, against a scan of the boundary. None was over the limit. None was under 80% of it, apart from those that README.md excuses.
- **Time:** 1,100 calls with errors at degree 1,000 took at most 5 s each, and 120 without errors at degree 4,000 took at most 18 s, with all four cores busy. A million zero roots took 0.4 s. Nothing panicked.

### For the owner to decide
These follow from rules that README.md gives, but could hurt a user. The tolerance is 1e-9 unless one is given.
1. **A critically damped loop that's typed in decimals is often said to ring.** `[1, 0.6, 0.09]` is (s + 0.3)^2, and gets two clusters at -0.3 ± 1.8e-9i, each a `:no` for being real. Of the 99 loops (s + a)^2 with a from 0.01 to 0.99, 53 get two noes, 43 two yeses and 3 undecided. That's true of the rounded coefficients. But README.md tells the reader to expect undecided for a critically damped loop, and not to use a threshold. Should it warn of this there?
2. **Allowing for that rounding loses every yes for a nonzero root.** With `:fraction(F64.epsilon())`, which README.md recommends for decimals, both roots of `[1, -3, 2]` are undecided, since errors are complex. So no one call both sorts a typed filter's poles and is safe from item 1. Should a caller be able to say that the errors are real?
3. **A loose tolerance can be missed where a tight one is met.** `[1, 2.7, -2]` at a tolerance of 20 gives `meets_tolerance` false, with a radius of 2.33 around -0.035 for the root 0.605. At 1e-9 it's true. Few callers would ask for 20, and no such miss turned up from 1e-20 to 1e-3.

The gaps that the owner has already settled still behave as described: `[1, -1.9, 0.9]` is called stable, and (z - 2)^35 (z - 1)^2 is one cluster.

## 2027-01-07, at e9a9729

**No bug found.** This review looked where the one above didn't, and that one's three questions are still open.

### What was tried
All of it went through a program that adds the package with `stet add`, and isn't committed.
- **Convergence:** 3 million polynomials, among them complex, palindromic and repeated ones, and ones that were turned to line up with the starting guesses. None failed. The widest clusters were all at repeated or nearly repeated roots.
- **Uneven errors:** 60,000 real and complex families up to degree 12, with errors from 1e-300 to 0.1, often on just one coefficient, and with roots up to 50 orders of magnitude apart. None took over 0.2 s. For 12,000 of them, the disks' edges and the headroom were checked in 300-bit arithmetic. No disk was too small or out of proportion, and every headroom was between 70% and 100% of its limit.
- **Errors near overflow and underflow:** 52,000 families with exactly known roots. No count, circle or headroom was wrong.
- **The edge of the headroom's promise:** 14,500 polynomials whose roots are repeated up to 12 times, aimed just past the excuse of 1e-12. Each got over 90% of its limit. All of 3,300 critically damped loops with small errors, up to order 8, got their yes.
- **Structured inputs:** 53 at about degree 1,000, such as windowed filters, cascaded combs, and Chebyshev and Mandelbrot polynomials, without errors and with six kinds. No call took over 2 s. Twelve at degree 10,000 took from 6 s to 90 s without errors, and the slowest has 200 roots that are each repeated 50 times.
- **Against the package before the ticket (aeb8459):** 100,000 calls gave the same disks, stability answers and failures, and 20,000 the same headroom. Times were about the same, except with 1,000 or more zero roots beside many real ones. Those take up to twice as long, which is 0.07 s more for 100,000 zero roots.
- **README.md's three programs** run, and the two whose output it shows print just that.

### For the owner to decide
1. **The headroom can be 0 for a polynomial that the package itself calls stable.** README.md says that 0 means that it isn't stable "or can't be shown to be", and allows for this above degree 12. But only one way of showing it is tried. Should the others count?
   - (z^6 - 0.5)^20, which is 20 comb filters in a row and has exact coefficients, is a `:yes` for the circle with `:fraction(1e-12)`. Its headroom for those errors is 0, where the true limit is 287. Without errors it's `:undecided`, so adding errors makes its clusters narrower, from a radius of 0.127 to 0.089.
   - (z + 0.5)^36 is a `:yes` for the circle at a tolerance of 1e-9. Its headroom with no errors is 0, and not infinite.
2. **README.md's quantizing example panics if it's given an unstable design.** Put `[1.0, -3.9179, 5.7571, -3.7603, 0.9210]` in `designed`. That's a narrow lowpass filter to four places, which has a pole just past 1. Its headroom is rightly 0, and `Int(headroom.log2().floor())` then stops the program with "The value doesn't fit the type it's converted to." The example is right for its own filter, but readers will copy it, and demo/quantized.stet has the same line. Should it handle a headroom of 0?
