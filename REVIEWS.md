# Reviews

## 2027-01-07, at 7c5aa36

**No bug found.**

### What was tried
All of it went through a caller that isn't committed. The true roots were either known, or found to 45 digits by another program.
- **Clusters, stability and being real:** the ticket's seven cases; 3,000 random polynomials at tolerances from 0 to 100; 3,800 with exact repeated roots; 22,000 with coefficients from 5e-324 to the largest F64; and 168 Butterworth, Chebyshev and Wilkinson designs up to degree 40, analog and digital. No count, circle, yes or no was wrong, and no `:root_too_large` was plainly undeserved.
- **Errors:** 10,000 members that were built to push a root toward a disk's edge all stayed in their clusters. In a million families, the only disk found out of proportion had a first error of 99%, which README.md warns of.
- **Headroom:** 6,700 calls up to degree 12, against a scan of the boundary. None was over the limit. None was under 80% of it, apart from those that README.md excuses.
- **Time:** 1,100 calls with errors at degree 1,000 took at most 5 s each, and 120 without errors at degree 4,000 took at most 18 s, with all four cores busy. A million zero roots took 0.4 s. Nothing panicked.

### For the owner to decide
These follow from rules that README.md gives, but could hurt a user. The tolerance is 1e-9 unless one is given.
1. **A critically damped loop that's typed in decimals is often said to ring.** `[1, 0.6, 0.09]` is (s + 0.3)^2, and gets two clusters at -0.3 ± 1.8e-9i, each a `:no` for being real. Of the 99 loops (s + a)^2 with a from 0.01 to 0.99, 53 get two noes, 43 two yeses and 3 undecided. That's true of the rounded coefficients. But README.md tells the reader to expect undecided for a critically damped loop, and not to use a threshold. Should it warn of this there?
2. **Allowing for that rounding loses every yes for a nonzero root.** With `:fraction(F64.epsilon())`, which README.md recommends for decimals, both roots of `[1, -3, 2]` are undecided, since errors are complex. So no one call both sorts a typed filter's poles and is safe from item 1. Should a caller be able to say that the errors are real?
3. **A loose tolerance can be missed where a tight one is met.** `[1, 2.7, -2]` at a tolerance of 20 gives `meets_tolerance` false, with a radius of 2.33 around -0.035 for the root 0.605. At 1e-9 it's true. Few callers would ask for 20, and no such miss turned up from 1e-20 to 1e-3.

The gaps that the owner has already settled still behave as described: `[1, -1.9, 0.9]` is called stable, and (z - 2)^35 (z - 1)^2 is one cluster.
