# Notes

## Open questions about the spec
- **What does the tolerance measure?** Here it's relative: refining stops once each cluster's radius is at most the tolerance times its center's distance from 0. An absolute one would say nothing about tiny roots, and couldn't be met for huge ones.
- **What if the tolerance can't be met?** The clusters are still returned, with disks as large as they have to be, and the result says that it wasn't met.
- **Is a root on the boundary inside?** Here it isn't, since such a system isn't stable. So an exact zero root makes the answer for the left half-plane "no".
- **What if another root's disk covers an exact zero root?** The two are overlapping disks, so they share a cluster. The zero roots are still counted exactly, on their own.
- **Should the coefficients' own rounding count?** Here it doesn't, so a system that's meant to have a root on the boundary can get a "yes", as `[1.0, -1.9, 0.9]` does. Allowing half a last digit for each coefficient would make that "undecided", and would make most disks larger.
- **How hard should it try with roots that are repeated many times?** Here their disks can be far larger than the roots need. (z - 2)^35 (z - 1)^2 is one cluster, and "undecided" for the unit circle. Eight moving averages of 101 taps in a row give 15 clusters for 100 distinct roots. Doing better would take more precision, or a separate bound for each cluster.
- **Should one root that's too large for an F64 fail the whole call?** Here it does, so the caller gets neither the other roots nor a "no" for the unit circle. The alternative is to return it as an infinite disk, which would merge every cluster.

## Rules that must always hold
1. Every root is in a disk, and a cluster's disks together hold exactly as many roots as it says.
2. The clusters' counts add up exactly to the degree.
3. Zero roots are taken out exactly, and a root that's merely tiny is never counted as one.
4. Disks that overlap are in one cluster.
5. A "yes" or a "no" about stability is never wrong. If the answer depends on a disk that crosses the boundary, it's "undecided".
6. Every call ends, with an answer or a reason why there's none.
7. The result says that the tolerance was met just if every cluster is within it.

## Other rules
- Two disks overlap if they share a point, even if they only touch. Two that miss each other don't, however narrowly.
- If the tolerance and a coefficient are both bad, the tolerance is the one that's reported.
