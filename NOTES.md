# Notes

## Open questions about the spec
None.

## Rules that must always hold
1. Every root is in a disk, and a cluster's disks together hold exactly as many roots as it says.
2. The clusters' counts add up exactly to the degree.
3. Zero roots are taken out exactly, and a root that's merely tiny is never counted as one. Nor is one that an error could move.
4. Disks that overlap are in one cluster.
5. A "yes" or a "no" about stability is never wrong. If the answer depends on a disk that crosses the boundary, it's "undecided".
6. Every call ends, with an answer or a reason why there's none.
7. The result says that the tolerance was met just if every cluster is within it.
8. What's said with errors is true of every member of the family, which is every polynomial whose coefficients are within their errors. That goes for the clusters, and for a "yes" and a "no" about stability or about being real.
9. A positive headroom is a promise: with the errors multiplied by it, or by any smaller factor, every member is stable.
10. Allowing for errors changes neither the answers nor the speed of a call without them. If all errors are 0, the result is exactly the one without errors.
11. A "yes" or a "no" about being real is never wrong. A cluster that has only zero roots always gets a "yes".
12. A cluster that gets a "yes" about being real has its center exactly on the real axis.
13. With real coefficients and no errors, a cluster of one root gets a "yes" or a "no" about being real if every other cluster's disks are more than ten times its radius from its center. Numbers near overflow or underflow are excused.
14. Tidying a center changes no degree, headroom or failure. Nor does it change a count or a stability answer, unless it would miss the tolerance and the roots are refined further for that.
15. If solving with errors gives a "yes" for a region, the headroom for those errors and that region is at least 1, unless they're all 0.
16. A tolerance is only missed after refining as far as the package can. So the clusters from a tolerance of 0 would miss it too.

## Other rules
- Two disks overlap if they share a point, even if they only touch. Two that miss each other don't, however narrowly.
- The zero polynomial isn't stable, so a constant's headroom ends where its error reaches its size.
- A headroom that's too large for an F64 is the largest finite one, and one that underflows is 0.
- If a tidied circle misses the tolerance, and refining further finds a root too large for an F64, the rougher clusters are returned with the tolerance missed.
- With errors, one of a repeated root's disks may be wider than the others.
- A call with errors takes a few seconds at most at degree 1,000.
