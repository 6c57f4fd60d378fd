# Notes

## Open questions about the spec
None.

## Rules that must always hold
With errors, what's said about the roots is true of every member of the family, which is every polynomial whose coefficients are within their errors.

1. Every root is in a disk, and disks that overlap are in one cluster. A cluster's disks together hold exactly as many roots as it says, and the counts add up exactly to the degree.
2. Zero roots are taken out exactly. A root that's merely tiny is never counted as one, and nor is one that an error could move.
3. A "yes" or a "no" is never wrong, whether it's about stability or about being real. If stability depends on a disk that crosses the boundary, the answer is "undecided".
4. A cluster that has only zero roots gets a "yes" about being real. With real coefficients and no errors, a cluster of one root gets a "yes" or a "no" if every other cluster's disks are more than ten times its radius from its center. Numbers near overflow or underflow are excused from that.
5. A cluster that gets a "yes" about being real has its center exactly on the real axis. Putting it there moves no disk, and never turns an answer into a failure.
6. The result says that the tolerance was met just if every cluster is within it. It's only missed after refining as far as the package can, so the clusters from a tolerance of 0 would miss it too.
7. If all the errors are 0, the result is exactly the one without errors.
8. A positive headroom is a promise: with the errors multiplied by it, or by any smaller factor, every member is stable.
9. If solving with errors gives a "yes" for a region, the headroom for those errors and that region is at least 1, unless they're all 0.
10. Every call ends, with an answer or a reason why there's none.

## Other rules
- Two disks overlap if they share a point, even if they only touch. Two that miss each other don't, however narrowly.
- The zero polynomial isn't stable, so a constant's headroom ends where its error reaches its size.
- A headroom that's too large for an F64 is the largest finite one, and one that underflows is 0.
- If centering a real root makes its circle miss the tolerance, and refining further finds a root too large for an F64, the rougher clusters are returned with the tolerance missed.
- With errors, one of a repeated root's disks may be wider than the others.
- A call with errors takes a few seconds at most at degree 1,000.
