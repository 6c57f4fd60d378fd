// The answer to a question about roots, such as whether they're stable or real.

// A yes or a no is certain. The answer is undecided if the disks can't settle the question.
pub type Verdict = yes | no | undecided
