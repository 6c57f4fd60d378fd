// Finds every complex root of a polynomial, with a disk of uncertainty around each.

pub module
