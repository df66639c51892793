// Compares numbers that may be absent. This isn't a .tests file, so that test/'s scripts can use
// it.

// Whether both are none, or they differ by no more than `tolerance`.
pub fn is_near(found: F64?, expected: F64?, tolerance: F64) -> Bool {
  number = expected else return found is none
  found is some(known) and known.is_near(number, tolerance)
}

// The same, where the tolerance is a fraction of what's expected.
pub fn is_relatively_near(found: F64?, expected: F64, fraction: F64) -> Bool {
  is_near(found, expected, fraction * expected.abs())
}
