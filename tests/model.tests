// Slow, plain versions of what SPEC.md asks for. They share no code with the package.

// Scans back from the use at `at` to the same key's previous one, and counts the different keys on
// the way. Returns none for a first use.
pub fn scanned_distance(keys: [Int], at: Int) -> Int? {
  var between = Set<Int>()
  for key in reverse keys[..at] {
    if key == keys[at] { return between.size }
    between.add(key)
  }

  none
}
