// Slow, plain versions of what SPEC.md asks for. They share no code with the package.

// Scans back from the use at `at` to the same key's previous one, and counts the different keys on
// the way. Returns none for a first use.
pub fn scanned_distance(keys: [Int], at: Int) -> Int? {
  var between = Set<Int>()
  for key in reverse keys[..at] {
    if key == keys[at] { return between.size }
    between.add(key)
  }

  none
}

// Tries every size in turn, for repeats at these distances. A gain has to reach `percent`.
pub fn scanned_knees(distances: [Int], percent: Int) -> List<Int> {
  var knees = List<Int>(), previous = 0
  if distances.is_empty() { return knees }
  for size in 1..=2 * (distances.max() else 0) + 2 {
    gained = distances.count(distance => size / 2 <= distance < size and distance >= previous)
    to_gain = distances.count(distance => size <= distance < 2 * size)
    if to_gain * 100 < percent * distances.size <= gained * 100 {
      knees.push(size)
      previous = size
    }
  }

  knees
}

// Goes through the rates in NOTES.md, and returns the first at which these hashes fit.
pub fn first_rate_that_fits(hashes: [Int], max_keys: Int) -> Int {
  var one_in = 1
  while hashes.count(hash => hash < (1 << 56) / one_in) > max_keys { one_in += (one_in + 7) / 8 }
  one_in
}
