// Rules that span several calls. This file is only here for its proofs, and users can't import it.

import ./reuse { MaxKeys, Profiler, Use }

// Whatever came before, a followed key is a repeat exactly when it has been used already. So a key
// that was dropped never comes back looking new.
pub fn record_after(earlier: [Int], key: Int, max_keys: MaxKeys, seed: u64) -> Use {
  claim if result is :first { not earlier.has(key) }
  claim if result is :repeat(_) { earlier.has(key) }
  claim if earlier.size <= max_keys { result is not :skipped }

  var profiler = Profiler<Int>.new(max_keys, seed)
  for at, used in earlier {
    invariant profiler.keeps(key) == (profiler.follows(key) and earlier[..at].has(key))
    invariant if at <= max_keys { profiler.follows(key) and profiler.kept_keys() <= at }

    profiler.record(used)
  }

  profiler.record(key)
}

// A generic function is only proved for the types that something gives it.
pub fn record_text(edit profiler: Profiler<Text>, key: Text) -> Use { profiler.record(key) }
