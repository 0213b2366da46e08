// Measures the memory that the default profiler really takes. The proofs count only the items in
// its lists, and wouldn't see spare room, the map of keys, or a new field that grows.

import reuse { Profiler }
import unix

// It takes under 1 MB with Int keys, and about 2 MB with these texts. The rest allows for a system
// that hands out memory in large pages.
const allowed_growth = 8_000_000

fn peak_memory() -> Int {
  :ok(_, _, bytes) = Process.resource_usage() else panic("couldn't read the peak memory")
  bytes
}

fn insist_on_fixed_memory(start: Int, what: Str) {
  growth = peak_memory() - start
  if growth > allowed_growth { panic("{what} took {growth} bytes") }
}

fn record_loop(key_count: Int, passes: Int, near_size: Size = 0) {
  var profiler = Profiler<Int>.new(near_size: near_size)
  for _ in 0..passes {
    for key in 0..key_count { profiler.record(key) }
  }

  if profiler.profile().uses() != passes * key_count { panic("some uses weren't counted") }
}

fn record_pages(count: Int, near_size: Size = 0) {
  var profiler = Profiler<Text>.new(near_size: near_size)
  for page in 0..count { profiler.record("/products/{page}") }
}

fn main() {
  start = peak_memory()

  record_loop(reuse.default_max_keys, 500)
  insist_on_fixed_memory(start, "a loop over keys that just fit")

  record_loop(100_000_000, 2)
  insist_on_fixed_memory(start, "a loop over a hundred million keys")

  record_pages(5_000_000)
  insist_on_fixed_memory(start, "five million different texts")

  record_loop(5_000_000, 2, near_size: reuse.default_max_keys)
  insist_on_fixed_memory(start, "a loop with the largest near size")

  record_pages(2_000_000, near_size: reuse.default_max_keys)
  insist_on_fixed_memory(start, "different texts with the largest near size")
}
