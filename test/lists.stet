// The list that holds just 0 is a likely key, so the default seed mustn't favor it.

import reuse { Profiler }

fn main() {
  var profiler = Profiler<List<Int>>.new()
  for n in 0..10_000_000 {
    profiler.record([if n % 20_000 == 0 { 0 } else { n }])
  }

  repeats = profiler.profile().repeats()
  if repeats >= 1000 { panic("499 repeats were taken for {repeats}") }
  if profiler.follows([0]) { panic("the list is still followed") }
}
