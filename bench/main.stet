// Times the profiler on ten million uses, and compares its sampled answers with its exact ones.

import random
import reuse { Hashed, Profile, Profiler }

const use_count = 10_000_000
const seed_count = 10
const near_sizes = [100, 1000, 16_384]

table Workload | description: Str {
  few          | "10,000 keys, all as likely"
  even         | "1,000,000 keys, all as likely"
  skewed       | "1,000,000 keys, Zipf"
  cycle        | "a loop over 1,000,000 keys"
  mostly_new   | "9 uses in 10 new, the rest Zipf"
}

fn keys_for(workload: Workload) -> List<Int> {
  var rng = random.new(1)
  List.filled_by(use_count, at => match workload {
    :few => rng.below(10_000)
    :even => rng.below(1_000_000)
    :skewed => zipf(edit rng)
    :cycle => at % 1_000_000
    :mostly_new => if at % 10 == 0 { zipf(edit rng) } else { -at }
  })
}

// Key n comes up about 1/n as often as key 1.
fn zipf(edit rng: random.Rng) -> Int { 1e6.pow(rng.float()).to_int() else panic("it's under 1e6") }

data Run { profile: Profile, ns_per_use: F64 }

fn run<K: Key + Copy + Owned + Hashed>(
  keys: [K],
  max_keys: reuse.MaxKeys,
  seed: u64,
  near_size: Size = 0,
) -> Run {
  start = Clock.monotonic()
  var profiler = Profiler<K>.new(max_keys, seed, near_size)
  for key in keys { profiler.record(key) }
  profile = profiler.profile()
  Run { profile, ns_per_use: (Clock.monotonic() - start).float_seconds() * 1e9 / F64(keys.size) }
}

// Returns the widest gap between two curves, over distances from 10,000 to 10,000,000.
fn largest_error(sampled: Profile, exact: Profile) -> F64 {
  var largest = 0.0, distance = 10_000
  while distance <= use_count {
    largest = max(largest, (share(sampled, distance) - share(exact, distance)).abs())
    distance += distance / 4
  }

  largest
}

fn share(profile: Profile, distance: Int) -> F64 {
  profile.share_within(distance) else panic("every workload has repeats")
}

fn errors_text(sampled: [Run], exact: Run) -> Text {
  errors = sampled.map(each => 100.0 * largest_error(each.profile, exact.profile)).sorted_by(e => e)
  "median {errors[seed_count / 2].to_fixed(1)}, worst {errors[seed_count - 1].to_fixed(1)}"
}

fn runs_by_seed(keys: [Int], near_size: Size) -> List<Run> {
  List.filled_by(seed_count, seed => run(keys, reuse.default_max_keys, u64(seed), near_size))
}

fn main() {
  for workload in Workload.all {
    keys = keys_for(workload)
    exact = run(keys, use_count, 0)
    sampled = runs_by_seed(keys, 0)
    texts = keys.map(key => "/products/{key}")
    as_text = run(texts, reuse.default_max_keys, 0)

    Console.print(workload.description)
    Console.print(
      "  exact    {exact.ns_per_use.to_fixed(1)} ns a use, knees {exact.profile.knees()}"
    )
    Console.print(
      "  default  {sampled[0].ns_per_use.to_fixed(1)} ns a use, knees {sampled[0].profile.knees()}"
    )
    Console.print("  as text  {as_text.ns_per_use.to_fixed(1)} ns a use")
    Console.print("  largest error in points: {errors_text(sampled, exact)}")

    for near_size in near_sizes {
      near = runs_by_seed(keys, near_size)
      near_text = run(texts, reuse.default_max_keys, 0, near_size)
      Console.print("  near size {near_size}, knees {near[0].profile.knees()}")
      Console.print(
        "    {near[0].ns_per_use.to_fixed(1)} ns a use, or {near_text.ns_per_use.to_fixed(1)} as text"
      )
      Console.print("    largest error in points: {errors_text(near, exact)}")
    }
  }
}
