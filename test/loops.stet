// Repeats that are spread over very many keys have to keep their share beside a steady loop.

import random
import reuse { Profile, Profiler }
import ./support { insist }

const drawn_count = 1000

// Each round uses the keys that were new these many rounds ago, and then the next few of a loop.
data Pattern { lags: List<Int>, per_round: Int, length: Int }

// Returns the profile of all the rounds, and that of the period after the first `warm_up` of them.
fn run(take profiler: Profiler<Int>, pattern: Pattern, rounds: Int, warm_up: Int) -> [Profile; 2] {
  var warm = profiler.profile(), next = 0
  for round in 0..rounds {
    if round == warm_up { warm = profiler.profile() }
    for lag in pattern.lags { profiler.record(1_000_000 + round - lag) }
    for _ in 0..pattern.per_round {
      profiler.record(next)
      next = if next + 1 == pattern.length { 0 } else { next + 1 }
    }
  }

  whole = profiler.profile()
  [whole, whole.since(warm)]
}

fn million_rounds(seed: u64, pattern: Pattern) -> [Profile; 2] {
  run(Profiler.new(seed: seed), pattern, 1_000_000, 500_000)
}

fn insist_on_percent(profile: Profile, size: Size, expected: F64, seed: u64) {
  percent = 100.0 * (profile.share_of_uses_served(size) else panic("there are uses"))
  insist(
    (percent - expected).abs() <= 1.0,
    "{size} serves {expected}% with seed {seed}, and not {percent.to_fixed(2)}%",
  )
}

fn check_later_second_uses(seed: u64) {
  [whole, period] = million_rounds(seed, Pattern { lags: [0, 400], per_round: 16, length: 20_000 })
  insist_on_percent(whole, 15_000, 5.55, seed)
  insist_on_percent(period, 15_000, 5.56, seed)
}

// Like the estimates in tests/pinned.tests, these shouldn't move unless that's meant.
fn check_pinned_estimates() {
  [whole, period] = million_rounds(9, Pattern { lags: [0, 400], per_round: 16, length: 20_000 })
  insist(whole.first_uses == 1_032_834, "the first uses haven't moved")
  insist(whole.knees() == [8272, 24_304], "the knees haven't moved")
  insist(period.first_uses == 510_698, "the period's first uses haven't moved")
  insist(period.knees() == [8550, 24_400], "the period's knees haven't moved")
}

fn check_second_uses_at_once(seed: u64) {
  [whole, _] = million_rounds(seed, Pattern { lags: [0, 0], per_round: 13, length: 12_000 })
  insist_on_percent(whole, 9000, 6.67, seed)
  insist(whole.size_for_share_of_uses(0.1) is some(size) and size > 9000, "10% takes the loop")
}

fn check_four_uses(seed: u64) {
  pattern = Pattern { lags: [0, 200, 400, 600], per_round: 16, length: 20_000 }
  [whole, _] = million_rounds(seed, pattern)
  insist_on_percent(whole, 15_000, 15.0, seed)
}

pub fn check_large_cases(seed_count: Int) {
  for seed in 0..seed_count {
    check_later_second_uses(u64(seed))
    check_second_uses_at_once(u64(seed))
    check_four_uses(u64(seed))
  }
}

// Each power of ten is as likely as the next.
fn draw_up_to(edit rng: random.Rng, limit: F64) -> Int {
  limit.pow(rng.float()).to_int() else panic("it's under the limit")
}

// Draws a loop of any length beside keys that are each used a few times, and counts their repeats.
// Returns false if the two return too much alike for a size to part them.
fn check_drawn_pattern(edit rng: random.Rng, seed: u64) -> Bool {
  (max_keys, rounds) = (4096, 100_000)
  (uses_per_key, gap) = (rng.between(2, 4), draw_up_to(edit rng, 10_000.0) - 1)
  (per_round, length) = (rng.between(1, 20), draw_up_to(edit rng, 100_000.0))
  warm_up = rng.between(rounds / 3, rounds * 3 / 4)

  // A loop's keys come between, and so does each key that's partway through its uses.
  thin_distance = gap * uses_per_key + min(gap * per_round, length)
  rounds_per_pass = length / per_round
  loop_distance = length + rounds_per_pass + min(rounds_per_pass, gap) * (uses_per_key - 1)
  farther = max(thin_distance, loop_distance)
  if farther < 5000 or 8 * min(thin_distance, loop_distance) > farther { return false }

  pattern = Pattern { lags: List.filled_by(uses_per_key, at => at * gap), per_round, length }
  [whole, period] = run(Profiler.new(max_keys, seed), pattern, rounds, warm_up)
  for (profile, keys, repeats) in [
    (whole, rounds, (rounds - gap) * (uses_per_key - 1)),
    (period, rounds - warm_up, (rounds - warm_up) * (uses_per_key - 1)),
  ] {
    nearer = profile.repeats_within(farther / 2)
    found = if thin_distance < loop_distance { nearer } else { profile.repeats() - nearer }

    // A sample of this many keys can be out by four standard errors, and chance may add four more.
    allowed = 8.0 * F64(repeats) * (F64(profile.one_in) / F64(keys)).sqrt()
    insist(
      F64(found - repeats).abs() <= allowed,
      "{pattern} with seed {seed} has about {repeats} thin repeats, and not {found}",
    )
  }

  true
}

fn main() {
  check_pinned_estimates()

  var rng = random.new(1), checked = 0
  while checked < drawn_count {
    if check_drawn_pattern(edit rng, u64(checked)) { checked += 1 }
  }

  check_large_cases(10)
}
