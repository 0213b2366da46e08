// The profile of the period between two others has to cover just the uses in between.

import reuse { Profile, Profiler, Use }
import sim
import tasks
import ../test/support { as_pairs }
import ./keys { Rigged, SmallLimit, draw_keys }
import ./model { scanned_distance }

fn profile_after(edit profiler: Profiler<Text>, tools: Str) -> Profile {
  for tool in tools.words() { profiler.record(tool) }
  profiler.profile()
}

// Goes round the keys from 1 to `length`.
fn profile_after_rounds(edit profiler: Profiler<Int>, rounds: Int, length: Int) -> Profile {
  for at in 0..rounds * length { profiler.record(1 + at % length) }
  profiler.profile()
}

test "a period has its own uses, at the distances that they had" {
  var profiler = Profiler<Text>.new()
  earlier = profile_after(edit profiler, "saw drill saw")
  later = profile_after(edit profiler, "file file drill saw")
  taken_at_once = later.since(earlier)
  _ = profile_after(edit profiler, "saw plane file")

  for period in [taken_at_once, later.since(earlier)] {
    expect period.uses() == 4
      and period.first_uses == 1
      and as_pairs(period.bins) == [(0, 1), (2, 2)]
    expect period.share_served(1) == 1.0 / 3.0 and period.share_of_uses_served(1) == 0.25
    expect period.share_served(3) == 1.0 and period.share_of_uses_served(3) == 0.75
    expect period.knees() == [1, 3]
    expect period.is_exact() and [0, 1, 3, 1 << 56].all(size => period.is_exact_at(size))
  }
}

test "a period can leave out the warm-up" {
  var profiler = Profiler<Int>.new()
  warm = profile_after_rounds(edit profiler, 1, 1000)
  later = profile_after_rounds(edit profiler, 4, 1000)
  expect later.share_of_uses_served(1000) == 0.8

  period = later.since(warm)
  expect period.uses() == 4000
    and as_pairs(period.bins) == [(999, 4000)]
    and period.knees() == [1000]
  expect period.share_of_uses_served(999) == 0.0 and period.share_of_uses_served(1000) == 1.0
}

test "each day has a profile of its own" {
  var profiler = Profiler<Int>.new()
  after_monday = profile_after_rounds(edit profiler, 10, 100)
  after_tuesday = profile_after_rounds(edit profiler, 10, 20)
  after_wednesday = profile_after_rounds(edit profiler, 10, 100)

  tuesday = after_tuesday.since(after_monday)
  wednesday = after_wednesday.since(after_tuesday)
  both = after_wednesday.since(after_monday)
  expect as_pairs(tuesday.bins) == [(19, 180), (99, 20)]
    and tuesday.size_for_share_of_uses(0.9) == 20
  expect as_pairs(wednesday.bins) == [(19, 20), (99, 980)]
  expect wednesday.size_for_share_of_uses(0.9) == 100
  expect as_pairs(both.bins) == [(19, 200), (99, 1000)]
  expect [tuesday, wednesday, both].all(period => period.first_uses == 0)
}

test "a period can have all of the uses, or none" {
  var profiler = Profiler<Text>.new()
  new = profiler.profile()
  last = profile_after(edit profiler, "saw drill saw file file drill saw")
  all = last.since(new)
  expect all.uses() == 7 and all.first_uses == 3 and all.knees() == [3]

  for empty in [last.since(last), new.since(new)] {
    expect empty.uses() == 0 and empty.bins.is_empty() and empty.knees().is_empty()
    expect empty.share_within(5) is none and empty.share_served(5) is none
    expect empty.share_of_uses_served(5) is none
    expect empty.size_for(0.5) is none and empty.size_for_share_of_uses(0.5) is none
  }
}

fn is_accepted(earlier: Profile, later: Profile) -> Bool {
  tasks.isolated(() => later.since(earlier).uses() >= 0) catch _ { false }
}

test "a period's ends have to be a profiler's own profiles, in order" {
  var profiler = Profiler<Text>.new()
  new = profiler.profile()
  earlier = profile_after(edit profiler, "saw drill saw")
  later = profile_after(edit profiler, "file file drill saw")
  period = later.since(earlier)
  expect is_accepted(earlier, later)

  sim.allow_panics(6)
  expect not is_accepted(later, earlier)
  expect not is_accepted(period, later) and not is_accepted(earlier, period)

  // The counts alone would allow these.
  expect not is_accepted(new, period) and not is_accepted(earlier, later.since(new))
  expect not is_accepted(new.since(new), later)
}

test "a period's ends have to have the same settings" {
  var profiler = Profiler<Text>.new()
  earlier = profile_after(edit profiler, each("", "saw drill saw"))
  var others = [
    Profiler<Text>.new(100),
    Profiler<Text>.new(seed: 1),
    Profiler<Text>.new(near_size: 2),
  ]

  sim.allow_panics(3)
  for edit other in others {
    expect not is_accepted(earlier, profile_after(edit other, "saw drill saw file file drill saw"))
  }
}

test "a profile of another profiler is refused if a count would be negative" {
  var one = Profiler<Text>.new(), other = Profiler<Text>.new()
  earlier = profile_after(edit one, "saw drill saw")
  later = profile_after(edit other, each("saw saw saw saw", "saw drill file plane", "a a b c a"))
  sim.allow_panics(1)
  expect not is_accepted(earlier, later)
}

test "every period matches a full scan where it's exact, and keeps all that was seen" (
  max_keys: SmallLimit,
  part: u8,
  seed: u32,
  highest_hash: u8,
) {
  near_size = Int(part) % (max_keys + 1)
  var profiler = Profiler<Rigged>.new(max_keys, seed, near_size)
  var ids = List<Int>(), outcomes = List<Use>(), profiles: List<Profile> = [profiler.profile()]
  for key in draw_keys(60, seed, highest_hash) {
    ids.push(key.id)
    outcomes.push(profiler.record(key))
    profiles.push(profiler.profile())
  }

  scanned = List.filled_by(ids.size, at => scanned_distance(ids, at))
  for end, later in profiles {
    for start in 0..=end {
      period = later.since(profiles[start])
      expect period.uses() == end - start and period.one_in == later.one_in
      if period.is_exact() {
        expect period.first_uses == scanned[start..end].count(found => found is none)
      }

      for size in 0..=max_keys + 1 {
        expect period.is_exact_at(size) == later.is_exact_at(size)
        if period.is_exact_at(size) {
          expect period.repeats_within(size - 1)
            == scanned[start..end].count(found => found is some(distance) and distance < size)
        }
      }

      expect_all_kept(period, outcomes[start..end])
      if start == 0 {
        expect period.bins == later.bins and period.first_uses == later.first_uses
      }
    }
  }
}

// These distances are too short to be rounded.
fn expect_all_kept(period: Profile, outcomes: [Use]) {
  expect period.bins.all(bin => bin.repeats > 0)
  expect period.first_uses >= outcomes.count(outcome => outcome is :first)
  for outcome in outcomes {
    if outcome is :repeat(distance) {
      count = outcomes.count(other => other == outcome)
      expect period.bins.any(bin => bin.distance == distance and bin.repeats >= count)
    }
  }
}
