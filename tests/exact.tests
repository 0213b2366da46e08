// Before sampling begins, everything has to match a full scan.

import reuse { Bin, Hashed, Profiler, Use }
import ./model { scanned_distance }

type FewKeys = Int where -3 <= it <= 3

fn expect_full_scan(keys: [Int]) {
  // There's just enough room, so a profiler that began to sample early would be caught.
  var profiler = Profiler<Int>.new(max(Set.of(keys).size, 1)), distances = List<Int>()
  for at, key in keys {
    if scanned_distance(keys, at) is some(distance) {
      expect profiler.record(key) == :repeat(distance)
      distances.push(distance)
    } else {
      expect profiler.record(key) == :first
    }
  }

  profile = profiler.profile()
  expect profile.is_exact()
  expect profile.first_uses == Set.of(keys).size and profile.repeats() == distances.size
  for limit in -1..=profile.first_uses {
    expect profile.repeats_within(limit) == distances.count(distance => distance <= limit)
  }
}

test "a morning at a workbench" {
  var profiler = Profiler<Text>.new()
  for tool in "saw drill saw file file drill saw".words() { profiler.record(tool) }
  profile = profiler.profile()
  expect profile.first_uses == 3
  expect profile.bins == [
    Bin { distance: 0, repeats: 1 },
    Bin { distance: 1, repeats: 1 },
    Bin { distance: 2, repeats: 2 },
  ]

  expect profile.share_within(1) == 0.5
}

test "the share of all uses counts first uses as not served" {
  var profiler = Profiler<Text>.new(near_size: each(0, 2))
  expect profiler.profile().share_of_uses_served(5) is none
  expect profiler.profile().size_for_share_of_uses(0.0) is none

  for tool in ["saw", "drill"] { profiler.record(tool) }
  early = profiler.profile()
  expect early.share_of_uses_served(5) == 0.0
  expect early.size_for_share_of_uses(0.0) == 0 and early.size_for_share_of_uses(0.1) is none

  for tool in "saw file file drill saw".words() { profiler.record(tool) }
  profile = profiler.profile()
  for (size, served) in [(0, 0.0), (1, 1.0), (2, 2.0), (3, 4.0), (100, 4.0)] {
    expect profile.share_of_uses_served(size) == served / 7.0 and profile.is_exact_at(size)
  }

  expect [0.0, 0.5, 0.6].map(share => profile.size_for_share_of_uses(share)) == [0, 3, none]
}

test "a knee's gain can be just what was asked for" {
  var tools = Profiler<Text>.new()
  for tool in "saw drill saw file file drill saw".words() { tools.record(tool) }
  expect tools.profile().knees(0.75) == [3] and tools.profile().knees(0.76).is_empty()

  var numbers = Profiler<Int>.new()
  for at in 0..20 { numbers.record(at % 5) }
  expect numbers.profile().knees(1.0) == [5]
}

test "no uses give an empty profile" {
  profile = Profiler<Int>.new().profile()
  expect profile.first_uses == 0 and profile.bins.is_empty() and profile.share_within(9) is none
}

test "any keys match a full scan" (keys: List<Int>) { expect_full_scan(keys) }

test "keys that often repeat match a full scan" (keys: List<FewKeys>) {
  expect_full_scan(keys.map(key => Int(key)))
}

test "every run of six uses of four keys matches a full scan" {
  for digits in 0..1 << 12 {
    expect_full_scan(List.filled_by(6, place => (digits >> (2 * place)) & 3))
  }
}

test "a profile doesn't change with later uses, or disturb them" {
  var profiler = Profiler<Int>.new()
  for key in [1, 2, 1] { profiler.record(key) }
  earlier = profiler.profile()
  expect profiler.record(2) == Use.repeat(1)
  expect earlier.repeats() == 1 and profiler.profile().repeats() == 2
}

data Twin { id: Int }

Twin is Hashed {
  fn hash(self) -> u64 { 7 }
}

test "keys with the same hash are still told apart" {
  var profiler = Profiler<Twin>.new()
  outcomes = [1, 2, 3, 1].map(id => profiler.record(Twin { id }))
  expect outcomes == [:first, :first, :first, :repeat(2)]
}

test "a huge limit costs nothing until keys arrive" {
  var profiler = Profiler<Int>.new(1 << 56)
  for key in [1, 2, 1] { profiler.record(key) }
  expect profiler.profile().size_for(1.0) == 2
}
