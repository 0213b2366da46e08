// An argument that's out of range has to panic, even if the profile has nothing to search.

import reuse { Profile, Profiler }
import sim
import tasks

type Call = size_for(F64) | size_for_share_of_uses(F64) | knees(F64)

fn ask(profile: Profile, call: Call) {
  match call {
    :size_for(share) => _ = profile.size_for(share)
    :size_for_share_of_uses(share) => _ = profile.size_for_share_of_uses(share)
    :knees(min_gain) => _ = profile.knees(min_gain)
  }
}

fn panics(profile: Profile, call: Call) -> Bool {
  tasks.isolated(() => ask(profile, call)) catch _ { return true }
  false
}

// The profile of no uses, or that of one key's two.
fn each_profile() -> Profile {
  var profiler = Profiler<Int>.new()
  for _ in 0..each(0, 2) { profiler.record(1) }
  profiler.profile()
}

test "a share has to be from 0 to 1" {
  profile = each_profile()
  for share in [0.0, 1.0] {
    expect not panics(profile, :size_for(share))
    expect not panics(profile, :size_for_share_of_uses(share))
  }

  sim.allow_panics(4)
  for share in [-0.1, 1.5] {
    expect panics(profile, :size_for(share)) and panics(profile, :size_for_share_of_uses(share))
  }
}

test "a gain has to be over 0, and at most 1" {
  profile = each_profile()
  expect not panics(profile, :knees(1.0))
  sim.allow_panics(2)
  expect panics(profile, :knees(0.0)) and panics(profile, :knees(1.5))
}

fn is_accepted(max_keys: Int, near_size: Int) -> Bool {
  tasks.isolated(() => Profiler<Int>.new(max_keys, near_size: near_size).kept_keys() == 0) catch _ {
    false
  }
}

test "a key limit has to be at least 1" {
  expect is_accepted(1, 0)
  sim.allow_panics(1)
  expect not is_accepted(0, 0)
}

test "a near size has to be from 0 to the key limit" {
  expect is_accepted(3, 0) and is_accepted(3, 3)
  sim.allow_panics(2)
  expect not is_accepted(3, 4) and not is_accepted(3, -1)
}
