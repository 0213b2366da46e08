test "there are enough slots for the longest distance, and under a doubling's more" {
  per_doubling = each(1, 8, 256)
  last = slot_for(1 << 56, exact_below: 0, per_doubling: per_doubling)
  expect last < count(per_doubling) <= last + per_doubling
}

// README.md's limits on memory rest on these.
test count {
  8   => 440
  256 => 12_800
}
