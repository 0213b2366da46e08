test "a key's uses all go to one group" {
  var groups = Groups.new(3)
  groups.add_first_use(4, 10)
  groups.add_repeat(1, 4, 20)
  groups.add_repeat(0, 5, 30)
  expect groups.first_uses() == [0, 10, 0] and groups.bands().size == 2
  expect groups.bands()[0] == [0, 0, 30] and groups.bands()[1] == [0, 20, 0]
}

test "the weight since earlier groups is just what was added" (
  max_keys: u8,
  before: List<(u8, u8, u8)>,
  after: List<(u8, u8, u8)>,
) {
  var groups = Groups.new(max_keys), added = Groups.new(max_keys)
  for (distance, hash, weight) in before { groups.add_repeat(distance, hash, weight) }
  earlier = copy groups
  for (distance, hash, weight) in after {
    groups.add_repeat(distance, hash, weight)
    added.add_repeat(distance, hash, weight)
  }

  added.weights.grow_to(groups.weights.size, 0)
  expect groups.includes(earlier) and groups.since(earlier) == added
  if added.total() > 0 { expect not earlier.includes(groups) }
}

test "first uses are subtracted too" {
  var groups = Groups.new(2)
  groups.add_first_use(0, 10)
  earlier = copy groups
  groups.add_first_use(1, 20)
  expect groups.includes(earlier) and not earlier.includes(groups)
  expect groups.since(earlier).first_uses() == [0, 20]
}
